// Connects a shape's lists of labels to the limits as the caller wrote them.

part of halfspaces

// Whether these are the labels of the limits that have these walls, in order.
spec fn are_labels_of(labels: [Text], list: [Limit], walls: [Size]) -> Bool {
  are_labels_in_order(labels, list) and every at, inequality in list {
    labels.has(inequality.label) == any wall in walls { wall == at + 1 }
  }
}

// Whether these are the positions of some of the inequalities' walls, in ascending order.
spec fn Inequalities.are_walls(self, walls: [Size]) -> Bool {
  (every wall in walls { 1 <= wall <= @list.size }) and every j in 0..walls.size {
    every i in 0..j { walls[i] < walls[j] }
  }
}

// Each label is that of one of the `firsts`, which are the walls that own themselves.
proof fn labels_follow_walls(
  inequalities: Inequalities,
  labels: [Text],
  firsts: [Size],
  walls: [Size],
) {
  require inequalities.are_walls(firsts), inequalities.are_walls(walls)
  require ownership.are_whole(inequalities.owners, walls)
  require every wall in firsts { walls.has(wall) and inequalities.owners[wall] == wall }
  require every wall in walls { inequalities.owners[wall] != wall or firsts.has(wall) }
  require labels.size == firsts.size,
    every at, wall in firsts { labels[at] == inequalities.list[wall - 1].label }
  claim are_labels_of(labels, inequalities.list, walls)

  (owners, list) = (inequalities.owners, inequalities.list)
  prove every at, inequality in list {
    labels.has(inequality.label) == any wall in walls { wall == at + 1 }
  } by {
    if labels.find(inequality.label) is some(k) {
      prove walls.has(firsts[k]), ownership.have_same_owner(owners, firsts[k], at + 1)
    }
  }
}

spec fn Shape.has_right_labels(self, axes: Int, limits: [Limit]) -> Bool {
  @has_each_limit_once(limits)
    and @has_right_redundant(axes, limits)
    and @has_right_roles(axes, limits)
}

// Whether a cone has a wall for each of the inequalities, in order. Its rays needn't be known.
spec fn Inequalities.are_walls_of(self, cone: Frame) -> Bool {
  cone.is_weighted() and has_wall_for_each(cone, @list)
}

proof fn inequalities_have_walls(cone: Frame, inequalities: Inequalities) {
  require inequalities.are_walls_of(cone)
  claim has_walls_of(cone, cone.size - 1, inequalities.list)
}

proof fn inequalities_leave_no_point(cone: Frame, inequalities: Inequalities, limits: [Limit]) {
  require inequalities.are_walls_of(cone),
    say_the_same(inequalities.list, limits),
    not can_be_met(cone.size - 1, limits)
  claim ownership.are_owners(inequalities.owners, cone),
    not can_be_met(cone.size - 1, inequalities.list)
  claim every x: Row { not is_inside(x, cone.walls) or x.at(cone.size - 1) == 0 }

  inequalities_have_walls(cone, inequalities)
  inequalities_have_owners(cone, inequalities.owners, inequalities.list)
  prove every x: Row { satisfies(x, inequalities.list) == satisfies(x, limits) }
}

proof fn limits_have_walls(region: Sorted) {
  claim has_walls_of(region.cone.frame(), region.axes(), region.inequalities.list)
  claim every at, limit in region.inequalities.list {
    region.cone.frame().walls[at + 1] == limit.row()
  }

  claim can_be_met(region.axes(), region.inequalities.list)

  inequalities_have_walls(region.cone.frame(), region.inequalities)
  has_point_if_met(region.cone.frame(), region.axes(), region.inequalities.list)
}

proof fn redundant_are_right(cone: Frame, inequalities: Inequalities, shape: Shape, kept: [Size]) {
  require inequalities.are_walls_of(cone), facets.are_just_enough(cone, inequalities.owners, kept)
  require every wall in kept { 1 <= wall <= inequalities.list.size }
  require every at, inequality in inequalities.list {
    shape.redundant.has(inequality.label) == every wall in kept { wall != at + 1 }
  }

  claim shape.has_right_redundant(cone.size - 1, inequalities.list)

  (axes, list) = (cone.size - 1, inequalities.list)
  inequalities_have_walls(cone, inequalities)

  prove every x: Row {
    if shape.keeps(x, axes, list) { satisfies(x, list) }
  } by {
    prove forcing.passes(cone, kept, x), cone.slack(0, x) > 0
  }

  prove every at, needed in list {
    shape.redundant.has(needed.label) or shape.needs(needed, axes, list)
  } by {
    if not shape.redundant.has(needed.label) {
      limit_is_needed(cone, inequalities, shape, kept, at)
    }
  }
}

proof fn limit_is_needed(
  cone: Frame,
  inequalities: Inequalities,
  shape: Shape,
  kept: [Size],
  at: Int,
) {
  require inequalities.are_walls_of(cone)
  require 0 <= at < inequalities.list.size,
    facets.is_needed(cone, inequalities.owners, kept, at + 1)
  require every k, inequality in inequalities.list {
    shape.redundant.has(inequality.label) or any wall in kept { wall == k + 1 }
  }

  claim shape.needs(inequalities.list[at], cone.size - 1, inequalities.list)

  (axes, list) = (cone.size - 1, inequalities.list)
  inequalities_have_walls(cone, inequalities)
  prove every x: Row {
    if facets.is_only_outside(cone, inequalities.owners, kept, at + 1, x) {
      shape.needs(list[at], axes, list)
    }
  }
}

// Whether `rest` is all of the inequalities' walls that aren't in `kept`.
spec fn Inequalities.are_the_rest(self, rest: [Size], kept: [Size]) -> Bool {
  @are_walls(rest) and every wall in 1..@list.size + 1 {
    (any each in rest { each == wall }) == every each in kept { each != wall }
  }
}

proof fn empty_labels_are_right(
  cone: Frame,
  inequalities: Inequalities,
  shape: Shape,
  conflict: [Size],
  rest: [Size],
) {
  require inequalities.are_walls_of(cone), not can_be_met(cone.size - 1, inequalities.list)
  require shape.faces.is_empty(), shape.flattening.is_empty()
  require cone.are_limits(conflict),
    forcing.just_forces(cone, inequalities.owners, conflict, [0]),
    inequalities.are_the_rest(rest, conflict)
  require are_labels_of(shape.conflict, inequalities.list, conflict)
  require are_labels_of(shape.redundant, inequalities.list, rest)

  claim shape.has_right_labels(cone.size - 1, inequalities.list)

  inequalities_have_walls(cone, inequalities)
  redundant_are_right(cone, inequalities, shape, conflict)
}

// Whether a face lists what's on a wall of a sorted cone, whose first `point_count` rays are
// points.
spec fn Face.shows(self, cone: Frame, wall: Int, point_count: Int) -> Bool {
  0 <= wall < cone.walls.size
    and 0 <= point_count <= cone.rays.size
    and are_positions_on(@rays, cone.rays[point_count..], cone.walls[wall])
    and if cone.lines.is_empty() {
      @anchors.is_empty()
        and are_positions_on(@vertices, cone.rays[..point_count], cone.walls[wall])
    } else {
      @vertices.is_empty()
        and are_positions_on(@anchors, cone.rays[..point_count], cone.walls[wall])
    }
}

proof fn face_is_right(shape: Shape, cone: Frame, face: Face, wall: Int, limit: Limit) {
  require shape.shows(cone),
    cone.has_point(),
    face.shows(cone, wall, shape.vertices.size + shape.anchors.size)
  require cone.walls[wall] == limit.row()
  claim shape.has_face_on(face, limit)
}

proof fn occupied_labels_are_right(
  region: Sorted,
  shape: Shape,
  level: [Size],
  flattening: [Size],
  walls: [Size],
  rest: [Size],
) {
  spec cone = region.cone.frame()

  require cone.has_point(), shape.shows(cone), shape.conflict.is_empty()
  require spans.are_level_walls(cone, level), facets.are_facets(cone, walls)
  require every wall in flattening { level.has(wall) },
    forcing.just_forces(cone, region.inequalities.owners, flattening, level)
  require region.inequalities.are_the_rest(rest, flattening + walls)
  require are_labels_of(shape.flattening, region.inequalities.list, flattening)
  require are_labels_of(shape.redundant, region.inequalities.list, rest)
  require shape.faces.size == walls.size,
    every at, face in shape.faces {
      face.label == region.inequalities.list[walls[at] - 1].label
        and face.shows(cone, walls[at], shape.vertices.size + shape.anchors.size)
    }

  claim shape.has_right_labels(region.axes(), region.inequalities.list)

  (whole, axes, list) = (region.cone.frame(), region.axes(), region.inequalities.list)
  limits_have_walls(region)
  ownership.shared_walls_are_level(region.inequalities.owners, whole)
  labels_follow_walls(region.inequalities, shape.faces.map(face => face.label), walls, walls)
  facets.kept_are_just_enough(whole, region.inequalities.owners, level, flattening, walls)
  redundant_are_right(whole, region.inequalities, shape, flattening + walls)
  prove every at, inequality in list {
    inequality.is_level(axes, list) == whole.is_level(at + 1)
  } by {
    level_limit_has_level_wall(whole, axes, list, inequality, at + 1)
  }

  prove every at, face in shape.faces {
    any inequality in list {
      inequality.label == face.label
        and not inequality.is_level(axes, list)
        and shape.has_face_on(face, inequality)
    }
  } by {
    face_is_right(shape, whole, face, walls[at], list[walls[at] - 1])
  }

  prove shape.has_right_roles(axes, list)
}

// None of this depends on the order of the limits, or on whether an equation is split into its
// inequalities.
proof fn labels_are_right(shape: Shape, axes: Int, sorted: [Limit], limits: [Limit]) {
  require shape.has_right_labels(axes, sorted),
    are_inequalities_of(sorted, limits),
    say_the_same(sorted, limits)
  claim shape.has_right_labels(axes, limits)

  prove every x: Row { satisfies(x, sorted) == satisfies(x, limits) }
  prove every x: Row { shape.keeps(x, axes, sorted) == shape.keeps(x, axes, limits) }
  prove every inequality in sorted {
    inequality.is_level(axes, sorted) == inequality.is_level(axes, limits)
  }

  prove every limit in limits {
    limit.relation != :exactly
      or every inequality in limit.inequalities() + [limit] { inequality.is_level(axes, limits) }
  } by {
    inequalities_say_the_same(limit)
  }

  prove every limit in limits {
    shape.redundant.has(limit.label) or shape.needs(limit, axes, limits)
  } by {
    inequality = limit.inequalities()[0]
    prove sorted.has(inequality), inequality.label == limit.label
    if not shape.redundant.has(limit.label) { unfold shape.needs(inequality, axes, sorted) }
  }
}
