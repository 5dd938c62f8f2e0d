// Connects a shape's lists of labels to the limits as the caller wrote them.

part of halfspaces

// Whether these are the labels of the limits that have these walls, in order.
spec fn are_labels_of(labels: [Text], limits: [Limit], walls: [Size]) -> Bool {
  are_labels_in_order(labels, limits) and every at, limit in limits {
    labels.has(limit.label) == any wall in walls { wall == at + 1 }
  }
}

// Whether these are the positions of some of the sides' walls, in ascending order.
spec fn Sides.are_walls(self, walls: [Size]) -> Bool {
  (every wall in walls { 1 <= wall <= @limits.size }) and every j in 0..walls.size {
    every i in 0..j { walls[i] < walls[j] }
  }
}

// Each label is that of one of the `firsts`, which are the walls that own themselves.
proof fn labels_follow_walls(sides: Sides, labels: [Text], firsts: [Size], walls: [Size]) {
  require sides.are_walls(firsts), sides.are_walls(walls)
  require ownership.are_whole(sides.owners, walls)
  require every wall in firsts { walls.has(wall) and sides.owners[wall] == wall }
  require every wall in walls { sides.owners[wall] != wall or firsts.has(wall) }
  require labels.size == firsts.size,
    every at, wall in firsts { labels[at] == sides.limits[wall - 1].label }
  claim are_labels_of(labels, sides.limits, walls)

  (owners, limits) = (sides.owners, sides.limits)
  prove every at, limit in limits {
    labels.has(limit.label) == any wall in walls { wall == at + 1 }
  } by {
    if labels.find(limit.label) is some(k) {
      prove walls.has(firsts[k]), ownership.have_same_owner(owners, firsts[k], at + 1)
    }
  }
}

spec fn Shape.has_right_labels(self, axes: Int, limits: [Limit]) -> Bool {
  @has_each_limit_once(limits)
    and @has_right_redundant(axes, limits)
    and @has_right_roles(axes, limits)
}

// Whether a cone has a wall for each of the sides, in order. Its rays needn't be known.
spec fn Sides.are_walls_of(self, cone: Frame) -> Bool {
  cone.is_weighted() and has_wall_for_each(cone, @limits)
}

proof fn sides_have_walls(cone: Frame, sides: Sides) {
  require sides.are_walls_of(cone)
  claim has_walls_of(cone, cone.size - 1, sides.limits)
}

proof fn sides_leave_no_point(cone: Frame, sides: Sides, limits: [Limit]) {
  require sides.are_walls_of(cone),
    say_the_same(sides.limits, limits),
    not can_be_met(cone.size - 1, limits)
  claim ownership.are_owners(sides.owners, cone), not can_be_met(cone.size - 1, sides.limits)
  claim every x: Row { not is_inside(x, cone.walls) or x.at(cone.size - 1) == 0 }

  sides_have_walls(cone, sides)
  sides_have_owners(cone, sides.owners, sides.limits)
  prove every x: Row { satisfies(x, sides.limits) == satisfies(x, limits) }
}

proof fn limits_have_walls(region: Sorted) {
  claim has_walls_of(region.cone.frame(), region.axes(), region.sides.limits)
  claim every at, limit in region.sides.limits { region.cone.frame().walls[at + 1] == limit.row() }
  claim can_be_met(region.axes(), region.sides.limits)

  sides_have_walls(region.cone.frame(), region.sides)
  has_point_if_met(region.cone.frame(), region.axes(), region.sides.limits)
}

proof fn redundant_are_right(cone: Frame, sides: Sides, shape: Shape, kept: [Size]) {
  require sides.are_walls_of(cone), facets.are_just_enough(cone, sides.owners, kept)
  require every wall in kept { 1 <= wall <= sides.limits.size }
  require every at, limit in sides.limits {
    shape.redundant.has(limit.label) == every wall in kept { wall != at + 1 }
  }

  claim shape.has_right_redundant(cone.size - 1, sides.limits)

  (axes, limits) = (cone.size - 1, sides.limits)
  sides_have_walls(cone, sides)

  prove every x: Row {
    if shape.keeps(x, axes, limits) { satisfies(x, limits) }
  } by {
    prove forcing.passes(cone, kept, x), cone.slack(0, x) > 0
  }

  prove every at, needed in limits {
    shape.redundant.has(needed.label) or shape.needs(needed, axes, limits)
  } by {
    if not shape.redundant.has(needed.label) { limit_is_needed(cone, sides, shape, kept, at) }
  }
}

proof fn limit_is_needed(cone: Frame, sides: Sides, shape: Shape, kept: [Size], at: Int) {
  require sides.are_walls_of(cone)
  require 0 <= at < sides.limits.size, facets.is_needed(cone, sides.owners, kept, at + 1)
  require every k, limit in sides.limits {
    shape.redundant.has(limit.label) or any wall in kept { wall == k + 1 }
  }

  claim shape.needs(sides.limits[at], cone.size - 1, sides.limits)

  (axes, limits) = (cone.size - 1, sides.limits)
  sides_have_walls(cone, sides)
  prove every x: Row {
    if facets.is_only_outside(cone, sides.owners, kept, at + 1, x) {
      shape.needs(limits[at], axes, limits)
    }
  }
}

// Whether `rest` is all of the sides' walls that aren't in `kept`.
spec fn Sides.are_the_rest(self, rest: [Size], kept: [Size]) -> Bool {
  @are_walls(rest) and every wall in 1..@limits.size + 1 {
    (any each in rest { each == wall }) == every each in kept { each != wall }
  }
}

proof fn empty_labels_are_right(
  cone: Frame,
  sides: Sides,
  shape: Shape,
  conflict: [Size],
  rest: [Size],
) {
  require sides.are_walls_of(cone), not can_be_met(cone.size - 1, sides.limits)
  require shape.faces.is_empty(), shape.flattening.is_empty()
  require cone.are_limits(conflict),
    forcing.just_forces(cone, sides.owners, conflict, [0]),
    sides.are_the_rest(rest, conflict)
  require are_labels_of(shape.conflict, sides.limits, conflict)
  require are_labels_of(shape.redundant, sides.limits, rest)

  claim shape.has_right_labels(cone.size - 1, sides.limits)

  sides_have_walls(cone, sides)
  redundant_are_right(cone, sides, shape, conflict)
}

// Whether a face lists what's on a wall of a sorted cone, whose first `point_count` rays are
// points.
spec fn Face.shows(self, cone: Frame, wall: Int, point_count: Int) -> Bool {
  0 <= wall < cone.walls.size
    and 0 <= point_count <= cone.rays.size
    and are_positions_on(@rays, cone.rays[point_count..], cone.walls[wall])
    and if cone.lines.is_empty() {
      @anchors.is_empty()
        and are_positions_on(@vertices, cone.rays[..point_count], cone.walls[wall])
    } else {
      @vertices.is_empty()
        and are_positions_on(@anchors, cone.rays[..point_count], cone.walls[wall])
    }
}

proof fn face_is_right(shape: Shape, cone: Frame, face: Face, wall: Int, limit: Limit) {
  require shape.shows(cone),
    cone.has_point(),
    face.shows(cone, wall, shape.vertices.size + shape.anchors.size)
  require cone.walls[wall] == limit.row()
  claim shape.has_face_on(face, limit)
}

proof fn occupied_labels_are_right(
  region: Sorted,
  shape: Shape,
  level: [Size],
  flattening: [Size],
  walls: [Size],
  rest: [Size],
) {
  spec cone = region.cone.frame()

  require cone.has_point(), shape.shows(cone), shape.conflict.is_empty()
  require spans.are_level_walls(cone, level), facets.are_facets(cone, walls)
  require every wall in flattening { level.has(wall) },
    forcing.just_forces(cone, region.sides.owners, flattening, level)
  require region.sides.are_the_rest(rest, flattening + walls)
  require are_labels_of(shape.flattening, region.sides.limits, flattening)
  require are_labels_of(shape.redundant, region.sides.limits, rest)
  require shape.faces.size == walls.size,
    every at, face in shape.faces {
      face.label == region.sides.limits[walls[at] - 1].label
        and face.shows(cone, walls[at], shape.vertices.size + shape.anchors.size)
    }

  claim shape.has_right_labels(region.axes(), region.sides.limits)

  (whole, axes, limits) = (region.cone.frame(), region.axes(), region.sides.limits)
  limits_have_walls(region)
  ownership.shared_walls_are_level(region.sides.owners, whole)
  labels_follow_walls(region.sides, shape.faces.map(face => face.label), walls, walls)
  facets.kept_are_just_enough(whole, region.sides.owners, level, flattening, walls)
  redundant_are_right(whole, region.sides, shape, flattening + walls)
  prove every at, limit in limits { limit.is_equation(axes, limits) == whole.is_level(at + 1) } by {
    equation_is_level(whole, axes, limits, limit, at + 1)
  }

  prove every at, face in shape.faces {
    any limit in limits {
      limit.label == face.label
        and not limit.is_equation(axes, limits)
        and shape.has_face_on(face, limit)
    }
  } by {
    face_is_right(shape, whole, face, walls[at], limits[walls[at] - 1])
  }

  prove shape.has_right_roles(axes, limits)
}

// None of this depends on the order of the limits, or on whether an equation is split into its
// sides.
proof fn labels_are_right(shape: Shape, axes: Int, sorted: [Limit], limits: [Limit]) {
  require shape.has_right_labels(axes, sorted),
    are_sides_of(sorted, limits),
    say_the_same(sorted, limits)
  claim shape.has_right_labels(axes, limits)

  prove every x: Row { satisfies(x, sorted) == satisfies(x, limits) }
  prove every x: Row { shape.keeps(x, axes, sorted) == shape.keeps(x, axes, limits) }
  prove every side in sorted {
    side.is_equation(axes, sorted) == side.is_equation(axes, limits)
  }

  prove every limit in limits {
    limit.relation != :exactly
      or every side in limit.sides() + [limit] { side.is_equation(axes, limits) }
  } by {
    sides_say_the_same(limit)
  }

  prove every limit in limits {
    shape.redundant.has(limit.label) or shape.needs(limit, axes, limits)
  } by {
    side = limit.sides()[0]
    prove sorted.has(side), side.label == limit.label
    if not shape.redundant.has(limit.label) { unfold shape.needs(side, axes, sorted) }
  }
}
