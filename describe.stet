// Works out a region's Shape from its cone, or an empty one's from its limits.

part of halfspaces

// A region's limits as inequalities, in order of their labels. Nothing in it depends on the order
// in which they really were added.
type Inequalities {
  // An equation is here as its two inequalities.
  list: List<Limit>,
  // For each wall, the first one that has the same label.
  owners: List<Size>,
}
  claim are_sorted_inequalities(@list), are_owners_of(@owners, @list)

// A region that isn't empty, with a wall for each of its inequalities, in the same order.
type Sorted { inequalities: Inequalities, cone: Cone }
  claim has_wall_for_each(@cone.frame(), @inequalities.list), @cone.is_sorted()
  claim @cone.frame().has_point(), ownership.are_owners(@inequalities.owners, @cone.frame())

fn Sorted.axes(self) -> Size { @cone.space }

// Returns none if the region is empty.
fn Region.sorted(self) -> Sorted? {
  claim (result is none) == (@cone is none)
  claim if result is some(sorted) {
    sorted.axes() == @axes()
      and have_same_limits(sorted.inequalities.list, inequalities_of(@limits))
  }

  unsorted = try @cone
  (inequalities, order) = sorted_inequalities(@limits)
  cone = unsorted.sorted(wall_order(order))
  proof inequalities_have_owners(cone.frame(), inequalities.owners, inequalities.list)
  Sorted { inequalities, cone }
}

// Returns the limits' inequalities, and the position that each had before they were sorted.
fn sorted_inequalities(limits: [Limit]) -> (Inequalities, List<Size>) {
  proved require limits.all_distinct(limit => limit.label)
  claim is_arrangement(result.1, inequalities_of(limits).size)
  claim result.0.list == result.1.map(at => inequalities_of(limits)[at])
  claim have_same_limits(result.0.list, inequalities_of(limits))

  inequalities = limits.flat_map(limit => limit.split())
  prove inequalities == inequalities_of(limits)
  proof inequalities_are_distinct(limits)
  order = by_label(inequalities)
  sorted = order.map(at => inequalities[at])
  (Inequalities { list: sorted, owners: owners_of(sorted) }, order)
}

fn owners_of(inequalities: [Limit]) -> List<Size> {
  proved require are_sorted_inequalities(inequalities)
  claim are_owners_of(result, inequalities)

  List.filled_by(inequalities.size + 1, wall => {
    is_second = wall > 1 and inequalities[wall - 1].label == inequalities[wall - 2].label
    Size(wall - Int(is_second))
  })
}

// Returns the order of a cone's walls, given that of its limits. The first wall stays first.
fn wall_order(order: [Size]) -> List<Size> {
  proved require is_arrangement(order, order.size)
  claim is_arrangement(result, order.size + 1), result[0] == 0
  claim every place, at in order { result[place + 1] == at + 1 }

  walls =
    List.filled_by(order.size + 1, at => if at == 0 { Size(0) } else { Size(order[at - 1] + 1) })
  prove every at in 1..walls.size {
    any found in walls { found == at }
  } by {
    prove walls[(order.find_where(each => each == at - 1) else never) + 1] == at
  }

  walls
}

// Returns the inequalities' positions, in order of their labels. An equation's "at most" is first.
fn by_label(inequalities: [Limit]) -> List<Size> {
  proved require are_distinct_inequalities(inequalities)
  claim is_arrangement(result, inequalities.size)
  claim every j in 0..result.size {
    every i in 0..j { inequalities[result[i]].is_before(inequalities[result[j]]) }
  }

  keys = List.filled_by(inequalities.size, at => {
    (inequalities[at].label[..], Int(inequalities[at].relation), Size(at))
  })

  keys.sorted().map(key => key.2)
}

spec fn Sorted.is_shown_by(self, shape: Shape) -> Bool {
  shape.shows(@cone.frame())
    and shape.shows_edges(@cone.frame())
    and shape.shows_dimension(@cone.frame())
    and shape.has_right_labels(@axes(), @inequalities.list)
}

fn empty_shape(axes: Size, limits: [Limit]) -> Shape {
  proved require axes < Size.max_items(), every limit in limits { limit.coefficients.size == axes }
  proved require limits.all_distinct(limit => limit.label), not can_be_met(axes, limits)
  claim result.shows_nothing(), result.has_right_labels(axes, limits)

  (inequalities, _) = sorted_inequalities(limits)
  vectors = [vector.unit(axes + 1, axes)] + inequalities.list.map(inequality => inequality.wall())
  walls = Walls.new(axes, vectors)
  proof inequalities_stand_in(inequalities.list, limits)
  proof inequalities_leave_no_point(walls.frame(), inequalities, limits)
  conflict = roles.conflicting_walls(walls, inequalities.owners)
  redundant = inequalities.all_but(conflict)
  shape = Shape {
    extent: :empty,
    dimension: none,
    is_flat: false,
    vertices: [],
    anchors: [],
    rays: [],
    lines: [],
    edges: [],
    faces: [],
    flattening: [],
    conflict: inequalities.labels_of(conflict),
    redundant: inequalities.labels_of(redundant),
  }

  proof empty_labels_are_right(walls.frame(), inequalities, shape, conflict, redundant)
  proof labels_are_right(shape, axes, inequalities.list, limits)
  shape
}

fn Sorted.shape(self) -> Shape {
  claim if succeeds { @is_shown_by(result) }
  claim if fails { not fits(@cone.frame()) }

  cone = @cone
  (points, rays, lines) = points_and_directions(cone)
  flattening = roles.flattening_walls(cone, @inequalities.owners)
  dimension = roles.dimension(cone, flattening)
  found = facets_of(cone)
  face_walls = found.map(facet => facet.wall)
  spec walls = face_walls
  redundant = @inequalities.all_but(flattening + face_walls)
  proof facets.kept_are_whole(cone.frame(), @inequalities.owners, flattening, walls)
  shape = Shape {
    extent: if rays.is_empty() and lines.is_empty() { :bounded } else { :unbounded },
    dimension,
    is_flat: dimension < cone.space,
    vertices: if lines.is_empty() { points } else { [] },
    anchors: if lines.is_empty() { [] } else { points },
    rays,
    lines,
    edges: edges_of(cone, points.size),
    faces: @faces_of(found, points.size),
    flattening: @inequalities.labels_of(flattening),
    conflict: [],
    redundant: @inequalities.labels_of(redundant),
  }

  proof occupied_labels_are_right(self, shape, roles.level_list(cone), flattening, walls, redundant)
  shape
}

// The cone's first wall isn't a limit, so each inequality's wall is one place later.
fn Inequalities.label_of(self, wall: Size) -> Str {
  require 1 <= wall <= @list.size

  @list[wall - 1].label
}

// Returns each label once, though an equation has two walls.
fn Inequalities.labels_of(self, walls: [Size]) -> List<Text> {
  proved require @are_walls(walls), ownership.are_whole(@owners, walls)
  claim are_labels_of(result, @list, walls)

  firsts = walls.filter(wall => @owners[wall] == wall)
  labels = firsts.map(wall => copy @label_of(wall))
  proof labels_follow_walls(self, labels, firsts, walls)
  labels
}

// Returns the limits' walls that aren't among the kept ones.
fn Inequalities.all_but(self, kept: [Size]) -> List<Size> {
  claim @are_the_rest(result, kept)

  kept_set = BitSet.of(kept)
  roles.limit_walls(@list.size).filter(wall => not kept_set.has(wall))
}

fn Sorted.faces_of(self, found: [Facet], point_count: Size) -> List<Face> {
  proved require point_count <= @cone.rays.size,
    every facet in found {
      1 <= facet.wall <= @inequalities.list.size and facet.lists_its_rays(@cone.frame())
    }

  claim result.size == found.size,
    every at, face in result {
      face.label == @inequalities.list[found[at].wall - 1].label
        and face.shows(@cone.frame(), found[at].wall, point_count)
    }

  found.map(facet => @face_of(facet, point_count))
}

// The facet has to be of the sorted cone, whose first `point_count` rays are its points.
fn Sorted.face_of(self, facet: Facet, point_count: Size) -> Face {
  proved require point_count <= @cone.rays.size
  proved require 1 <= facet.wall <= @inequalities.list.size, facet.lists_its_rays(@cone.frame())
  claim result.label == @inequalities.list[facet.wall - 1].label
  claim result.shows(@cone.frame(), facet.wall, point_count)

  points = facet.rays.filter(at => at < point_count)
  later = facet.rays.filter(at => at >= point_count)
  rays = later.map(at => Size(at - point_count))
  prove are_positions_on(points, @cone.frame().rays[..point_count], @cone.frame().walls[facet.wall])
  Face {
    label: @inequalities.label_of(facet.wall),
    vertices: if @cone.lines.is_empty() { points } else { [] },
    anchors: if @cone.lines.is_empty() { [] } else { points },
    rays,
  }
}

// The cone has to be sorted, so that its first `point_count` rays are its points.
fn edges_of(cone: Cone, point_count: Size) -> List<Edge> {
  proved require point_count <= cone.rays.size
  claim are_edges_of(result, cone.frame(), point_count)

  // Each line gives every face another dimension, so one makes edges of the points, and two leave
  // no edges at all.
  if cone.lines.size == 1 {
    edges = List.filled_by(point_count, anchor => Edge.whole_line(anchor))
    prove every edge: Edge {
      if edge is :whole_line(anchor) and anchor < point_count { edges[anchor] == edge }
    }

    return edges
  }

  if cone.lines.size > 1 { return [] }

  points = List.filled_by(point_count, at => Size(at))
  ray_sets = cone.ray_sets_at(points)
  var edges = List<Edge>()
  for from in 0..point_count {
    invariant every edge: Edge {
      edges.has(edge) == (edge.is_in(cone.frame(), point_count) and edge.ends(point_count).0 < from)
    }

    prove points[from] == from
    edges.append(edges_from(cone, from, point_count, ray_sets))
  }

  edges
}

// Returns the edges from a corner to the corners after it, and along rays.
fn edges_from(cone: Cone, from: Size, point_count: Size, ray_sets: [BitSet]) -> List<Edge> {
  proved require from < point_count <= cone.rays.size, cone.lines.is_empty()
  proved require cone.are_ray_sets_at(ray_sets, from)
  claim every edge: Edge {
    result.has(edge) == (edge.is_in(cone.frame(), point_count) and edge.ends(point_count).0 == from)
  }

  claim every j in 0..result.size {
    every i in 0..j { result[i].is_before(result[j], point_count) }
  }

  later = cone.neighbors(from, ray_sets).filter(to => to > from)
  later.map(to => if to < point_count {
    Edge.segment(from, to)
  } else {
    Edge.half_line(from, to - point_count)
  })
}

// Returns a sorted cone's points, its other rays and its lines, as 64-bit numbers.
fn points_and_directions(cone: Cone) -> (List<Point>, List<Direction>, List<Direction>) {
  proved require cone.is_sorted()
  claim if succeeds {
    point_rows(result.0) + direction_rows(result.1) == cone.frame().rays
  }

  claim if succeeds { direction_rows(result.2) == cone.frame().lines }
  claim if fails { not fits(cone.frame()) }

  proof points_come_first(cone.frame())
  var points = List<Point>(), rays = List<Direction>(), lines = List<Direction>()
  for at, ray in cone.rays {
    invariant point_rows(points) + direction_rows(rays) == cone.frame().rays[..at]
    invariant rays.is_empty() or cone.frame().rays[at - 1].at(cone.space) == 0

    prove row_of(ray.vector) == cone.frame().rays[at]
    if ray.is_point() {
      points.push(point_of(ray.vector))
    } else {
      rays.push(direction_of(ray.vector))
    }
  }

  for at, line in cone.lines {
    invariant direction_rows(lines) == cone.frame().lines[..at]

    prove row_of(line) == cone.frame().lines[at]
    lines.push(direction_of(line))
  }

  (points, rays, lines)
}

fn point_of(entries: Vector) -> Point {
  proved require entries.size > 0, row_of(entries).at(entries.size - 1) > 0
  claim if succeeds { result.row() == row_of(entries) } else { not row_fits(row_of(entries)) }

  numbers = numbers_of(entries)
  Point { numerators: numbers[..numbers.size - 1], denominator: numbers[numbers.size - 1] }
}

fn direction_of(entries: Vector) -> Direction {
  proved require entries.size > 0, row_of(entries).at(entries.size - 1) == 0
  claim if succeeds {
    direction_row(result) == row_of(entries)
  } else {
    not row_fits(row_of(entries))
  }

  numbers = numbers_of(entries)
  numbers[..numbers.size - 1]
}

fn numbers_of(entries: Vector) -> List<Int> {
  claim if succeeds { result == row_of(entries).entries } else { not row_fits(row_of(entries)) }

  vector.to_ints(entries) else fail Overflow {}
}
