// Connects a shape's points and directions to the limits as the caller wrote them.

part of halfspaces

// Whether the shape lists just what the cone has, which includes a point.
spec fn Shape.shows(self, cone: Frame) -> Bool {
  cone.has_point()
    and @rows() == cone.rays
    and direction_rows(@lines) == cone.lines
    and (if @lines.is_empty() { @anchors.is_empty() } else { @vertices.is_empty() })
    and @extent == if @rays.size + @lines.size > 0 { :unbounded } else { :bounded }
}

// Whether the shape is that of an empty region, apart from its labels.
spec fn Shape.shows_nothing(self) -> Bool {
  @extent == :empty
    and @dimension is none
    and not @is_flat
    and @vertices.size + @anchors.size + @rays.size + @lines.size + @edges.size == 0
}

proof fn nothing_is_right(shape: Shape, axes: Int, limits: [Limit]) {
  require shape.shows_nothing(), not can_be_met(axes, limits)
  claim shape.is_within(limits), shape.has_right_extent(axes, limits)
  claim shape.has_right_dimension(axes, limits), shape.has_just_the_corners(axes, limits)
  claim shape.misses_nothing(axes, limits), shape.has_nothing_spare(axes, limits)
  claim shape.has_just_the_edges(axes, limits)
}

proof fn cone_has_limits(sorted: Sorted, limits: [Limit]) {
  require have_same_limits(sorted.inequalities.list, inequalities_of(limits))
  claim is_cone_of(sorted.cone.frame(), sorted.axes(), limits)

  prove sorted.cone.frame().walls
    == [row.unit(sorted.axes() + 1, sorted.axes())]
      + sorted.inequalities.list.map(inequality => inequality.row())
}

// What's true of all of a cone's walls is true of a row's weight, and of each limit.
spec fn has_walls_of(cone: Frame, axes: Int, limits: [Limit]) -> Bool {
  axes >= 0
    and cone.size == axes + 1
    and cone.is_weighted()
    and (every limit in limits { cone.walls.has(limit.row()) })
    and (every wall in cone.walls {
      wall == cone.walls[0] or any limit in limits { limit.has_wall(wall) }
    })
    and (every x: Row {
      is_inside(x, cone.walls) == (x.at(axes) >= 0 and satisfies(x, limits))
    })
    and every x: Row { cone.walls[0].dot(x) == x.at(axes) }
}

proof fn walls_are_limits(cone: Frame, axes: Int, limits: [Limit]) {
  require cone.size == axes + 1,
    cone.is_weighted(),
    frame.have_same_rows(cone.walls, walls_of(axes, limits))
  claim has_walls_of(cone, axes, limits)

  prove every x: Row { cone.walls[0].dot(x) == x.at(axes) }
  prove every inequality in inequalities_of(limits) { cone.walls.has(inequality.row()) }
  prove every wall in cone.walls { wall == cone.walls[0] or has_inequality_on(limits, wall) }

  limits_have_inequalities(limits)
}

// The position of a listed point on the face of a point of the region.
spec fn point_on(cone: Frame, axes: Int, limits: [Limit], x: Row) -> Int {
  opaque

  require cone.is_right(), has_walls_of(cone, axes, limits), is_point_of(x, axes, limits)
  claim 0 <= result < cone.rays.size, is_point_of(cone.rays[result], axes, limits)
  claim is_on_limits_of(cone.rays[result], x, limits)

  prove is_inside(x, cone.walls), cone.has_lines_in(cone.walls[0])

  at = cone.ray_beside(x, cone.walls[0])
  prove cone.allows_ray(cone.rays[at])
  at
}

proof fn has_point_if_met(cone: Frame, axes: Int, limits: [Limit]) {
  require cone.is_right(), has_walls_of(cone, axes, limits)
  claim cone.has_point() == can_be_met(axes, limits)

  prove every x: Row {
    if is_point_of(x, axes, limits) { cone.has_point() }
  } by {
    prove cone.rays[point_on(cone, axes, limits, x)].at(axes) > 0
  }
}

proof fn cone_decides(cone: Frame, axes: Int, limits: [Limit]) {
  require cone.is_right(),
    cone.is_weighted(),
    cone.size == axes + 1,
    has_wall_for_each(cone, inequalities_of(limits))
  claim cone.has_point() == can_be_met(axes, limits)

  walls_are_limits(cone, axes, limits)
  has_point_if_met(cone, axes, limits)
}

proof fn emptiness_is_right(region: Region) {
  claim (region.cone is none) == not can_be_met(region.axes(), region.limits)

  if region.cone is some(kept) { cone_decides(kept.frame(), region.axes(), region.limits) }
}

proof fn points_come_first(cone: Frame) {
  require cone.is_right(), cone.is_weighted(), ray_order.are_in_order(cone.rays, cone.size - 1)
  claim every ray in cone.rays { ray.at(cone.size - 1) >= 0 } by {
    prove cone.walls[0].dot(ray) >= 0
  }

  claim every line in cone.lines { line.at(cone.size - 1) == 0 } by {
    prove cone.walls[0].dot(line) == 0
  }

  claim every at in 1..cone.rays.size {
    cone.rays[at].at(cone.size - 1) <= 0 or cone.rays[at - 1].at(cone.size - 1) > 0
  } by {
    unfold ray_order.is_before(cone.rays[at - 1], cone.rays[at], cone.size - 1)
  }
}

// The same facts as `shows`, for one item at a time.
proof fn listed_rows(shape: Shape, cone: Frame) {
  require shape.shows(cone)

  spec count = shape.vertices.size + shape.anchors.size
  claim cone.rays.size == count + shape.rays.size, cone.lines.size == shape.lines.size
  claim every at, vertex in shape.vertices { cone.rays[at] == vertex.row() }
  claim every at, anchor in shape.anchors { cone.rays[at] == anchor.row() }
  claim every at, ray in shape.rays { cone.rays[count + at] == direction_row(ray) }
  claim every at, line in shape.lines { cone.lines[at] == direction_row(line) }
}

proof fn listed_weights(shape: Shape, cone: Frame) {
  require shape.shows(cone), unique.is_standard(cone)

  spec count = shape.vertices.size + shape.anchors.size
  claim every at in 0..cone.rays.size { cone.rays[at].at(cone.size - 1).sign() == Int(at < count) }
}

// A dot product with a limit's row is how far inside the limit the numbers are.
proof fn dot_matches_total(limit: Limit, numbers: [Int], scale: Int) {
  require numbers.size == limit.coefficients.size

  spec dot = limit.row().dot(Row { entries: numbers + [scale] })
  spec excess = limit.total(numbers, numbers.size) - limit.bound * scale
  claim dot == if limit.relation == :at_least { excess } else { -excess }

  x = Row { entries: numbers + [scale] }
  prove every count in 0..numbers.size + 1 {
    limit.row().partial_dot(x, count)
      == if limit.relation == :at_least {
        limit.total(numbers, count)
      } else {
        -limit.total(numbers, count)
      }
  }
}

proof fn limit_allows(cone: Frame, limit: Limit, numbers: [Int], scale: Int) {
  require unique.is_standard(cone), cone.walls.has(limit.row())
  require every ray in cone.rays { limit.allows(ray) }

  spec x = Row { entries: numbers + [scale] }
  claim if cone.rays.has(x) { limit.holds(numbers, scale) }
  claim if cone.lines.has(x) and scale == 0 { limit.allows_line(numbers) }

  if numbers.size == limit.coefficients.size { dot_matches_total(limit, numbers, scale) }
}

proof fn shape_is_within(shape: Shape, cone: Frame, axes: Int, limits: [Limit]) {
  require unique.is_standard(cone), has_walls_of(cone, axes, limits), shape.shows(cone)
  claim shape.is_within(limits)

  listed_rows(shape, cone)
  prove every limit in limits {
    every point in shape.vertices + shape.anchors { limit.allows_point(point) }
  } by {
    limit_allows(cone, limit, point.numerators, point.denominator)
  }

  prove every limit in limits {
    every ray in shape.rays { limit.allows_ray(ray) }
  } by {
    limit_allows(cone, limit, ray, 0)
  }

  prove every limit in limits {
    every line in shape.lines { limit.allows_line(line) }
  } by {
    limit_allows(cone, limit, line, 0)
  }
}

// A cone has a line, or a ray with no weight, just when the region is endless in some direction.
proof fn has_direction_if_endless(cone: Frame, axes: Int, limits: [Limit]) {
  require cone.is_right(), has_walls_of(cone, axes, limits)
  claim have_endless_direction(axes, limits)
    == (cone.lines.size > 0 or any ray in cone.rays { ray.at(axes) == 0 })

  prove every x: Row {
    if x.at(axes) == 0
        and satisfies(x, limits)
        and cone.lines.is_empty()
        and x.lead(axes + 1) < axes {
      any ray in cone.rays { ray.at(axes) == 0 }
    }
  }

  prove every ray in cone.rays { satisfies(ray, limits) and ray.lead(axes + 1) <= axes } by {
    wall = cone.walls[cone.walls.find_where(each => each.dot(ray) != 0) else never]
    if ray.lead(cone.size) == cone.size { row.zero_dot(wall, ray, cone.size) }
  }
}

proof fn extent_is_right(shape: Shape, cone: Frame, axes: Int, limits: [Limit]) {
  require unique.is_standard(cone), has_walls_of(cone, axes, limits), shape.shows(cone)
  claim shape.has_right_extent(axes, limits)

  has_point_if_met(cone, axes, limits)
  has_direction_if_endless(cone, axes, limits)
  listed_weights(shape, cone)
}

proof fn point_is_corner(cone: Frame, axes: Int, limits: [Limit], at: Int) {
  require cone.is_right(), has_walls_of(cone, axes, limits), cone.lines.is_empty()
  require 0 <= at < cone.rays.size, cone.rays[at].at(axes) > 0
  claim is_corner(cone.rays[at], axes, limits)

  x = cone.rays[at]
  prove every y: Row {
    if is_on_limits_of(y, x, limits) { is_same_point(x, y, axes) }
  } by {
    unique.is_multiple_of_ray(cone, at, cone.walls[0], y)
  }
}

proof fn corner_is_listed(cone: Frame, axes: Int, limits: [Limit], x: Row) {
  require cone.is_right(), has_walls_of(cone, axes, limits), is_corner(x, axes, limits)
  claim is_point_of(x, axes, limits), cone.lines.is_empty()
  claim is_same_point(x, cone.rays[point_on(cone, axes, limits, x)], axes)

  if cone.lines.size > 0 {
    line = cone.lines[0]
    (moved, axis) = (row.mix(1, x, 1, line), line.lead(axes + 1))
    prove moved.at(axes) == x.at(axes), moved.at(axis) == x.at(axis) + line.at(axis)
  }
}

proof fn corners_are_right(shape: Shape, cone: Frame, axes: Int, limits: [Limit]) {
  require unique.is_standard(cone), has_walls_of(cone, axes, limits), shape.shows(cone)
  claim shape.has_just_the_corners(axes, limits)

  listed_rows(shape, cone)

  prove every at, vertex in shape.vertices { is_corner(vertex.row(), axes, limits) } by {
    point_is_corner(cone, axes, limits, at)
  }

  prove every x: Row {
    if is_corner(x, axes, limits) {
      any vertex in shape.vertices { is_same_point(x, vertex.row(), axes) }
    }
  } by {
    corner_is_listed(cone, axes, limits, x)
  }
}

proof fn nothing_is_missing(shape: Shape, cone: Frame, axes: Int, limits: [Limit]) {
  require cone.is_right(), has_walls_of(cone, axes, limits), shape.shows(cone)
  claim shape.misses_nothing(axes, limits)

  prove every x: Row {
    every cut: Row {
      if is_point_of(x, axes, limits) and cut.entries.size == axes + 1 and cut.dot(x) < 0 {
        cone.has_point()
          and (not cone.has_lines_in(cut) or any ray in cone.rays { cut.dot(ray) < 0 })
      }
    }
  } by {
    if is_point_of(x, axes, limits) and cut.dot(x) < 0 {
      prove cone.rays[point_on(cone, axes, limits, x)].at(axes) > 0, is_inside(x, cone.walls)
      if cone.has_lines_in(cut) { prove cut.dot(cone.rays[cone.ray_beside(x, cut)]) < 0 }
    }
  }
}

proof fn nothing_is_spare(shape: Shape, cone: Frame, axes: Int, limits: [Limit]) {
  require is_cone_of(cone, axes, limits), has_walls_of(cone, axes, limits), shape.shows(cone)
  claim shape.has_nothing_spare(axes, limits)

  frame.any_wall_order_is_right(cone, Frame { ..cone, walls: walls_of(axes, limits) })
  listed_rows(shape, cone)
  listed_weights(shape, cone)
}

proof fn points_are_right(shape: Shape, cone: Frame, axes: Int, limits: [Limit]) {
  require is_cone_of(cone, axes, limits), shape.shows(cone)
  claim shape.is_within(limits), (shape.extent == :empty) == not can_be_met(axes, limits)
  claim shape.has_right_extent(axes, limits), shape.has_just_the_corners(axes, limits)
  claim shape.misses_nothing(axes, limits), shape.has_nothing_spare(axes, limits)

  walls_are_limits(cone, axes, limits)
  shape_is_within(shape, cone, axes, limits)
  extent_is_right(shape, cone, axes, limits)
  corners_are_right(shape, cone, axes, limits)
  nothing_is_missing(shape, cone, axes, limits)
  nothing_is_spare(shape, cone, axes, limits)
}
