// Connects a shape's dimension to the limits as the caller wrote them.

part of halfspaces

spec fn Shape.shows_dimension(self, cone: Frame) -> Bool {
  cone.has_point()
    and @dimension is some(count)
    and roles.is_dimension(count, cone)
    and @is_flat == (count < cone.size - 1)
}

// A limit is level just if its wall is.
proof fn level_limit_has_level_wall(
  cone: Frame,
  axes: Int,
  limits: [Limit],
  limit: Limit,
  wall: Int,
) {
  require cone.is_right(), has_walls_of(cone, axes, limits), cone.has_point()
  require 0 <= wall < cone.walls.size, cone.walls[wall] == limit.row()
  claim limit.is_level(axes, limits) == cone.is_level(wall)

  prove is_point_of(spans.center(cone), axes, limits)
  prove every x: Row {
    if is_point_of(x, axes, limits) and cone.is_level(wall) { limit.row().dot(x) == 0 }
  } by {
    spans.lies_in_level_wall(cone, wall, x)
  }
}

proof fn level_limits_have_all_rays(cone: Frame, axes: Int, limits: [Limit]) {
  require cone.is_right(), has_walls_of(cone, axes, limits), cone.has_point()
  claim every limit in limits {
    limit.is_level(axes, limits) == frame.has_all_rays(limit.row(), cone)
  } by {
    at = cone.walls.find_where(wall => wall == limit.row()) else never
    level_limit_has_level_wall(cone, axes, limits, limit, at)
  }
}

proof fn inequalities_are_level(cone: Frame, limit: Limit) {
  claim every inequality in limit.inequalities() {
    frame.has_all_rays(inequality.row(), cone) == frame.has_all_rays(limit.row(), cone)
  }

  inequalities_say_the_same(limit)
}

proof fn level_limits_have_level_walls(cone: Frame, axes: Int, limits: [Limit], found: [Limit]) {
  require cone.size == axes + 1,
    cone.has_point(),
    frame.have_same_rows(cone.walls, walls_of(axes, limits))
  require every limit in found { limits.has(limit) }
  require every limit in limits { found.has(limit) == frame.has_all_rays(limit.row(), cone) }
  claim frame.have_same_rows(cone.level_rows(), walls_of(axes, found))

  inequalities_are_listed(limits)
  inequalities_are_listed(found)
  prove every limit in limits {
    every inequality in limit.inequalities() {
      found.has(limit) == frame.has_all_rays(inequality.row(), cone)
    }
  } by {
    inequalities_are_level(cone, limit)
  }

  prove every inequality in inequalities_of(found) {
    inequalities_of(limits).has(inequality) and frame.has_all_rays(inequality.row(), cone)
  }

  prove every inequality in inequalities_of(limits) {
    inequalities_of(found).has(inequality) or not frame.has_all_rays(inequality.row(), cone)
  }

  level_inequalities_have_level_walls(cone, inequalities_of(limits), inequalities_of(found))
}

proof fn level_inequalities_have_level_walls(cone: Frame, inequalities: [Limit], found: [Limit]) {
  spec weight = [row.unit(cone.size, cone.size - 1)]

  require frame.have_same_rows(
    cone.walls,
    weight + inequalities.map(inequality => inequality.row()),
  )
  require every inequality in found {
    inequalities.has(inequality) and frame.has_all_rays(inequality.row(), cone)
  }

  require every inequality in inequalities {
    found.has(inequality) or not frame.has_all_rays(inequality.row(), cone)
  }

  claim frame.have_same_rows(cone.level_rows(), weight + found.map(inequality => inequality.row()))

  prove every inequality in found { cone.level_rows().has(inequality.row()) }
}

proof fn dimension_is_right(shape: Shape, cone: Frame, axes: Int, limits: [Limit]) {
  require is_cone_of(cone, axes, limits), shape.shows_dimension(cone)
  claim shape.has_right_dimension(axes, limits)

  walls_are_limits(cone, axes, limits)
  has_point_if_met(cone, axes, limits)
  if shape.dimension is some(count) {
    level = limits.filter(limit => limit.is_level(axes, limits))
    walls = walls_of(axes, level)
    level_limits_have_all_rays(cone, axes, limits)
    level_limits_have_level_walls(cone, axes, limits, level)
    lines = spans.lines_along(cone.size, cone.level_rows(), count)
    spans.basis_gives_dimension(cone.size, cone.level_rows(), lines, walls)

    flat_if_pressed(axes, level, count)
  }
}

proof fn flat_if_pressed(axes: Int, level: [Limit], count: Int) {
  require axes >= 0, every limit in level { limit.coefficients.size == axes }
  require spans.have_dimension(axes + 1, walls_of(axes, level), count)
  claim count <= axes
  claim (count < axes) == any limit in level {
    any coefficient in limit.coefficients { coefficient != 0 }
  }

  walls = walls_of(axes, level)
  prove every inequality in inequalities_of(level) { inequality.coefficients.size == axes }
  spans.is_flat_if_pressed(axes, walls, count)

  prove (count < axes) == any inequality in inequalities_of(level) {
    any coefficient in inequality.coefficients { coefficient != 0 }
  }
}
