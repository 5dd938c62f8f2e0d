// When some of a cone's walls are enough to keep it flat, or empty.

import ./frame { Frame, is_on_face }
import ./row { Row, is_along, is_inside, mix }
import ./spans { are_level_walls, center, have_dimension }

// Whether a row is inside the cone's first wall, and those at these positions.
pub spec fn passes(cone: Frame, walls: [Size], x: Row) -> Bool {
  cone.slack(0, x) >= 0 and every wall in walls { cone.slack(wall, x) >= 0 }
}

// Whether every row that passes some walls lies in the targets. If the target is the first wall,
// that says that no point passes them.
pub spec fn forces(cone: Frame, walls: [Size], targets: [Size]) -> Bool {
  opaque
  every x: Row {
    if passes(cone, walls, x) {
      every target in targets { cone.slack(target, x) == 0 }
    }
  }
}

// Whether the walls would no longer force the targets if one was left out.
pub spec fn needs(cone: Frame, walls: [Size], needed: Int, targets: [Size]) -> Bool {
  opaque
  any x: Row {
    cone.slack(0, x) >= 0
      and (every wall in walls { wall == needed or cone.slack(wall, x) >= 0 })
      and any target in targets { cone.slack(target, x) != 0 }
  }
}

pub spec fn just_forces(cone: Frame, walls: [Size], targets: [Size]) -> Bool {
  forces(cone, walls, targets) and every wall in walls { needs(cone, walls, wall, targets) }
}

// One round of the search for such walls. Those in `tried` weren't enough until `last` joined them.
pub proof fn round_keeps_forcing(
  cone: Frame,
  before: [Size],
  needed: [Size],
  tried: [Size],
  last: Size,
  after: [Size],
  targets: [Size],
) {
  require every wall in needed { needs(cone, before, wall, targets) }
  require not forces(cone, tried, targets), forces(cone, tried + [last], targets)
  require every wall in tried + [last] { after.has(wall) }
  require every wall in after { before.has(wall) and (wall == last or tried.has(wall)) }
  claim forces(cone, after, targets), needs(cone, after, last, targets)
  claim every wall in needed { needs(cone, after, wall, targets) }
}

proof fn inside_part_passes(cone: Frame, fewer: Frame, walls: [Size]) {
  require cone.is_weighted(), cone.has_part(fewer, walls)
  claim every x: Row { is_inside(x, fewer.walls) == passes(cone, walls, x) }
}

pub proof fn empty_part_forces(cone: Frame, fewer: Frame, walls: [Size]) {
  require cone.is_weighted(), fewer.is_right(), cone.has_part(fewer, walls)
  claim forces(cone, walls, [0]) == not fewer.has_point()

  inside_part_passes(cone, fewer, walls)
  prove every x: Row {
    if passes(cone, walls, x) and cone.slack(0, x) != 0 { fewer.has_point() }
  } by {
    prove fewer.walls[0].dot(fewer.rays[fewer.ray_beside(x, fewer.walls[0])]) > 0
  }

  prove every ray in fewer.rays {
    passes(cone, walls, ray) and cone.slack(0, ray) == ray.at(cone.size - 1)
  } by {
    prove fewer.allows_ray(ray)
  }
}

// Adds so much of `base` to `way` that it's inside every wall that `base` is strictly inside.
pub spec fn pushed(walls: [Row], base: Row, way: Row) -> Row {
  opaque

  claim every wall in walls { wall.dot(base) <= 0 or wall.dot(result) > 0 }
  claim every wall in walls { wall.dot(base) != 0 or wall.dot(result) == wall.dot(way) }

  mix(largest_slack(walls, way) + 1, base, 1, way)
}

spec fn largest_slack(walls: [Row], x: Row) -> Int {
  claim result >= 0, every wall in walls { wall.dot(x).abs() <= result }

  if walls.is_empty() { return 0 }
  max(largest_slack(walls[..walls.size - 1], x), walls[walls.size - 1].dot(x).abs())
}

// The level walls keep the region flat by themselves.
pub proof fn level_walls_force_themselves(cone: Frame, level: [Size]) {
  require cone.is_right(), cone.is_weighted(), cone.has_point(), are_level_walls(cone, level)
  claim forces(cone, level, level)

  prove every x: Row {
    if passes(cone, level, x) {
      every target in level { cone.slack(target, x) == 0 }
    }
  } by {
    near = pushed(cone.walls, center(cone), x)
    prove every target in level { cone.slack(target, near) == 0 } by {
      spans.lies_in_level_wall(cone, target, near)
    }
  }
}

// If a cone has just one ray, a wall that has its lines and any other row has the ray too.
proof fn only_ray_lies_in(cone: Frame, x: Row, wall: Row) {
  require cone.is_right(), cone.rays.size == 1, cone.has_lines_in(wall)
  require is_inside(x, cone.walls), not is_along(x, cone.walls), wall.dot(x) == 0
  claim wall.dot(cone.rays[0]) == 0

  if wall.dot(cone.rays[0]) != 0 {
    rest = frame.retreat(cone.walls, x, cone.rays[0]).end
    prove cone.ray_beside(rest, wall) == 0
  }
}

// Some level walls keep the region as flat as it is just if they leave one ray, and no extra line.
pub proof fn flat_part_forces(
  cone: Frame,
  level: [Size],
  dimension: Int,
  fewer: Frame,
  walls: [Size],
) {
  require cone.is_right(), cone.is_weighted(), cone.has_point(), are_level_walls(cone, level)
  require have_dimension(cone.size, cone.level_rows(), dimension)
  require fewer.is_right(), cone.has_part(fewer, walls), every wall in walls { level.has(wall) }
  claim forces(cone, walls, level) == (fewer.rays.size == 1 and fewer.lines.size == dimension)

  inside_part_passes(cone, fewer, walls)
  lines = spans.lines_along(cone.size, cone.level_rows(), dimension)
  level_rows_are_level_walls(cone, level)
  prove every at in 1..fewer.walls.size {
    level.has(walls[at - 1]) and fewer.walls[at] == cone.walls[walls[at - 1]]
  }

  prove every line in lines { is_along(line, fewer.walls) }
  spans.more_walls_fewer_lines(cone.size, fewer.walls, fewer.lines, cone.level_rows(), lines)
  middle = center(cone)
  prove passes(cone, walls, middle), fewer.walls[0].dot(middle) > 0, fewer.ray_on(middle) >= 0
  if fewer.rays.size == 1 and fewer.lines.size == dimension {
    prove every x: Row {
      every target in level { not passes(cone, walls, x) or cone.slack(target, x) == 0 }
    } by {
      only_ray_lies_in(fewer, middle, cone.walls[target])
      if passes(cone, walls, x) and cone.slack(target, x) != 0 {
        prove fewer.ray_beside(x, cone.walls[target]) == 0
      }
    }
  } else if forces(cone, walls, level) {
    spans.more_walls_fewer_lines(cone.size, cone.level_rows(), lines, fewer.walls, fewer.lines)
    (first, second, apart) = (fewer.rays[0], fewer.rays[1], fewer.wall_between(0, 1))
    prove fewer.allows_ray(first), fewer.allows_ray(second)
    prove every at in 1..fewer.walls.size {
      fewer.walls[at].dot(first) == 0 and fewer.walls[at].dot(second) == 0
    }
  }
}

proof fn level_rows_are_level_walls(cone: Frame, level: [Size]) {
  require cone.is_weighted(), cone.has_point(), are_level_walls(cone, level)
  claim every x: Row {
    is_along(x, cone.level_rows())
      == (cone.slack(0, x) == 0 and every wall in level { cone.slack(wall, x) == 0 })
  }
}
