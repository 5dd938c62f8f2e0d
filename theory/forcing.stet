// When some of a cone's walls are enough to keep it flat, or empty.

import ./basis { is_basis }
import ./frame { Frame }
import ./ownership { have_same_owner }
import ./row { Row, is_along, is_inside, mix }
import ./spans { are_level_walls, center, have_dimension }

// Whether a row is inside the cone's first wall, and those at these positions.
pub spec fn passes(cone: Frame, walls: [Size], x: Row) -> Bool {
  cone.slack(0, x) >= 0 and every wall in walls { cone.slack(wall, x) >= 0 }
}

// Whether every row that passes some walls lies in the targets. If the target is the first wall,
// that says that no point passes them.
pub spec fn forces(cone: Frame, walls: [Size], targets: [Size]) -> Bool {
  opaque
  every x: Row {
    if passes(cone, walls, x) {
      every target in targets { cone.slack(target, x) == 0 }
    }
  }
}

// Whether a row shows that some walls don't force the targets.
pub spec fn is_stray(cone: Frame, walls: [Size], targets: [Size], x: Row) -> Bool {
  passes(cone, walls, x) and cone.is_off(targets, x)
}

// Whether a row is inside these walls, but for those of the limit that owns `needed`.
pub spec fn passes_others(cone: Frame, owners: [Size], walls: [Size], needed: Int, x: Row) -> Bool {
  every wall in walls {
    have_same_owner(owners, wall, needed) or cone.slack(wall, x) >= 0
  }
}

// Whether the walls would no longer force the targets if one's limit was left out.
pub spec fn needs(
  cone: Frame,
  owners: [Size],
  walls: [Size],
  needed: Int,
  targets: [Size],
) -> Bool {
  opaque
  any x: Row {
    cone.slack(0, x) >= 0
      and passes_others(cone, owners, walls, needed, x)
      and any target in targets { cone.slack(target, x) != 0 }
  }
}

pub spec fn just_forces(cone: Frame, owners: [Size], walls: [Size], targets: [Size]) -> Bool {
  forces(cone, walls, targets) and every wall in walls { needs(cone, owners, walls, wall, targets) }
}

// One round of the search for such walls. Those in `tried` weren't enough until `last` joined them.
pub proof fn round_keeps_forcing(
  cone: Frame,
  owners: [Size],
  before: [Size],
  needed: [Size],
  tried: [Size],
  last: Size,
  after: [Size],
  targets: [Size],
) {
  require every wall in needed { needs(cone, owners, before, wall, targets) }
  require not forces(cone, tried, targets), forces(cone, tried + [last], targets)
  require every wall in tried + [last] { after.has(wall) }
  require every wall in after {
    before.has(wall) and (have_same_owner(owners, wall, last) or tried.has(wall))
  }

  claim forces(cone, after, targets)
  claim every wall in after {
    not have_same_owner(owners, wall, last) or needs(cone, owners, after, wall, targets)
  }

  claim every wall in needed { needs(cone, owners, after, wall, targets) }
}

// Adds so much of `base` to `way` that it's inside every wall that `base` is strictly inside.
pub spec fn pushed(walls: [Row], base: Row, way: Row) -> Row {
  opaque

  claim every wall in walls { wall.dot(base) <= 0 or wall.dot(result) > 0 }
  claim every wall in walls { wall.dot(base) != 0 or wall.dot(result) == wall.dot(way) }

  mix(largest_slack(walls, way) + 1, base, 1, way)
}

spec fn largest_slack(walls: [Row], x: Row) -> Int {
  claim result >= 0, every wall in walls { wall.dot(x).abs() <= result }

  if walls.is_empty() { return 0 }
  max(largest_slack(walls[..walls.size - 1], x), walls[walls.size - 1].dot(x).abs())
}

// The level walls keep the region flat by themselves.
pub proof fn level_walls_force_themselves(cone: Frame, level: [Size]) {
  require cone.is_right(), cone.is_weighted(), cone.has_point(), are_level_walls(cone, level)
  claim forces(cone, level, level)

  prove every x: Row {
    if passes(cone, level, x) {
      every target in level { cone.slack(target, x) == 0 }
    }
  } by {
    near = pushed(cone.walls, center(cone), x)
    prove every target in level { cone.slack(target, near) == 0 } by {
      spans.lies_in_level_wall(cone, target, near)
    }
  }
}

// Level walls that force all of the others leave as many lines as the region has dimensions.
pub proof fn flat_part_has_dimension(cone: Frame, level: [Size], fewer: Frame, walls: [Size]) {
  require cone.is_weighted(), cone.has_point(), are_level_walls(cone, level)
  require is_basis(fewer.size, fewer.walls, fewer.lines), cone.has_part(fewer, walls)
  require every wall in walls { level.has(wall) }
  require forces(cone, walls, level)
  claim have_dimension(cone.size, cone.level_rows(), fewer.lines.size)

  level_rows_are_level_walls(cone, level)
  prove every x: Row { is_along(x, fewer.walls) == is_along(x, cone.level_rows()) }

  // So the lines of one are a basis for the other.
  spans.basis_gives_dimension(cone.size, fewer.walls, fewer.lines, cone.level_rows())
}

proof fn level_rows_are_level_walls(cone: Frame, level: [Size]) {
  require cone.is_weighted(), cone.has_point(), are_level_walls(cone, level)
  claim every x: Row {
    is_along(x, cone.level_rows())
      == (cone.slack(0, x) == 0 and every wall in level { cone.slack(wall, x) == 0 })
  }
}
