// What the simplex method knows between its steps.

import ./row { Row, is_along, is_inside }

// `held` has the position of each way's own wall, or -1 if it's free.
pub spec data Tableau {
  size: Int,
  walls: List<Row>,
  level: List<Row>,
  ways: List<Row>,
  held: List<Int>,
}

// Whether no way is missing. A wall that they all lie in has all that lies in the level walls.
pub spec fn span(size: Int, ways: [Row], level: [Row]) -> Bool {
  opaque
  every wall: Row {
    if wall.entries.size == size and every way in ways { wall.dot(way) == 0 } {
      every x: Row { not is_along(x, level) or wall.dot(x) == 0 }
    }
  }
}

// Whether the way at `at` is free, or goes into a wall that all the others lie in.
pub spec fn Tableau.has_own_wall(self, at: Int) -> Bool {
  require 0 <= at < @held.size

  @held[at] < 0
    or (@held[at] < @walls.size
      and every k, way in @ways { @walls[@held[at]].dot(way).sign() == Int(k == at) })
}

pub spec fn Tableau.is_right(self) -> Bool {
  @held.size == @ways.size
    and (every wall in @walls { wall.entries.size == @size })
    and (every way in @ways { is_along(way, @level) })
    and (every at in 0..@held.size { @has_own_wall(at) })
    and span(@size, @ways, @level)
}

// Whether following a way gives some slack at the goal.
pub spec fn Tableau.leads_to(self, goal: Row, at: Int) -> Bool {
  0 <= at < @ways.size == @held.size
    and if @held[at] < 0 { goal.dot(@ways[at]) != 0 } else { goal.dot(@ways[at]) > 0 }
}

// Whether it's a way to follow next. It's free, or no free way leads there and no later wall's
// does.
pub spec fn Tableau.is_way_to(self, goal: Row, at: Int) -> Bool {
  @leads_to(goal, at)
    and (@held[at] < 0
      or every k, wall in @held { not @leads_to(goal, k) or 0 <= wall <= @held[at] })
}

// Whether nothing that's inside the walls, and lies in the level ones, has slack at the goal.
pub spec fn Tableau.rules_out(self, goal: Row) -> Bool {
  every x: Row {
    if is_inside(x, @walls) and is_along(x, @level) { goal.dot(x) <= 0 }
  }
}
