// What the simplex method knows between its steps.

import ./row { Row, is_along, is_inside, is_slid, mix }

// `held` has the position of each way's own wall, or -1 if it's free.
pub spec data Tableau {
  size: Int,
  walls: List<Row>,
  level: List<Row>,
  ways: List<Row>,
  held: List<Int>,
}

// Whether no way is missing. A wall that they all lie in has all that lies in the level walls.
pub spec fn span(size: Int, ways: [Row], level: [Row]) -> Bool {
  opaque
  every wall: Row {
    if wall.entries.size == size and every way in ways { wall.dot(way) == 0 } {
      every x: Row { not is_along(x, level) or wall.dot(x) == 0 }
    }
  }
}

// Whether the way at `at` is free, or goes into a wall that all the others lie in.
pub spec fn Tableau.has_own_wall(self, at: Int) -> Bool {
  require 0 <= at < @held.size

  @held[at] < 0
    or (@held[at] < @walls.size
      and every k, way in @ways { @walls[@held[at]].dot(way).sign() == Int(k == at) })
}

pub spec fn Tableau.is_right(self) -> Bool {
  @held.size == @ways.size
    and (every wall in @walls { wall.entries.size == @size })
    and (every way in @ways { is_along(way, @level) })
    and (every at in 0..@held.size { @has_own_wall(at) })
    and span(@size, @ways, @level)
}

// Whether following a way gives some slack at the goal.
pub spec fn Tableau.leads_to(self, goal: Row, at: Int) -> Bool {
  0 <= at < @ways.size == @held.size
    and if @held[at] < 0 { goal.dot(@ways[at]) != 0 } else { goal.dot(@ways[at]) > 0 }
}

// Whether it's a way to follow next. It's free, or no free way leads there and no later wall's
// does.
pub spec fn Tableau.is_way_to(self, goal: Row, at: Int) -> Bool {
  @leads_to(goal, at)
    and (@held[at] < 0
      or every k, wall in @held { not @leads_to(goal, k) or 0 <= wall <= @held[at] })
}

// Whether nothing that's inside the walls, and lies in the level ones, has slack at the goal.
pub spec fn Tableau.rules_out(self, goal: Row) -> Bool {
  every x: Row {
    if is_inside(x, @walls) and is_along(x, @level) { goal.dot(x) <= 0 }
  }
}

pub proof fn units_span(size: Int, ways: [Row], level: [Row]) {
  require size >= 0, ways.size == size, every at, way in ways { way == row.unit(size, at) }
  claim span(size, ways, level)

  prove every wall: Row {
    if wall.entries.size == size and every way in ways { wall.dot(way) == 0 } {
      every x: Row { wall.dot(x) == 0 }
    }
  } by {
    prove every axis in 0..size { wall.at(axis) == 0 } by {
      row.picks_entry_of_wall(wall, size, axis)
    }
  }
}

// Whether the ways but the one at `at`, which `inward` goes along, were slid along it to a wall,
// and are the first of those in `after`.
pub spec fn are_slid(before: Tableau, at: Int, inward: Row, wall: Row, after: Tableau) -> Bool {
  0 <= at < before.ways.size == before.held.size
    and before.ways.size - 1 <= after.ways.size == after.held.size
    and after.size == before.size
    and after.walls == before.walls
    and wall.entries.size == before.size
    and wall.dot(inward) > 0
    and (every other: Row {
      (other.dot(inward) == 0) == (other.dot(before.ways[at]) == 0)
    })
    and (every k in 0..at {
      after.held[k] == before.held[k] and is_slid(after.ways[k], before.ways[k], inward, wall)
    })
    and every k in at + 1..before.ways.size {
      after.held[k - 1] == before.held[k]
        and is_slid(after.ways[k - 1], before.ways[k], inward, wall)
    }
}

// A wall that `inward` lies in has each way on the same side as before.
proof fn slid_signs(before: Tableau, at: Int, inward: Row, wall: Row, after: Tableau) {
  require are_slid(before, at, inward, wall, after)
  claim every k in 0..before.ways.size - 1 { wall.dot(after.ways[k]) == 0 }
  claim every other: Row {
    every k in 0..before.ways.size - 1 {
      other.dot(inward) != 0
        or other.dot(after.ways[k]).sign()
          == other.dot(before.ways[if k < at { k } else { k + 1 }]).sign()
    }
  }
}

// So one that has `inward` and the slid ways in it had all of the ways in it.
proof fn had_all_ways(
  before: Tableau,
  at: Int,
  inward: Row,
  wall: Row,
  after: Tableau,
  other: Row,
) {
  require before.is_right(),
    are_slid(before, at, inward, wall, after),
    other.entries.size == before.size
  require other.dot(inward) == 0,
    every k in 0..before.ways.size - 1 { other.dot(after.ways[k]) == 0 }
  claim every x: Row { not is_along(x, before.level) or other.dot(x) == 0 }

  slid_signs(before, at, inward, wall, after)
}

proof fn slid_ways_are_right(before: Tableau, at: Int, inward: Row, wall: Row, after: Tableau) {
  require before.is_right(), are_slid(before, at, inward, wall, after)
  require after.ways.size < before.ways.size
    or (after.ways.size == before.ways.size and after.ways[after.ways.size - 1] == inward)
  claim is_along(inward, before.level)
  claim every k in 0..before.ways.size - 1 {
    wall.dot(after.ways[k]) == 0 and is_along(after.ways[k], before.level)
  }

  claim every k in 0..before.ways.size - 1 { after.has_own_wall(k) }

  slid_signs(before, at, inward, wall, after)
}

// A way is dropped, and the others are slid along it to a wall that becomes level.
pub proof fn keeping_is_right(before: Tableau, at: Int, inward: Row, wall: Row, after: Tableau) {
  require before.is_right(), are_slid(before, at, inward, wall, after)
  require after.ways.size == before.ways.size - 1, after.level == before.level + [wall]
  claim after.is_right()

  slid_ways_are_right(before, at, inward, wall, after)
  prove every other: Row {
    if other.entries.size == after.size and every way in after.ways { other.dot(way) == 0 } {
      every x: Row { not is_along(x, after.level) or other.dot(x) == 0 }
    }
  } by {
    row.mixed_wall(wall.dot(inward), other, -other.dot(inward), wall)
    had_all_ways(
      before,
      at,
      inward,
      wall,
      after,
      mix(wall.dot(inward), other, -other.dot(inward), wall),
    )
  }
}

// A way gets the wall at `position`, and goes last.
pub proof fn giving_is_right(before: Tableau, at: Int, inward: Row, position: Int, after: Tableau) {
  spec last = before.ways.size - 1

  require before.is_right(), 0 <= position < before.walls.size, after.level == before.level
  require are_slid(before, at, inward, before.walls[position], after)
  require after.ways.size == last + 1, after.ways[last] == inward, after.held[last] == position

  claim after.is_right()

  wall = before.walls[position]
  slid_ways_are_right(before, at, inward, wall, after)
  prove every other: Row {
    if other.entries.size == after.size and every way in after.ways { other.dot(way) == 0 } {
      every x: Row { not is_along(x, after.level) or other.dot(x) == 0 }
    }
  }
}

// Whether the part of `x` that goes along the way at `at` takes it no closer to the goal.
spec fn Tableau.is_no_help(self, goal: Row, x: Row, at: Int) -> Bool {
  0 <= at < @ways.size == @held.size
    and (goal.dot(@ways[at]) == 0
      or (0 <= @held[at] < @walls.size
        and if goal.dot(@ways[at]) > 0 {
          @walls[@held[at]].dot(x) <= 0
        } else {
          @walls[@held[at]].dot(x) >= 0
        }))
}

// A row has no slack at the goal if none of its parts helps. The goal has the ways from `end` on in
// it.
proof fn parts_add_up(state: Tableau, goal: Row, x: Row, end: Int) {
  require state.is_right(), goal.entries.size == state.size, is_along(x, state.level)
  require 0 <= end <= state.ways.size, every at in 0..end { state.is_no_help(goal, x, at) }
  require every at in end..state.ways.size { goal.dot(state.ways[at]) == 0 }
  decreases end
  claim goal.dot(x) <= 0

  if end == 0 { return }

  way = state.ways[end - 1]
  if goal.dot(way) == 0 {
    parts_add_up(state, goal, x, end - 1)
    return
  }

  prove state.is_no_help(goal, x, end - 1), state.has_own_wall(end - 1)
  wall = state.walls[state.held[end - 1]]
  rest = mix(wall.dot(way), goal, -goal.dot(way), wall)
  row.mixed_wall(wall.dot(way), goal, -goal.dot(way), wall)

  parts_add_up(state, rest, x, end - 1)
}

pub proof fn no_way_rules_out(state: Tableau, goal: Row) {
  require state.is_right(), goal.entries.size == state.size
  require every at in 0..state.ways.size { not state.leads_to(goal, at) }
  claim state.rules_out(goal)

  prove every x: Row {
    if is_inside(x, state.walls) and is_along(x, state.level) { goal.dot(x) <= 0 }
  } by {
    parts_add_up(state, goal, x, state.ways.size)
  }
}

// The rest shows that the steps come to an end. A step swaps two walls, and the earlier of those is
// then settled: it isn't swapped again until a still earlier one is.

// Whether `x` has slack at the goal, lies in the earlier walls that are held, and is inside all of
// the later ones, but is outside the wall at `position`.
spec fn Tableau.is_stopped_by(self, goal: Row, position: Int, x: Row) -> Bool {
  0 <= position < @walls.size
    and goal.dot(x) > 0
    and is_along(x, @level)
    and (every wall in 0..position { not @held.has(wall) or @walls[wall].dot(x) == 0 })
    and @walls[position].dot(x) < 0
    and every wall in position + 1..@walls.size { @walls[wall].dot(x) >= 0 }
}

spec fn Tableau.stops_any(self, goal: Row, position: Int) -> Bool {
  opaque
  any x: Row { @is_stopped_by(goal, position, x) }
}

spec fn Tableau.is_settled(self, goal: Row, position: Int) -> Bool {
  @held.has(position) == @stops_any(goal, position)
}

// A binary number with a 1 for each wall before `end` that isn't settled, the earliest at the top.
pub spec fn Tableau.unsettled(self, goal: Row, end: Int) -> Int {
  claim result >= 0

  if end <= 0 {
    0
  } else {
    2 * @unsettled(goal, end - 1) + Int(not @is_settled(goal, end - 1))
  }
}

pub spec fn Tableau.free_ways(self) -> Int { @held.count(wall => wall < 0) }

// Whether the same walls are held before this position.
spec fn agree_before(a: Tableau, b: Tableau, position: Int) -> Bool {
  a.walls == b.walls
    and a.level == b.level
    and every wall in 0..position { a.held.has(wall) == b.held.has(wall) }
}

proof fn settling_counts_down(before: Tableau, after: Tableau, goal: Row, position: Int, end: Int) {
  require position >= 0,
    agree_before(before, after, position),
    not before.is_settled(goal, position)
  require before.held.has(position) != after.held.has(position)
  decreases max(end, 0)
  claim end > position or after.unsettled(goal, end) == before.unsettled(goal, end)
  claim end <= position or after.unsettled(goal, end) < before.unsettled(goal, end)

  if end > 0 { settling_counts_down(before, after, goal, position, end - 1) }
}

// The wall that's given up stops nothing, so it wasn't settled.
proof fn leaving_wall_stops_none(state: Tableau, goal: Row, at: Int) {
  require state.is_right(),
    goal.entries.size == state.size,
    state.is_way_to(goal, at),
    state.held[at] >= 0
  claim not state.stops_any(goal, state.held[at])

  prove every x: Row { not state.is_stopped_by(goal, state.held[at], x) } by {
    if state.is_stopped_by(goal, state.held[at], x) {
      parts_add_up(state, goal, x, state.ways.size)
    }
  }
}

// A step takes the way at `at`, and gives it the latest wall that stops it.
pub proof fn step_counts_down(before: Tableau, goal: Row, at: Int, position: Int, after: Tableau) {
  require before.is_right(), goal.entries.size == before.size, before.is_way_to(goal, at)
  require 0 <= position < before.walls.size,
    after.walls == before.walls,
    after.level == before.level
  require after.held == before.held.without(at) + [position]
  require before.held[at] < 0 or before.walls[position].dot(before.ways[at]) < 0
  require before.held[at] < 0 or every wall in position + 1..before.walls.size {
    before.walls[wall].dot(before.ways[at]) >= 0
  }

  claim after.free_ways() == before.free_ways() - Int(before.held[at] < 0)
  claim before.held[at] < 0
    or after.unsettled(goal, after.walls.size) < before.unsettled(goal, before.walls.size)

  given_up = before.held[at]
  if given_up < 0 { return }

  if position < given_up {
    // The wall that's taken up stops this very way, so it wasn't settled.
    prove before.is_stopped_by(goal, position, before.ways[at])
  } else {
    leaving_wall_stops_none(before, goal, at)
  }

  settling_counts_down(before, after, goal, min(position, given_up), before.walls.size)
}
