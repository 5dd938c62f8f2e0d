// The simplex method, which looks for a vector inside some walls without finding their cone's rays.
//
// It keeps one vector for each dimension, called a way. A way may have a wall of its own, which it
// goes into and all the others lie in. One that has none is free to be followed backward too. So
// the ways are the rays and lines of a cone that has just those few walls, and each step swaps one
// of them for another.

import ./elimination { pivot }
import ./theory/pivoting { Tableau }
import ./theory/row { Row, is_along, is_inside }
import ./vector { Vector, row_of, rows_of, slack_sign, turned_inward }

pub type Simplex {
  // How many entries a vector has.
  pub readonly size: Size,
  pub readonly walls: List<Vector>,
  // Only vectors that lie in all of these are looked at.
  level: ProofOnly<List<Row>>,
  ways: List<Vector>,
  // The position of each way's own wall, or none if it's free.
  held: List<Size?>,
}
  claim every way in @ways { way.size == @size }
  claim every wall in @walls { wall.size == @size }
  claim @tableau().is_right()

// The search as the theory sees it.
pub spec fn Simplex.tableau(self) -> Tableau {
  Tableau {
    size: @size,
    walls: rows_of(@walls),
    level: @level,
    ways: rows_of(@ways),
    held: @held.map(own => if own is some(wall) { Int(wall) } else { -1 }),
  }
}

pub fn Simplex.new(size: Size) -> Simplex {
  require size <= Size.max_items()
  claim result.size == size, result.walls.is_empty(), result.tableau().level.is_empty()

  ways = List.filled_by(size, axis => vector.unit(size, axis))
  proof pivoting.units_span(size, rows_of(ways), [])
  Simplex { size, walls: [], level: proof_only([]), ways, held: List.filled(size, none) }
}

pub fn Simplex.add(edit self, take wall: Vector) {
  proved require wall.size == @size
  claim @size == old @size, @walls == old @walls + [old wall]
  claim @tableau().level == (old self).tableau().level

  @walls.push(wall)
}

// Returns true if all of the vectors that are looked at lie in a wall.
pub fn Simplex.lies_in(self, wall: Vector) -> Bool {
  proved require wall.size == @size
  claim every x: Row {
    if result and is_along(x, @tableau().level) { row_of(wall).dot(x) == 0 }
  }

  @ways.all(way => vector.dot(wall, way).is_zero())
}

// From now on, looks only at the vectors that lie in a wall.
pub fn Simplex.keep_in(edit self, wall: Vector) {
  proved require wall.size == @size
  claim @size == old @size, @walls == old @walls
  claim @tableau().level == (old self).tableau().level + [row_of(wall)]

  @level = proof_only(@level + [row_of(wall)])
  at = @ways.find_where(way => not vector.dot(wall, way).is_zero()) else return
  inward = pivot(edit @ways, at, wall)
  _ = @held.remove(at)
  proof pivoting.keeping_is_right(
    (old self).tableau(),
    at,
    row_of(inward),
    row_of(wall),
    @tableau(),
  )
}

// Returns a vector that's inside all of the walls, and has some slack at `goal`, if there is one.
//
// Each step takes a way that leads to the goal, and gives it a wall that stops it. Both choices go
// to the latest wall. Any fixed order keeps the steps from going round in circles, by Bland's rule,
// and this one is quickest where each wall was added because the earlier ones weren't enough.
pub fn Simplex.find(edit self, goal: Vector) -> Vector? {
  proved require goal.size == @size
  claim @size == old @size, @walls == old @walls, @tableau().level == (old self).tableau().level
  claim if result is some(x) {
    x.size == @size and is_inside(row_of(x), rows_of(@walls)) and row_of(goal).dot(row_of(x)) > 0
  } else {
    @tableau().rules_out(row_of(goal))
  }

  claim terminates

  loop {
    decreases (@tableau().free_ways(), @tableau().unsettled(row_of(goal), @walls.size))

    spec before = @tableau()
    at = try @way_to(goal)
    x = turned_inward(@ways[at], goal)
    wall = last_to_stop(@walls, x) else return x
    prove before.held[at] < 0 or row_of(x) == before.ways[at]
    @give(at, wall)
    proof pivoting.step_counts_down(before, row_of(goal), at, wall, @tableau())
  }
}

// Returns the position of a free way that leads to the goal, or else of the one with the latest
// wall that does.
fn Simplex.way_to(self, goal: Vector) -> Size? {
  proved require goal.size == @size
  claim if result is some(at) {
    @tableau().is_way_to(row_of(goal), at)
  } else {
    @tableau().rules_out(row_of(goal))
  }

  var best: Size? = none, latest = -1
  for at, way in @ways {
    invariant if best is some(found) {
      @tableau().leads_to(row_of(goal), found) and @tableau().held[found] == latest >= 0
    } else {
      latest == -1
    }

    invariant every k in 0..at {
      not @tableau().leads_to(row_of(goal), k) or 0 <= @tableau().held[k] <= latest
    }

    if @held[at] is some(wall) {
      if wall > latest and slack_sign(goal, way) > 0 { (best, latest) = (at, wall) }
    } else if not vector.dot(goal, way).is_zero() {
      return at
    }
  }

  proof if best is none { pivoting.no_way_rules_out(@tableau(), row_of(goal)) }
  best
}

// Gives the way at `at` a wall that it crosses, in place of any that it had.
fn Simplex.give(edit self, at: Size, wall: Size) {
  proved require at < @ways.size, wall < @walls.size
  proved require @tableau().walls[wall].dot(@tableau().ways[at]) != 0
  claim @size == old @size, @walls == old @walls, @tableau().level == (old self).tableau().level
  claim @tableau().held == (old self).tableau().held.without(at) + [Int(wall)]

  inward = pivot(edit @ways, at, @walls[wall])
  _ = @held.remove(at)
  spec turned = row_of(inward)
  @ways.push(inward)
  @held.push(wall)
  proof pivoting.giving_is_right((old self).tableau(), at, turned, wall, @tableau())
}

// Returns the position of the latest wall that a vector is outside.
fn last_to_stop(walls: [Vector], x: Vector) -> Size? {
  spec rows = rows_of(walls)
  proved require every wall in walls { wall.size == x.size }
  claim if result is some(at) {
    at < rows.size
      and rows[at].dot(row_of(x)) < 0
      and every later in at + 1..rows.size { rows[later].dot(row_of(x)) >= 0 }
  } else {
    is_inside(row_of(x), rows)
  }

  walls.find_last_where(wall => slack_sign(wall, x) < 0)
}
