// The simplex method, which looks for a vector inside some walls without finding their cone's rays.
//
// It keeps one vector for each dimension, called a way. A way may have a wall of its own, which it
// goes into and all the others lie in. One that has none is free to be followed backward too. So
// the ways are the rays and lines of a cone that has just those few walls, and each step swaps one
// of them for another.

import ./theory/pivoting { Tableau }
import ./theory/row { Row, is_along, is_inside, is_slid }
import ./vector { Vector, row_of, rows_of, slack_sign, slide_to_wall, turned_inward }

data Way { vector: Vector, wall: Size? }

pub type Simplex {
  // How many entries a vector has.
  pub readonly size: Size,
  pub readonly walls: List<Vector>,
  // Only vectors that lie in all of these are looked at.
  level: ProofOnly<List<Row>>,
  ways: List<Way>,
}
  claim every way in @ways { way.vector.size == @size }
  claim every wall in @walls { wall.size == @size }
  claim @tableau().is_right()

// The search as the theory sees it.
pub spec fn Simplex.tableau(self) -> Tableau {
  Tableau {
    size: @size,
    walls: rows_of(@walls),
    level: @level,
    ways: @ways.map(way => row_of(way.vector)),
    held: @ways.map(way => if way.wall is some(wall) { Int(wall) } else { -1 }),
  }
}

pub fn Simplex.new(size: Size) -> Simplex {
  require size <= Size.max_items()
  claim result.size == size, result.walls.is_empty(), result.tableau().level.is_empty()

  ways = List.filled_by(size, axis => Way { vector: vector.unit(size, axis), wall: none })
  proof pivoting.units_span(size, ways.map(way => row_of(way.vector)), [])
  Simplex { size, walls: [], level: proof_only([]), ways }
}

pub fn Simplex.add(edit self, take wall: Vector) {
  proved require wall.size == @size
  claim @size == old @size, @walls == old @walls + [old wall]
  claim @tableau().level == (old self).tableau().level

  @walls.push(wall)
}

// Returns true if all of the vectors that are looked at lie in a wall.
pub fn Simplex.lies_in(self, wall: Vector) -> Bool {
  proved require wall.size == @size
  claim every x: Row {
    if result and is_along(x, @tableau().level) { row_of(wall).dot(x) == 0 }
  }

  @ways.all(way => vector.dot(wall, way.vector).is_zero())
}

// From now on, looks only at the vectors that lie in a wall.
pub fn Simplex.keep_in(edit self, wall: Vector) {
  proved require wall.size == @size
  claim @size == old @size, @walls == old @walls
  claim @tableau().level == (old self).tableau().level + [row_of(wall)]

  @level = proof_only(@level + [row_of(wall)])
  at = @ways.find_where(way => not vector.dot(wall, way.vector).is_zero()) else return
  inward = turned_inward(@ways.remove(at).vector, wall)
  slide_all(edit @ways, inward, wall)
  proof pivoting.keeping_is_right(
    (old self).tableau(),
    at,
    row_of(inward),
    row_of(wall),
    @tableau(),
  )
}

// Returns a vector that's inside all of the walls, and has some slack at `goal`, if there is one.
//
// Each step takes a way that leads to the goal, and gives it a wall that stops it. Both choices go
// to the latest wall. Any fixed order keeps the steps from going round in circles, by Bland's rule,
// and this one is quickest where each wall was added because the earlier ones weren't enough.
pub fn Simplex.find(edit self, goal: Vector) -> Vector? {
  proved require goal.size == @size
  claim @size == old @size, @walls == old @walls, @tableau().level == (old self).tableau().level
  claim if result is some(x) {
    x.size == @size and is_inside(row_of(x), rows_of(@walls)) and row_of(goal).dot(row_of(x)) > 0
  } else {
    @tableau().rules_out(row_of(goal))
  }

  claim terminates

  loop {
    decreases (@tableau().free_ways(), @tableau().unsettled(row_of(goal), @walls.size))

    spec before = @tableau()
    at = try @way_to(goal)
    x = turned_inward(@ways[at].vector, goal)
    wall = last_to_stop(@walls, x) else return x
    prove before.held[at] < 0 or row_of(x) == before.ways[at]
    @give(at, wall)
    proof pivoting.step_counts_down(before, row_of(goal), at, wall, @tableau())
  }
}

// Returns the position of a free way that leads to the goal, or else of the one with the latest
// wall that does.
fn Simplex.way_to(self, goal: Vector) -> Size? {
  proved require goal.size == @size
  claim if result is some(at) {
    @tableau().is_way_to(row_of(goal), at)
  } else {
    @tableau().rules_out(row_of(goal))
  }

  var best: Size? = none, latest = -1
  for at, way in @ways {
    invariant if best is some(found) {
      @tableau().leads_to(row_of(goal), found) and @tableau().held[found] == latest >= 0
    } else {
      latest == -1
    }

    invariant every k in 0..at {
      not @tableau().leads_to(row_of(goal), k) or 0 <= @tableau().held[k] <= latest
    }

    if way.wall is some(wall) {
      if wall > latest and slack_sign(goal, way.vector) > 0 { (best, latest) = (at, wall) }
    } else if not vector.dot(goal, way.vector).is_zero() {
      return at
    }
  }

  proof if best is none { pivoting.no_way_rules_out(@tableau(), row_of(goal)) }
  best
}

// Gives the way at `at` a wall that it crosses, in place of any that it had.
fn Simplex.give(edit self, at: Size, wall: Size) {
  proved require at < @ways.size, wall < @walls.size
  proved require @tableau().walls[wall].dot(@tableau().ways[at]) != 0
  claim @size == old @size, @walls == old @walls, @tableau().level == (old self).tableau().level
  claim @tableau().held == (old self).tableau().held.without(at) + [Int(wall)]

  inward = turned_inward(@ways.remove(at).vector, @walls[wall])
  slide_all(edit @ways, inward, @walls[wall])
  spec turned = row_of(inward)
  @ways.push(Way { vector: inward, wall })
  proof pivoting.giving_is_right((old self).tableau(), at, turned, wall, @tableau())
}

// Slides each way along `inward`, until it lies in the wall.
fn slide_all(edit ways: [Way], inward: Vector, wall: Vector) {
  proved require inward.size == wall.size, every way in ways { way.vector.size == wall.size }
  proved require row_of(wall).dot(row_of(inward)) > 0
  claim ways.size == old ways.size
  claim every at, way in ways {
    way.wall == (old ways)[at].wall
      and way.vector.size == wall.size
      and is_slid(row_of(way.vector), row_of((old ways)[at].vector), row_of(inward), row_of(wall))
  }

  for edit way in ways {
    if vector.dot(wall, way.vector).is_zero() { continue }
    way.vector = slide_to_wall(way.vector, inward, wall)
  }
}

// Returns the position of the latest wall that a vector is outside.
fn last_to_stop(walls: [Vector], x: Vector) -> Size? {
  spec rows = rows_of(walls)
  proved require every wall in walls { wall.size == x.size }
  claim if result is some(at) {
    at < rows.size
      and rows[at].dot(row_of(x)) < 0
      and every later in at + 1..rows.size { rows[later].dot(row_of(x)) >= 0 }
  } else {
    is_inside(row_of(x), rows)
  }

  walls.find_last_where(wall => slack_sign(wall, x) < 0)
}
