// Searches some walls for a set that forces the target walls, with none to spare. A set forces a
// target if every vector that's inside all of its walls lies in the target. That's how limits keep
// a region flat, or empty, or behind a side of its view.
//
// Only a `Walls` holds vectors. Candidates, targets and needed walls are positions in it, and its
// first wall is always in force. roles.stet says what `owners` are.

part proofs/wall_search

import ./simplex { Simplex }
import ./theory/forcing { forces, is_stray, just_forces, needs, passes }
import ./theory/frame { Frame }
import ./theory/ownership { are_whole_among }
import ./theory/row { Row, is_inside }
import ./vector { Vector, row_of, rows_of, slack_sign }

// The walls to search among. As in a cone, the first keeps weights from being negative.
pub type Walls { pub readonly space: Size, pub readonly vectors: [Vector] }
  claim @vectors.size > 0, every wall in @vectors { wall.size == @space + 1 }
  claim row_of(@vectors[0]) == row.unit(@space + 1, @space)

pub spec fn Walls.frame(self) -> Frame {
  Frame { size: @space + 1, walls: rows_of(@vectors), rays: [], lines: [] }
}

pub fn Walls.new(space: Size, vectors: [Vector]) -> Walls {
  proved require vectors.size > 0, every wall in vectors { wall.size == space + 1 }
  proved require row_of(vectors[0]) == row.unit(space + 1, space)
  claim result.space == space, result.vectors == vectors

  Walls { space, vectors }
}

// Returns some of the candidates, in order, that force the targets, and wouldn't without those of
// any one limit.
//
// Each round starts from the walls that are known to be needed, and counts how many of the others
// it takes, in order. The limit that owns the last of those is needed too, and the ones after it
// aren't. So there are as many rounds as limits in the answer, however many there were to choose
// from.
pub fn just_enough(
  walls: Walls,
  owners: [Size],
  candidates: [Size],
  targets: [Size],
) -> List<Size> {
  proved require owners.size == walls.vectors.size, ownership.are_ascending(owners)
  proved require walls.frame().are_limits(candidates), walls.frame().has_walls(targets)
  proved require forces(walls.frame(), candidates, targets)
  claim walls.frame().are_limits(result), every wall in result { candidates.has(wall) }
  claim just_forces(walls.frame(), owners, result, targets),
    are_whole_among(owners, result, candidates)
  claim terminates

  spec whole = walls.frame()
  var needed = List<Size>(), undecided = copy candidates
  loop {
    // Each limit is needed, undecided or dropped as a whole.
    invariant is_search_state(whole, owners, candidates, undecided, needed)

    // The needed and undecided walls are enough, and wouldn't be without any needed limit.
    invariant forces(whole, needed + undecided, targets),
      every wall in needed { needs(whole, owners, needed + undecided, wall, targets) }
    decreases undecided.size

    used = count_to_force(walls, needed, undecided, targets)
    if used == 0 { return needed }

    spec earlier = needed
    spec left = undecided
    last = undecided[used - 1]
    needed = undecided.filter(wall => owners[wall] == owners[last]) + needed
    undecided = undecided.filter(wall => owners[wall] < owners[last])
    proof round_keeps_state(whole, owners, candidates, left, earlier, last, undecided, needed)
    proof forcing.round_keeps_forcing(
      whole,
      owners,
      earlier + left,
      earlier,
      earlier + left[..used - 1],
      last,
      needed + undecided,
      targets,
    )
  }
}

// Returns how many of the candidates it takes, beside the needed ones, to force the targets.
fn count_to_force(walls: Walls, needed: [Size], candidates: [Size], targets: [Size]) -> Size {
  proved require walls.frame().has_walls(needed), walls.frame().has_walls(candidates)
  proved require walls.frame().has_walls(targets),
    forces(walls.frame(), needed + candidates, targets)
  claim result <= candidates.size, forces(walls.frame(), needed + candidates[..result], targets)
  claim result == 0 or not forces(walls.frame(), needed + candidates[..result - 1], targets)

  var search = Search {
    walls,
    needed,
    candidates,
    targets,
    partial: simplex_of(walls, needed),
    is_added: List.filled(candidates.size, false),
    used: 0,
  }

  for target in targets {
    invariant search.is_for(walls.frame(), needed, candidates, targets)

    search.force(target)
  }

  search.used
}

// A search for strays, which are vectors that are still off a target. Each gets the first wall that
// stops it added, and shows that the walls before that one aren't enough.
type Search {
  walls: read Walls,
  needed: [Size],
  candidates: [Size],
  targets: [Size],
  // It has the first wall, the needed ones and the added ones. Their cone could have a vast number
  // of rays, even if the region has none.
  partial: Simplex,
  is_added: List<Bool>,
  // How many of the candidates it takes to reach the last that was added.
  used: Size,
}
  claim @partial.size == @walls.space + 1,
    @is_added.size == @candidates.size,
    @used <= @candidates.size
  claim @walls.frame().has_walls(@candidates), @walls.frame().has_walls(@targets)
  claim forces(@walls.frame(), @needed + @candidates, @targets), @has_added_walls()
  claim @used == 0 or not forces(@walls.frame(), @needed + @candidates[..@used - 1], @targets)

// Uses as many walls as it takes to force one target.
fn Search.force(edit self, target: Size) {
  proved require @targets.has(target)
  claim @follows(old self)
  claim every x: Row { not @lets_by(x) or @walls.frame().slack(target, x) == 0 }

  wall = @walls.vectors[target]
  if @partial.lies_in(wall) { return }
  opposite = vector.negated(wall)
  @rule_out(wall)
  @rule_out(opposite)

  // That leaves a dimension fewer to search, so most of the other targets need no search at all.
  @partial.keep_in(wall)
}

// Adds walls until nothing inside them has slack at `goal`, which is a target or its opposite.
fn Search.rule_out(edit self, goal: Vector) {
  proved require goal.size == @walls.space + 1
  proved require every x: Row {
    row_of(goal).dot(x) <= 0 or @walls.frame().is_off(@targets, x)
  }

  claim @follows(old self), every x: Row { not @lets_by(x) or row_of(goal).dot(x) <= 0 }

  loop {
    decreases @is_added.count(done => not done)

    @stop(@partial.find(goal) else return)
  }
}

// Adds the first wall that stops a stray.
fn Search.stop(edit self, stray: Vector) {
  spec x = row_of(stray)
  proved require stray.size == @walls.space + 1, is_inside(x, @partial.tableau().walls)
  proved require @walls.frame().is_off(@targets, x)
  claim @follows(old self)
  claim @is_added.count(done => not done) < (old @is_added).count(done => not done)

  at = first_to_stop(@walls, @candidates, @is_added, stray)
  prove is_stray(@walls.frame(), @needed + @candidates[..at], @targets, x)
  @partial.add(@walls.vectors[@candidates[at]])
  @is_added[at] = true
  @used = max(@used, at + 1)
}

// Returns the position of the first wall that a stray is outside. It's inside the added ones.
fn first_to_stop(walls: Walls, candidates: [Size], is_added: [Bool], stray: Vector) -> Size {
  spec whole = walls.frame()
  spec x = row_of(stray)
  proved require whole.has_walls(candidates),
    is_added.size == candidates.size,
    stray.size == walls.space + 1
  proved require every at, wall in candidates { not is_added[at] or whole.slack(wall, x) >= 0 }
  proved require any wall in candidates { whole.slack(wall, x) < 0 }
  claim result < candidates.size, whole.slack(candidates[result], x) < 0
  claim every at in 0..result { whole.slack(candidates[at], x) >= 0 }

  for at, wall in candidates {
    if not is_added[at] and slack_sign(walls.vectors[wall], stray) < 0 { return at }
  }

  never
}

// Returns a simplex that has the first wall, and those at these positions.
fn simplex_of(walls: Walls, positions: [Size]) -> Simplex {
  proved require walls.frame().has_walls(positions)
  claim result.size == walls.space + 1, result.tableau().level.is_empty()
  claim every x: Row {
    is_inside(x, result.tableau().walls) == passes(walls.frame(), positions, x)
  }

  var partial = Simplex.new(walls.space + 1)
  partial.add(walls.vectors[0])
  for done, wall in positions {
    invariant every x: Row {
      is_inside(x, partial.tableau().walls) == passes(walls.frame(), positions[..done], x)
    }

    partial.add(walls.vectors[wall])
  }

  partial
}
