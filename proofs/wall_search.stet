// Connects the search among walls to the theory of what they force.

part of wall_search

// Both lists have whole limits from the candidates, in order, and the undecided ones are earlier.
spec fn is_search_state(
  whole: Frame,
  owners: [Size],
  candidates: [Size],
  undecided: [Size],
  needed: [Size],
) -> Bool {
  whole.are_limits(undecided)
    and whole.are_limits(needed)
    and are_whole_among(owners, undecided, candidates)
    and are_whole_among(owners, needed, candidates)
    and (every wall in undecided { candidates.has(wall) })
    and every wall in needed {
      candidates.has(wall) and every other in undecided { other < wall }
    }
}

proof fn round_keeps_state(
  whole: Frame,
  owners: [Size],
  candidates: [Size],
  left: [Size],
  earlier: [Size],
  last: Size,
  undecided: [Size],
  needed: [Size],
) {
  require owners.size == whole.walls.size,
    ownership.are_ascending(owners),
    whole.are_limits(candidates)
  require is_search_state(whole, owners, candidates, left, earlier), left.has(last)
  require needed == left.filter(wall => owners[wall] == owners[last]) + earlier
  require undecided == left.filter(wall => owners[wall] < owners[last])
  claim is_search_state(whole, owners, candidates, undecided, needed)

  own = left.filter(wall => owners[wall] == owners[last])
  prove are_whole_among(owners, own, candidates)
  prove are_whole_among(owners, undecided, candidates)
  prove are_whole_among(owners, needed, candidates)
  prove whole.are_limits(own), whole.are_limits(needed)
}

spec fn Search.is_for(
  self,
  whole: Frame,
  needed: [Size],
  candidates: [Size],
  targets: [Size],
) -> Bool {
  @walls.frame() == whole
    and @needed == needed
    and @candidates == candidates
    and @targets == targets
}

// Whether this is the same search as `earlier`, and has used at least as many walls.
spec fn Search.follows(self, earlier: Search) -> Bool {
  @is_for(earlier.walls.frame(), earlier.needed, earlier.candidates, earlier.targets)
    and @used >= earlier.used
}

// Whether a row is inside the needed walls and the used ones.
spec fn Search.lets_by(self, x: Row) -> Bool {
  passes(@walls.frame(), @needed, x)
    and every at, wall in @candidates { at >= @used or @walls.frame().slack(wall, x) >= 0 }
}

// The simplex looks at all that's let by, and stops whatever a needed or an added wall does.
spec fn Search.has_added_walls(self) -> Bool {
  state = @partial.tableau()
  @is_added.size == @candidates.size
    and (every x: Row {
      not @lets_by(x) or (is_inside(x, state.walls) and row.is_along(x, state.level))
    })
    and every x: Row {
      if is_inside(x, state.walls) {
        passes(@walls.frame(), @needed, x) and every at, wall in @candidates {
          not @is_added[at] or @walls.frame().slack(wall, x) >= 0
        }
      }
    }
}
