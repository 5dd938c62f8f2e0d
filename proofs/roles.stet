// Connects the search for each wall's role to the theory of faces, and of what walls force.

part of roles

// Whether each wall's set has the positions of just the rays on it, or none if the wall is level.
spec fn are_rays_on(cone: Frame, rays_on: [BitSet]) -> Bool {
  rays_on.size == cone.walls.size
    and cone.rays.size <= Size.max_items()
    and every wall, rays in rays_on {
      every at: Int {
        rays.has(at)
          == (0 <= at < cone.rays.size
            and cone.slack(wall, cone.rays[at]) == 0
            and not cone.is_level(wall))
      }
    }
}

// Whether these are the positions of just the walls that a ray is on, and that aren't level.
spec fn lists_walls_of(walls: [Size], cone: Frame, ray: Row) -> Bool {
  cone.has_walls(walls) and every wall in 0..cone.walls.size {
    (any listed in walls { listed == wall })
      == (cone.slack(wall, ray) == 0 and not cone.is_level(wall))
  }
}

proof fn points_have_weight(cone: Cone) {
  claim every at, ray in cone.rays {
    ray.is_point() == (cone.frame().slack(0, cone.frame().rays[at]) > 0)
  }
}

// Both lists have whole limits from among `walls`, in order, and the undecided ones are earlier.
spec fn is_search_state(
  cone: Frame,
  owners: [Size],
  walls: [Size],
  undecided: [Size],
  needed: [Size],
) -> Bool {
  cone.are_limits(undecided)
    and cone.are_limits(needed)
    and are_whole_among(owners, undecided, walls)
    and are_whole_among(owners, needed, walls)
    and (every wall in undecided { walls.has(wall) })
    and every wall in needed {
      walls.has(wall) and every other in undecided { other < wall }
    }
}

proof fn round_keeps_state(
  cone: Frame,
  owners: [Size],
  walls: [Size],
  left: [Size],
  earlier: [Size],
  last: Size,
  undecided: [Size],
  needed: [Size],
) {
  require owners.size == cone.walls.size, ownership.are_ascending(owners), cone.are_limits(walls)
  require is_search_state(cone, owners, walls, left, earlier), left.has(last)
  require needed == left.filter(wall => owners[wall] == owners[last]) + earlier
  require undecided == left.filter(wall => owners[wall] < owners[last])
  claim is_search_state(cone, owners, walls, undecided, needed)

  own = left.filter(wall => owners[wall] == owners[last])
  prove are_whole_among(owners, own, walls)
  prove are_whole_among(owners, undecided, walls)
  prove are_whole_among(owners, needed, walls)
  prove cone.are_limits(own), cone.are_limits(needed)
}

spec fn Search.is_for(self, cone: Frame, needed: [Size], walls: [Size], targets: [Size]) -> Bool {
  @cone.frame() == cone and @needed == needed and @walls == walls and @targets == targets
}

// Whether this is the same search as `earlier`, and has used at least as many walls.
spec fn Search.follows(self, earlier: Search) -> Bool {
  @is_for(earlier.cone.frame(), earlier.needed, earlier.walls, earlier.targets)
    and @used >= earlier.used
}

// Whether a row is inside the needed walls and the used ones.
spec fn Search.lets_by(self, x: Row) -> Bool {
  passes(@cone.frame(), @needed, x)
    and every at, wall in @walls { at >= @used or @cone.frame().slack(wall, x) >= 0 }
}

// The simplex looks at all that's let by, and stops whatever a needed or an added wall does.
spec fn Search.has_added_walls(self) -> Bool {
  state = @partial.tableau()
  @is_added.size == @walls.size
    and (every x: Row {
      not @lets_by(x) or (is_inside(x, state.walls) and row.is_along(x, state.level))
    })
    and every x: Row {
      if is_inside(x, state.walls) {
        passes(@cone.frame(), @needed, x)
          and every at, wall in @walls { not @is_added[at] or @cone.frame().slack(wall, x) >= 0 }
      }
    }
}
