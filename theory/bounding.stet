// When some of a cone's walls are enough to keep its points inside another wall, called the bound.

import ./facets { are_enough, is_boundary, is_facet }
import ./forcing { forces, just_forces, needs, passes, passes_others, pushed }
import ./frame { Frame, is_on_face }
import ./ownership { are_whole, are_whole_among, have_same_owner }
import ./row { Row, is_inside, mix }
import ./spans { center }

pub spec fn is_occupied(cone: Frame) -> Bool {
  cone.is_right() and cone.is_weighted() and cone.has_point()
}

// Whether every row that passes the walls is inside the bound.
pub spec fn keep_inside(cone: Frame, walls: [Size], bound: Row) -> Bool {
  opaque
  every x: Row {
    if passes(cone, walls, x) { bound.dot(x) >= 0 }
  }
}

// Whether a point is outside the bound, and inside all of the walls but one limit's.
pub spec fn is_needed(cone: Frame, owners: [Size], walls: [Size], needed: Int, bound: Row) -> Bool {
  opaque
  any x: Row {
    cone.slack(0, x) > 0 and bound.dot(x) < 0 and passes_others(cone, owners, walls, needed, x)
  }
}

pub spec fn just_keep_inside(cone: Frame, owners: [Size], walls: [Size], bound: Row) -> Bool {
  keep_inside(cone, walls, bound)
    and are_whole(owners, walls)
    and every wall in walls { is_needed(cone, owners, walls, wall, bound) }
}

// Turns a row that's outside the bound, and may be a direction, into a point that is.
pub spec fn point_outside(cone: Frame, bound: Row, x: Row) -> Row {
  opaque

  require is_occupied(cone), cone.slack(0, x) >= 0, bound.dot(x) < 0
  claim cone.slack(0, result) > 0, bound.dot(result) < 0
  claim every wall in cone.walls { wall.dot(x) < 0 or wall.dot(result) >= 0 }

  mix(bound.dot(center(cone)).abs() + 1, x, 1, center(cone))
}

// A short way from where the region meets a bound, only the walls that are there can be broken.
pub proof fn touching_walls_are_enough(cone: Frame, kept: [Size], touching: [Size], bound: Row) {
  require is_occupied(cone), are_enough(cone, kept), cone.has_walls(kept), cone.has_walls(touching)
  require every x: Row {
    if is_inside(x, cone.walls) { bound.dot(x) >= 0 }
  }

  require every wall in kept {
    touching.has(wall)
      or any ray in cone.rays { bound.dot(ray) == 0 and cone.slack(wall, ray) != 0 }
  }

  claim keep_inside(cone, touching, bound)

  rays = cone.rays.filter(ray => bound.dot(ray) == 0)
  base = spans.sum_of(rays)
  prove every ray in rays { is_inside(ray, cone.walls) }
  prove bound.dot(base) == 0, is_inside(base, cone.walls)
  prove every wall in kept { touching.has(wall) or cone.slack(wall, base) > 0 }
  prove every x: Row {
    if passes(cone, touching, x) { bound.dot(x) >= 0 }
  } by {
    if passes(cone, touching, x) and bound.dot(x) < 0 {
      point = point_outside(cone, bound, x)
      walls = cone.walls + [bound]
      near = pushed(walls, base, point)
      prove every wall in kept { cone.slack(wall, near) >= 0 } by {
        prove walls[wall] == cone.walls[wall]
      }
    }
  }
}

// Whether `search` has a cone's first wall, the opposite of a bound, and then the candidates.
pub spec fn is_search(search: Frame, cone: Frame, candidates: [Size], bound: Row) -> Bool {
  search.walls.size == candidates.size + 2
    and cone.walls.size > 0
    and search.walls[0] == cone.walls[0]
    and (every x: Row { search.walls[1].dot(x) == -bound.dot(x) })
    and every at, wall in candidates {
      wall < cone.walls.size and search.walls[at + 2] == cone.walls[wall]
    }
}

// In a search, the candidates keep their owners, and the opposite wall has none of theirs.
pub spec fn are_search_owners(theirs: [Size], owners: [Size], candidates: [Size]) -> Bool {
  theirs.size == candidates.size + 2 and every at, wall in candidates {
    wall < owners.size and theirs[at + 2] == owners[wall] and theirs[1] < owners[wall]
  }
}

pub proof fn search_can_succeed(
  search: Frame,
  cone: Frame,
  candidates: [Size],
  bound: Row,
  all: [Size],
) {
  require is_search(search, cone, candidates, bound), keep_inside(cone, candidates, bound)
  require all.size == candidates.size + 1, every at, wall in all { wall == at + 1 }
  claim forces(search, all, [1])

  prove every x: Row {
    if passes(search, all, x) { search.slack(1, x) == 0 }
  } by {
    prove search.slack(all[0], x) >= 0
    prove every at, wall in candidates { cone.slack(wall, x) >= 0 } by {
      prove search.slack(all[at + 1], x) >= 0
    }
  }
}

// The opposite wall is always needed, since the region doesn't lie in the bound.
pub proof fn search_needs_opposite(
  search: Frame,
  cone: Frame,
  candidates: [Size],
  bound: Row,
  found: [Size],
) {
  require is_search(search, cone, candidates, bound), search.are_limits(found)
  require forces(search, found, [1])
  require any x: Row { is_inside(x, cone.walls) and bound.dot(x) != 0 }
  claim found.size > 0 and found[0] == 1
}

pub proof fn search_is_whole(
  search_owners: [Size],
  owners: [Size],
  candidates: [Size],
  all: [Size],
  found: [Size],
  walls: [Size],
) {
  require are_search_owners(search_owners, owners, candidates), are_whole(owners, candidates)
  require all.size == candidates.size + 1, every at, wall in all { wall == at + 1 }
  require are_whole_among(search_owners, found, all), found.size == walls.size + 1, found[0] == 1
  require every at, wall in walls {
    2 <= found[at + 1] < candidates.size + 2 and wall == candidates[found[at + 1] - 2]
  }

  claim are_whole(owners, walls)

  prove every at, wall in walls {
    every k, other in candidates { not have_same_owner(owners, wall, other) or walls.has(other) }
  } by {
    if have_same_owner(owners, wall, other) {
      prove have_same_owner(search_owners, found[at + 1], all[k + 1])
    }
  }
}

pub proof fn search_is_right(
  search: Frame,
  search_owners: [Size],
  cone: Frame,
  owners: [Size],
  candidates: [Size],
  bound: Row,
  found: [Size],
  walls: [Size],
) {
  require is_occupied(cone), is_search(search, cone, candidates, bound), search.are_limits(found)
  require are_search_owners(search_owners, owners, candidates)
  require just_forces(search, search_owners, found, [1]),
    found.size == walls.size + 1,
    found[0] == 1
  require every at, wall in walls { found[at + 1] >= 2 and wall == candidates[found[at + 1] - 2] }
  require are_whole(owners, walls)
  claim just_keep_inside(cone, owners, walls, bound)

  prove every x: Row {
    if passes(cone, walls, x) { bound.dot(x) >= 0 }
  } by {
    if passes(cone, walls, x) and bound.dot(x) < 0 {
      prove every at, wall in found { search.slack(wall, x) >= 0 }
    }
  }

  prove every at, needed in walls { is_needed(cone, owners, walls, needed, bound) } by {
    prove every x: Row {
      if search.slack(0, x) >= 0
          and search.slack(1, x) != 0
          and passes_others(search, search_owners, found, found[at + 1], x) {
        is_needed(cone, owners, walls, needed, bound)
      }
    } by {
      point = point_outside(cone, bound, x)
      prove passes_others(cone, owners, walls, needed, point)
    }
  }
}

// Whether a plane has all of these inside it, and not all on it.
pub spec fn supports(plane: Row, rows: [Row]) -> Bool {
  (every x in rows { plane.dot(x) >= 0 }) and any x in rows { plane.dot(x) > 0 }
}

// The position of a face that has all of the corners that are on a supporting plane. There's a wall
// where they meet, or else a short way from there would be in the cone and outside the plane.
pub spec fn facet_under(cone: Frame, plane: Row) -> Int {
  opaque

  require is_occupied(cone), cone.has_lines_in(plane), supports(plane, cone.rays)
  require any ray in cone.rays { plane.dot(ray) == 0 and cone.slack(0, ray) > 0 }
  claim is_facet(cone, result)
  claim every ray in cone.rays { plane.dot(ray) != 0 or cone.slack(result, ray) == 0 }

  rays = cone.rays.filter(ray => plane.dot(ray) == 0)
  (base, off) =
    (spans.sum_of(rays), cone.rays[cone.rays.find_where(ray => plane.dot(ray) > 0) else never])
  prove every ray in rays { is_inside(ray, cone.walls) }
  prove plane.dot(base) == 0, is_inside(base, cone.walls), cone.allows_ray(off)
  proof if is_on_face(off, base, cone.walls) {
    end = frame.retreat(cone.walls, base, off).end
    prove plane.dot(end) < 0
    prove plane.dot(cone.rays[cone.ray_beside(end, plane)]) < 0
  }

  wall = cone.walls.find_where(each => each.dot(base) == 0 and each.dot(off) != 0) else never
  prove every ray in cone.rays { plane.dot(ray) != 0 or cone.slack(wall, ray) == 0 }
  prove is_boundary(cone, wall)
  facets.facet_over(cone, wall)
}
