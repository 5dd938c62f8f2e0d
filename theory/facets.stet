// The walls that form a region's faces, with those that keep it flat, are just enough to describe
// it.

import ./forcing { forces, just_forces, needs, passes, passes_others, pushed }
import ./frame { Frame }
import ./ownership { are_owners, are_whole }
import ./row { Row, is_inside, mix }
import ./spans { are_level_walls, center }

// Whether every ray on one wall is on another.
pub spec fn is_under(cone: Frame, wall: Int, other: Int) -> Bool {
  every ray in cone.rays { cone.slack(wall, ray) != 0 or cone.slack(other, ray) == 0 }
}

// Whether a wall has some of the region's points on it, but not all.
pub spec fn is_boundary(cone: Frame, wall: Int) -> Bool {
  0 <= wall < cone.walls.size
    and not cone.is_level(wall)
    and any ray in cone.rays { cone.slack(0, ray) > 0 and cone.slack(wall, ray) == 0 }
}

// Whether another wall forms a larger part of the boundary, or is earlier and forms the same part.
pub spec fn is_covered_by(cone: Frame, wall: Int, other: Int) -> Bool {
  0 <= other < cone.walls.size
    and not cone.is_level(other)
    and is_under(cone, wall, other)
    and (other < wall or not is_under(cone, other, wall))
}

pub spec fn is_facet(cone: Frame, wall: Int) -> Bool {
  is_boundary(cone, wall)
    and every other in 0..cone.walls.size { not is_covered_by(cone, wall, other) }
}

// Whether these are just the walls before `end` that form faces, in ascending order.
pub spec fn are_facets_before(cone: Frame, walls: [Size], end: Int) -> Bool {
  cone.are_limits(walls)
    and (every wall in walls { wall < end and is_facet(cone, wall) })
    and every wall in 1..end {
      not is_facet(cone, wall) or any each in walls { each == wall }
    }
}

pub spec fn are_facets(cone: Frame, walls: [Size]) -> Bool {
  are_facets_before(cone, walls, cone.walls.size)
}

spec fn rays_off(cone: Frame, wall: Int, end: Int) -> Int {
  require end <= cone.rays.size
  claim result >= 0

  if end <= 0 {
    0
  } else {
    rays_off(cone, wall, end - 1) + Int(cone.slack(wall, cone.rays[end - 1]) != 0)
  }
}

proof fn larger_face_has_more(cone: Frame, wall: Int, other: Int, end: Int) {
  require is_under(cone, wall, other), end <= cone.rays.size
  claim rays_off(cone, other, end) <= rays_off(cone, wall, end)
  claim rays_off(cone, other, end) < rays_off(cone, wall, end) or every at in 0..end {
    cone.slack(other, cone.rays[at]) != 0 or cone.slack(wall, cone.rays[at]) == 0
  }

  if end > 0 { larger_face_has_more(cone, wall, other, end - 1) }
}

// Every part of the boundary is on some face.
pub spec fn facet_over(cone: Frame, wall: Int) -> Int {
  opaque

  require is_boundary(cone, wall)
  decreases (rays_off(cone, wall, cone.rays.size), wall)
  claim is_facet(cone, result), is_under(cone, wall, result)

  for other in 0..cone.walls.size {
    if is_covered_by(cone, wall, other) {
      proof larger_face_has_more(cone, wall, other, cone.rays.size)
      return facet_over(cone, other)
    }
  }

  wall
}

// Whether every point that's inside the kept walls is inside them all.
pub spec fn are_enough(cone: Frame, kept: [Size]) -> Bool {
  opaque
  every x: Row {
    if cone.slack(0, x) > 0 and passes(cone, kept, x) { is_inside(x, cone.walls) }
  }
}

// Whether the kept walls would let a new point in if one's limit was left out.
pub spec fn is_needed(cone: Frame, owners: [Size], kept: [Size], needed: Int) -> Bool {
  opaque
  any x: Row { is_only_outside(cone, owners, kept, needed, x) }
}

pub spec fn is_only_outside(
  cone: Frame,
  owners: [Size],
  kept: [Size],
  needed: Int,
  x: Row,
) -> Bool {
  cone.slack(0, x) > 0
    and not is_inside(x, cone.walls)
    and passes_others(cone, owners, kept, needed, x)
}

pub spec fn are_just_enough(cone: Frame, owners: [Size], kept: [Size]) -> Bool {
  are_enough(cone, kept) and every wall in kept { is_needed(cone, owners, kept, wall) }
}

// The way from the center to a point outside leaves the region through a face.
proof fn leaves_through_facet(cone: Frame, facets: [Size], x: Row) {
  require cone.is_right(), cone.is_weighted(), cone.has_point(), are_facets(cone, facets)
  require cone.slack(0, x) > 0, passes(cone, facets, x)
  require every wall in 0..cone.walls.size { not cone.is_level(wall) or cone.slack(wall, x) == 0 }
  claim is_inside(x, cone.walls)

  if not is_inside(x, cone.walls) {
    (middle, back) = (center(cone), mix(-1, x, 0, x))
    prove every at, wall in cone.walls { wall.dot(middle) != 0 or wall.dot(back) == 0 } by {
      prove cone.slack(at, middle) == wall.dot(middle), cone.slack(at, x) == wall.dot(x)
    }

    found = frame.retreat(cone.walls, middle, back)
    prove every wall in 0..cone.walls.size {
      cone.slack(wall, middle) <= 0 or cone.slack(wall, x) < 0 or cone.slack(wall, found.end) > 0
    } by {
      prove cone.walls[wall].dot(found.end)
        == found.kept * cone.slack(wall, middle) + found.taken * cone.slack(wall, x)
    }

    met = cone.walls.find_where(wall => wall == found.wall) else never
    prove cone.slack(0, found.end) > 0, cone.slack(met, middle) > 0
    point = cone.rays[cone.ray_beside(found.end, cone.walls[0])]
    prove cone.slack(0, point) > 0 and cone.slack(met, point) == 0
    facet = facet_over(cone, met)
    prove cone.slack(facet, middle) > 0, cone.slack(facet, x) >= 0, cone.slack(facet, found.end) > 0
    off = cone.rays[cone.ray_beside(found.end, cone.walls[facet])]
    prove cone.slack(met, off) == 0 and cone.slack(facet, off) > 0
  }
}

// Just beyond the middle of a face, a point is inside every other.
proof fn facet_is_needed(cone: Frame, owners: [Size], kept: [Size], facet: Int) {
  require owners.size == cone.walls.size
  require cone.is_right(), cone.is_weighted(), cone.has_point(), is_facet(cone, facet)
  require every wall in kept {
    wall < cone.walls.size and (cone.is_level(wall) or is_facet(cone, wall))
  }

  claim is_needed(cone, owners, kept, facet)

  rays = cone.rays.filter(ray => cone.slack(facet, ray) == 0)
  (middle, on_face) = (center(cone), spans.sum_of(rays))
  prove every ray in rays { is_inside(ray, cone.walls) }
  prove every wall in 0..cone.walls.size {
    cone.slack(wall, on_face) >= 0
      and (cone.slack(wall, on_face) == 0) == is_under(cone, facet, wall)
  }

  x = pushed(cone.walls, on_face, mix(-1, middle, 0, middle))

  // No other face has all of this one's rays, so its middle is strictly inside them.
  prove is_only_outside(cone, owners, kept, facet, x)
}

// A way out of the region's span that starts at its center stays inside every face for a while.
proof fn flattening_wall_is_needed(
  cone: Frame,
  owners: [Size],
  level: [Size],
  flattening: [Size],
  facets: [Size],
  needed: Size,
) {
  require cone.is_right(), cone.is_weighted(), cone.has_point()
  require are_level_walls(cone, level),
    are_facets(cone, facets),
    just_forces(cone, owners, flattening, level)
  require flattening.has(needed), every wall in flattening { level.has(wall) }
  claim is_needed(cone, owners, flattening + facets, needed)

  prove every way: Row {
    if cone.slack(0, way) >= 0
        and passes_others(cone, owners, flattening, needed, way)
        and (any target in level { cone.slack(target, way) != 0 }) {
      is_needed(cone, owners, flattening + facets, needed)
    }
  } by {
    prove any wall in flattening { cone.slack(wall, way) < 0 }
    x = pushed(cone.walls, center(cone), way)
    prove every wall in flattening {
      cone.slack(wall, center(cone)) == 0 and cone.slack(wall, x) == cone.slack(wall, way)
    }

    prove is_only_outside(cone, owners, flattening + facets, needed, x)
  }

  unfold needs(cone, owners, flattening, needed, level)
}

pub proof fn kept_are_just_enough(
  cone: Frame,
  owners: [Size],
  level: [Size],
  flattening: [Size],
  facets: [Size],
) {
  require owners.size == cone.walls.size
  require cone.is_right(), cone.is_weighted(), cone.has_point()
  require are_level_walls(cone, level),
    are_facets(cone, facets),
    just_forces(cone, owners, flattening, level)
  require every wall in flattening { level.has(wall) }
  claim are_just_enough(cone, owners, flattening + facets)

  kept = flattening + facets
  prove not cone.is_level(0)
  prove every x: Row {
    if cone.slack(0, x) > 0 and passes(cone, kept, x) { is_inside(x, cone.walls) }
  } by {
    leaves_through_facet(cone, facets, x)
  }

  prove every wall in flattening { is_needed(cone, owners, kept, wall) } by {
    flattening_wall_is_needed(cone, owners, level, flattening, facets, wall)
  }

  prove every wall in facets { is_needed(cone, owners, kept, wall) } by {
    facet_is_needed(cone, owners, kept, wall)
  }
}

// A wall that forms a face doesn't belong to an equation.
pub proof fn kept_are_whole(cone: Frame, owners: [Size], flattening: [Size], facets: [Size]) {
  require cone.is_right(), are_owners(owners, cone), are_facets(cone, facets)
  require are_whole(owners, flattening)
  claim are_whole(owners, flattening + facets)

  ownership.shared_walls_are_level(owners, cone)
}
