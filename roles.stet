// Works out what each wall does for a cone's region. A wall is named by its position in the cone,
// and where walls could stand in for each other, an earlier one is preferred. The cone's first wall
// isn't a limit, and is never returned.
//
// A limit may have two walls, side by side, which are kept or dropped together. `owners` has a
// number for each wall, which those two share.

import ./cone { Cone }
import ./elimination { lines_along }
import ./facet_search { facet_walls }
import ./theory/bounding
import ./theory/spans { are_level_walls }
import ./theory/facets
import ./theory/forcing { forces, just_forces }
import ./theory/frame { Frame }
import ./theory/ownership { are_owners, are_whole }
import ./theory/row { Row, is_inside }
import ./vector { Vector, row_of, rows_of }
import ./wall_search { Walls, just_enough }

// Returns every wall but the first, for a cone that has this many of those.
pub fn limit_walls(count: Size) -> List<Size> {
  require count < Size.max_items()
  claim result.size == count, every at, wall in result { wall == at + 1 }
  claim every wall in 1..count + 1 { result[wall - 1] == wall }

  List.filled_by(count, at => Size(at + 1))
}

pub spec fn is_dimension(count: Int, cone: Frame) -> Bool {
  spans.have_dimension(cone.size, cone.level_rows(), count)
}

// Returns the region's dimension, given all of its level walls or just enough to keep it as flat.
// Alone, they leave the point, line, plane or larger space that the region spans, and that has a
// line for each dimension.
pub fn dimension(cone: Cone, flattening: [Size]) -> Size {
  spec level = level_list(cone)
  proved require cone.frame().has_point(), every wall in flattening { level.has(wall) }
  proved require forces(cone.frame(), flattening, level)
  claim is_dimension(result, cone.frame())

  walls = [cone.walls[0]] + vectors_at(cone, flattening)
  lines = lines_along(cone.space + 1, walls)
  spec span = Frame { size: cone.space + 1, walls: rows_of(walls), rays: [], lines: rows_of(lines) }
  proof forcing.flat_part_has_dimension(cone.frame(), level, span, flattening)
  lines.size
}

// Returns some of the level walls that keep the region as flat as they all do, with none to spare.
pub fn flattening_walls(cone: Cone, owners: [Size]) -> List<Size> {
  proved require cone.frame().has_point(), are_owners(owners, cone.frame())
  claim cone.frame().are_limits(result), every wall in result { level_list(cone).has(wall) }
  claim just_forces(cone.frame(), owners, result, level_list(cone)), are_whole(owners, result)

  level = cone.level.list()
  proof level_walls_flatten(cone, level)
  proof ownership.shared_walls_are_level(owners, cone.frame())
  just_enough(Walls.new(cone.space, cone.walls), owners, level, level)
}

// Returns some walls that no point is inside, with none to spare.
pub fn conflicting_walls(walls: Walls, owners: [Size]) -> List<Size> {
  proved require are_owners(owners, walls.frame())
  proved require every x: Row {
    not is_inside(x, walls.frame().walls) or x.at(walls.space) == 0
  }

  claim walls.frame().are_limits(result), just_forces(walls.frame(), owners, result, [0])
  claim are_whole(owners, result)

  // Only directions lie in the first wall, so to keep everything in it is to leave no point.
  just_enough(walls, owners, limit_walls(walls.vectors.size - 1), [0])
}

// Returns the walls that aren't redundant. The region mustn't be empty.
pub fn kept_walls(cone: Cone, owners: [Size]) -> List<Size> {
  proved require cone.frame().has_point(), are_owners(owners, cone.frame())
  claim are_whole(owners, result)
  claim facets.are_enough(cone.frame(), result), every wall in result { 0 < wall < cone.walls.size }

  flattening = flattening_walls(cone, owners)
  faces = facet_walls(cone)
  proof facets.kept_are_just_enough(cone.frame(), owners, level_list(cone), flattening, faces)
  proof facets.kept_are_whole(cone.frame(), owners, flattening, faces)
  flattening + faces
}

// Returns some of the candidates that together keep the region inside `bound`, with none to spare.
pub fn bounding_walls(cone: Cone, owners: [Size], candidates: [Size], bound: Vector) -> List<Size> {
  spec whole = cone.frame()
  proved require whole.has_point(), whole.are_limits(candidates), bound.size == cone.space + 1
  proved require are_owners(owners, whole), are_whole(owners, candidates)
  proved require bounding.keep_inside(whole, candidates, row_of(bound))
  proved require any x: Row { is_inside(x, whole.walls) and row_of(bound).dot(x) != 0 }
  claim whole.are_limits(result), bounding.just_keep_inside(whole, owners, result, row_of(bound))

  // They do that if, beside the bound's opposite, they force it. That isn't one of the cone's
  // walls, so the search gets a list of its own, which has the opposite ahead of the candidates.
  ahead = [cone.walls[0], vector.negated(bound)]
  (opposite, first_candidate) = (Size(ahead.size - 1), ahead.size)
  vectors = ahead + vectors_at(cone, candidates)
  walls = Walls.new(cone.space, vectors)

  // No limit owns the opposite, so it shares the first wall's owner.
  search_owners = List.filled(ahead.size, owners[0]) + candidates.map(wall => owners[wall])
  all = limit_walls(vectors.size - 1)
  proof bounding.search_can_succeed(walls.frame(), whole, candidates, row_of(bound), all)
  found = just_enough(walls, search_owners, all, [opposite])

  // The region doesn't lie in the bound, so the opposite is always the first that's found.
  proof bounding.search_needs_opposite(walls.frame(), whole, candidates, row_of(bound), found)
  needed = found[1..].map(at => candidates[at - first_candidate])
  proof bounding.search_is_whole(search_owners, owners, candidates, all, found, needed)
  proof bounding.search_is_right(
    walls.frame(),
    search_owners,
    whole,
    owners,
    candidates,
    row_of(bound),
    found,
    needed,
  )
  needed
}

fn vectors_at(cone: Cone, positions: [Size]) -> List<Vector> {
  proved require every at in positions { at < cone.walls.size }
  claim result.size == positions.size, every k, at in positions { result[k] == cone.walls[at] }

  positions.map(at => cone.walls[at])
}

// What `cone.level.list()` gives for a region that isn't empty, for claims that can't call that.
pub spec fn level_list(cone: Cone) -> List<Size> {
  opaque

  claim are_level_walls(cone.frame(), result)

  all = range_list(1, cone.walls.size).map(at => Size(at))
  prove every wall in 1..cone.walls.size { all[wall - 1] == wall }
  all.filter(wall => cone.frame().is_level(wall))
}

// A region's level walls keep it flat by themselves.
pub proof fn level_walls_flatten(cone: Cone, level: [Size]) {
  require cone.frame().has_point(), level == cone.level.list()
  claim level == level_list(cone), forces(cone.frame(), level, level)

  prove every ray in cone.frame().rays { cone.frame().slack(0, ray) == ray.at(cone.space) } by {
    row.unit_picks_entry(cone.space + 1, cone.space, ray)
  }

  same_members_sorted(level, level_list(cone), (a, b) => a < b)
  forcing.level_walls_force_themselves(cone.frame(), level)
}
