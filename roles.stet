// Works out what each wall does for a cone's region. A wall is named by its position in the cone,
// and where walls could stand in for each other, an earlier one is preferred. The cone's first wall
// isn't a limit, and is never returned.
//
// A limit may have two walls, side by side, which are kept or dropped together. `owners` has a
// number for each wall, which those two share.

part proofs/roles

import bitset { BitSet }
import ./cone { Cone }
import ./elimination { lines_along }
import ./simplex { Simplex }
import ./theory/bounding
import ./theory/spans { are_level_walls }
import ./theory/facets { are_facets, is_covered_by, is_facet, is_under }
import ./theory/forcing { forces, is_stray, just_forces, needs, passes }
import ./theory/frame { Frame }
import ./theory/ownership { are_owners, are_whole, are_whole_among }
import ./theory/row { Row, is_inside }
import ./vector { Vector, row_of, rows_of, slack_sign }
import ./position_set

// A wall that forms a face, and the positions of the rays on it, in ascending order.
pub data Facet { wall: Size, rays: List<Size> }

// Returns every wall but the first, for a cone that has this many of those.
pub fn limit_walls(count: Size) -> List<Size> {
  require count < Size.max_items()
  claim result.size == count, every at, wall in result { wall == at + 1 }
  claim every wall in 1..count + 1 { result[wall - 1] == wall }

  List.filled_by(count, at => Size(at + 1))
}

// Returns the owners for a cone in which no limit has two walls.
pub fn separate_owners(cone: Cone) -> List<Size> {
  claim are_owners(result, cone.frame())

  List.filled_by(cone.walls.size, wall => Size(wall))
}

// Returns the walls that the whole region lies in. The region mustn't be empty.
pub fn level_walls(cone: Cone) -> List<Size> {
  claim are_level_walls(cone.frame(), result)

  cone.level_positions().list().filter(wall => wall > 0)
}

pub spec fn is_dimension(count: Int, cone: Frame) -> Bool {
  spans.have_dimension(cone.size, cone.level_rows(), count)
}

// Returns the dimension of the region that these walls keep flat. Alone, they leave just the point,
// line, plane or larger space that the region spans, and that has a line for each dimension.
pub fn dimension(cone: Cone, flattening: [Size], _level: [Size]) -> Size {
  proved require cone.frame().has_point(), are_level_walls(cone.frame(), _level)
  proved require every wall in flattening { _level.has(wall) }
  proved require forces(cone.frame(), flattening, _level)
  claim is_dimension(result, cone.frame())

  walls = [cone.walls[0]] + walls_at(cone, flattening)
  lines = lines_along(cone.space + 1, walls)
  spec span = Frame { size: cone.space + 1, walls: rows_of(walls), rays: [], lines: rows_of(lines) }
  proof forcing.flat_part_has_dimension(cone.frame(), _level, span, flattening)
  lines.size
}

// Returns one wall for each face of the region, in order. The region mustn't be empty.
pub fn facets_of(cone: Cone) -> List<Facet> {
  claim are_facets(cone.frame(), result.map(facet => facet.wall))
  claim every facet in result { facet.lists_its_rays(cone.frame()) }

  rays_on = rays_on_walls(cone)
  walls = facet_walls(cone, rays_on)
  walls.map(wall => facet_at(cone, rays_on, wall))
}

fn facet_walls(cone: Cone, rays_on: [BitSet]) -> List<Size> {
  proved require are_rays_on(cone.frame(), rays_on)
  claim are_facets(cone.frame(), result)

  level = cone.level_positions()
  touched = cone.rays.map(ray => position_set.without(ray.touches, level).list())
  var walls = List<Size>()
  for wall in 1..cone.walls.size {
    invariant facets.are_facets_before(cone.frame(), walls, wall)

    if forms_face(cone, rays_on, touched, wall) { walls.push(wall) }
  }

  walls
}

pub spec fn Facet.lists_its_rays(self, cone: Frame) -> Bool {
  (every at in @rays {
    at < cone.rays.size and cone.slack(@wall, cone.rays[at]) == 0
  })
    and (every at, ray in cone.rays {
      cone.slack(@wall, ray) != 0 or any listed in @rays { listed == at }
    })
    and every j in 0..@rays.size {
      every i in 0..j { @rays[i] < @rays[j] }
    }
}

fn facet_at(_cone: Cone, rays_on: [BitSet], wall: Size) -> Facet {
  proved require are_rays_on(_cone.frame(), rays_on), wall < rays_on.size
  proved require not _cone.frame().is_level(wall)
  claim result.wall == wall, result.lists_its_rays(_cone.frame())

  Facet { wall, rays: rays_on[wall].list() }
}

// Returns the positions of the rays that are on each wall, but leaves a level wall's set empty.
fn rays_on_walls(cone: Cone) -> List<BitSet> {
  claim are_rays_on(cone.frame(), result)

  cone.rays_on(
    position_set.without(position_set.all_before(cone.walls.size), cone.level_positions())
  )
}

// A face is a largest set of rays on one wall, short of all of them. `touched` lists the walls that
// each ray is on, but for the level ones.
fn forms_face(cone: Cone, rays_on: [BitSet], touched: [List<Size>], wall: Size) -> Bool {
  proved require are_rays_on(cone.frame(), rays_on), wall < rays_on.size
  proved require touched.size == cone.rays.size,
    every at, ray in cone.frame().rays { lists_walls_of(touched[at], cone.frame(), ray) }
  claim result == is_facet(cone.frame(), wall)

  // A wall that touches only directions is parallel to the region there, and never meets it.
  proof points_have_weight(cone)
  point = rays_on[wall].list().first_where(at => cone.rays[at].is_point()) else return false

  // Any wall that covers this one touches each of its points.
  others = touched[point]
  prove cone.frame().slack(wall, cone.frame().rays[point]) == 0,
    facets.is_boundary(cone.frame(), wall)
  prove every other in 0..rays_on.size {
    not is_covered_by(cone.frame(), wall, other) or any each in others { each == other }
  }

  not others.any(other => covers(cone, rays_on, other, wall))
}

// Returns true if another wall has all of this one's rays, and either has more or is earlier.
fn covers(_cone: Cone, rays_on: [BitSet], other: Size, wall: Size) -> Bool {
  proved require are_rays_on(_cone.frame(), rays_on)
  proved require wall < rays_on.size, other < rays_on.size
  proved require not _cone.frame().is_level(wall), not _cone.frame().is_level(other)
  claim result == is_covered_by(_cone.frame(), wall, other)

  rays_on[other].has_all(rays_on[wall])
    and (other < wall or not rays_on[wall].has_all(rays_on[other]))
}

// Returns some of the level walls that keep the region as flat as they all do, with none to spare.
pub fn flattening_walls(cone: Cone, owners: [Size], level: [Size]) -> List<Size> {
  proved require are_owners(owners, cone.frame())
  proved require cone.frame().has_point(), are_level_walls(cone.frame(), level)
  claim cone.frame().are_limits(result), every wall in result { level.has(wall) }
  claim just_forces(cone.frame(), owners, result, level), are_whole(owners, result)

  proof forcing.level_walls_force_themselves(cone.frame(), level)
  proof ownership.shared_walls_are_level(owners, cone.frame())
  just_enough(walls_of(cone), owners, level, level)
}

// Returns some walls that no point is inside, with none to spare.
pub fn conflicting_walls(cone: Walls, owners: [Size]) -> List<Size> {
  proved require are_owners(owners, cone.frame())
  proved require every x: Row {
    not is_inside(x, cone.frame().walls) or x.at(cone.space) == 0
  }

  claim cone.frame().are_limits(result), just_forces(cone.frame(), owners, result, [0])
  claim are_whole(owners, result)

  // Only directions lie in the first wall, so to keep everything in it is to leave no point.
  just_enough(cone, owners, limit_walls(cone.walls.size - 1), [0])
}

// Returns the walls that aren't redundant. The region mustn't be empty.
pub fn kept_walls(cone: Cone, owners: [Size]) -> List<Size> {
  proved require cone.frame().has_point(), are_owners(owners, cone.frame())
  claim are_whole(owners, result)
  claim facets.are_enough(cone.frame(), result), every wall in result { 0 < wall < cone.walls.size }

  level = level_walls(cone)
  flattening = flattening_walls(cone, owners, level)
  faces = facet_walls(cone, rays_on_walls(cone))
  proof facets.kept_are_just_enough(cone.frame(), owners, level, flattening, faces)
  proof facets.kept_are_whole(cone.frame(), owners, flattening, faces)
  flattening + faces
}

// Returns some of the candidates that together keep the region inside `bound`, with none to spare.
pub fn bounding_walls(cone: Cone, owners: [Size], candidates: [Size], bound: Vector) -> List<Size> {
  spec whole = cone.frame()
  proved require whole.has_point(), whole.are_limits(candidates), bound.size == cone.space + 1
  proved require are_owners(owners, whole), are_whole(owners, candidates)
  proved require bounding.keep_inside(whole, candidates, row_of(bound))
  proved require any x: Row { is_inside(x, whole.walls) and row_of(bound).dot(x) != 0 }
  claim whole.are_limits(result), bounding.just_keep_inside(whole, owners, result, row_of(bound))

  // They do that if, beside the opposite wall, they keep everything lying in it.
  opposite = vector.negated(bound)
  walls = [cone.walls[0], opposite] + walls_at(cone, candidates)
  search = Walls { space: cone.space, walls }
  search_owners = [Size(0), Size(0)] + candidates.map(wall => owners[wall])
  all = List.filled_by(candidates.size + 1, at => Size(at + 1))
  proof bounding.search_can_succeed(search.frame(), whole, candidates, row_of(bound), all)
  found = just_enough(search, search_owners, all, [1])
  proof bounding.search_needs_opposite(search.frame(), whole, candidates, row_of(bound), found)
  needed = found[1..].map(at => candidates[at - 2])
  proof bounding.search_is_whole(search_owners, owners, candidates, all, found, needed)
  proof bounding.search_is_right(
    search.frame(),
    search_owners,
    whole,
    owners,
    candidates,
    row_of(bound),
    found,
    needed,
  )
  needed
}

fn walls_at(cone: Cone, positions: [Size]) -> List<Vector> {
  proved require every at in positions { at < cone.walls.size }
  claim result.size == positions.size, every k, at in positions { result[k] == cone.walls[at] }

  positions.map(at => cone.walls[at])
}

// A cone that's known only by its walls. That's enough to search among them, and its rays might
// take far longer to find.
pub type Walls { pub readonly space: Size, pub readonly walls: [Vector] }
  claim @walls.size > 0, every wall in @walls { wall.size == @space + 1 }
  claim row_of(@walls[0]) == row.unit(@space + 1, @space)

pub spec fn Walls.frame(self) -> Frame {
  Frame { size: @space + 1, walls: rows_of(@walls), rays: [], lines: [] }
}

pub fn Walls.new(space: Size, walls: [Vector]) -> Walls {
  proved require walls.size > 0, every wall in walls { wall.size == space + 1 }
  proved require row_of(walls[0]) == row.unit(space + 1, space)
  claim result.space == space, result.walls == walls

  Walls { space, walls }
}

fn walls_of(cone: Cone) -> Walls { Walls { space: cone.space, walls: cone.walls } }

// Returns some of `walls`, in order, that force a cone to lie in the target walls, and wouldn't
// without those of any one limit.
//
// Each round starts from the walls that are known to be needed, and counts how many of the others
// it takes, in order. The limit that owns the last of those is needed too, and the ones after it
// aren't. So there are as many rounds as limits in the answer, however many there were to choose
// from.
fn just_enough(cone: Walls, owners: [Size], walls: [Size], targets: [Size]) -> List<Size> {
  proved require owners.size == cone.walls.size, ownership.are_ascending(owners)
  proved require cone.frame().are_limits(walls), cone.frame().has_walls(targets)
  proved require forces(cone.frame(), walls, targets)
  claim cone.frame().are_limits(result), every wall in result { walls.has(wall) }
  claim just_forces(cone.frame(), owners, result, targets), are_whole_among(owners, result, walls)
  claim terminates

  spec whole = cone.frame()
  var needed = List<Size>(), undecided = copy walls
  loop {
    // Each limit is needed, undecided or dropped as a whole.
    invariant is_search_state(whole, owners, walls, undecided, needed)

    // The needed and undecided walls are enough, and wouldn't be without any needed limit.
    invariant forces(whole, needed + undecided, targets),
      every wall in needed { needs(whole, owners, needed + undecided, wall, targets) }
    decreases undecided.size

    used = count_to_force(cone, needed, undecided, targets)
    if used == 0 { return needed }

    spec earlier = needed
    spec left = undecided
    last = undecided[used - 1]
    needed = undecided.filter(wall => owners[wall] == owners[last]) + needed
    undecided = undecided.filter(wall => owners[wall] < owners[last])
    proof round_keeps_state(whole, owners, walls, left, earlier, last, undecided, needed)
    proof forcing.round_keeps_forcing(
      whole,
      owners,
      earlier + left,
      earlier,
      earlier + left[..used - 1],
      last,
      needed + undecided,
      targets,
    )
  }
}

// Returns how many of `walls` it takes, beside the needed ones, to force the targets.
fn count_to_force(cone: Walls, needed: [Size], walls: [Size], targets: [Size]) -> Size {
  proved require cone.frame().has_walls(needed), cone.frame().has_walls(walls)
  proved require cone.frame().has_walls(targets), forces(cone.frame(), needed + walls, targets)
  claim result <= walls.size, forces(cone.frame(), needed + walls[..result], targets)
  claim result == 0 or not forces(cone.frame(), needed + walls[..result - 1], targets)

  var search = Search {
    cone,
    needed,
    walls,
    targets,
    partial: simplex_of(cone, needed),
    is_added: List.filled(walls.size, false),
    used: 0,
  }

  for target in targets {
    invariant search.is_for(cone.frame(), needed, walls, targets)

    search.force(target)
  }

  search.used
}

// A search for strays, which are vectors that are still off a target. Each gets the first wall that
// stops it added, and shows that the walls before that one aren't enough.
type Search {
  cone: read Walls,
  needed: [Size],
  walls: [Size],
  targets: [Size],
  // It has the first wall, the needed ones and the added ones. Their cone could have a vast number
  // of rays, even if the region has none.
  partial: Simplex,
  is_added: List<Bool>,
  // How many of `walls` it takes to reach the last that was added.
  used: Size,
}
  claim @partial.size == @cone.space + 1, @is_added.size == @walls.size, @used <= @walls.size
  claim @cone.frame().has_walls(@walls), @cone.frame().has_walls(@targets)
  claim forces(@cone.frame(), @needed + @walls, @targets), @has_added_walls()
  claim @used == 0 or not forces(@cone.frame(), @needed + @walls[..@used - 1], @targets)

// Uses as many walls as it takes to force one target.
fn Search.force(edit self, target: Size) {
  proved require @targets.has(target)
  claim @follows(old self)
  claim every x: Row { not @lets_by(x) or @cone.frame().slack(target, x) == 0 }

  wall = @cone.walls[target]
  if @partial.lies_in(wall) { return }
  opposite = vector.negated(wall)
  @rule_out(wall)
  @rule_out(opposite)

  // That leaves a dimension fewer to search, so most of the other targets need no search at all.
  @partial.keep_in(wall)
}

// Adds walls until nothing inside them has slack at one side of a target.
fn Search.rule_out(edit self, side: Vector) {
  proved require side.size == @cone.space + 1
  proved require every x: Row {
    row_of(side).dot(x) <= 0 or @cone.frame().is_off(@targets, x)
  }

  claim @follows(old self), every x: Row { not @lets_by(x) or row_of(side).dot(x) <= 0 }

  loop {
    decreases @is_added.count(done => not done)

    @stop(@partial.find(side) else return)
  }
}

// Adds the first wall that stops a stray.
fn Search.stop(edit self, stray: Vector) {
  spec x = row_of(stray)
  proved require stray.size == @cone.space + 1, is_inside(x, @partial.tableau().walls)
  proved require @cone.frame().is_off(@targets, x)
  claim @follows(old self)
  claim @is_added.count(done => not done) < (old @is_added).count(done => not done)

  at = first_to_stop(@cone, @walls, @is_added, stray)
  prove is_stray(@cone.frame(), @needed + @walls[..at], @targets, x)
  @partial.add(@cone.walls[@walls[at]])
  @is_added[at] = true
  @used = max(@used, at + 1)
}

// Returns the position of the first wall that a stray is outside. It's inside the added ones.
fn first_to_stop(cone: Walls, walls: [Size], is_added: [Bool], stray: Vector) -> Size {
  spec whole = cone.frame()
  spec x = row_of(stray)
  proved require whole.has_walls(walls), is_added.size == walls.size, stray.size == cone.space + 1
  proved require every at, wall in walls { not is_added[at] or whole.slack(wall, x) >= 0 }
  proved require any wall in walls { whole.slack(wall, x) < 0 }
  claim result < walls.size, whole.slack(walls[result], x) < 0
  claim every at in 0..result { whole.slack(walls[at], x) >= 0 }

  for at, wall in walls {
    if not is_added[at] and slack_sign(cone.walls[wall], stray) < 0 { return at }
  }

  never
}

// Returns a simplex that has a cone's first wall, and those at these positions.
fn simplex_of(cone: Walls, walls: [Size]) -> Simplex {
  proved require cone.frame().has_walls(walls)
  claim result.size == cone.space + 1, result.tableau().level.is_empty()
  claim every x: Row {
    is_inside(x, result.tableau().walls) == passes(cone.frame(), walls, x)
  }

  var partial = Simplex.new(cone.space + 1)
  partial.add(cone.walls[0])
  for done, wall in walls {
    invariant every x: Row {
      is_inside(x, partial.tableau().walls) == passes(cone.frame(), walls[..done], x)
    }

    partial.add(cone.walls[wall])
  }

  partial
}
