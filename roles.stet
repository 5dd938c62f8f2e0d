// Works out what each wall does for a cone's region. A wall is named by its position in the cone,
// and where walls could stand in for each other, an earlier one is preferred. The cone's first wall
// isn't a limit, and is never returned.

part proofs/roles

import bitset { BitSet }
import ./cone { Cone }
import ./theory/spans { are_level_walls }
import ./theory/facets { are_facets, is_covered_by, is_facet, is_under }
import ./theory/forcing { forces, just_forces, needs }
import ./theory/frame { Frame }
import ./vector
import ./wall_set

// A wall that forms a face, and the positions of the rays on it, in ascending order.
pub data Facet { wall: Size, rays: List<Size> }

// Returns every wall but the first.
pub fn limit_walls(cone: Cone) -> List<Size> {
  claim result.size == cone.walls.size - 1, every at, wall in result { wall == at + 1 }
  claim every wall in 1..cone.walls.size { result[wall - 1] == wall }

  List.filled_by(cone.walls.size - 1, at => Size(at + 1))
}

// Returns the walls that the whole region lies in. The region mustn't be empty.
pub fn level_walls(cone: Cone) -> List<Size> {
  claim are_level_walls(cone.frame(), result)

  limit_walls(cone).filter(wall => is_level(cone, wall))
}

fn is_level(cone: Cone, wall: Size) -> Bool {
  claim if wall < cone.walls.size { result == cone.frame().is_level(wall) }

  cone.rays.all(ray => ray.touches.has(wall))
}

pub spec fn is_dimension(count: Int, cone: Frame) -> Bool {
  spans.have_dimension(cone.size, cone.level_rows(), count)
}

// Returns the dimension of the region that has these level walls. Alone, they leave just the point,
// line, plane or larger space that the region spans, and that has a line for each dimension.
pub fn dimension(cone: Cone, level: [Size]) -> Size {
  proved require cone.frame().has_point(), are_level_walls(cone.frame(), level)
  claim is_dimension(result, cone.frame())

  span = cut_by_only(cone, level)
  proof spans.level_part_has_dimension(cone.frame(), level, span.frame())
  span.lines.size
}

// Returns one wall for each face of the region, in order. The region mustn't be empty.
pub fn facets_of(cone: Cone) -> List<Facet> {
  claim are_facets(cone.frame(), result.map(facet => facet.wall))
  claim every facet in result { facet.lists_its_rays(cone.frame()) }

  rays_on = rays_on_walls(cone)
  walls = facet_walls(cone, rays_on)
  walls.map(wall => facet_at(cone, rays_on, wall))
}

fn facet_walls(cone: Cone, rays_on: [BitSet]) -> List<Size> {
  proved require are_rays_on(cone.frame(), rays_on, cone.rays.size)
  claim are_facets(cone.frame(), result)

  are_level = level_flags(cone, rays_on)
  var walls = List<Size>()
  for wall in 1..cone.walls.size {
    invariant facets.are_facets_before(cone.frame(), walls, wall)

    if forms_face(cone, rays_on, are_level, wall) { walls.push(wall) }
  }

  walls
}

fn level_flags(cone: Cone, rays_on: [BitSet]) -> List<Bool> {
  proved require are_rays_on(cone.frame(), rays_on, cone.rays.size)
  claim result.size == rays_on.size
  claim every wall, level in result { level == cone.frame().is_level(wall) }

  all_rays = wall_set.all_before(cone.rays.size)
  rays_on.map(rays => rays.has_all(all_rays))
}

pub spec fn Facet.lists_its_rays(self, cone: Frame) -> Bool {
  (every at in @rays {
    at < cone.rays.size and cone.slack(@wall, cone.rays[at]) == 0
  })
    and (every at, ray in cone.rays {
      cone.slack(@wall, ray) != 0 or any listed in @rays { listed == at }
    })
    and every j in 0..@rays.size {
      every i in 0..j { @rays[i] < @rays[j] }
    }
}

fn facet_at(_cone: Cone, rays_on: [BitSet], wall: Size) -> Facet {
  proved require are_rays_on(_cone.frame(), rays_on, _cone.rays.size), wall < rays_on.size
  claim result.wall == wall, result.lists_its_rays(_cone.frame())

  Facet { wall, rays: rays_on[wall].list() }
}

// Returns the positions of the rays that are on each wall.
fn rays_on_walls(cone: Cone) -> List<BitSet> {
  claim are_rays_on(cone.frame(), result, cone.rays.size)

  var rays_on = List.filled(cone.walls.size, BitSet.new())
  for at, ray in cone.rays {
    invariant are_rays_on(cone.frame(), rays_on, at)

    prove cone.frame().rays[at] == vector.row_of(ray.vector)
    add_to_each(edit rays_on, ray.touches.list(), at)
  }

  rays_on
}

fn add_to_each(edit sets: [BitSet], chosen: [Size], number: Size) {
  proved require every at in chosen { at < sets.size }
  claim sets.size == old sets.size
  claim every at, set in sets {
    every n: Int {
      set.has(n) == ((old sets)[at].has(n) or (n == number and chosen.has(at)))
    }
  }

  for at in chosen { sets[at].add(number) }
}

// A face is a largest set of rays on one wall, short of all of them.
fn forms_face(cone: Cone, rays_on: [BitSet], are_level: [Bool], wall: Size) -> Bool {
  proved require are_rays_on(cone.frame(), rays_on, cone.rays.size), wall < rays_on.size
  proved require are_level.size == rays_on.size
  proved require every at, level in are_level { level == cone.frame().is_level(at) }
  claim result == is_facet(cone.frame(), wall)

  if are_level[wall] { return false }

  // A wall that touches only directions is parallel to the region there, and never meets it.
  proof points_have_weight(cone)
  point = rays_on[wall].list().first_where(at => cone.rays[at].is_point()) else return false

  // Any wall that covers this one touches each of its points.
  others = cone.rays[point].touches.list()
  prove cone.frame().slack(wall, cone.frame().rays[point]) == 0,
    facets.is_boundary(cone.frame(), wall)
  prove every other in 0..rays_on.size {
    not is_covered_by(cone.frame(), wall, other) or cone.rays[point].touches.has(other)
  }

  not others.any(other => not are_level[other] and covers(cone, rays_on, other, wall))
}

// Returns true if another wall has all of this one's rays, and either has more or is earlier.
fn covers(_cone: Cone, rays_on: [BitSet], other: Size, wall: Size) -> Bool {
  proved require are_rays_on(_cone.frame(), rays_on, _cone.rays.size)
  proved require wall < rays_on.size, other < rays_on.size
  claim _cone.frame().is_level(other) or result == is_covered_by(_cone.frame(), wall, other)

  rays_on[other].has_all(rays_on[wall])
    and (other < wall or not rays_on[wall].has_all(rays_on[other]))
}

// Returns some of the level walls that keep the region as flat as they all do, with none to spare.
pub fn flattening_walls(cone: Cone, level: [Size], dimension: Size) -> List<Size> {
  proved require cone.frame().has_point(), are_level_walls(cone.frame(), level)
  proved require is_dimension(dimension, cone.frame())
  claim cone.frame().are_limits(result), every wall in result { level.has(wall) }
  claim just_forces(cone.frame(), result, level)

  proof forcing.level_walls_force_themselves(cone.frame(), level)
  just_enough(cone, level, :flat(dimension))
}

// Returns some walls that no point is inside, with none to spare.
pub fn conflicting_walls(cone: Cone) -> List<Size> {
  proved require not cone.frame().has_point()
  claim cone.frame().are_limits(result), just_forces(cone.frame(), result, [0])

  walls = limit_walls(cone)
  proof forcing.empty_part_forces(cone.frame(), cone.frame(), walls)
  just_enough(cone, walls, :empty)
}

// What some walls have to do without the others. Once they have, another cut can't undo it.
type Goal = empty | flat(dimension: Size)

fn Goal.is_met_by(self, partial: Cone) -> Bool {
  match self {
    :empty => partial.is_empty()
    // With a second ray or another line, there would be a way out of the space that the region
    // spans.
    :flat(dimension) => partial.rays.size == 1 and partial.lines.size == dimension
  }
}

// Returns some of `walls`, in order, that meet a goal and wouldn't without any one of them.
//
// Each round starts from the walls that are known to be needed, and cuts by the others in order
// until the goal is met. The last of those is needed too, and the ones after it aren't. So there
// are as many rounds as walls in the answer, however many there were to choose from.
fn just_enough(cone: Cone, walls: [Size], goal: Goal) -> List<Size> {
  proved require cone.frame().are_limits(walls), goal.suits(cone.frame(), walls)
  proved require forces(cone.frame(), walls, goal.targets(walls))
  claim cone.frame().are_limits(result), every wall in result { walls.has(wall) }
  claim just_forces(cone.frame(), result, goal.targets(walls))
  claim terminates

  spec (whole, targets) = (cone.frame(), goal.targets(walls))
  var needed = List<Size>(), undecided = walls.size
  prove needed + walls[..undecided] == walls
  loop {
    invariant every wall in needed {
      walls.has(wall) and every at in 0..undecided { walls[at] < wall }
    }

    // The needed and undecided walls are enough, and wouldn't be without any needed one.
    invariant forces(whole, needed + walls[..undecided], targets),
      every wall in needed { needs(whole, needed + walls[..undecided], wall, targets) }
    decreases undecided

    used = count_until_met(cone, needed, walls, undecided, goal)
    spec left = needed + walls[..undecided]
    if used == 0 { return needed }

    spec earlier = needed
    undecided = used - 1
    needed.insert(0, walls[undecided])
    prove earlier + walls[..used] == earlier + walls[..undecided] + [walls[undecided]]
    proof forcing.round_keeps_forcing(
      whole,
      left,
      earlier,
      earlier + walls[..undecided],
      walls[undecided],
      needed + walls[..undecided],
      targets,
    )
  }
}

// Returns how many of `walls` it takes to meet a goal, beside the needed ones. `enough` of them do.
fn count_until_met(cone: Cone, needed: [Size], walls: [Size], enough: Size, goal: Goal) -> Size {
  spec targets = goal.targets(walls)
  proved require cone.frame().are_limits(walls), goal.suits(cone.frame(), walls)
  proved require enough <= walls.size, every wall in needed { walls.has(wall) }
  proved require forces(cone.frame(), needed + walls[..enough], targets)
  claim result <= enough, forces(cone.frame(), needed + walls[..result], targets)
  claim result == 0 or not forces(cone.frame(), needed + walls[..result - 1], targets)

  var partial = cut_by_only(cone, needed), used: Size = 0
  while not goal.is_met_by(partial) {
    invariant used <= enough, cone.frame().has_part(partial.frame(), needed + walls[..used])
    decreases walls.size - used

    proof goal_is_forced(goal, cone, walls, partial, needed + walls[..used])
    partial.cut(cone.walls[walls[used]])
    used += 1
  }

  proof goal_is_forced(goal, cone, walls, partial, needed + walls[..used])
  used
}

// Returns the cone that some of a cone's walls would make without the others.
fn cut_by_only(cone: Cone, walls: [Size]) -> Cone {
  proved require every wall in walls { wall < cone.walls.size }
  claim cone.frame().has_part(result.frame(), walls)

  var partial = Cone.new(cone.space)
  for done, wall in walls {
    invariant cone.frame().has_part(partial.frame(), walls[..done])

    partial.cut(cone.walls[wall])
  }

  partial
}
