// Works out what each wall does for a cone's region. A wall is named by its position in the cone,
// and where walls could stand in for each other, an earlier one is preferred. The cone's first wall
// isn't a limit, and is never returned.

import bitset { BitSet }
import ./cone { Cone }
import ./theory/spans { are_level_walls }
import ./theory/frame { Frame }

// A wall that forms a face, and the positions of the rays on it, in ascending order.
pub data Facet { wall: Size, rays: List<Size> }

pub fn limit_walls(cone: Cone) -> List<Size> {
  claim result.size == cone.walls.size - 1, every at, wall in result { wall == at + 1 }
  claim every wall in 1..cone.walls.size { result[wall - 1] == wall }

  List.filled_by(cone.walls.size - 1, at => Size(at + 1))
}

// Returns the walls that the whole region lies in. The region mustn't be empty.
pub fn level_walls(cone: Cone) -> List<Size> {
  claim are_level_walls(cone.frame(), result)

  limit_walls(cone).filter(wall => is_level(cone, wall))
}

fn is_level(cone: Cone, wall: Size) -> Bool {
  claim if wall < cone.walls.size { result == cone.frame().is_level(wall) }

  prove every at, ray in cone.rays {
    wall >= cone.walls.size
      or ray.touches.has(wall) == (cone.frame().slack(wall, cone.frame().rays[at]) == 0)
  }

  cone.rays.all(ray => ray.touches.has(wall))
}

pub spec fn is_dimension(count: Int, cone: Frame) -> Bool {
  spans.have_dimension(cone.size, cone.level_rows(), count)
}

// Returns the dimension of the region that has these level walls. Alone, they leave just the point,
// line, plane or larger space that the region spans, and that has a line for each dimension.
pub fn dimension(cone: Cone, level: [Size]) -> Size {
  proved require cone.frame().has_point(), are_level_walls(cone.frame(), level)
  claim is_dimension(result, cone.frame())

  span = cut_by_only(cone, level)
  proof spans.level_part_has_dimension(cone.frame(), level, span.frame())
  span.lines.size
}

// Returns one wall for each face of the region, in order. The region mustn't be empty.
pub fn facets(cone: Cone) -> List<Facet> {
  var rays_on = List.filled(cone.walls.size, BitSet.new())
  for at, ray in cone.rays {
    for wall in ray.touches.iter() { rays_on[wall].add(at) }
  }

  // A face is a largest set of rays on one wall, short of all of them.
  are_level = rays_on.map(rays => rays.count() == cone.rays.size)
  var found = List<Facet>()
  for wall in 1..cone.walls.size {
    if are_level[wall] { continue }

    // A wall that touches only directions is parallel to the region there, and never meets it.
    rays = rays_on[wall].list()
    point = rays.first_where(at => cone.rays[at].is_point()) else continue
    is_covered = cone.rays[point].touches.iter().any(other => {
      not are_level[other]
        and rays_on[other].has_all(rays_on[wall])
        and (other < wall or not rays_on[wall].has_all(rays_on[other]))
    })

    if not is_covered { found.push(Facet { wall, rays }) }
  }

  found
}

// Returns some of the level walls that keep the region as flat as they all do, with none to spare.
pub fn flattening_walls(cone: Cone, level: [Size], dimension: Size) -> List<Size> {
  // With a second ray or another line, there would be a way out of the space that the region spans.
  just_enough(cone, level, partial => partial.rays.size == 1 and partial.lines.size == dimension)
}

// Returns some walls that no point is inside, with none to spare. The region has to be empty.
pub fn conflicting_walls(cone: Cone) -> List<Size> {
  just_enough(cone, limit_walls(cone), partial => partial.is_empty())
}

// Returns some of `walls`, in order, whose cone passes a test that it would fail without any one of
// them. The test has to pass for all of them together, and another cut mustn't make it fail.
//
// Each round starts from the walls that are known to be needed, and cuts by the others in order
// until the test passes. The last of those is needed too, and the ones after it aren't. So there
// are as many rounds as walls in the answer, however many there were to choose from.
fn just_enough(cone: Cone, walls: [Size], is_enough: fn(Cone) -> Bool) -> List<Size> {
  var needed = List<Size>(), undecided = walls.size
  loop {
    decreases undecided

    var partial = cut_by_only(cone, needed), used = 0
    while not is_enough(partial) {
      if used >= undecided { panic("all of the walls together are enough") }
      partial.cut(cone.walls[walls[used]])
      used += 1
    }

    if used == 0 { return needed }
    undecided = used - 1
    needed.insert(0, walls[undecided])
  }
}

// Returns the cone that some of a cone's walls would make without the others.
fn cut_by_only(cone: Cone, walls: [Size]) -> Cone {
  require every wall in walls { wall < cone.walls.size }
  claim cone.frame().has_part(result.frame(), walls)

  var partial = Cone.new(cone.space)
  for done, wall in walls {
    invariant cone.frame().has_part(partial.frame(), walls[..done])

    partial.cut(cone.walls[wall])
  }

  partial
}
