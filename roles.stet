// Works out what each wall does for a cone's region. A wall is named by its position in the cone.
//
// Where walls could stand in for each other, `order` decides. It lists every wall but the cone's
// first, which isn't a limit, and an earlier one is preferred.

import bitset { BitSet }
import ./cone { Cone }

// A wall that forms a face, and the positions of the rays on it, in ascending order.
pub data Facet { wall: Size, rays: List<Size> }

// Returns the walls that the whole region lies in. The region mustn't be empty.
pub fn level_walls(cone: Cone, order: [Size]) -> List<Size> {
  order.filter(wall => cone.rays.all(ray => ray.touches.has(wall)))
}

// Returns the dimension of the region that has these level walls. Alone, they leave just the point,
// line, plane or larger space that the region spans, and that has a line for each dimension.
pub fn dimension(cone: Cone, level: [Size]) -> Size { cut_by_only(cone, level).lines.size }

// Returns one wall for each face of the region, in order. The region mustn't be empty.
pub fn facets(cone: Cone, order: [Size]) -> List<Facet> {
  var rays_on = List.filled(cone.walls.size, BitSet.new())
  for at, ray in cone.rays {
    for wall in ray.touches.iter() { rays_on[wall].add(at) }
  }

  // A face is a largest set of rays on one wall, short of all of them.
  is_level = rays_on.map(rays => rays.count() == cone.rays.size)
  var found = List<Facet>(), is_chosen = List.filled(cone.walls.size, false)
  for wall in order {
    if is_level[wall] { continue }

    // A wall that touches only directions is parallel to the region there, and never meets it.
    rays = rays_on[wall].list()
    point = rays.first_where(at => cone.rays[at].is_point()) else continue
    is_covered = cone.rays[point].touches.iter().any(other => {
      not is_level[other]
        and rays_on[other].has_all(rays_on[wall])
        and (is_chosen[other] or not rays_on[wall].has_all(rays_on[other]))
    })

    if is_covered { continue }
    is_chosen[wall] = true
    found.push(Facet { wall, rays })
  }

  found
}

// Returns the cone that some of a cone's walls would make without the others.
fn cut_by_only(cone: Cone, walls: [Size]) -> Cone {
  var partial = Cone.new(cone.space)
  for wall in walls { partial.cut(cone.walls[wall]) }
  partial
}
