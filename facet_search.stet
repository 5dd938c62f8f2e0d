// Finds the walls that form a region's faces. A face is a largest set of rays on one wall, short of
// all of them. Of the walls that have the same face, the earliest forms it.

import bitset { BitSet }
import ./cone { Cone }
import ./position_set
import ./theory/facets { are_facets, is_covered_by, is_facet }
import ./theory/frame { Frame }
import ./theory/row { Row }

// A wall that forms a face, and the positions of the rays on it, in ascending order.
pub data Facet { wall: Size, rays: List<Size> }

pub spec fn Facet.lists_its_rays(self, cone: Frame) -> Bool {
  (every at in @rays {
    at < cone.rays.size and cone.slack(@wall, cone.rays[at]) == 0
  })
    and (every at, ray in cone.rays {
      cone.slack(@wall, ray) != 0 or any listed in @rays { listed == at }
    })
    and every j in 0..@rays.size {
      every i in 0..j { @rays[i] < @rays[j] }
    }
}

// Returns one facet for each face of the region, in order of their walls. The region mustn't be
// empty.
pub fn facets_of(cone: Cone) -> List<Facet> {
  claim are_facets(cone.frame(), result.map(facet => facet.wall))
  claim every facet in result { facet.lists_its_rays(cone.frame()) }

  contacts = Contacts.new(cone)
  contacts.facet_walls().map(wall => contacts.facet_at(wall))
}

// The same, without listing their rays.
pub fn facet_walls(cone: Cone) -> List<Size> {
  claim are_facets(cone.frame(), result)

  Contacts.new(cone).facet_walls()
}

// Which of a cone's rays are on which of the walls that could form a face.
type Contacts {
  cone: read Cone,
  // Every wall but the level ones.
  walls: BitSet,
  // The rays on each of those walls, and those walls at each ray.
  rays_on: List<BitSet>,
  walls_at: List<List<Size>>,
}
  claim every wall: Int {
    @walls.has(wall) == (0 <= wall < @cone.walls.size and not @cone.frame().is_level(wall))
  }

  claim @cone.are_rays_on(@rays_on, @walls, @cone.rays.size), @walls_at.size == @cone.rays.size
  claim every at, ray in @cone.frame().rays { lists_walls_of(@walls_at[at], @cone.frame(), ray) }

fn Contacts.new(cone: Cone) -> Contacts {
  claim identical(result.cone, cone)

  walls = cone.without_level(position_set.all_before(cone.walls.size))
  rays_on = cone.rays_on(walls)
  walls_at = cone.rays.map(ray => cone.without_level(ray.touches).list())
  Contacts { cone, walls, rays_on, walls_at }
}

fn Contacts.facet_walls(self) -> List<Size> {
  claim are_facets(@cone.frame(), result)

  var found = List<Size>()
  for wall in 1..@cone.walls.size {
    invariant facets.are_facets_before(@cone.frame(), found, wall)

    if @forms_face(wall) { found.push(wall) }
  }

  found
}

fn Contacts.facet_at(self, wall: Size) -> Facet {
  proved require @walls.has(wall)
  claim result.wall == wall, result.lists_its_rays(@cone.frame())

  Facet { wall, rays: @rays_on[wall].list() }
}

fn Contacts.forms_face(self, wall: Size) -> Bool {
  spec whole = @cone.frame()
  proved require wall < @cone.walls.size
  claim result == is_facet(whole, wall)

  // A level wall has the whole region on it, and not just a face.
  if @cone.level.has(wall) { return false }

  // A wall that touches only directions is parallel to the region there, and never meets it.
  proof points_have_weight(@cone)
  point = @rays_on[wall].list().first_where(at => @cone.rays[at].is_point()) else return false

  // Any wall that covers this one touches each of its points.
  others = @walls_at[point]
  prove whole.slack(wall, whole.rays[point]) == 0, facets.is_boundary(whole, wall)
  prove every other in 0..whole.walls.size {
    not is_covered_by(whole, wall, other) or any each in others { each == other }
  }

  not others.any(other => @covers(other, wall))
}

// Returns true if another wall has all of this one's rays, and either has more or is earlier.
fn Contacts.covers(self, other: Size, wall: Size) -> Bool {
  proved require @walls.has(wall), @walls.has(other)
  claim result == is_covered_by(@cone.frame(), wall, other)

  @is_under(wall, other) and (other < wall or not @is_under(other, wall))
}

fn Contacts.is_under(self, wall: Size, other: Size) -> Bool {
  spec whole = @cone.frame()
  proved require @walls.has(wall), @walls.has(other)
  claim result == facets.is_under(whole, wall, other)

  // Neither wall is level, so each one's set has just the rays that lie in it.
  prove every at, ray in whole.rays {
    @rays_on[wall].has(at) == (whole.slack(wall, ray) == 0)
      and @rays_on[other].has(at) == (whole.slack(other, ray) == 0)
  }

  @rays_on[other].has_all(@rays_on[wall])
}

// Whether these are the positions of just the walls that a ray is on, and that aren't level.
spec fn lists_walls_of(walls: [Size], cone: Frame, ray: Row) -> Bool {
  cone.has_walls(walls) and every wall in 0..cone.walls.size {
    (any listed in walls { listed == wall })
      == (cone.slack(wall, ray) == 0 and not cone.is_level(wall))
  }
}

proof fn points_have_weight(cone: Cone) {
  claim every at, ray in cone.rays {
    ray.is_point() == (cone.frame().slack(0, cone.frame().rays[at]) > 0)
  }
}
