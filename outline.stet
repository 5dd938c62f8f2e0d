// Puts the corners of a convex polygon in order around it.

import big { Integer }
import ./cone { Cone }
import ./facet_search { Facet }
import ./theory/facets
import ./theory/turning { are_convex, are_on, have_same_corners, is_outline, spot }
import ./vector { Vector, row_of }

spec fn spot_of(x: Vector) -> turning.Spot { spot(row_of(x), 3) }

pub spec fn spots_of(cone: Cone) -> List<turning.Spot> {
  turning.spots(cone.frame().rays, cone.space)
}

// Whether a cone is sorted, has two or three axes, and has only corners.
pub spec fn can_be_drawn(cone: Cone) -> Bool { 2 <= cone.space <= 3 and are_convex(spots_of(cone)) }

// Returns the outline of a sorted cone's polygon. On two axes it runs counterclockwise, and on
// three it goes first to the earlier neighbor.
pub fn of_polygon(cone: Cone) -> List<Size> {
  proved require can_be_drawn(cone), cone.rays.size > 0
  proved require cone.space == 2
    or any wall in cone.level.list() { spot(cone.frame().walls[wall], 3).has_direction() }
  claim turning.is_polygons_outline(result, spots_of(cone), cone.space)

  corners = List.filled_by(cone.rays.size, at => Size(at))
  prove every at in 0..corners.size { corners[at] == at }
  if cone.space == 2 { return around(cone, corners, vector.from_ints([0, 0, 1, 0])) }

  plane = cone.level.list().first_where(wall => has_direction(cone.walls[wall])) else never
  proof spots_are_on_wall(cone, plane, corners)
  earlier_way_around(cone, corners, cone.walls[plane])
}

// Returns the corners on a plane in order around it, going first to the earlier neighbor.
fn earlier_way_around(cone: Cone, corners: [Size], plane: Vector) -> List<Size> {
  spec normal = spot_of(plane)
  proved require can_be_drawn(cone), plane.size == 4, are_on(normal, spots_of(cone), corners)
  claim have_same_corners(result, corners), result.size < 2 or result[1] <= result[result.size - 1]
  claim is_outline(result, spots_of(cone), normal)
    or is_outline(result, spots_of(cone), normal.opposite())

  one_way = around(cone, corners, plane)
  if one_way.size < 2 or one_way[1] < one_way[one_way.size - 1] { return one_way }

  other_way = one_way[..1] + one_way[1..].reversed()
  proof turning.reverse_goes_around(one_way, spots_of(cone), normal, other_way)
  other_way
}

fn has_direction(wall: Vector) -> Bool {
  proved require wall.size == 4
  claim result == spot_of(wall).has_direction()

  not (wall[0].is_zero() and wall[1].is_zero() and wall[2].is_zero())
}

// Returns the outline of a solid's face, counterclockwise as seen from outside.
pub fn of_face(cone: Cone, face: Facet) -> List<Size> {
  proved require can_be_drawn(cone), cone.space == 3
  proved require facets.is_boundary(cone.frame(), face.wall), face.lists_its_rays(cone.frame())
  claim have_same_corners(result, face.rays)
  claim is_outline(result, spots_of(cone), spot(cone.frame().walls[face.wall], 3).opposite())

  outward = vector.negated(cone.walls[face.wall])
  proof boundary_has_direction(cone, face.wall)
  proof spots_are_on_wall(cone, face.wall, face.rays)
  prove spot_of(outward) == spot(cone.frame().walls[face.wall], 3).opposite()
  around(cone, face.rays, outward)
}

// Returns the corners on a plane counterclockwise, as seen from the side that its normal points to.
//
// They're given in order of their coordinates. So the outline goes from the first to the last past
// those on one side of the line between them, in that order, and comes back past the others.
fn around(cone: Cone, corners: [Size], plane: Vector) -> List<Size> {
  spec normal = spot_of(plane)
  proved require can_be_drawn(cone), plane.size == 4, are_on(normal, spots_of(cone), corners)
  claim have_same_corners(result, corners), is_outline(result, spots_of(cone), normal)

  if corners.size < 3 { return copy corners }

  (out, back) = chains(cone, corners, plane)
  outline = corners[..1] + out[..] + corners[corners.size - 1..] + back.reversed()
  proof turning.chains_go_around(
    turning.polygon_of(normal, spots_of(cone), corners),
    out,
    back,
    outline,
  )
  prove every at, corner in back { outline[outline.size - 1 - at] == corner }
  outline
}

// Divides the corners between the first and the last by which side of that line they're on.
fn chains(cone: Cone, corners: [Size], plane: Vector) -> (List<Size>, List<Size>) {
  spec normal = spot_of(plane)
  proved require can_be_drawn(cone), plane.size == 4, are_on(normal, spots_of(cone), corners)
  proved require corners.size >= 2

  spec polygon = turning.polygon_of(normal, spots_of(cone), corners)
  claim polygon.has_chain(result.0, false), polygon.has_chain(result.1, true)
  claim have_same_corners(result.0 + result.1, corners[1..corners.size - 1])

  (first, last) = (corners[0], corners[corners.size - 1])
  between = corners[1..corners.size - 1]
  var out = List<Size>(), back = List<Size>()
  for done, corner in between {
    invariant polygon.has_chain(out, false), polygon.has_chain(back, true)
    invariant every at in out { between[..done].has(at) },
      every at in back { between[..done].has(at) }
    invariant every at in between[..done] { out.has(at) or back.has(at) }

    if turn(cone, plane, first, corner, last) > 0 { out.push(corner) } else { back.push(corner) }
  }

  (out, back)
}

// Returns 1 if the path through three corners turns counterclockwise, and -1 if it turns the other
// way.
fn turn(cone: Cone, plane: Vector, first: Size, second: Size, third: Size) -> Int {
  spec all = spots_of(cone)
  proved require can_be_drawn(cone),
    plane.size == 4,
    max(first, max(second, third)) < cone.rays.size
  claim result == turning.turn(spot_of(plane), all[first], all[second], all[third])

  (a, b, c) = (in_space(cone, first), in_space(cone, second), in_space(cone, third))
  proof turning.area_gives_turn(spot_of(plane), all[first], all[second], all[third])
  area(plane, a, b, c).sign()
}

fn area(plane: Vector, a: Vector, b: Vector, c: Vector) -> Integer {
  proved require plane.size == 4, a.size == 4, b.size == 4, c.size == 4
  claim result.value() == turning.area(spot_of(plane), spot_of(a), spot_of(b), spot_of(c))

  a[3].mul(volume(plane, b, c))
    .add(b[3].mul(volume(plane, c, a)))
    .add(c[3].mul(volume(plane, a, b)))
}

// Returns a corner's three coordinates and its weight. On two axes, the third coordinate is 0.
fn in_space(cone: Cone, corner: Size) -> Vector {
  proved require 2 <= cone.space <= 3, corner < cone.rays.size
  claim result.size == 4, spot_of(result) == spots_of(cone)[corner]

  x = cone.rays[corner].vector
  if cone.space == 3 { x } else { [x[0], x[1], Integer.from_int(0), x[2]] }
}

fn volume(a: Vector, b: Vector, c: Vector) -> Integer {
  proved require a.size == 4, b.size == 4, c.size == 4
  claim result.value() == turning.volume(spot_of(a), spot_of(b), spot_of(c))

  a[0].mul(b[1].mul(c[2]).sub(b[2].mul(c[1])))
    .add(a[1].mul(b[2].mul(c[0]).sub(b[0].mul(c[2]))))
    .add(a[2].mul(b[0].mul(c[1]).sub(b[1].mul(c[0]))))
}

proof fn spots_are_on_wall(cone: Cone, wall: Int, on: [Size]) {
  require cone.space == 3, 0 <= wall < cone.walls.size
  require every at in on {
    at < cone.rays.size and cone.frame().slack(wall, cone.frame().rays[at]) == 0
  }

  claim every at in on {
    spot(cone.frame().walls[wall], 3).dot(spots_of(cone)[at]) == 0
  } by {
    turning.spots_have_same_dot(cone.frame().walls[wall], cone.frame().rays[at], 3)
  }
}

// A wall that had no direction would have all of the corners on it, or none.
proof fn boundary_has_direction(cone: Cone, wall: Int) {
  require cone.space == 3, facets.is_boundary(cone.frame(), wall)
  claim spot(cone.frame().walls[wall], 3).has_direction()

  (whole, plane) = (cone.frame(), cone.frame().walls[wall])
  if not spot(plane, 3).has_direction() {
    prove every ray in whole.rays {
      whole.slack(wall, ray) == plane.at(3) * whole.slack(0, ray)
    } by {
      turning.spots_have_same_dot(plane, ray, 3)
    }
  }
}
