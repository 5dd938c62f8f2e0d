// Puts the corners of a convex polygon in order around it.

import big { Integer }
import ./cone { Cone }
import ./vector { Vector }

// Returns the outline of a sorted cone's polygon. On two axes it runs counterclockwise, and on
// three it goes first to the earlier neighbor. `level` is the walls that the polygon lies in.
pub fn of_polygon(cone: Cone, level: [Size]) -> List<Size> {
  corners = List.filled_by(cone.rays.size, at => Size(at))
  if cone.space == 2 { return around(cone, corners, vector.from_ints([0, 0, 1])) }

  // Corner 1 is always next to corner 0.
  plane =
    level.first_where(wall => not cone.walls[wall][..3].all(entry => entry.is_zero())) else never
  one_way = around(cone, corners, cone.walls[plane])
  if one_way.get(1) == 1 { one_way } else { of_face(cone, plane, corners) }
}

// Returns the outline of the corners on a wall, counterclockwise as seen from outside it.
pub fn of_face(cone: Cone, wall: Size, corners: [Size]) -> List<Size> {
  around(cone, corners, vector.negated(cone.walls[wall]))
}

// Returns the corners counterclockwise, as seen from the side that `normal` points to.
//
// They're given in order of their coordinates. So the outline goes from the first to the last past
// those on one side of the line between them, in that order, and comes back past the others.
fn around(cone: Cone, corners: [Size], normal: Vector) -> List<Size> {
  if corners.size < 3 { return copy corners }

  (first, last) = (corners[0], corners[corners.size - 1])
  var out = List<Size>(), back = List<Size>()
  for corner in corners[1..corners.size - 1] {
    if turn(cone, normal, first, corner, last) > 0 { out.push(corner) } else { back.push(corner) }
  }

  [first] + out + [last] + back.reversed()
}

// Returns 1 if going through three corners turns counterclockwise, and -1 if it turns the other
// way.
fn turn(cone: Cone, normal: Vector, first: Size, second: Size, third: Size) -> Int {
  (a, b, c) = (in_space(cone, first), in_space(cone, second), in_space(cone, third))
  a[3].mul(volume(normal, b, c))
    .add(b[3].mul(volume(normal, c, a)))
    .add(c[3].mul(volume(normal, a, b)))
    .sign()
}

// Returns a corner's three coordinates and its weight. On two axes, the third coordinate is 0.
fn in_space(cone: Cone, corner: Size) -> Vector {
  x = cone.rays[corner].vector
  if cone.space == 3 { x } else { [x[0], x[1], Integer.from_int(0), x[2]] }
}

// The triple product of three vectors' first three entries.
fn volume(a: Vector, b: Vector, c: Vector) -> Integer {
  a[0].mul(b[1].mul(c[2]).sub(b[2].mul(c[1])))
    .add(a[1].mul(b[2].mul(c[0]).sub(b[0].mul(c[2]))))
    .add(a[2].mul(b[0].mul(c[1]).sub(b[1].mul(c[0]))))
}
