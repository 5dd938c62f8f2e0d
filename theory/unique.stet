// A cone has only one set of rays and lines that's right, in lowest terms and in order.

import ./basis { has_every_lead, is_basis, is_reduced }
import ./factors { content, is_lowest }
import ./frame { Frame, is_on_face }
import ./ray_order { are_in_order, is_before }
import ./row { Row, is_along, is_inside, mix }

pub spec fn are_lowest(rows: [Row], size: Int) -> Bool {
  every x in rows { x.entries.size == size and is_lowest(x) }
}

// The only row that lies in all the walls and has none of any line in it is all zeros.
pub proof fn reduced_is_zero(size: Int, walls: [Row], lines: [Row], x: Row) {
  require is_basis(size, walls, lines), is_along(x, walls), is_reduced(size, x, lines)
  claim every axis in 0..size { x.at(axis) == 0 }
}

proof fn parallel_rows_are_equal(size: Int, p: Int, x: Row, q: Int, y: Row) {
  require x.entries.size == size, y.entries.size == size, is_lowest(x), is_lowest(y)
  require p > 0, q > 0, every axis in 0..size { p * x.at(axis) == q * y.at(axis) }
  claim x == y

  factors.content_scales(p, x, q, y, size)
}

// A way off a ray that stays on its face would lead to another ray there.
proof fn no_way_off_ray(cone: Frame, at: Int, wall: Row, way: Row) {
  require cone.is_right(), 0 <= at < cone.rays.size, is_on_face(way, cone.rays[at], cone.walls)
  require cone.walls.has(wall), wall.dot(cone.rays[at]) > 0, wall.dot(way) == 0
  claim every other in cone.walls { other.dot(way) <= 0 }

  if any other in cone.walls { other.dot(way) > 0 } {
    found = frame.retreat(cone.walls, cone.rays[at], way)
    next = cone.ray_on(found.end)
    prove cone.walls.has(cone.wall_between(at, next))
  }
}

// Apart from the lines, a ray's face has only its multiples. The wall says which multiple `y` is.
pub proof fn is_multiple_of_ray(cone: Frame, at: Int, wall: Row, y: Row) {
  require cone.is_right(), 0 <= at < cone.rays.size, is_on_face(y, cone.rays[at], cone.walls)
  require is_reduced(cone.size, y, cone.lines), cone.walls.has(wall), wall.dot(cone.rays[at]) > 0
  claim every axis in 0..cone.size {
    wall.dot(cone.rays[at]) * y.at(axis) == wall.dot(y) * cone.rays[at].at(axis)
  }

  ray = cone.rays[at]
  rest = mix(wall.dot(ray), y, -wall.dot(y), ray)
  no_way_off_ray(cone, at, wall, rest)
  no_way_off_ray(cone, at, wall, mix(-1, rest, 0, rest))
  reduced_is_zero(cone.size, cone.walls, cone.lines, rest)
}

pub spec fn leads_of(size: Int, lines: [Row]) -> List<Int> { lines.map(line => line.lead(size)) }

// If the rows that lie in some walls also lie in others, they lead where the others' lines do.
pub proof fn has_leads(size: Int, walls: [Row], lines: [Row], others: [Row]) {
  require is_basis(size, walls, lines), basis.is_echelon(size, others)
  require every other in others { is_along(other, walls) }
  claim every lead in leads_of(size, others) { leads_of(size, lines).has(lead) }
}

proof fn only_one_basis(size: Int, walls: [Row], a: [Row], b: [Row]) {
  require is_basis(size, walls, a),
    is_basis(size, walls, b),
    are_lowest(a, size),
    are_lowest(b, size)
  claim a == b

  // Each basis leads wherever the other does.
  has_leads(size, walls, a, b)
  has_leads(size, walls, b, a)
  same_members_sorted(leads_of(size, a), leads_of(size, b), (x, y) => x < y)

  prove every at in 0..a.size { a[at] == b[at] } by { lines_are_equal(size, walls, a, b, at) }
}

proof fn lines_are_equal(size: Int, walls: [Row], a: [Row], b: [Row], at: Int) {
  require is_basis(size, walls, a),
    is_basis(size, walls, b),
    are_lowest(a, size),
    are_lowest(b, size)
  require a.size == b.size,
    0 <= at < a.size,
    every k in 0..a.size { a[k].lead(size) == b[k].lead(size) }
  claim a[at] == b[at]

  (p, q) = (b[at].at(a[at].lead(size)), a[at].at(a[at].lead(size)))
  rest = mix(p, a[at], -q, b[at])

  reduced_is_zero(size, walls, a, rest)

  parallel_rows_are_equal(size, p, a[at], q, b[at])
}

pub spec fn is_standard(cone: Frame) -> Bool {
  cone.is_right()
    and are_lowest(cone.rays, cone.size)
    and are_lowest(cone.lines, cone.size)
    and are_in_order(cone.rays, cone.size - 1)
}

proof fn has_same_ray(a: Frame, b: Frame, at: Int) {
  require is_standard(a), is_standard(b), a.size == b.size, a.walls == b.walls, a.lines == b.lines
  require 0 <= at < a.rays.size
  claim b.rays.has(a.rays[at])

  ray = a.rays[at]
  other = b.rays[b.ray_on(ray)]
  wall = a.walls[a.walls.find_where(each => each.dot(other) != 0) else never]
  is_multiple_of_ray(a, at, wall, other)
  parallel_rows_are_equal(a.size, wall.dot(ray), other, wall.dot(other), ray)
}

pub proof fn only_one_frame(a: Frame, b: Frame) {
  require is_standard(a), is_standard(b), a.size == b.size, a.walls == b.walls
  claim a == b

  only_one_basis(a.size, a.walls, a.lines, b.lines)

  // Each has all of the other's rays, and both are in order.
  prove every at, ray in a.rays { b.rays.has(ray) } by { has_same_ray(a, b, at) }
  prove every at, ray in b.rays { a.rays.has(ray) } by { has_same_ray(b, a, at) }
  prove every x: Row {
    every y: Row {
      not (is_before(x, y, a.size - 1) and is_before(y, x, a.size - 1))
    }
  } by {
    ray_order.is_one_way(x, y, a.size - 1)
  }

  same_members_sorted(a.rays, b.rays, (x, y) => is_before(x, y, a.size - 1))
}
