// Which way a path turns as it goes through the corners of a convex polygon.

import ./ray_order
import ./row { Row }

// A point, a direction or a plane in three dimensions.
pub spec data Spot { x: Int, y: Int, z: Int, weight: Int }

// A row that has two coordinates is taken to have 0 for its third.
pub spec fn spot(entries: Row, axes: Int) -> Spot {
  Spot {
    x: entries.at(0),
    y: entries.at(1),
    z: if axes == 3 { entries.at(2) } else { 0 },
    weight: entries.at(axes),
  }
}

pub spec fn spots(rows: [Row], axes: Int) -> List<Spot> { rows.map(entries => spot(entries, axes)) }

pub spec fn Spot.opposite(self) -> Spot { Spot { x: -@x, y: -@y, z: -@z, weight: -@weight } }

// The triple product, which is positive if the three are right-handed.
pub spec fn volume(a: Spot, b: Spot, c: Spot) -> Int {
  a.x * (b.y * c.z - b.z * c.y) + a.y * (b.z * c.x - b.x * c.z) + a.z * (b.x * c.y - b.y * c.x)
}

// The direction from one point to another.
pub spec fn step(from: Spot, to: Spot) -> Spot {
  Spot {
    x: to.x * from.weight - from.x * to.weight,
    y: to.y * from.weight - from.y * to.weight,
    z: to.z * from.weight - from.z * to.weight,
    weight: 0,
  }
}

// This is 1 if the path through three points turns counterclockwise, as seen from the side that
// `normal` points to. It's -1 if it turns the other way, and 0 if it doesn't turn.
pub spec fn turn(normal: Spot, a: Spot, b: Spot, c: Spot) -> Int {
  opaque
  volume(normal, step(a, b), step(b, c)).sign()
}

// Whether an outline turns counterclockwise at every three of its corners, and not just those that
// are next to each other. So it's convex, goes just once around, and never crosses itself.
pub spec fn goes_around(outline: [Size], corners: [Spot], normal: Spot) -> Bool {
  (every at in outline { at < corners.size }) and every k in 0..outline.size {
    every j in 0..k {
      every i in 0..j {
        turn(normal, corners[outline[i]], corners[outline[j]], corners[outline[k]]) > 0
      }
    }
  }
}

// Whether an outline has each of its corners just once, starts at the earliest, and goes around.
pub spec fn is_outline(outline: [Size], corners: [Spot], normal: Spot) -> Bool {
  goes_around(outline, corners, normal) and every j in 0..outline.size {
    outline[0] <= outline[j] and every i in 0..j { outline[i] != outline[j] }
  }
}

pub spec fn have_same_corners(a: [Size], b: [Size]) -> Bool {
  (every at in a { b.has(at) }) and every at in b { a.has(at) }
}

// Whether this is the outline of all of a polygon's corners. On two axes it's seen from above. On
// three, it goes first to the earlier neighbor.
pub spec fn is_polygons_outline(outline: [Size], corners: [Spot], axes: Int) -> Bool {
  (every at in 0..corners.size {
    any each in outline { each == at }
  })
    and if axes == 2 {
      is_outline(outline, corners, Spot { x: 0, y: 0, z: 1, weight: 0 })
    } else {
      (outline.size < 2 or outline[1] <= outline[outline.size - 1])
        and any normal: Spot { is_outline(outline, corners, normal) }
    }
}

// The same as `turn` but for its size, in a form that treats the three points alike.
pub spec fn area(normal: Spot, a: Spot, b: Spot, c: Spot) -> Int {
  opaque
  a.weight * volume(normal, b, c)
    + b.weight * volume(normal, c, a)
    + c.weight * volume(normal, a, b)
}

pub proof fn area_gives_turn(normal: Spot, a: Spot, b: Spot, c: Spot) {
  require b.weight > 0
  claim turn(normal, a, b, c) == area(normal, a, b, c).sign()

  prove volume(normal, step(a, b), step(b, c)) == b.weight * area(normal, a, b, c)
}

proof fn turn_in_any_order(normal: Spot, a: Spot, b: Spot, c: Spot) {
  require a.weight > 0, b.weight > 0, c.weight > 0

  spec way = turn(normal, a, b, c)
  claim turn(normal, b, c, a) == way, turn(normal, c, a, b) == way
  claim turn(normal, a, c, b) == -way, turn(normal, b, a, c) == -way, turn(normal, c, b, a) == -way
  claim turn(normal.opposite(), a, b, c) == -way

  area_gives_turn(normal, a, b, c)
  area_gives_turn(normal, b, c, a)
  area_gives_turn(normal, c, a, b)
  area_gives_turn(normal, a, c, b)
  area_gives_turn(normal, b, a, c)
  area_gives_turn(normal, c, b, a)
}

pub spec fn Spot.dot(self, other: Spot) -> Int {
  @x * other.x + @y * other.y + @z * other.z + @weight * other.weight
}

pub spec fn Spot.has_direction(self) -> Bool { @x != 0 or @y != 0 or @z != 0 }

// Whether a step in this direction leads to a later point.
spec fn Spot.is_forward(self) -> Bool {
  @weight == 0 and (@x > 0 or (@x == 0 and (@y > 0 or (@y == 0 and @z > 0))))
}

proof fn forward_never_cancels(p: Int, a: Spot, q: Int, b: Spot, r: Int, c: Spot) {
  require a.is_forward(), b.is_forward(), c.is_forward(), p >= 0, q >= 0, r > 0
  claim p * a.x + q * b.x + r * c.x != 0
    or p * a.y + q * b.y + r * c.y != 0
    or p * a.z + q * b.z + r * c.z != 0
}

// Whether a step goes forward within a plane, and heads to one side of a wall.
spec fn Spot.heads(self, plane: Spot, wall: Spot, sign: Int) -> Bool {
  @is_forward() and plane.dot(self) == 0 and wall.dot(self).sign() == sign
}

// Two forward steps that head to opposite sides of a wall aren't parallel.
proof fn steps_turn(plane: Spot, wall: Spot, u: Spot, v: Spot) {
  require plane.has_direction(), u.heads(plane, wall, -1), v.heads(plane, wall, 1)
  claim volume(plane, u, v) != 0

  if volume(plane, u, v) == 0 {
    cross = Spot {
      x: u.y * v.z - u.z * v.y,
      y: u.z * v.x - u.x * v.z,
      z: u.x * v.y - u.y * v.x,
      weight: 0,
    }

    cross_is_normal(plane, u, v)
    prove cross.x == 0, cross.y == 0, cross.z == 0
    forward_never_cancels(0, u, wall.dot(v), u, -wall.dot(u), v)
  }
}

spec fn Spot.square(self) -> Int {
  claim (result > 0) == @has_direction()

  @x * @x + @y * @y + @z * @z
}

// The cross product of two steps in a plane is a multiple of its normal.
proof fn cross_is_normal(plane: Spot, u: Spot, v: Spot) {
  require plane.dot(u) == 0, plane.dot(v) == 0, u.weight == 0, v.weight == 0
  claim plane.square() * (u.y * v.z - u.z * v.y) == volume(plane, u, v) * plane.x
  claim plane.square() * (u.z * v.x - u.x * v.z) == volume(plane, u, v) * plane.y
  claim plane.square() * (u.x * v.y - u.y * v.x) == volume(plane, u, v) * plane.z
}

// Of any three steps in a plane, each is a mix of the other two.
proof fn steps_depend(plane: Spot, t: Spot, u: Spot, v: Spot) {
  require plane.dot(t) == 0, plane.dot(u) == 0, plane.dot(v) == 0
  require t.weight == 0, u.weight == 0, v.weight == 0

  spec (p, q, r) = (volume(plane, u, v), volume(plane, v, t), volume(plane, t, u))
  claim p * t.x + q * u.x + r * v.x == 0
  claim p * t.y + q * u.y + r * v.y == 0
  claim p * t.z + q * u.z + r * v.z == 0
}

// All the forward steps that head to one side of a wall turn the same way to one that heads to the
// other.
proof fn steps_turn_alike(plane: Spot, wall: Spot, t: Spot, u: Spot, v: Spot) {
  require plane.has_direction(), t.heads(plane, wall, -1), u.heads(plane, wall, -1)
  require v.heads(plane, wall, 1)
  claim volume(plane, t, v).sign() == volume(plane, u, v).sign(), volume(plane, u, v) != 0

  steps_turn(plane, wall, t, v)
  steps_depend(plane, t, u, v)
  (p, q, r) = (volume(plane, u, v), volume(plane, v, t), volume(plane, t, u))
  mix_of_steps(wall, p, t, q, u, r, v)
}

proof fn mix_of_steps(wall: Spot, p: Int, t: Spot, q: Int, u: Spot, r: Int, v: Spot) {
  require t.is_forward(), u.is_forward(), v.is_forward(), p != 0
  require wall.dot(t) < 0, wall.dot(u) < 0, wall.dot(v) > 0
  require p * t.x + q * u.x + r * v.x == 0, p * t.y + q * u.y + r * v.y == 0
  require p * t.z + q * u.z + r * v.z == 0
  claim p.sign() != q.sign()

  prove p * wall.dot(t) + q * wall.dot(u) + r * wall.dot(v)
    == wall.x * (p * t.x + q * u.x + r * v.x)
      + wall.y * (p * t.y + q * u.y + r * v.y)
      + wall.z * (p * t.z + q * u.z + r * v.z)

  if p > 0 and q > 0 { forward_never_cancels(p, t, q, u, r, v) }
  if p < 0 and q < 0 { forward_never_cancels(-p, t, -q, u, -r, v) }
}

proof fn step_heads(plane: Spot, wall: Spot, from: Spot, to: Spot) {
  require plane.dot(from) == 0, plane.dot(to) == 0
  claim plane.dot(step(from, to)) == 0
  claim wall.dot(step(from, to)) == from.weight * wall.dot(to) - to.weight * wall.dot(from)
}

// Whether a wall has this corner on it, and the others inside it.
pub spec fn Spot.has_only(self, corners: [Spot], at: Int) -> Bool {
  every other, corner in corners { @dot(corner).sign() == Int(other != at) }
}

// Whether these are points in order of their coordinates, and none is between others.
pub spec fn are_convex(corners: [Spot]) -> Bool {
  (every corner in corners { corner.weight > 0 })
    and (every j in 0..corners.size {
      every i in 0..j { comes_before(corners[i], corners[j]) }
    })
    and every at in 0..corners.size { can_stand_alone(corners, at) }
}

pub spec fn comes_before(a: Spot, b: Spot) -> Bool {
  opaque
  step(a, b).is_forward()
}

pub spec fn can_stand_alone(corners: [Spot], at: Int) -> Bool {
  opaque
  any wall: Spot { wall.has_only(corners, at) }
}

// Whether these are the positions of some corners that are on a plane, in ascending order.
pub spec fn are_on(plane: Spot, corners: [Spot], on: [Size]) -> Bool {
  plane.has_direction()
    and (every at in on { at < corners.size and plane.dot(corners[at]) == 0 })
    and every j in 0..on.size {
      every i in 0..j { on[i] < on[j] }
    }
}

// A path from any earlier corner through `b` to any later one turns the same way.
proof fn turn_is_the_corners(
  plane: Spot,
  wall: Spot,
  a: Spot,
  a2: Spot,
  b: Spot,
  c: Spot,
  c2: Spot,
) {
  require plane.has_direction(), plane.dot(b) == 0, wall.dot(b) == 0, b.weight > 0
  require plane.dot(a) == 0, wall.dot(a) > 0, comes_before(a, b)
  require plane.dot(a2) == 0, wall.dot(a2) > 0, comes_before(a2, b)
  require plane.dot(c) == 0, wall.dot(c) > 0, comes_before(b, c)
  require plane.dot(c2) == 0, wall.dot(c2) > 0, comes_before(b, c2)
  claim turn(plane, a, b, c) == turn(plane, a2, b, c2), turn(plane, a, b, c) != 0

  step_heads(plane, wall, a, b)
  step_heads(plane, wall, a2, b)
  step_heads(plane, wall, b, c)
  step_heads(plane, wall, b, c2)
  either_step_may_change(plane, wall, step(a, b), step(a2, b), step(b, c), step(b, c2))
}

proof fn either_step_may_change(plane: Spot, wall: Spot, u: Spot, u2: Spot, v: Spot, v2: Spot) {
  require plane.has_direction(), u.heads(plane, wall, -1), u2.heads(plane, wall, -1)
  require v.heads(plane, wall, 1), v2.heads(plane, wall, 1)
  claim volume(plane, u, v).sign() == volume(plane, u2, v2).sign(), volume(plane, u, v) != 0

  steps_turn_alike(plane, wall, u, u2, v)
  steps_turn_alike(plane, wall.opposite(), v, v2, u2)
}

// A polygon's corners, and the line from the first to the last that divides them.
pub spec data Polygon { plane: Spot, corners: List<Spot>, first: Int, last: Int }

pub spec fn polygon_of(plane: Spot, corners: [Spot], on: [Size]) -> Polygon {
  require on.size > 0

  Polygon { plane, corners, first: on[0], last: on[on.size - 1] }
}

spec fn Polygon.has(self, at: Int) -> Bool {
  0 <= @first <= at <= @last < @corners.size and @plane.dot(@corners[at]) == 0
}

spec fn Polygon.is_right(self) -> Bool {
  are_convex(@corners) and @plane.has_direction() and @has(@first) and @has(@last)
}

spec fn Polygon.turn_at(self, a: Int, b: Int, c: Int) -> Int {
  if @has(a) and @has(b) and @has(c) {
    turn(@plane, @corners[a], @corners[b], @corners[c])
  } else {
    0
  }
}

// Whether the outline passes this corner on its way back from the last to the first.
spec fn Polygon.is_back(self, at: Int) -> Bool {
  @first < at < @last and @turn_at(@first, at, @last) <= 0
}

// Whether the outline comes to one corner before another.
spec fn Polygon.reaches(self, a: Int, b: Int) -> Bool {
  @has(a) and @has(b) and if @is_back(a) { @is_back(b) and b < a } else { @is_back(b) or a < b }
}

proof fn middle_decides(polygon: Polygon, a: Int, b: Int, c: Int) {
  require polygon.is_right(), polygon.has(a), polygon.has(b), polygon.has(c), a < b < c
  claim polygon.turn_at(a, b, c) == if polygon.is_back(b) { -1 } else { 1 }

  (plane, all, first, last) = (polygon.plane, polygon.corners, polygon.first, polygon.last)
  prove every wall: Spot {
    if wall.has_only(all, b) {
      turn(plane, all[a], all[b], all[c]) == turn(plane, all[first], all[b], all[last])
        and turn(plane, all[a], all[b], all[c]) != 0
    }
  } by {
    turn_is_the_corners(plane, wall, all[a], all[first], all[b], all[c], all[last])
  }

  unfold can_stand_alone(all, b)
}

proof fn outline_turns_left(polygon: Polygon, a: Int, b: Int, c: Int) {
  require polygon.is_right(), polygon.reaches(a, b), polygon.reaches(b, c)
  claim polygon.turn_at(a, b, c) > 0

  turn_in_any_order(polygon.plane, polygon.corners[a], polygon.corners[b], polygon.corners[c])

  // However the three are sorted, the one in the middle decides which way they turn.
  if a < b < c { middle_decides(polygon, a, b, c) }
  if a < c < b { middle_decides(polygon, a, c, b) }
  if b < a < c { middle_decides(polygon, b, a, c) }
  if b < c < a { middle_decides(polygon, b, c, a) }
  if c < a < b { middle_decides(polygon, c, a, b) }
  if c < b < a { middle_decides(polygon, c, b, a) }
}

// Whether these are in ascending order, between a polygon's ends, and all on one side of its line.
pub spec fn Polygon.has_chain(self, chain: [Size], is_back: Bool) -> Bool {
  (every at in chain { @has(at) and @first < at < @last and @is_back(at) == is_back })
    and every j in 0..chain.size {
      every i in 0..j { chain[i] < chain[j] }
    }
}

pub proof fn chains_go_around(polygon: Polygon, out: [Size], back: [Size], outline: [Size]) {
  require polygon.is_right(), polygon.first < polygon.last
  require polygon.has_chain(out, false), polygon.has_chain(back, true)
  require outline.size == out.size + back.size + 2
  require outline[0] == polygon.first, outline[out.size + 1] == polygon.last
  require every at in 1..out.size + 1 { outline[at] == out[at - 1] }
  require every at in out.size + 2..outline.size { outline[at] == back[outline.size - 1 - at] }
  claim is_outline(outline, polygon.corners, polygon.plane)

  prove every at in outline { polygon.has(at) }

  // The outline goes out in ascending order, and comes back in descending order.
  prove every j in 0..outline.size {
    every i in 0..j { polygon.reaches(outline[i], outline[j]) }
  }

  prove every k in 0..outline.size {
    every j in 0..k {
      every i in 0..j { polygon.turn_at(outline[i], outline[j], outline[k]) > 0 }
    }
  } by {
    outline_turns_left(polygon, outline[i], outline[j], outline[k])
  }
}

// From the other side, the same outline goes the other way.
pub proof fn reverse_goes_around(outline: [Size], corners: [Spot], normal: Spot, reversed: [Size]) {
  require is_outline(outline, corners, normal), every corner in corners { corner.weight > 0 }
  require reversed.size == outline.size > 0, reversed[0] == outline[0]
  require every at in 1..outline.size { reversed[at] == outline[outline.size - at] }
  claim is_outline(reversed, corners, normal.opposite()), have_same_corners(reversed, outline)

  size = outline.size
  prove every k in 0..size {
    every j in 0..k {
      every i in 0..j {
        turn(normal.opposite(), corners[reversed[i]], corners[reversed[j]], corners[reversed[k]])
          > 0
      }
    }
  } by {
    turn_in_any_order(normal, corners[reversed[i]], corners[reversed[j]], corners[reversed[k]])
  }
}

pub proof fn spots_have_same_dot(plane: Row, point: Row, axes: Int) {
  require 2 <= axes <= 3, point.entries.size == axes + 1
  claim spot(plane, axes).dot(spot(point, axes)) == plane.dot(point)

  row.dot_commutes(plane, point)
}

pub proof fn spots_have_same_order(a: Row, b: Row, axes: Int) {
  require 2 <= axes <= 3, a.at(axes) > 0, b.at(axes) > 0, ray_order.is_before(a, b, axes)
  claim comes_before(spot(a, axes), spot(b, axes))

  unfold ray_order.compare_from(a, b, axes, 0) 5
}

// The place after `at` in an outline of this size.
pub spec fn next_place(at: Int, size: Int) -> Int {
  if at + 1 < size { at + 1 } else { 0 }
}

spec fn line_through(a: Spot, b: Spot) -> Row {
  Row {
    entries: [
      a.y * b.weight - a.weight * b.y,
      a.weight * b.x - a.x * b.weight,
      a.x * b.y - a.y * b.x,
    ],
  }
}

proof fn line_gives_turn(a: Spot, b: Spot, c: Spot) {
  require b.weight > 0

  spec up = Spot { x: 0, y: 0, z: 1, weight: 0 }
  claim spot(line_through(a, b), 2).dot(c).sign() == turn(up, a, b, c)
  claim spot(line_through(a, b), 2).dot(a) == 0, spot(line_through(a, b), 2).dot(b) == 0
}

// A line along one side of an outline on two axes, which has the whole polygon inside it.
pub spec fn side_of(outline: [Size], corners: [Spot], at: Int) -> Row {
  opaque

  require is_polygons_outline(outline, corners, 2), are_convex(corners), 0 <= at < outline.size
  require every corner in corners { corner.z == 0 }
  claim result.entries.size == 3, result.at(0) != 0 or result.at(1) != 0
  claim every corner in corners { spot(result, 2).dot(corner) >= 0 }
  claim spot(result, 2).dot(corners[outline[at]]) == 0
  claim spot(result, 2).dot(corners[outline[next_place(at, outline.size)]]) == 0

  next = next_place(at, outline.size)
  (a, b) = (corners[outline[at]], corners[outline[next]])
  if outline.size == 1 { return Row { entries: [a.weight, 0, -a.x] } }

  prove comes_before(a, b) or comes_before(b, a)
  prove step(a, b).x != 0 or step(a, b).y != 0
  prove every k, corner in corners { spot(line_through(a, b), 2).dot(corner) >= 0 } by {
    place = outline.find_where(each => each == k) else never
    line_gives_turn(a, b, corner)
    up = Spot { x: 0, y: 0, z: 1, weight: 0 }
    turn_in_any_order(up, a, b, corner)
    if place != at and place != next {
      if next == 0 {
        prove turn(up, corners[outline[0]], corners[outline[place]], corners[outline[at]]) > 0
      } else if place < at {
        prove turn(up, corners[outline[place]], corners[outline[at]], corners[outline[next]]) > 0
      } else {
        prove turn(up, corners[outline[at]], corners[outline[next]], corners[outline[place]]) > 0
      }
    }
  }

  proof line_gives_turn(a, b, a)
  line_through(a, b)
}
