// What it means for a cone to have exactly the right rays, and what follows from that.
//
// A row belongs to the face that's formed by all of the walls that it lies in. The rays are right
// if every face that's more than the lines has one on it, and no ray is on another's face.

import ./basis { is_basis, is_reduced }
import ./row { Row, is_along, is_inside, mix }

pub spec data Frame { size: Int, walls: List<Row>, rays: List<Row>, lines: List<Row> }

// Whether `y` lies in every wall that `x` does.
pub spec fn is_on_face(y: Row, x: Row, walls: [Row]) -> Bool {
  every wall in walls { wall.dot(x) != 0 or wall.dot(y) == 0 }
}

// Whether `y` lies in every wall that both `a` and `b` do.
pub spec fn is_on_shared_face(y: Row, a: Row, b: Row, walls: [Row]) -> Bool {
  every wall in walls { wall.dot(a) != 0 or wall.dot(b) != 0 or wall.dot(y) == 0 }
}

pub spec fn has_every_face(walls: [Row], rays: [Row]) -> Bool {
  opaque
  every x: Row {
    if is_inside(x, walls) and not is_along(x, walls) {
      any ray in rays { is_on_face(ray, x, walls) }
    }
  }
}

pub spec fn has_none_spare(walls: [Row], rays: [Row]) -> Bool {
  opaque
  every i in 0..rays.size {
    every j in 0..rays.size { i == j or not is_on_face(rays[i], rays[j], walls) }
  }
}

pub spec fn Frame.allows_ray(self, ray: Row) -> Bool {
  is_inside(ray, @walls) and not is_along(ray, @walls) and is_reduced(@size, ray, @lines)
}

pub spec fn Frame.is_right(self) -> Bool {
  (every wall in @walls { wall.entries.size == @size })
    and is_basis(@size, @walls, @lines)
    and (every ray in @rays { @allows_ray(ray) })
    and has_every_face(@walls, @rays)
    and has_none_spare(@walls, @rays)
}

// Whether the first wall gives a row's weight, which is its last entry.
pub spec fn Frame.is_weighted(self) -> Bool {
  @size > 0 and @walls.size > 0 and @walls[0] == row.unit(@size, @size - 1)
}

pub spec fn Frame.has_point(self) -> Bool {
  any ray in @rays { ray.at(@size - 1) > 0 }
}

pub spec fn Frame.slack(self, wall: Int, x: Row) -> Int {
  if 0 <= wall < @walls.size { @walls[wall].dot(x) } else { 0 }
}

// Whether the whole region lies in a wall.
pub spec fn Frame.is_level(self, wall: Int) -> Bool {
  every ray in @rays { @slack(wall, ray) == 0 }
}

pub spec fn has_all_rays(wall: Row, cone: Frame) -> Bool {
  every ray in cone.rays { wall.dot(ray) == 0 }
}

// The first wall, and then the level ones.
pub spec fn Frame.level_rows(self) -> List<Row> {
  [row.unit(@size, @size - 1)] + @walls.filter(wall => every ray in @rays { wall.dot(ray) == 0 })
}

pub spec fn Frame.has_walls(self, walls: [Size]) -> Bool {
  every wall in walls { wall < @walls.size }
}

// Whether a row doesn't lie in one of the walls at these positions.
pub spec fn Frame.is_off(self, walls: [Size], x: Row) -> Bool {
  any wall in walls { @slack(wall, x) != 0 }
}

// Whether these are positions of walls after the first, in ascending order.
pub spec fn Frame.are_limits(self, walls: [Size]) -> Bool {
  (every wall in walls { 1 <= wall < @walls.size }) and every j in 0..walls.size {
    every i in 0..j { walls[i] < walls[j] }
  }
}

// Whether `fewer` has this cone's first wall, those at these positions, and no others.
pub spec fn Frame.has_part(self, fewer: Frame, walls: [Size]) -> Bool {
  fewer.size == @size
    and fewer.is_weighted()
    and fewer.walls.size == walls.size + 1
    and every at, wall in walls { wall < @walls.size and fewer.walls[at + 1] == @walls[wall] }
}

pub spec fn have_same_rows(a: [Row], b: [Row]) -> Bool {
  (every x in a { b.has(x) }) and every x in b { a.has(x) }
}

pub proof fn any_wall_order_is_right(before: Frame, after: Frame) {
  require before.is_right(), have_same_rows(before.walls, after.walls)
  require after.size == before.size, after.rays == before.rays, after.lines == before.lines
  claim after.is_right()

  prove every x: Row { is_inside(x, after.walls) == is_inside(x, before.walls) }
  prove every x: Row { is_along(x, after.walls) == is_along(x, before.walls) }
}

// Whether two rays share an edge, which is a face that has no third ray.
pub spec fn Frame.are_adjacent(self, i: Int, j: Int) -> Bool {
  0 <= i < @rays.size and 0 <= j < @rays.size and i != j and every k in 0..@rays.size {
    k == i or k == j or not is_on_shared_face(@rays[k], @rays[i], @rays[j], @walls)
  }
}

// The position of a ray that keeps two others from sharing an edge.
pub spec fn Frame.third_ray(self, i: Int, j: Int) -> Int {
  opaque

  require 0 <= i < @rays.size, 0 <= j < @rays.size, i != j, not @are_adjacent(i, j)
  claim 0 <= result < @rays.size, result != i, result != j
  claim is_on_shared_face(@rays[result], @rays[i], @rays[j], @walls)

  for k, ray in @rays {
    if k != i and k != j and is_on_shared_face(ray, @rays[i], @rays[j], @walls) { return k }
  }

  never
}

// The position of a ray on the face of `x`.
pub spec fn Frame.ray_on(self, x: Row) -> Int {
  opaque

  require @is_right(), is_inside(x, @walls), not is_along(x, @walls)
  claim 0 <= result < @rays.size and is_on_face(@rays[result], x, @walls)

  proof unfold has_every_face(@walls, @rays)

  @rays.find_where(ray => is_on_face(ray, x, @walls)) else never
}

// A wall that the ray at `i` lies in, and the one at `j` doesn't.
pub spec fn Frame.wall_between(self, i: Int, j: Int) -> Row {
  opaque

  require @is_right(), 0 <= i < @rays.size, 0 <= j < @rays.size, i != j
  claim @walls.has(result), result.dot(@rays[i]) == 0, result.dot(@rays[j]) > 0

  proof unfold has_none_spare(@walls, @rays)

  @walls[@walls.find_where(wall => wall.dot(@rays[i]) == 0 and wall.dot(@rays[j]) != 0) else never]
}

// The first wall that's met on the way from `x` in the direction opposite to `y`.
pub spec fn first_met(walls: [Row], x: Row, y: Row) -> Row {
  opaque

  require is_inside(x, walls), any wall in walls { wall.dot(y) > 0 }
  claim walls.has(result), result.dot(y) > 0
  claim every wall in walls { result.dot(y) * wall.dot(x) >= result.dot(x) * wall.dot(y) }

  (earlier, last) = (walls[..walls.size - 1], walls[walls.size - 1])
  if every wall in earlier { wall.dot(y) <= 0 } { return last }
  best = first_met(earlier, x, y)
  if best.dot(y) * last.dot(x) >= best.dot(x) * last.dot(y) { best } else { last }
}

// How many of the walls a row doesn't lie in.
pub spec fn looseness(walls: [Row], x: Row) -> Int { walls.count(wall => wall.dot(x) != 0) }

pub proof fn smaller_face_is_tighter(walls: [Row], x: Row, y: Row) {
  require is_on_face(y, x, walls)
  claim looseness(walls, y) <= looseness(walls, x)
  claim is_on_face(x, y, walls) or looseness(walls, y) < looseness(walls, x)

  if walls.size > 0 { smaller_face_is_tighter(walls[..walls.size - 1], x, y) }
}

// A row with as much of another taken out of it as the walls allow: `kept * x - taken * y`.
pub spec data Retreat { end: Row, wall: Row, kept: Int, taken: Int }

// Goes from `x` in the direction opposite to `y`, as far as the first wall, so to a smaller face.
pub spec fn retreat(walls: [Row], x: Row, y: Row) -> Retreat {
  opaque

  require is_inside(x, walls), is_on_face(y, x, walls), any wall in walls { wall.dot(y) > 0 }
  claim result.kept > 0, result.taken > 0
  claim every wall: Row {
    wall.dot(result.end) == result.kept * wall.dot(x) - result.taken * wall.dot(y)
  }

  claim is_inside(result.end, walls), is_on_face(result.end, x, walls)
  claim walls.has(result.wall), result.wall.dot(y) > 0, result.wall.dot(x) > 0
  claim result.wall.dot(result.end) == 0, looseness(walls, result.end) < looseness(walls, x)

  wall = first_met(walls, x, y)
  end = mix(wall.dot(y), x, -wall.dot(x), y)
  proof smaller_face_is_tighter(walls, x, end)
  Retreat { end, wall, kept: wall.dot(y), taken: wall.dot(x) }
}

// Whether a wall, which needn't be one of the cone's, has all of its lines in it.
pub spec fn Frame.has_lines_in(self, wall: Row) -> Bool {
  wall.entries.size <= @size and every line in @lines { wall.dot(line) == 0 }
}

// The position of a ray that's on the face of `x`, and on the same side of `wall`. There always is
// one, and by Farkas's lemma that's to say that `x` can be made from the lines and its face's rays.
pub spec fn Frame.ray_beside(self, x: Row, wall: Row) -> Int {
  opaque

  require @is_right(), is_inside(x, @walls), @has_lines_in(wall), wall.dot(x) != 0
  decreases looseness(@walls, x)
  claim 0 <= result < @rays.size and is_on_face(@rays[result], x, @walls)
  claim wall.dot(@rays[result]).sign() == wall.dot(x).sign()

  proof if is_along(x, @walls) { basis.made_of_lines(@size, @walls, @lines, wall, x) }

  at = @ray_on(x)
  if wall.dot(@rays[at]).sign() == wall.dot(x).sign() { return at }
  rest = retreat(@walls, x, @rays[at]).end
  prove wall.dot(rest).sign() == wall.dot(x).sign()
  @ray_beside(rest, wall)
}
