// The double description method.
//
// A region in n dimensions is kept as a cone in n + 1, so that corners and endless directions need
// no separate cases. The last entry of a vector is its weight. A vector with a positive weight
// stands for the point that dividing by the weight gives, and one with no weight is a direction.
//
// The cone is described twice. Its walls say what's in it: each vector whose dot product with
// every wall, called its slack, is at least 0. Its rays and lines say how to make those vectors:
// add up any positive multiples of the rays, and any multiples of the lines.

import big { Integer }
import bitset { BitSet }
import ./theory/basis { is_basis }
import ./theory/row { Row, is_along, is_between, is_inside, is_slid }
import ./wall_set { count_shared, including, shared }
import ./vector { Vector, row_of, rows_of }

pub data Ray {
  vector: Vector,
  // The positions of the walls at which the ray has no slack.
  touches: BitSet,
}

fn Ray.weight(self) -> read Integer { @vector[@vector.size - 1] }

pub fn Ray.is_point(self) -> Bool { @weight().sign() > 0 }

// Points come before directions, and each are in order of their coordinates.
fn Ray.comes_before(self, other: Ray) -> Bool {
  if @is_point() != other.is_point() { return @is_point() }
  for axis, entry in @vector {
    order = if @is_point() {
      entry.mul(other.weight()).compare(other.vector[axis].mul(@weight()))
    } else {
      entry.compare(other.vector[axis])
    }

    if order != 0 { return order < 0 }
  }

  false
}

// No ray or line is ever spare. The lines are in reduced row echelon form, every ray is 0 wherever
// a line has its leading entry, and all are in lowest terms. So a cone has only one set of each,
// whatever order its walls came in.
pub type Cone {
  pub readonly space: Size,
  // The first wall keeps weights from being negative, and each cut adds another.
  pub readonly walls: List<Vector>,
  pub readonly rays: List<Ray>,
  pub readonly lines: List<Vector>,
}
  claim @walls.size > 0, every wall in @walls { wall.size == @space + 1 }
  claim row_of(@walls[0]) == row.unit(@space + 1, @space)
  claim every ray in @rays {
    ray.vector.size == @space + 1 and is_inside(row_of(ray.vector), rows_of(@walls))
  }
  claim every line in @lines { line.size == @space + 1 }
  claim is_basis(@space + 1, rows_of(@walls), rows_of(@lines))

// Returns the cone for the whole of a space with this many dimensions.
pub fn Cone.new(space: Size) -> Cone {
  claim result.space == space and result.walls.size == 1

  origin = vector.unit(space + 1, space)
  lines = List.filled_by(space, axis => vector.unit(space + 1, axis))
  prove rows_of(lines) == range_list(0, space).map(axis => row.unit(space + 1, axis))
  proof basis.units_are_basis(space + 1, space, rows_of([origin]))
  Cone { space, walls: [origin], rays: [Ray { vector: origin, touches: BitSet.new() }], lines }
}

// Returns true if the region has no points. Its cone may still have directions.
pub fn Cone.is_empty(self) -> Bool { not @rays.any(ray => ray.is_point()) }

// Puts the rays in an order that doesn't depend on the order of the cuts.
pub fn Cone.sort_rays(edit self) {
  claim @space == old @space and @walls == old @walls and @is_empty() == (old self).is_empty()

  @rays.sort_with((a, b) => a.comes_before(b))
}

// Keeps only the part of the cone whose slack at `wall` is at least 0.
pub fn Cone.cut(edit self, take wall: Vector) {
  require wall.size == @space + 1
  claim @space == old @space and @walls == old @walls + [old wall]

  // Taking the last line that crosses the wall leaves the others in echelon form.
  if @lines.find_last_where(line => not vector.dot(wall, line).is_zero()) is some(at) {
    @halve_line(at, wall)
  } else {
    @cut_rays(wall)
  }
}

// Cuts by a wall that a line crosses. Everything else slides along that line to the wall, and the
// half of the line that's inside becomes a ray.
fn Cone.halve_line(edit self, at: Size, take wall: Vector) {
  proved require wall.size == @space + 1,
    at < @lines.size,
    row_of(wall).dot(row_of(@lines[at])) != 0
  proved require every later in at + 1..@lines.size { row_of(wall).dot(row_of(@lines[later])) == 0 }
  claim @space == old @space and @walls == old @walls + [old wall]

  line = @lines.remove(at)
  inward = if vector.dot(wall, line).sign() > 0 { line } else { vector.negated(line) }
  prove is_along(row_of(inward), rows_of(@walls)) and row_of(wall).dot(row_of(inward)) > 0
  @lines = @lines.map(other => slide_to_wall(other, inward, wall))
  proof basis.halving_keeps_basis(
    @space + 1,
    rows_of(@walls),
    rows_of(old @lines),
    at,
    row_of(inward),
    row_of(wall),
    rows_of(@lines),
  )
  prove rows_of(@walls + [wall]) == rows_of(@walls) + [row_of(wall)]
  @rays = @rays.map(ray => {
    Ray {
      vector: slide_to_wall(ray.vector, inward, wall),
      touches: including(ray.touches, @walls.size),
    }
  })

  var touches = BitSet.new()
  _ = touches.add_range(0, @walls.size)
  @rays.push(Ray { vector: inward, touches })
  @walls.push(wall)
}

// Cuts by a wall that every line lies in. The rays outside are dropped, and each edge from one of
// them to a ray inside leaves a new ray where it crosses the wall.
fn Cone.cut_rays(edit self, take wall: Vector) {
  proved require wall.size == @space + 1,
    every line in @lines { row_of(wall).dot(row_of(line)) == 0 }
  claim @space == old @space and @walls == old @walls + [old wall]

  proof basis.keeps_basis(@space + 1, rows_of(@walls), rows_of(@lines), row_of(wall))
  prove rows_of(@walls + [wall]) == rows_of(@walls) + [row_of(wall)]
  sides = @rays.map(ray => vector.dot(wall, ray.vector).sign())
  var crossings = List<Ray>()
  for at, outside in @rays {
    invariant every ray in crossings {
      ray.vector.size == @space + 1 and is_inside(row_of(ray.vector), rows_of(@walls + [wall]))
    }

    if sides[at] >= 0 { continue }
    for neighbor in @neighbors(at) {
      if sides[neighbor] > 0 {
        crossings.push(crossing(outside, @rays[neighbor], wall, @walls.size))
      }
    }
  }

  var kept = List<Ray>()
  for at, ray in take replace(edit @rays, []) {
    if sides[at] < 0 { continue }
    kept.push(ray)
    if sides[at] == 0 { kept[kept.size - 1].touches.add(@walls.size) }
  }

  kept.append(crossings)
  @rays = kept
  @walls.push(wall)
}

// Returns the positions of the rays that share an edge with the one at `at`, in ascending order.
// Two rays do if no third one touches all the walls that they both touch.
pub fn Cone.neighbors(self, at: Size) -> List<Size> {
  require at < @rays.size

  // It takes this many walls to leave only an edge, which rules out most pairs quickly. A third
  // ray that touches all of a pair's walls has as many, so it's a candidate too.
  needed = @space - 1 - @lines.size
  touches = @rays[at].touches

  // Among thousands of walls, looking up the few that a ray touches beats comparing whole sets.
  listed = touches.list()
  is_sparse = listed.size * 64 < @walls.size
  var candidates = List<(Size, BitSet)>()
  for other, ray in @rays {
    in_common = if is_sparse {
      listed.count(wall => ray.touches.has(wall))
    } else {
      count_shared(touches, ray.touches)
    }

    if other != at and in_common >= needed {
      candidates.push((other, shared(touches, ray.touches)))
    }
  }

  candidates.filter_map(((other, walls)) => {
    is_blocked = candidates.any(((third, its_walls)) => third != other and its_walls.has_all(walls))
    if is_blocked { none } else { other }
  })
}

// Returns the ray where the edge between two rays crosses a wall, which is to go at `position`.
fn crossing(outside: Ray, inside: Ray, wall: Vector, position: Size) -> Ray {
  proved require row_of(wall).dot(row_of(inside.vector)) > 0

  touches = including(shared(outside.touches, inside.touches), position)
  Ray { vector: slide_to_wall(outside.vector, inside.vector, wall), touches }
}

// Adds to `start` the multiple of `inward` that leaves it with no slack at the wall.
fn slide_to_wall(start: [Integer], inward: [Integer], wall: Vector) -> Vector {
  require start.size == wall.size, inward.size == wall.size
  proved require row_of(wall).dot(row_of(inward)) > 0
  claim result.size == wall.size
  claim is_slid(row_of(result), row_of(start), row_of(inward), row_of(wall))
  claim if row_of(wall).dot(row_of(start)) < 0 {
    is_between(row_of(result), row_of(start), row_of(inward))
  }

  vector.combine(vector.dot(wall, inward), start, vector.dot(wall, start).neg(), inward)
}
