// Vectors as proofs see them, whose numbers have no limit. Nothing in this folder is compiled.

pub spec data Row { entries: List<Int> }

// A row has zeros past its end, so that most facts about rows don't depend on their sizes.
pub spec fn Row.at(self, axis: Int) -> Int {
  if 0 <= axis < @entries.size { @entries[axis] } else { 0 }
}

// The dot product of two rows' first `count` entries.
pub spec fn Row.partial_dot(self, other: Row, count: Int) -> Int {
  if count <= 0 { return 0 }
  @partial_dot(other, count - 1) + @at(count - 1) * other.at(count - 1)
}

pub spec fn Row.dot(self, other: Row) -> Int {
  opaque
  @partial_dot(other, @entries.size)
}

pub spec fn is_inside(x: Row, walls: [Row]) -> Bool {
  every wall in walls { wall.dot(x) >= 0 }
}

pub spec fn is_along(x: Row, walls: [Row]) -> Bool {
  every wall in walls { wall.dot(x) == 0 }
}

// The row of this size that has a 1 at `axis`, and zeros elsewhere.
pub spec fn unit(size: Int, axis: Int) -> Row {
  opaque

  claim result.entries.size == max(size, 0)
  claim every at in 0..size { result.entries[at] == Int(at == axis) }

  Row { entries: range_list(0, size).map(at => Int(at == axis)) }
}

// A dot product with a unit row is the other row's entry at that axis.
pub proof fn unit_picks_entry(size: Int, axis: Int, x: Row) {
  require 0 <= axis < size

  about unit(size, axis).dot(x)
  claim unit(size, axis).dot(x) == x.at(axis)
}

pub proof fn picks_entry_of_wall(wall: Row, size: Int, axis: Int) {
  require 0 <= axis < size, wall.entries.size == size
  claim wall.dot(unit(size, axis)) == wall.at(axis)

  prove every count in 0..size + 1 {
    wall.partial_dot(unit(size, axis), count) == if axis < count { wall.at(axis) } else { 0 }
  }
}

// The row `p * a + q * b`.
pub spec fn mix(p: Int, a: Row, q: Int, b: Row) -> Row {
  opaque
  size = max(a.entries.size, b.entries.size)
  Row { entries: range_list(0, size).map(axis => p * a.at(axis) + q * b.at(axis)) }
}

pub proof fn mix_at(p: Int, a: Row, q: Int, b: Row, axis: Int) {
  about mix(p, a, q, b).at(axis)
  claim mix(p, a, q, b).at(axis) == p * a.at(axis) + q * b.at(axis)
}

// If `scale * sum` is `p * a + q * b`, then so it is with their dot products.
pub proof fn dot_is_linear(wall: Row, scale: Int, sum: Row, p: Int, a: Row, q: Int, b: Row) {
  require every axis in 0..wall.entries.size {
    scale * sum.at(axis) == p * a.at(axis) + q * b.at(axis)
  }

  claim scale * wall.dot(sum) == p * wall.dot(a) + q * wall.dot(b)

  prove every count in 0..wall.entries.size + 1 {
    scale * wall.partial_dot(sum, count)
      == p * wall.partial_dot(a, count) + q * wall.partial_dot(b, count)
  }
}

pub proof fn mix_dot(wall: Row, p: Int, a: Row, q: Int, b: Row) {
  about wall.dot(mix(p, a, q, b))
  claim wall.dot(mix(p, a, q, b)) == p * wall.dot(a) + q * wall.dot(b)

  dot_is_linear(wall, 1, mix(p, a, q, b), p, a, q, b)
}

// Whether `moved` is `start` after a slide along a line to a wall. It's on the same side as before
// of any wall that the line lies in, and of every wall if it didn't have to move.
pub spec fn is_slid(moved: Row, start: Row, line: Row, wall: Row) -> Bool {
  opaque
  wall.dot(moved) == 0 and every other: Row {
    if other.dot(line) == 0 or wall.dot(start) == 0 {
      other.dot(moved).sign() == other.dot(start).sign()
    }
  }
}

// Whether `middle` is between two rows. It's inside any wall that they both are, and then lies in
// it only if they both do.
pub spec fn is_between(middle: Row, a: Row, b: Row) -> Bool {
  opaque
  every wall: Row {
    if wall.dot(a) >= 0 and wall.dot(b) >= 0 {
      wall.dot(middle).sign() == max(wall.dot(a), wall.dot(b)).sign()
    }
  }
}

// The first axis at which a row isn't 0, or `size` if there's none before that.
pub spec fn Row.lead(self, size: Int) -> Int {
  opaque

  claim min(0, size) <= result <= size
  claim every axis in 0..result { @at(axis) == 0 }
  claim result == size or @at(result) != 0

  if size <= 0 { return size }
  earlier = @lead(size - 1)
  if earlier < size - 1 or @at(earlier) != 0 { earlier } else { size }
}

pub proof fn zero_dot(wall: Row, x: Row, size: Int) {
  require wall.entries.size <= size, x.lead(size) == size
  claim wall.dot(x) == 0
}

// Slides `start` along a line that crosses a wall, until it lies in that wall.
pub spec fn slide(start: Row, line: Row, wall: Row) -> Row {
  opaque

  require wall.dot(line) != 0
  claim is_slid(result, start, line, wall)

  if wall.dot(line) > 0 {
    mix(wall.dot(line), start, -wall.dot(start), line)
  } else {
    mix(-wall.dot(line), start, wall.dot(start), line)
  }
}

// A slide doesn't change the sign of an entry at which the line is 0.
pub proof fn slid_entry(moved: Row, start: Row, line: Row, wall: Row, axis: Int) {
  require is_slid(moved, start, line, wall), axis >= 0, line.at(axis) == 0 or wall.dot(start) == 0
  claim moved.at(axis).sign() == start.at(axis).sign()

  unit_picks_entry(axis + 1, axis, moved)
}

proof fn zeros_add_nothing(a: Row, b: Row, count: Int) {
  require count >= a.entries.size
  claim a.partial_dot(b, count) == a.dot(b)

  if count > a.entries.size { zeros_add_nothing(a, b, count - 1) }
}

// A dot product depends only on the products of the entries.
pub proof fn same_products(a: Row, b: Row, c: Row, d: Row) {
  spec size = max(a.entries.size, c.entries.size)

  require every axis in 0..size { a.at(axis) * b.at(axis) == c.at(axis) * d.at(axis) }

  claim a.dot(b) == c.dot(d)

  end = max(a.entries.size, c.entries.size)

  // Both sums can go on to the same end.
  zeros_add_nothing(a, b, end)
  zeros_add_nothing(c, d, end)
}

pub proof fn dot_commutes(a: Row, b: Row) { claim a.dot(b) == b.dot(a) }

// Walls can be mixed just as points can.
pub proof fn mixed_wall(p: Int, a: Row, q: Int, b: Row) {
  claim mix(p, a, q, b).entries.size == max(a.entries.size, b.entries.size)
  claim every x: Row { mix(p, a, q, b).dot(x) == p * a.dot(x) + q * b.dot(x) } by {
    dot_commutes(mix(p, a, q, b), x)
  }
}
