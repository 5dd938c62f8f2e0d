// The order of a cone's rays. Points come before directions, and each are in order of their
// coordinates.

import ./row { Row }

// What a row's entries are divided by, to give its coordinates. Its weight is at `space`.
pub spec fn divisor(x: Row, space: Int) -> Int { max(x.at(space), 1) }

// Compares two rows' coordinates from `axis` on, and gives -1, 0 or 1.
pub spec fn compare_from(a: Row, b: Row, space: Int, axis: Int) -> Int {
  decreases space + 1 - axis
  claim -1 <= result <= 1

  if axis > space { return 0 }
  order = (a.at(axis) * divisor(b, space) - b.at(axis) * divisor(a, space)).sign()
  if order != 0 { order } else { compare_from(a, b, space, axis + 1) }
}

pub spec fn is_before(a: Row, b: Row, space: Int) -> Bool {
  opaque
  if (a.at(space) > 0) != (b.at(space) > 0) {
    a.at(space) > 0
  } else {
    compare_from(a, b, space, 0) < 0
  }
}

pub spec fn are_in_order(rows: [Row], space: Int) -> Bool {
  every j in 0..rows.size {
    every i in 0..j { is_before(rows[i], rows[j], space) }
  }
}

proof fn swapping_reverses(a: Row, b: Row, space: Int, axis: Int) {
  decreases space + 1 - axis
  claim compare_from(a, b, space, axis) == -compare_from(b, a, space, axis)

  if axis <= space { swapping_reverses(a, b, space, axis + 1) }
}

proof fn comparisons_chain(a: Row, b: Row, c: Row, space: Int, axis: Int) {
  require compare_from(a, b, space, axis) <= 0, compare_from(b, c, space, axis) <= 0
  decreases space + 1 - axis
  claim compare_from(a, c, space, axis)
    == min(compare_from(a, b, space, axis), compare_from(b, c, space, axis))

  if axis <= space {
    if a.at(axis) * divisor(c, space) == c.at(axis) * divisor(a, space) {
      comparisons_chain(a, b, c, space, axis + 1)
    }
  }
}

pub proof fn is_one_way(a: Row, b: Row, space: Int) {
  claim not (is_before(a, b, space) and is_before(b, a, space))

  swapping_reverses(a, b, space, 0)
}

pub proof fn neighbors_are_enough(rows: [Row], space: Int) {
  require every k in 1..rows.size { is_before(rows[k - 1], rows[k], space) }
  claim are_in_order(rows, space)

  if rows.size > 1 {
    last = rows.size - 1
    neighbors_are_enough(rows[..last], space)
    prove every i in 0..last - 1 { is_before(rows[i], rows[last], space) } by {
      if compare_from(rows[i], rows[last - 1], space, 0) < 0
          and compare_from(rows[last - 1], rows[last], space, 0) < 0 {
        comparisons_chain(rows[i], rows[last - 1], rows[last], space, 0)
      }
    }
  }
}

// Two rows only tie if they point the same way.
pub proof fn tie_is_parallel(a: Row, b: Row, space: Int, wall: Row) {
  require not is_before(a, b, space), not is_before(b, a, space), wall.entries.size <= space + 1
  claim wall.dot(a).sign() == wall.dot(b).sign()

  swapping_reverses(a, b, space, 0)

  row.dot_is_linear(wall, divisor(b, space), a, divisor(a, space), b, 0, b)
}
