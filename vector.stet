// Exact arithmetic on lists of integers of any size.

import big { Integer, Nat }
import ./euclid
import ./theory/factors { content, is_lowest }
import ./theory/row { Row, is_between, is_slid }

pub type Vector = List<Integer>

pub spec fn row_of(vector: [Integer]) -> Row {
  opaque

  claim result.entries.size == vector.size
  claim every at in 0..vector.size { result.entries[at] == vector[at].value() }

  Row { entries: vector.map(entry => entry.value()) }
}

pub spec fn rows_of(vectors: [Vector]) -> List<Row> { vectors.map(vector => row_of(vector)) }

// Returns the vector that has a 1 at `axis`, and zeros elsewhere.
pub fn unit(size: Size, axis: Size) -> Vector {
  require axis < size
  claim result.size == size, row_of(result) == row.unit(size, axis)
  claim is_lowest(row_of(result)) by { factors.unit_is_lowest(size, axis) }

  List.filled_by(size, at => Integer.from_int(if at == axis { 1 } else { 0 }))
}

pub fn from_ints(numbers: [Int]) -> Vector {
  claim result.size == numbers.size, every at, number in numbers { result[at].value() == number }

  numbers.map(number => Integer.from_int(number))
}

// Returns none if a number doesn't fit in an Int.
pub fn to_ints(vector: [Integer]) -> List<Int>? {
  claim (result is not none) == every entry in vector { entry.to_int() is not none }
  claim if result is some(found) {
    found.size == vector.size and every at, entry in vector { found[at] == entry.value() }
  }

  var numbers = List<Int>()
  for entry in vector { numbers.push(try entry.to_int()) }
  numbers
}

pub fn negated(vector: [Integer]) -> Vector {
  claim result.size == vector.size
  claim every at, entry in vector { result[at].value() == -entry.value() }
  claim is_lowest(row_of(result)) == is_lowest(row_of(vector)) by {
    prove every count in 0..vector.size + 1 {
      content(row_of(result), count) == content(row_of(vector), count)
    }
  }

  claim every wall: Row { wall.dot(row_of(result)) == -wall.dot(row_of(vector)) } by {
    row.dot_is_linear(wall, 1, row_of(result), -1, row_of(vector), 0, row_of(vector))
  }

  claim every x: Row { row_of(result).dot(x) == -row_of(vector).dot(x) } by {
    row.dot_commutes(row_of(result), x)
  }

  vector.map(entry => entry.neg())
}

pub fn dot(a: [Integer], b: [Integer]) -> Integer {
  require a.size == b.size
  claim result.value() == row_of(a).dot(row_of(b))

  // Most products are small, and arithmetic on an Integer has to allocate.
  var small = i128(0), large = Integer.from_int(0)
  for at in 0..a.size {
    invariant small + large.value() == row_of(a).partial_dot(row_of(b), at)

    if a[at].is_zero() or b[at].is_zero() { continue }
    if a[at].to_int() is some(x)
        and b[at].to_int() is some(y)
        and small.checked_add(i128(x) * y) is some(sum) {
      small = sum
    } else {
      large = large.add(a[at].mul(b[at]))
    }
  }

  if large.is_zero() { Integer.from_i128(small) } else { large.add(Integer.from_i128(small)) }
}

// Returns 1 if a vector is inside a wall, 0 if it lies in it, and -1 if it's outside.
pub fn slack_sign(wall: Vector, x: Vector) -> Int {
  require wall.size == x.size
  claim result == row_of(wall).dot(row_of(x)).sign()

  dot(wall, x).sign()
}

// Returns the shortest vector of integers that points the same way as `p * a + q * b`.
pub fn combine(p: Integer, a: [Integer], q: Integer, b: [Integer]) -> Vector {
  require a.size == b.size
  claim result.size == a.size
  claim is_lowest(row_of(result))
  claim every wall: Row {
    wall.dot(row_of(result)).sign()
      == (p.value() * wall.dot(row_of(a)) + q.value() * wall.dot(row_of(b))).sign()
  }

  sum = List.filled_by(a.size, at => {
    if b[at].is_zero() { p.mul(a[at]) } else { p.mul(a[at]).add(q.mul(b[at])) }
  })

  spec unreduced = row_of(sum)
  divisor = common_factor(sum)
  shortest = divided(sum, divisor)
  prove every wall: Row {
    divisor.value() * wall.dot(row_of(shortest))
      == p.value() * wall.dot(row_of(a)) + q.value() * wall.dot(row_of(b))
  } by {
    row.dot_is_linear(
      wall,
      divisor.value(),
      row_of(shortest),
      p.value(),
      row_of(a),
      q.value(),
      row_of(b),
    )
  }

  proof factors.content_scales(1, unreduced, divisor.value(), row_of(shortest), a.size)
  shortest
}

// Returns the direction along a line that goes to the inside of a wall that it crosses.
pub fn turned_inward(take line: Vector, wall: Vector) -> Vector {
  proved require line.size == wall.size, row_of(wall).dot(row_of(line)) != 0
  claim result.size == wall.size, row_of(wall).dot(row_of(result)) > 0
  claim is_lowest(row_of(result)) == is_lowest(row_of(old line))
  claim row_of(wall).dot(row_of(old line)) < 0 or result == old line
  claim every other: Row {
    (other.dot(row_of(result)) == 0) == (other.dot(row_of(old line)) == 0)
  }

  if dot(wall, line).sign() > 0 { line } else { negated(line) }
}

// Adds to `start` the multiple of `inward` that cancels its slack at the wall.
pub fn slide_to_wall(start: [Integer], slack: Integer, inward: [Integer], wall: Vector) -> Vector {
  require start.size == wall.size, inward.size == wall.size
  proved require slack.value() == row_of(wall).dot(row_of(start))
  proved require row_of(wall).dot(row_of(inward)) > 0
  claim result.size == wall.size, is_lowest(row_of(result))
  claim is_slid(row_of(result), row_of(start), row_of(inward), row_of(wall))
  claim if row_of(wall).dot(row_of(start)) < 0 {
    is_between(row_of(result), row_of(start), row_of(inward))
  }

  combine(dot(wall, inward), start, slack.neg(), inward)
}

// Returns the entries' greatest common divisor, or 1 if they're all 0.
fn common_factor(vector: [Integer]) -> Integer {
  claim result.value() == max(content(row_of(vector), vector.size), 1)

  var common = Nat.zero()
  for at, entry in vector {
    invariant common.value() == content(row_of(vector), at)

    if common.to_u64() != 1 { common = euclid.gcd(common, entry.magnitude) }
  }

  if common.is_zero() { Integer.from_int(1) } else { common.to_integer() }
}

fn divided(take vector: Vector, divisor: Integer) -> Vector {
  proved require divisor.value() == max(content(row_of(vector), vector.size), 1)
  claim result.size == old vector.size
  claim every at, entry in old vector { result[at].value() * divisor.value() == entry.value() }

  if divisor.to_int() == 1 { return vector }
  prove every at, entry in vector { entry.value().abs() % divisor.value() == 0 } by {
    if divisor.value() > 1 { factors.content_divides(row_of(vector), vector.size, at) }
  }

  vector.map(entry => divide_exactly(entry, divisor))
}

fn divide_exactly(number: Integer, divisor: Integer) -> Integer {
  require divisor.sign() > 0
  claim if number.value().abs() % divisor.value() == 0 {
    result.value() * divisor.value() == number.value()
  }

  division = number.magnitude.div_rem(divisor.magnitude) else never
  Integer.from_sign_and_magnitude(number.negative, take division.quotient)
}

pub proof fn same_row_is_same_vector(a: [Integer], b: [Integer]) {
  require row_of(a) == row_of(b)
  claim a == b

  prove every at in 0..a.size { a[at] == b[at] } by { a[at].equals_by_value(b[at]) }
}
