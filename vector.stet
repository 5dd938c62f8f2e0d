// Exact arithmetic on lists of integers of any size.

import big { Integer, Nat }

pub type Vector = List<Integer>

// The dot product of two vectors' first `count` entries.
pub spec fn partial_dot(a: [Integer], b: [Integer], count: Int) -> Int {
  if count <= 0 or count > a.size or count > b.size { return 0 }
  partial_dot(a, b, count - 1) + a[count - 1].value() * b[count - 1].value()
}

pub spec fn exact_dot(a: [Integer], b: [Integer]) -> Int { partial_dot(a, b, a.size) }

// Returns the vector that has a 1 at `axis`, and zeros elsewhere.
pub fn unit(size: Size, axis: Size) -> Vector {
  require axis < size
  claim result.size == size, every at in 0..size { result[at].value() == Int(at == axis) }

  List.filled_by(size, at => Integer.from_int(if at == axis { 1 } else { 0 }))
}

pub fn from_ints(numbers: [Int]) -> Vector {
  claim result.size == numbers.size, every at, number in numbers { result[at].value() == number }

  numbers.map(number => Integer.from_int(number))
}

// Returns none if a number doesn't fit in an Int.
pub fn to_ints(vector: [Integer]) -> List<Int>? {
  claim (result is not none) == every entry in vector { entry.to_int() is not none }
  claim if result is some(found) {
    found.size == vector.size and every at, entry in vector { found[at] == entry.value() }
  }

  var numbers = List<Int>()
  for entry in vector { numbers.push(try entry.to_int()) }
  numbers
}

pub fn negated(vector: [Integer]) -> Vector {
  claim result.size == vector.size
  claim every at, entry in vector { result[at].value() == -entry.value() }
  claim every wall: Vector {
    if wall.size == vector.size { exact_dot(wall, result) == -exact_dot(wall, vector) }
  } by {
    dot_is_linear(wall, 1, result, -1, vector, 0, vector, vector.size)
  }

  vector.map(entry => entry.neg())
}

pub fn dot(a: [Integer], b: [Integer]) -> Integer {
  require a.size == b.size
  claim result.value() == exact_dot(a, b)

  var total = Integer.from_int(0)
  for at in 0..a.size { total = total.add(a[at].mul(b[at])) }

  total
}

// Returns the shortest vector of integers that points the same way as `p * a + q * b`.
pub fn combine(p: Integer, a: [Integer], q: Integer, b: [Integer]) -> Vector {
  require a.size == b.size
  claim result.size == a.size
  claim every wall: Vector {
    if wall.size == a.size {
      exact_dot(wall, result).sign()
        == (p.value() * exact_dot(wall, a) + q.value() * exact_dot(wall, b)).sign()
    }
  }

  sum = List.filled_by(a.size, at => p.mul(a[at]).add(q.mul(b[at])))
  divisor = common_factor(sum)
  shortest = sum.map(entry => divide_exactly(entry, divisor))
  prove every wall: Vector {
    if wall.size == a.size {
      divisor.value() * exact_dot(wall, shortest)
        == p.value() * exact_dot(wall, a) + q.value() * exact_dot(wall, b)
    }
  } by {
    dot_is_linear(wall, divisor.value(), shortest, p.value(), a, q.value(), b, a.size)
  }

  shortest
}

// Returns the entries' greatest common divisor, or 1 if they're all 0.
fn common_factor(vector: [Integer]) -> Integer {
  claim result.value() > 0

  var common = Nat.zero()
  for entry in vector { common = common.gcd(entry.magnitude) }
  if common.is_zero() { Integer.from_int(1) } else { common.to_integer() }
}

// The library's gcd isn't proved, so this checks that nothing is lost by dividing by it.
fn divide_exactly(number: Integer, divisor: Integer) -> Integer {
  claim result.value() * divisor.value() == number.value()

  division = number.div_rem_truncated(divisor) else panic("a common factor isn't 0")
  if not division.remainder.is_zero() { panic("a common factor divides every entry") }
  division.quotient
}

// If `scale * sum` is `p * a + q * b`, then so it is with their dot products.
pub proof fn dot_is_linear(
  wall: [Integer],
  scale: Int,
  sum: [Integer],
  p: Int,
  a: [Integer],
  q: Int,
  b: [Integer],
  count: Int,
) {
  require 0 <= count <= wall.size, sum.size == wall.size, a.size == wall.size, b.size == wall.size
  require every at in 0..count {
    sum[at].value() * scale == p * a[at].value() + q * b[at].value()
  }

  claim scale * partial_dot(wall, sum, count)
    == p * partial_dot(wall, a, count) + q * partial_dot(wall, b, count)

  if count > 0 { dot_is_linear(wall, scale, sum, p, a, q, b, count - 1) }
}

// A dot product with a unit vector is the other vector's entry at that axis.
pub proof fn unit_picks_entry(picker: [Integer], axis: Int, other: [Integer], count: Int) {
  require other.size == picker.size, 0 <= axis < picker.size, 0 <= count <= picker.size
  require every at in 0..picker.size { picker[at].value() == Int(at == axis) }
  claim partial_dot(picker, other, count) == if axis < count { other[axis].value() } else { 0 }

  if count > 0 { unit_picks_entry(picker, axis, other, count - 1) }
}
