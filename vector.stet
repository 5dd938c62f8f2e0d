// Exact arithmetic on lists of integers of any size.

import big { Integer, Nat }

pub type Vector = List<Integer>

// Returns the vector that has a 1 at `axis`, and zeros elsewhere.
pub fn unit(size: Size, axis: Size) -> Vector {
  require axis < size

  List.filled_by(size, at => Integer.from_int(if at == axis { 1 } else { 0 }))
}

pub fn from_ints(numbers: [Int]) -> Vector { numbers.map(number => Integer.from_int(number)) }

// Returns none if a number doesn't fit in an Int.
pub fn to_ints(vector: [Integer]) -> List<Int>? {
  var numbers = List<Int>()
  for entry in vector { numbers.push(try entry.to_int()) }
  numbers
}

pub fn negated(vector: [Integer]) -> Vector { vector.map(entry => entry.neg()) }

pub fn dot(a: [Integer], b: [Integer]) -> Integer {
  require a.size == b.size

  var total = Integer.from_int(0)
  for at in 0..a.size { total = total.add(a[at].mul(b[at])) }
  total
}

// Returns the shortest vector of integers that points the same way as `p * a + q * b`.
pub fn combine(p: Integer, a: [Integer], q: Integer, b: [Integer]) -> Vector {
  require a.size == b.size

  in_lowest_terms(List.filled_by(a.size, at => p.mul(a[at]).add(q.mul(b[at]))))
}

fn in_lowest_terms(take vector: Vector) -> Vector {
  var common = Nat.zero()
  for entry in vector { common = common.gcd(entry.magnitude) }
  if common.is_zero() { return vector }

  divisor = common.to_integer()
  vector.map(entry => (entry.div_rem_truncated(divisor) else panic("the divisor isn't 0")).quotient)
}
