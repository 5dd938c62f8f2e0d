// Common factors, and rows in lowest terms.

import ./row { Row }

pub spec fn gcd(a: Int, b: Int) -> Int {
  require a >= 0, b >= 0
  decreases b
  claim result >= 0, (result == 0) == (a == 0 and b == 0)

  if b == 0 { a } else { gcd(b, a % b) }
}

proof fn gcd_divides(a: Int, b: Int) {
  require a >= 0, b >= 0, gcd(a, b) > 0
  decreases b
  claim a % gcd(a, b) == 0, b % gcd(a, b) == 0

  if b > 0 { gcd_divides(b, a % b) }
}

spec fn divides(divisor: Int, number: Int) -> Bool { divisor > 0 and number % divisor == 0 }

proof fn gcd_is_greatest(divisor: Int, a: Int, b: Int) {
  require a >= 0, b >= 0, divides(divisor, a), divides(divisor, b)
  decreases b
  claim divides(divisor, gcd(a, b)), gcd(a, b) == 0 or divisor <= gcd(a, b)

  if b > 0 { gcd_is_greatest(divisor, b, a % b) }
}

proof fn step_keeps_divisors(a: Int, b: Int, times: Int) {
  require a != 0 or b != 0
  claim gcd(a.abs(), b.abs()) <= gcd(b.abs(), (a - times * b).abs())
  claim gcd(a.abs(), b.abs()) <= gcd((a - times * b).abs(), b.abs())
  claim gcd(a.abs(), b.abs()) <= gcd(b.abs(), a.abs())

  common = gcd(a.abs(), b.abs())
  gcd_divides(a.abs(), b.abs())
  gcd_is_greatest(common, b.abs(), (a - times * b).abs())
}

// A step of Euclid's algorithm keeps the gcd, whatever multiple it subtracts.
pub proof fn step_keeps_gcd(a: Int, b: Int, times: Int) {
  claim gcd(b.abs(), (a - times * b).abs()) == gcd(a.abs(), b.abs())

  if b != 0 {
    step_keeps_divisors(a, b, times)
    step_keeps_divisors(a - times * b, b, -times)
  }
}

proof fn gcd_scales(a: Int, b: Int, scale: Int) {
  require a >= 0, b >= 0, scale > 0
  decreases b
  claim gcd(scale * a, scale * b) == scale * gcd(a, b)

  if b > 0 { gcd_scales(b, a % b, scale) }
}

// The greatest common divisor of a row's first `count` entries, or 0 if they're all 0.
pub spec fn content(x: Row, count: Int) -> Int {
  claim result >= 0, (result == 0) == every axis in 0..count { x.at(axis) == 0 }

  if count <= 0 { 0 } else { gcd(content(x, count - 1), x.at(count - 1).abs()) }
}

pub spec fn is_lowest(x: Row) -> Bool {
  opaque
  content(x, x.entries.size) <= 1
}

pub proof fn content_divides(x: Row, count: Int, axis: Int) {
  require 0 <= axis < count, content(x, count) > 0
  claim x.at(axis).abs() % content(x, count) == 0

  (earlier, common, entry) = (content(x, count - 1), content(x, count), x.at(axis).abs())
  gcd_divides(earlier, x.at(count - 1).abs())
  if axis < count - 1 and earlier > 0 { content_divides(x, count - 1, axis) }
}

pub proof fn content_scales(p: Int, x: Row, q: Int, y: Row, count: Int) {
  require p > 0, q > 0, every axis in 0..count { p * x.at(axis) == q * y.at(axis) }
  claim p * content(x, count) == q * content(y, count)

  if count > 0 {
    content_scales(p, x, q, y, count - 1)
    gcd_scales(content(x, count - 1), x.at(count - 1).abs(), p)
    gcd_scales(content(y, count - 1), y.at(count - 1).abs(), q)
  }
}

pub proof fn unit_is_lowest(size: Int, axis: Int) {
  require 0 <= axis < size
  claim is_lowest(row.unit(size, axis))

  if content(row.unit(size, axis), size) > 0 { content_divides(row.unit(size, axis), size, axis) }
}
