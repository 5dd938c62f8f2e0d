// Greatest common divisors. The library has its own, but that one isn't proved.

import big { Integer, Nat }
import ./theory/factors

pub fn gcd(take a: Nat, take b: Nat) -> Nat {
  claim result.value() == factors.gcd(a.value(), b.value())
  claim terminates

  loop {
    invariant factors.gcd(a.value(), b.value()) == factors.gcd((old a).value(), (old b).value())
    decreases b.value()

    if a.to_u64() is some(small_a) and b.to_u64() is some(small_b) {
      return Nat.from_u64(small_gcd(small_a, small_b))
    }

    if take leap(a, b) is some((next_a, next_b)) and next_b.compare(b) < 0 {
      (a, b) = (next_a, next_b)
    } else {
      division = a.div_rem(b) else return a
      (a, b) = (b, take division.remainder)
    }
  }
}

fn small_gcd(first: u64, second: u64) -> u64 {
  claim result == factors.gcd(first, second)

  var a = first, b = second
  while b != 0 {
    decreases b

    (a, b) = (b, a % b)
  }

  a
}

// Lehmer's shortcut, which guesses many of Euclid's steps from two numbers' top bits, and takes
// them all at once. A wrong guess only wastes time. Returns none if there's too little to guess
// from.
fn leap(a: Nat, b: Nat) -> (Nat, Nat)? {
  claim if result is some(next) {
    factors.gcd(next.0.value(), next.1.value()) == factors.gcd(a.value(), b.value())
  }

  if b.bit_length() <= 64 { return none }
  shift = try Size.of(a.bit_length() - 62)
  var x = try a.shr(shift).to_u64(), y = try b.shr(shift).to_u64()

  // The numbers so far are `p * a + q * b` and `r * a + s * b`.
  var p = 1, q = 0, r = 0, s = 1
  while y >= 1 << 33
      and -(1 << 31) < min(p, q)
      and max(p, q) < 1 << 31
      and -(1 << 31) < min(r, s)
      and max(r, s) < 1 << 31 {
    invariant factors.gcd(
      (p * a.value() + q * b.value()).abs(),
      (r * a.value() + s * b.value()).abs(),
    ) == factors.gcd(a.value(), b.value())
    decreases y

    times = Int(x / y)
    proof factors.step_keeps_gcd(
      p * a.value() + q * b.value(),
      r * a.value() + s * b.value(),
      times,
    )
    (x, y) = (y, x % y)
    (p, q, r, s) = (r, s, p - times * r, q - times * s)
  }

  if q == 0 { return none }
  (first, second) = (a.to_integer(), b.to_integer())
  (mixed(p, first, q, second), mixed(r, first, s, second))
}

fn mixed(p: Int, a: Integer, q: Int, b: Integer) -> Nat {
  claim result.value() == (p * a.value() + q * b.value()).abs()

  sum = a.mul_int(p).add(b.mul_int(q))
  take sum.magnitude
}
