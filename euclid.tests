test "gcd agrees with the library's" (a: List<u64>, b: List<u64>, common: List<u64>) {
  factor = Nat.from_limbs(common).add(Nat.from_u64(1))
  (one, other) = (Nat.from_limbs(a).mul(factor), Nat.from_limbs(b).mul(factor))
  expect gcd(one, other) == one.gcd(other)
}

test "a leap takes about 30 bits off each number" {
  (a, b) = (Nat.from_u64(3).pow(200), Nat.from_u64(5).pow(136))
  expect leap(a, b) is some(next) and next.0.bit_length() < a.bit_length() - 20
}
