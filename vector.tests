fn combined(p: Int, a: [Int], q: Int, b: [Int]) -> List<Int>? {
  to_ints(combine(Integer.from_int(p), from_ints(a), Integer.from_int(q), from_ints(b)))
}

expect to_ints(unit(3, 1)) == [0, 1, 0]
expect dot(from_ints([1, -2, 3]), from_ints([4, 5, -6])).to_int() == -24

test "a dot product is exact where its entries or its sum outgrow machine numbers" {
  least = from_ints(List.filled(3, Int.min_value()))
  expect dot(least, least) == Integer.from_int(3).shl(126)
  expect dot(least + negated(least) + from_ints([2]), least + least + from_ints([3])).to_int() == 6
}

test "a combination is in lowest terms, and keeps its direction" {
  expect combined(2, [1, 0, -3], 4, [1, 3, 0]) == [1, 2, -1]
  expect combined(-3, [0, 5], 0, [1, 1]) == [0, -1]
  expect combined(1, [2, 2], -2, [1, 1]) == [0, 0]
}

test "only the answer has to fit in an Int" {
  most = Int.max_value()
  expect combined(most, [most, 1], most, [-1, 0]) == [most - 1, 1]
  expect combined(1, [most, 1], 1, [1, 0]) is none
  expect to_ints(negated(from_ints([Int.min_value()]))) is none
}
