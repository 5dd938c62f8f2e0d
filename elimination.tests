test "a pivot turns one vector inward, and slides the others along it to the wall" {
  rows: List<List<Int>> = [[1, 0, 0], [0, 1, 0], [0, 0, 1]]
  var vectors = rows.map(entries => vector.from_ints(entries))
  inward = pivot(edit vectors, 1, vector.from_ints([4, -6, 0]))
  expect vector.to_ints(inward) == [0, -1, 0]
  expect vectors == [vector.from_ints([3, 2, 0]), vector.from_ints([0, 0, 1])]
}
