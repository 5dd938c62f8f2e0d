test "count_shared agrees with the library's" (a: List<u8>, b: List<u8>) {
  (one, other) = (BitSet.of(a.map(at => Size(at))), BitSet.of(b.map(at => Size(at))))
  expect count_shared(one, one.key(), other) == one.count_shared(other)
}
