// Lemmas about sets of walls, and the words that they're kept in.

part of wall_set

proof fn nothing_after(a: BitSet, b: BitSet, one_end: Int, other_end: Int) {
  decreases (one_end - other_end).abs()
  claim if every at in min(one_end, other_end)..max(one_end, other_end) {
    not both_have(a, b, at)
  } {
    shared_before(a, b, one_end) == shared_before(a, b, other_end)
  }

  if one_end < other_end { nothing_after(a, b, one_end, other_end - 1) }
  if one_end > other_end { nothing_after(a, b, one_end - 1, other_end) }
}

proof fn word_has_shared(a: BitSet, b: BitSet, at: Int) {
  require 0 <= at < a.key().size, at < b.key().size
  claim shared_before(a, b, 64 * at + 64)
    == shared_before(a, b, 64 * at) + (a.key()[at] & b.key()[at]).count_ones()

  word = a.key()[at] & b.key()[at]
  prove every bit in 0..64 { both_have(a, b, 64 * at + bit) == ((word >> bit) & 1 == 1) }
  prove every end in 0..65 {
    shared_before(a, b, 64 * at + end)
      == shared_before(a, b, 64 * at) + range_list(0, end).count(bit => (word >> bit) & 1 == 1)
  }

  counts_ones(word)
}

proof fn counts_ones(word: u64) {
  claim word.count_ones() == range_list(0, 64).count(bit => (word >> bit) & 1 == 1)
}

// Looking up each of one set's numbers in the other gives the same count.
pub proof fn listed_counts_shared(a: BitSet, listed: [Size], b: BitSet, end: Int) {
  require every j in 0..listed.size {
    every i in 0..j { listed[i] < listed[j] }
  }

  require every at in listed { at < end and a.has(at) }
  require every at in 0..end { not both_have(a, b, at) or listed.has(at) }
  decreases end
  claim listed.count(at => b.has(at)) == shared_before(a, b, end)

  if end > 0 {
    is_listed = listed.size > 0 and listed[listed.size - 1] == end - 1
    listed_counts_shared(a, if is_listed { listed[..listed.size - 1] } else { listed }, b, end - 1)
  }
}

pub proof fn counts_shared_walls(a: BitSet, x: Row, b: BitSet, y: Row, walls: [Row]) {
  require walls.size <= Int.max_value(), are_walls_of(a, x, walls), are_walls_of(b, y, walls)
  claim shared_before(a, b, walls.size)
    == walls.count(wall => wall.dot(x) == 0 and wall.dot(y) == 0)
}

spec fn word_at(set: BitSet, at: Int) -> u64 { set.key().get(at) else 0 }

proof fn words_are_equal(a: BitSet, b: BitSet, at: Int) {
  require 0 <= at < Size.max_items(), every wall: Int { a.has(wall) == b.has(wall) }
  claim word_at(a, at) == word_at(b, at)

  prove every bit in 0..64 { (word_at(a, at) >> bit) & 1 == (word_at(b, at) >> bit) & 1 }
}

proof fn key_has_no_spare_word(set: BitSet) {
  claim set.key().size == 0 or set.key()[set.key().size - 1] != 0
}

pub proof fn tidy_sets_are_identical(a: BitSet, b: BitSet) {
  require is_tidy(a), is_tidy(b), every wall: Int { a.has(wall) == b.has(wall) }
  claim identical(a, b)

  key_has_no_spare_word(a)
  key_has_no_spare_word(b)
  prove every at in 0..max(a.key().size, b.key().size) { word_at(a, at) == word_at(b, at) } by {
    words_are_equal(a, b, at)
  }
}
