// Lemmas about sets of positions, and the words that they're kept in.

part of position_set

spec fn word_at(set: BitSet, at: Int) -> u64 { set.key().get(at) else 0 }

proof fn words_are_equal(a: BitSet, b: BitSet, at: Int) {
  require 0 <= at < Size.max_items(), every position: Int { a.has(position) == b.has(position) }
  claim word_at(a, at) == word_at(b, at)

  prove every bit in 0..64 { (word_at(a, at) >> bit) & 1 == (word_at(b, at) >> bit) & 1 }
}

proof fn key_has_no_spare_word(set: BitSet) {
  claim set.key().size == 0 or set.key()[set.key().size - 1] != 0
}

pub proof fn tidy_sets_are_identical(a: BitSet, b: BitSet) {
  require is_tidy(a), is_tidy(b), every position: Int { a.has(position) == b.has(position) }
  claim identical(a, b)

  key_has_no_spare_word(a)
  key_has_no_spare_word(b)
  prove every at in 0..max(a.key().size, b.key().size) { word_at(a, at) == word_at(b, at) } by {
    words_are_equal(a, b, at)
  }
}
