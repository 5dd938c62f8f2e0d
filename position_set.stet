// Sets of positions in a list, such as a cone's walls or its rays.

part proofs/position_set

import bitset { BitSet }

pub fn all_before(end: Size) -> BitSet {
  claim every at: Int { result.has(at) == (0 <= at < end) }

  var all = BitSet.new()
  _ = all.add_range(0, end)
  all
}

pub fn shared(a: BitSet, b: BitSet) -> BitSet {
  claim every at: Int { result.has(at) == (a.has(at) and b.has(at)) }

  var both = copy a
  both.retain_all(b)
  both
}

pub fn including(take set: BitSet, position: Size) -> BitSet {
  claim every at: Int { result.has(at) == ((old set).has(at) or at == position) }

  set.add(position)
  set
}

// Whether a set keeps no spare words, so that it's identical to any other such set of its numbers.
pub spec fn is_tidy(set: BitSet) -> Bool { identical(set, BitSet.of_words(set.key())) }

// Whether `moved` is the set that has `places[at]` for each `at` in `set`.
pub spec fn is_renumbered(moved: BitSet, set: BitSet, places: [Size]) -> Bool {
  (every at, place in places { not set.has(at) or moved.has(place) }) and every place: Int {
    not moved.has(place) or any at in 0..places.size { set.has(at) and places[at] == place }
  }
}

pub fn renumbered(set: BitSet, places: [Size]) -> BitSet {
  proved require every at: Int { not set.has(at) or 0 <= at < places.size }
  claim is_renumbered(result, set, places)

  BitSet.of(set.list().map(at => places[at]))
}

pub fn tidied(set: BitSet) -> BitSet {
  claim is_tidy(result), every at: Int { result.has(at) == set.has(at) }

  BitSet.of_words(set.key())
}
