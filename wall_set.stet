// Sets of walls, by their positions in a cone.

part proofs/wall_set

import bitset { BitSet }
import lemmas
import ./theory/row { Row }

// Whether these are the positions of just the walls that `x` lies in.
pub spec fn are_walls_of(touches: BitSet, x: Row, walls: [Row]) -> Bool {
  every at: Int {
    touches.has(at) == (0 <= at < walls.size and walls[at].dot(x) == 0)
  }
}

pub fn all_before(end: Size) -> BitSet {
  claim every at: Int { result.has(at) == (0 <= at < end) }

  var all = BitSet.new()
  _ = all.add_range(0, end)
  all
}

pub fn shared(a: BitSet, b: BitSet) -> BitSet {
  claim every at: Int { result.has(at) == (a.has(at) and b.has(at)) }

  var both = copy a
  both.retain_all(b)
  both
}

pub fn including(take touches: BitSet, position: Size) -> BitSet {
  claim every at: Int { result.has(at) == ((old touches).has(at) or at == position) }

  touches.add(position)
  touches
}

// Whether a set keeps no spare words, so that it's identical to any other such set of its numbers.
pub spec fn is_tidy(set: BitSet) -> Bool { identical(set, BitSet.of_words(set.key())) }

// Returns the set that has `places[at]` for each `at` in this one.
pub fn renumbered(touches: BitSet, places: [Size]) -> BitSet {
  proved require every at: Int { not touches.has(at) or 0 <= at < places.size }
  claim is_tidy(result)
  claim every at, place in places { not touches.has(at) or result.has(place) }
  claim every place: Int {
    not result.has(place) or any at in 0..places.size { touches.has(at) and places[at] == place }
  }

  moved = BitSet.of(touches.list().map(at => places[at]))
  tidied(moved)
}

fn tidied(set: BitSet) -> BitSet {
  claim is_tidy(result), every at: Int { result.has(at) == set.has(at) }

  BitSet.of_words(set.key())
}

pub spec fn both_have(a: BitSet, b: BitSet, at: Int) -> Bool {
  0 <= at <= Int.max_value() and a.has(at) and b.has(at)
}

// How many of the positions before `end` are in both sets.
pub spec fn shared_before(a: BitSet, b: BitSet, end: Int) -> Int {
  claim result >= 0

  if end <= 0 { 0 } else { shared_before(a, b, end - 1) + Int(both_have(a, b, end - 1)) }
}

// The same as `a.count_shared(b)`, which proofs know nothing about.
pub fn count_shared(a: BitSet, b: BitSet) -> Size {
  claim every end: Size {
    if every at: Int { at < end or not a.has(at) } { result == shared_before(a, b, end) }
  } by {
    nothing_after(a, b, end, 64 * min(a.key().size, b.key().size))
  }

  (a_words, b_words) = (a.key(), b.key())
  var count: Size = 0
  for at in 0..min(a_words.size, b_words.size) {
    invariant count == shared_before(a, b, 64 * at), count <= 64 * at

    proof word_has_shared(a, b, at)
    count += (a_words[at] & b_words[at]).count_ones()
  }

  count
}
