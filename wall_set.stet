// Sets of walls, by their positions in a cone.

part proofs/wall_set

import bitset { BitSet }
import ./theory/row { Row }

// Whether these are the positions of just the walls that `x` lies in.
pub spec fn are_walls_of(touches: BitSet, x: Row, walls: [Row]) -> Bool {
  every at: Int {
    touches.has(at) == (0 <= at < walls.size and walls[at].dot(x) == 0)
  }
}

pub fn all_before(end: Size) -> BitSet {
  claim every at: Int { result.has(at) == (0 <= at < end) }

  var all = BitSet.new()
  _ = all.add_range(0, end)
  all
}

pub fn shared(a: BitSet, b: BitSet) -> BitSet {
  claim every at: Int { result.has(at) == (a.has(at) and b.has(at)) }

  var both = copy a
  both.retain_all(b)
  both
}

pub fn including(take touches: BitSet, position: Size) -> BitSet {
  claim every at: Int { result.has(at) == ((old touches).has(at) or at == position) }

  touches.add(position)
  touches
}

// Whether a set keeps no spare words, so that it's identical to any other such set of its numbers.
pub spec fn is_tidy(set: BitSet) -> Bool { identical(set, BitSet.of_words(set.key())) }

// Returns the set that has `places[at]` for each `at` in this one.
pub fn renumbered(touches: BitSet, places: [Size]) -> BitSet {
  proved require every at: Int { not touches.has(at) or 0 <= at < places.size }
  claim is_tidy(result)
  claim every at, place in places { not touches.has(at) or result.has(place) }
  claim every place: Int {
    not result.has(place) or any at in 0..places.size { touches.has(at) and places[at] == place }
  }

  moved = BitSet.of(touches.list().map(at => places[at]))
  tidied(moved)
}

fn tidied(set: BitSet) -> BitSet {
  claim is_tidy(result), every at: Int { result.has(at) == set.has(at) }

  BitSet.of_words(set.key())
}

pub spec fn both_have(a: BitSet, b: BitSet, at: Int) -> Bool {
  0 <= at <= Int.max_value() and a.has(at) and b.has(at)
}

// How many of the positions before `end` are in both sets.
pub spec fn shared_before(a: BitSet, b: BitSet, end: Int) -> Int {
  claim result >= 0

  if end <= 0 { 0 } else { shared_before(a, b, end - 1) + Int(both_have(a, b, end - 1)) }
}

// The same as `a.count_shared(b)`, which proofs know nothing about. The caller gives the first
// set's key, so that it's found just once for many counts.
pub inline fn count_shared(_a: BitSet, a_words: [u64], b: BitSet) -> Size {
  proved require a_words == _a.key()
  claim every end: Size {
    if every at: Int { at < end or not _a.has(at) } { result == shared_before(_a, b, end) }
  } by {
    nothing_after(_a, b, end, 64 * min(_a.key().size, b.key().size))
  }

  b_words = b.key()

  // Most regions have at most 64 walls, and then a loop would be most of the cost.
  if a_words.size == 1 and b_words.size == 1 {
    proof word_has_shared(_a, b, 0)
    return (a_words[0] & b_words[0]).count_ones()
  }

  var count: Size = 0
  for at in 0..min(a_words.size, b_words.size) {
    invariant count == shared_before(_a, b, 64 * at), count <= 64 * at

    proof word_has_shared(_a, b, at)
    count += (a_words[at] & b_words[at]).count_ones()
  }

  count
}
