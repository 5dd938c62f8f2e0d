// Sets of walls, by their positions in a cone.

import bitset { BitSet }
import ./theory/row { Row }

// Whether these are the positions of just the walls that `x` lies in.
pub spec fn are_walls_of(touches: BitSet, x: Row, walls: [Row]) -> Bool {
  every at: Int {
    touches.has(at) == (0 <= at < walls.size and walls[at].dot(x) == 0)
  }
}

pub fn all_before(end: Size) -> BitSet {
  claim every at: Int { result.has(at) == (0 <= at < end) }

  var all = BitSet.new()
  _ = all.add_range(0, end)
  all
}

pub fn shared(a: BitSet, b: BitSet) -> BitSet {
  claim every at: Int { result.has(at) == (a.has(at) and b.has(at)) }

  var both = copy a
  both.retain_all(b)
  both
}

pub fn including(take touches: BitSet, position: Size) -> BitSet {
  claim every at: Int { result.has(at) == ((old touches).has(at) or at == position) }

  touches.add(position)
  touches
}

// Whether a set keeps no spare words, so that it's identical to any other such set of its numbers.
pub spec fn is_tidy(set: BitSet) -> Bool { identical(set, BitSet.of_words(set.key())) }

// Returns the set that has `places[at]` for each `at` in this one.
pub fn renumbered(touches: BitSet, places: [Size]) -> BitSet {
  proved require every at: Int { not touches.has(at) or 0 <= at < places.size }
  claim is_tidy(result)
  claim every at, place in places { not touches.has(at) or result.has(place) }
  claim every place: Int {
    not result.has(place) or any at in 0..places.size { touches.has(at) and places[at] == place }
  }

  moved = BitSet.of(touches.list().map(at => places[at]))
  tidied(moved)
}

fn tidied(set: BitSet) -> BitSet {
  claim is_tidy(result), every at: Int { result.has(at) == set.has(at) }

  BitSet.of_words(set.key())
}

pub spec fn both_have(a: BitSet, b: BitSet, at: Int) -> Bool {
  0 <= at <= Int.max_value() and a.has(at) and b.has(at)
}

// How many of the positions before `end` are in both sets.
pub spec fn shared_before(a: BitSet, b: BitSet, end: Int) -> Int {
  claim result >= 0

  if end <= 0 { 0 } else { shared_before(a, b, end - 1) + Int(both_have(a, b, end - 1)) }
}

// The same as `a.count_shared(b)`, which proofs know nothing about.
pub fn count_shared(a: BitSet, b: BitSet) -> Size {
  claim every end: Size {
    if every at: Int { at < end or not a.has(at) } { result == shared_before(a, b, end) }
  } by {
    nothing_after(a, b, end, 64 * min(a.key().size, b.key().size))
  }

  (a_words, b_words) = (a.key(), b.key())
  var count: Size = 0
  for at in 0..min(a_words.size, b_words.size) {
    invariant count == shared_before(a, b, 64 * at), count <= 64 * at

    proof word_has_shared(a, b, at)
    count += (a_words[at] & b_words[at]).count_ones()
  }

  count
}

proof fn nothing_after(a: BitSet, b: BitSet, one_end: Int, other_end: Int) {
  decreases (one_end - other_end).abs()
  claim if every at in min(one_end, other_end)..max(one_end, other_end) {
    not both_have(a, b, at)
  } {
    shared_before(a, b, one_end) == shared_before(a, b, other_end)
  }

  if one_end < other_end { nothing_after(a, b, one_end, other_end - 1) }
  if one_end > other_end { nothing_after(a, b, one_end - 1, other_end) }
}

proof fn word_has_shared(a: BitSet, b: BitSet, at: Int) {
  require 0 <= at < a.key().size, at < b.key().size
  claim shared_before(a, b, 64 * at + 64)
    == shared_before(a, b, 64 * at) + (a.key()[at] & b.key()[at]).count_ones()

  word = a.key()[at] & b.key()[at]
  prove every bit in 0..64 { both_have(a, b, 64 * at + bit) == ((word >> bit) & 1 == 1) }
  prove every end in 0..65 {
    shared_before(a, b, 64 * at + end)
      == shared_before(a, b, 64 * at) + range_list(0, end).count(bit => (word >> bit) & 1 == 1)
  }

  counts_ones(word)
}

proof fn counts_ones(word: u64) {
  claim word.count_ones() == range_list(0, 64).count(bit => (word >> bit) & 1 == 1)
}

// Looking up each of one set's numbers in the other gives the same count.
pub proof fn listed_counts_shared(a: BitSet, listed: [Size], b: BitSet, end: Int) {
  require every j in 0..listed.size {
    every i in 0..j { listed[i] < listed[j] }
  }

  require every at in listed { at < end and a.has(at) }
  require every at in 0..end { not both_have(a, b, at) or listed.has(at) }
  decreases end
  claim listed.count(at => b.has(at)) == shared_before(a, b, end)

  if end > 0 {
    is_listed = listed.size > 0 and listed[listed.size - 1] == end - 1
    listed_counts_shared(a, if is_listed { listed[..listed.size - 1] } else { listed }, b, end - 1)
  }
}

pub proof fn counts_shared_walls(a: BitSet, x: Row, b: BitSet, y: Row, walls: [Row]) {
  require walls.size <= Int.max_value(), are_walls_of(a, x, walls), are_walls_of(b, y, walls)
  claim shared_before(a, b, walls.size)
    == walls.count(wall => wall.dot(x) == 0 and wall.dot(y) == 0)

  prove every end in 0..walls.size + 1 {
    shared_before(a, b, end) == walls[..end].count(wall => wall.dot(x) == 0 and wall.dot(y) == 0)
  }
}

pub proof fn renumbering_keeps_walls(
  before: BitSet,
  after: BitSet,
  order: [Size],
  places: [Size],
  x: Row,
  walls: [Row],
  moved: [Row],
) {
  require are_walls_of(before, x, walls),
    order.size == places.size == walls.size == moved.size,
    walls.size <= Int.max_value()
  require every place, at in order {
    at < places.size and places[at] == place and moved[place] == walls[at]
  }

  require every at, place in places { place < order.size and order[place] == at }
  require every at, place in places { not before.has(at) or after.has(place) }
  require every place: Int {
    not after.has(place) or any at in 0..places.size { before.has(at) and places[at] == place }
  }

  claim are_walls_of(after, x, moved)

  prove every place, at in order { after.has(place) == before.has(at) }
}
