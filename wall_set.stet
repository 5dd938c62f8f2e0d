// Sets of walls, by their positions in a cone.

part proofs/wall_set

import bitset { BitSet }
import ./theory/row { Row }

// Whether these are the positions of just the walls that `x` lies in.
pub spec fn are_walls_of(touches: BitSet, x: Row, walls: [Row]) -> Bool {
  every at: Int {
    touches.has(at) == (0 <= at < walls.size and walls[at].dot(x) == 0)
  }
}

pub fn all_before(end: Size) -> BitSet {
  claim every at: Int { result.has(at) == (0 <= at < end) }

  var all = BitSet.new()
  _ = all.add_range(0, end)
  all
}

pub fn shared(a: BitSet, b: BitSet) -> BitSet {
  claim every at: Int { result.has(at) == (a.has(at) and b.has(at)) }

  var both = copy a
  both.retain_all(b)
  both
}

pub fn without(a: BitSet, b: BitSet) -> BitSet {
  claim every at: Int { result.has(at) == (a.has(at) and not b.has(at)) }

  var rest = copy a
  rest.remove_all(b)
  rest
}

pub fn including(take touches: BitSet, position: Size) -> BitSet {
  claim every at: Int { result.has(at) == ((old touches).has(at) or at == position) }

  touches.add(position)
  touches
}

// Whether a set keeps no spare words, so that it's identical to any other such set of its numbers.
pub spec fn is_tidy(set: BitSet) -> Bool { identical(set, BitSet.of_words(set.key())) }

// Whether `moved` is the set that has `places[at]` for each `at` in `touches`.
pub spec fn is_renumbered(moved: BitSet, touches: BitSet, places: [Size]) -> Bool {
  (every at, place in places { not touches.has(at) or moved.has(place) }) and every place: Int {
    not moved.has(place) or any at in 0..places.size { touches.has(at) and places[at] == place }
  }
}

pub fn renumbered(touches: BitSet, places: [Size]) -> BitSet {
  proved require every at: Int { not touches.has(at) or 0 <= at < places.size }
  claim is_renumbered(result, touches, places)

  BitSet.of(touches.list().map(at => places[at]))
}

// The same, for a set that has a `common` part which is already renumbered as `moved_common`.
pub fn renumbered_beside(
  touches: BitSet,
  places: [Size],
  common: BitSet,
  moved_common: BitSet,
) -> BitSet {
  proved require every at: Int { not touches.has(at) or 0 <= at < places.size }
  proved require every at: Int { touches.has(at) or not common.has(at) },
    is_renumbered(moved_common, common, places)
  claim is_tidy(result), is_renumbered(result, touches, places)

  var moved = renumbered(without(touches, common), places)
  moved.add_all(moved_common)
  tidied(moved)
}

fn tidied(set: BitSet) -> BitSet {
  claim is_tidy(result), every at: Int { result.has(at) == set.has(at) }

  BitSet.of_words(set.key())
}
