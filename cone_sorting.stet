// Puts a cone in a form that doesn't depend on the order of its cuts.

part of cone

// Returns the same cone, with the wall at `order[0]` first, and so on. Its rays are in an order
// that doesn't depend on the order of the cuts.
pub fn Cone.sorted(self, order: [Size]) -> Cone {
  proved require is_arrangement(order, @walls.size), order[0] == 0
  claim result.space == @space, result.walls == order.map(at => @walls[at])
  claim result.is_sorted()

  walls = order.map(at => @walls[at])
  sequence = @ray_sequence()
  places = inverse(order)
  level = position_set.tidied(position_set.renumbered(@level, places))
  rays = @renumbered_rays(sequence, places, level, proof_only(rows_of(walls)))
  cone = Cone { space: @space, walls, rays, lines: @lines, level }
  proof sorted_is_right(@frame(), order, sequence, cone.frame())
  proof sorting_keeps_level(@frame(), order, sequence, cone.frame())
  cone
}

// Whether this has each position in a list of `size` items, just once.
pub spec fn is_arrangement(order: [Size], size: Int) -> Bool {
  order.size == size
    and (every at in order { at < size })
    and (every at in 0..size {
      any found in order { found == at }
    })
    and every j in 0..size {
      every i in 0..j { order[i] != order[j] }
    }
}

pub spec fn Cone.is_sorted(self) -> Bool {
  are_in_order(@frame().rays, @space)
    and position_set.is_tidy(@level)
    and every ray in @rays { position_set.is_tidy(ray.touches) }
}

// Returns the rays at these positions, each with the new positions of the walls that it touches.
// `level_places` has those of the level walls, which are the same for every ray.
fn Cone.renumbered_rays(
  self,
  sequence: [Size],
  places: [Size],
  level_places: BitSet,
  walls: ProofOnly<List<Row>>,
) -> List<Ray> {
  proved require is_arrangement(places, @walls.size), every at in sequence { at < @rays.size }
  proved require position_set.is_renumbered(level_places, @level, places)
  proved require walls.size == places.size,
    every at, place in places { walls[place] == rows_of(@walls)[at] }
  claim result.size == sequence.size,
    every k, ray in result { ray.is_renumbered(@rays[sequence[k]], @space, walls) }

  var rays = List<Ray>()
  for at in sequence {
    ray = @rays[at]
    rays.push(Ray { vector: ray.vector, touches: @renumbered(ray.touches, places, level_places) })
  }

  rays
}

fn Cone.renumbered(self, touches: BitSet, places: [Size], level_places: BitSet) -> BitSet {
  proved require every at: Int { not touches.has(at) or 0 <= at < places.size }
  proved require every at: Int { touches.has(at) or not @level.has(at) }
  proved require position_set.is_renumbered(level_places, @level, places)
  claim position_set.is_tidy(result), position_set.is_renumbered(result, touches, places)

  var moved = position_set.renumbered(@without_level(touches), places)
  moved.add_all(level_places)
  position_set.tidied(moved)
}

spec fn Ray.is_renumbered(self, before: Ray, space: Int, walls: [Row]) -> Bool {
  @vector == before.vector and @fits(space, walls) and position_set.is_tidy(@touches)
}

// Returns where each position is in the order.
fn inverse(order: [Size]) -> List<Size> {
  proved require is_arrangement(order, order.size)
  claim result.size == order.size
  claim every place, at in order { result[at] == place }
  claim every at, place in result { place < order.size and order[place] == at }

  var places = List.filled(order.size, Size(0))
  for place, at in order { places[at] = place }

  places
}

// Returns the rays' positions, in order. It's a binary insertion sort, since std's sorts are only
// known to sort if every comparison would return, and nothing says that of big integers.
fn Cone.ray_sequence(self) -> List<Size> {
  claim is_arrangement(result, @rays.size), is_sequence(@frame(), result)

  var sequence = List<Size>()
  for next in 0..@rays.size {
    place = @place_for(next, sequence)
    spec before = sequence
    sequence.insert(place, next)
    proof insertion_keeps_sequence(@frame(), before, place, sequence)
  }

  sequence
}

// Returns where the ray at `next` goes among some that are in order.
fn Cone.place_for(self, next: Size, sequence: [Size]) -> Size {
  proved require next < @rays.size, every at in sequence { at < @rays.size }
  claim result <= sequence.size
  claim result == 0 or not precedes(@frame(), next, sequence[result - 1])
  claim result == sequence.size or precedes(@frame(), next, sequence[result])

  var low: Size = 0, high = sequence.size
  while low < high {
    // The new ray doesn't come before the one below `low`, and does come before the one at `high`.
    invariant low == 0 or not precedes(@frame(), next, sequence[low - 1])
    invariant high == sequence.size or precedes(@frame(), next, sequence[high])

    middle = (low + high) / 2
    if @rays[next].comes_before(@rays[sequence[middle]]) { high = middle } else { low = middle + 1 }
  }

  low
}

// Points come before directions, and each are in order of their coordinates.
fn Ray.comes_before(self, other: Ray) -> Bool {
  proved require @vector.size == other.vector.size > 0
  claim result == is_before(row_of(@vector), row_of(other.vector), @vector.size - 1)

  if @is_point() != other.is_point() { return @is_point() }
  for axis, entry in @vector {
    invariant ray_order.compare_from(row_of(@vector), row_of(other.vector), @vector.size - 1, 0)
      == ray_order.compare_from(row_of(@vector), row_of(other.vector), @vector.size - 1, axis)

    sign = if @is_point() {
      entry.mul(other.weight()).compare(other.vector[axis].mul(@weight()))
    } else {
      entry.compare(other.vector[axis])
    }

    if sign != 0 { return sign < 0 }
  }

  false
}
