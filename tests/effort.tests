// Regions with little to describe have to be quick. These tests fail by running out of steps.

import halfspaces { Limit, at_least, at_most }
import random
import ./helpers { shape_of }

// Limits in random directions that all allow the cube of side 1. Alone, a few hundred of them in
// seven dimensions make a region with about 100,000 corners.
fn clearances(edit rng: random.Rng, axes: Size, count: Size) -> List<Limit> {
  List.filled_by(count, at => {
    at_most("clearance {at}", List.filled_by(axes, _ => rng.below(41) - 20), 20 * axes)
  })
}

test "two limits that conflict are found among hundreds with earlier labels" {
  var rng = random.new(1)
  along = [1, 0, 0, 0, 0, 0, 0]
  pair = [at_least("too far", along, 1), at_most("too near", along, 0)]
  expect shape_of(7, pair + clearances(edit rng, 7, 300)).conflict == ["too far", "too near"]
}
