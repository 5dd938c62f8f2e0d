// Random sets of limits. Their numbers are tiny, and many are made from earlier ones, so that ties,
// repeats and flat regions are common.

import halfspaces { Limit, at_least, at_most, exactly }
import random

pub data Sample { axes: Size, limits: List<Limit> }

pub fn sample(seed: u64, most_axes: Int = 5) -> Sample {
  var rng = random.new(seed)
  axes = 1 + rng.below(most_axes)
  reach = 1 + rng.below(3)
  var rows = List<List<Int>>()
  for _ in 0..rng.below(2 * axes + 4) {
    fresh = List.filled_by(axes, _ => rng.below(2 * reach + 1) - reach) + [rng.below(5) - 1]
    a = rng.choice(rows) else fresh
    b = rng.choice(rows) else fresh
    rows.push(match rng.below(16) {
      0 => a.map(entry => 2 * entry)
      1 => a.map(entry => -entry)
      2 => List.filled_by(axes + 1, at => a[at] + b[at])
      3 => List.filled_by(axes + 1, at => -a[at] - b[at])
      else => fresh
    })
  }

  var limits = List<Limit>()
  for at, row in rows {
    label = "{rng.below(10)}.{at}"
    limits.push(
      if rng.below(2) == 0 {
        at_most(label, row[..axes], row[axes])
      } else {
        at_least(label, row[..axes].map(entry => -entry), -row[axes])
      }
    )
  }

  Sample { axes, limits }
}

// Returns a number of up to `bits` bits, at least 1, which is often just beside a power of two.
fn factor(edit rng: random.Rng, bits: Int) -> Int {
  top = 1 << rng.below(bits)
  if rng.below(3) == 0 { max(1, top + rng.below(3) - 1) } else { top + rng.below(top) }
}

// A number that doesn't fit becomes the nearest one that does, so the extremes are common.
fn nearest_int(number: i128) -> Int { Int(number.clamp(Int.min_value(), Int.max_value())) }

// A sample with numbers of up to 64 bits. It's a small one that's moved and stretched along every
// axis, which keeps its ties. In some, the coefficients are then nudged, so that ties become near
// misses. In some, every limit goes through the origin, so that only a direction can be too large.
pub fn large_sample(seed: u64) -> Sample {
  small = sample(seed, 4)
  var rng = random.new(seed ^ 1)
  bits = 20 + rng.below(43)
  squeezes =
    List.filled_by(small.axes, _ => if rng.below(4) == 0 { 1 } else { factor(edit rng, bits) })
  moves = List.filled_by(small.axes, _ => (rng.below(3) - 1) * factor(edit rng, 20))
  stretch = [0, 1, factor(edit rng, bits)][rng.below(3)]
  nudge = [1, 1, 2, factor(edit rng, bits)][rng.below(4)]

  var limits = List<Limit>()
  for limit in small.limits {
    var bound = i128(limit.bound), coefficients = List<Int>()
    for axis, coefficient in limit.coefficients {
      bound += i128(coefficient) * moves[axis]
      coefficients.push(nearest_int(i128(coefficient) * squeezes[axis] + rng.below(nudge)))
    }

    limits.push(Limit { ..limit, coefficients, bound: nearest_int(bound * stretch) })
  }

  Sample { ..small, limits }
}

// Turns a sample's first limit into an equation, and some of the others.
pub fn with_equations(given: Sample, seed: u64) -> Sample {
  var rng = random.new(seed ^ 2), limits = copy given.limits
  for at, limit in given.limits {
    if at == 0 or rng.below(6) == 0 {
      limits[at] = exactly(limit.label, limit.coefficients, limit.bound)
    }
  }

  Sample { ..given, limits }
}

// Limits in random directions that all allow the cube of side 1. Alone, a few hundred of them in
// seven dimensions make a region with about 100,000 corners.
pub fn clearances(edit rng: random.Rng, axes: Size, count: Size) -> List<Limit> {
  List.filled_by(count, at => {
    at_most("clearance {at}", List.filled_by(axes, _ => rng.below(41) - 20), 20 * axes)
  })
}
