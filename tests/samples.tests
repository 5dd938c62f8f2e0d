// Random sets of limits. Their numbers are tiny, and many are made from earlier ones, so that ties,
// repeats and flat regions are common.

import halfspaces { Limit, at_least, at_most }
import random

pub data Sample { axes: Size, limits: List<Limit> }

pub fn sample(seed: u64, most_axes: Int = 5) -> Sample {
  var rng = random.new(seed)
  axes = 1 + rng.below(most_axes)
  reach = 1 + rng.below(3)
  var rows = List<List<Int>>()
  for _ in 0..rng.below(2 * axes + 4) {
    fresh = List.filled_by(axes, _ => rng.below(2 * reach + 1) - reach) + [rng.below(5) - 1]
    a = rng.choice(rows) else fresh
    b = rng.choice(rows) else fresh
    rows.push(match rng.below(16) {
      0 => a.map(entry => 2 * entry)
      1 => a.map(entry => -entry)
      2 => List.filled_by(axes + 1, at => a[at] + b[at])
      3 => List.filled_by(axes + 1, at => -a[at] - b[at])
      else => fresh
    })
  }

  var limits = List<Limit>()
  for at, row in rows {
    label = "{rng.below(10)}.{at}"
    limits.push(
      if rng.below(2) == 0 {
        at_most(label, row[..axes], row[axes])
      } else {
        at_least(label, row[..axes].map(entry => -entry), -row[axes])
      }
    )
  }

  Sample { axes, limits }
}
