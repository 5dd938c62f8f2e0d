// An empty or a flat region has to be quick, even if some of its limits alone would make a vast
// number of corners. These tests fail by running out of steps.

import halfspaces { Limit, Shape, at_least, at_most, exactly }
import random
import ./helpers { along, cube, labels_of, region_of, shape_of, widened }
import ./samples { clearances }

test "two limits that conflict are found among hundreds with earlier labels" {
  var rng = random.new(1)
  pair = [at_least("too far", along(7, 0), 1), at_most("too near", along(7, 0), 0)]
  expect shape_of(7, pair + clearances(edit rng, 7, 300)).conflict == ["too far", "too near"]
}

// The cube of side 0 is a point. The clearances are made to go through it, and all lean one way, so
// that they can't close in on it without the cube's help.
fn crowded_point(edit rng: random.Rng, axes: Size) -> List<Limit> {
  cube(axes, 0) + clearances(edit rng, axes - 1, 300)
    .map(limit => { at_most(limit.label, limit.coefficients + [-1], 0) })
}

fn crowded_nothing(edit rng: random.Rng, axes: Size) -> List<Limit> {
  beyond = at_least("over", List.filled_by(axes, _ => rng.below(3) - 1), axes + 1)
  cube(axes, 1) + [beyond] + clearances(edit rng, axes, 300)
}

test "an empty or a flat region is described without building what its spare limits would make" {
  var rng = random.new(u64(each(0..24)))
  axes = Size(7 + rng.below(2))
  is_empty = each(true, false)
  limits = if is_empty { crowded_nothing(edit rng, axes) } else { crowded_point(edit rng, axes) }

  shape = shape_of(axes, limits)
  expect shape.dimension == if is_empty { none } else { 0 }
  kept = limits.filter(limit => not shape.redundant.has(limit.label))
  expect shape_of(axes, kept) == Shape { ..shape, redundant: [] }
}

// The same limits in the same order, with labels that sort at random. They may come before those of
// another call, after them or among them.
fn relabeled(edit rng: random.Rng, limits: [Limit]) -> List<Limit> {
  group = rng.below(3)
  limits.map(limit => Limit { ..limit, label: "{group} {rng.below(1000)} {limit.label}" })
}

// In the next two tests, some of the limits would make a box with millions of corners, though the
// region never has more than a few dozen.
test "a conflict among dozens of axes is found at once, whatever the labels" {
  var rng = random.new(u64(each(0..16)))
  axes = Size(22 + rng.below(9))
  weights = List.filled_by(axes, _ => 1 + rng.below(3))
  (low, high) = (1 + rng.below(2), 3 + rng.below(3))
  lows = List.filled_by(axes, axis => at_least("low {axis}", along(axes, axis), low))
  highs = List.filled_by(axes, axis => at_most("high {axis}", along(axes, axis), high))
  (broken, spare, value) = if rng.below(2) == 0 {
    (lows, highs, low * weights.sum() - 1 - rng.below(20))
  } else {
    (highs, lows, high * weights.sum() + 1 + rng.below(20))
  }

  conflict = relabeled(edit rng, [exactly("total", weights, value)]) + relabeled(edit rng, broken)
  expect shape_of(axes, conflict + relabeled(edit rng, spare)).conflict == labels_of(conflict)
}

test "what keeps dozens of axes at 0 is found at once, for a shape or a view" {
  var rng = random.new(u64(each(0..16)))
  axes = Size(24 + rng.below(4))

  // Each axis after the third is from 0 to a multiple of the third, and that's at most 0.
  var pins: List<Limit> = [at_most("third", along(axes, 2), 0)]
  for axis in 3..axes {
    pins.push(at_least("least {axis}", along(axes, axis), 0))
    var share = along(axes, axis)
    share[2] = -1 - rng.below(9)
    pins.push(at_most("most {axis}", share, 0))
  }

  pins = relabeled(edit rng, pins)
  region = region_of(axes, pins + widened(cube(2, 1), axes - 2))
  shape = region.shape()
  expect shape.dimension == 2 and shape.flattening == labels_of(pins)
  expect region.view([0, 1]).sides
    == [:limits(["low 1"]), :limits(["high 0"]), :limits(["high 1"]), :limits(["low 0"])]
}

// Ways for a region to become empty.
type Slip = pair | triangle | equations | unmeetable

fn Slip.limits(self, axes: Size) -> List<Limit> {
  (x, y) = (along(axes, 0), along(axes, 1))
  both = List.filled_by(axes, axis => x[axis] + y[axis])
  match self {
    :pair => [at_least("a", x, 1), at_most("b", x, 0)]
    :triangle => [at_least("a", x, 1), at_least("b", y, 1), at_most("c", both, 1)]
    :equations => [exactly("a", both, 1), exactly("b", both, 2)]
    :unmeetable => [at_most("a", List.filled(axes, 0), -1)]
  }
}

test "however a region became empty, it takes thousands more limits at once" {
  var rng = random.new(u64(each(0..3)))
  axes = Size(9 + rng.below(4))
  slip = each(Slip.all).limits(axes)

  // They all lean one way, so that endless directions get past every one of them.
  others = clearances(edit rng, axes - 1, 5000)
    .map(limit => at_most("other {limit.label}", limit.coefficients + [-1], limit.bound))
  before = rng.below(12)
  region = region_of(axes, others[..before] + slip + others[before..])
  expect region.is_empty() and region.limits.size == slip.size + others.size
  expect region.shape().conflict == labels_of(slip)
  expect region.view([0, 1]) fails :empty
}
