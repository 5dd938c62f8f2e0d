// Regions with little to describe have to be quick. These tests fail by running out of steps,
// or of time.

import halfspaces { Limit, Relation, Shape, at_least, at_most, exactly }
import random
import ./helpers { along, cube, labels_of, region_of, shape_of, widened }

// Limits in random directions that all allow the cube of side 1. Alone, a few hundred of them in
// seven dimensions make a region with about 100,000 corners.
fn clearances(edit rng: random.Rng, axes: Size, count: Size) -> List<Limit> {
  List.filled_by(count, at => {
    at_most("clearance {at}", List.filled_by(axes, _ => rng.below(41) - 20), 20 * axes)
  })
}

test "two limits that conflict are found among hundreds with earlier labels" {
  var rng = random.new(1)
  pair = [at_least("too far", along(7, 0), 1), at_most("too near", along(7, 0), 0)]
  expect shape_of(7, pair + clearances(edit rng, 7, 300)).conflict == ["too far", "too near"]
}

// The cube of side 0 is a point. The clearances are made to go through it, and all lean one way, so
// that they can't close in on it without the cube's help.
fn crowded_point(edit rng: random.Rng, axes: Size) -> List<Limit> {
  cube(axes, 0) + clearances(edit rng, axes - 1, 300)
    .map(limit => { at_most(limit.label, limit.coefficients + [-1], 0) })
}

fn crowded_nothing(edit rng: random.Rng, axes: Size) -> List<Limit> {
  beyond = at_least("over", List.filled_by(axes, _ => rng.below(3) - 1), axes + 1)
  cube(axes, 1) + [beyond] + clearances(edit rng, axes, 300)
}

test "an empty or a flat region is described without building what its spare limits would make" {
  var rng = random.new(u64(each(0..24)))
  axes = Size(7 + rng.below(2))
  is_empty = each(true, false)
  limits = if is_empty { crowded_nothing(edit rng, axes) } else { crowded_point(edit rng, axes) }

  shape = shape_of(axes, limits)
  expect shape.dimension == if is_empty { none } else { 0 }
  kept = limits.filter(limit => not shape.redundant.has(limit.label))
  expect shape_of(axes, kept) == Shape { ..shape, redundant: [] }
}

test "a cube takes 100,000 limits that miss it" {
  far = List.filled_by(100_000, at => at_most("far {at}", [1, 1, 1], 10 + at))
  expect shape_of(3, cube(3, 1) + far).redundant.size == far.size
}

type Spare = misses | grazes | repeats | says_nothing

fn Spare.limit(self, edit rng: random.Rng, label: Str) -> Limit {
  slope = List.filled_by(2, _ => 1 + rng.below(1000))
  match self {
    :misses => at_most(label, slope, slope.sum() + 1)
    :grazes => at_most(label, slope, slope.sum())
    :repeats => at_most(label, [slope[0], 0], slope[0])
    :says_nothing => at_most(label, [0, 0], rng.below(2))
  }
}

test "a limit that changes nothing costs no more for coming after many others" {
  kind = each(Spare.all)
  var rng = random.new(1)
  spare = List.filled_by(100_000, at => kind.limit(edit rng, "spare {at}"))
  shape = shape_of(2, cube(2, 1) + spare)
  expect shape.redundant.size == spare.size
  expect Shape { ..shape, redundant: [] } == shape_of(2, cube(2, 1))
}

test "five equations don't slow a region with thousands of corners" {
  var rng = random.new(1)
  solid = clearances(edit rng, 7, 50)
  shape = shape_of(12, cube(12, 0)[14..] + widened(solid, 5))
  expect shape.dimension == 7 and shape.vertices.size > 4000
  expect shape.edges == shape_of(7, solid).edges
}

// Equations can be given singly, in pairs, or as one side of each and the other side of their sum.
type Equations = single | paired | paired_twice | closed_by_sum

// Returns limits that make each of five more coordinates a random mix of the first `axes`.
fn Equations.limits(self, edit rng: random.Rng, axes: Size) -> List<Limit> {
  rows = List.filled_by(5, at => {
    List.filled_by(axes, _ => rng.below(5) - 2) + List.filled_by(5, axis => Int(axis == at))
  })

  lows = List.filled_by(5, at => at_least("low {at}", rows[at], 0))
  pairs = lows + List.filled_by(5, at => at_most("high {at}", rows[at], 0))
  sum = List.filled_by(axes + 5, axis => rows.sum(row => row[axis]))
  match self {
    :single => List.filled_by(5, at => exactly("tie {at}", rows[at], 0))
    :paired => pairs
    :paired_twice => pairs + pairs.map(limit => Limit { ..limit, label: "{limit.label} again" })
    :closed_by_sum => lows + [at_most("sum", sum, 0)]
  }
}

test "a flat region has the edges of a solid one like it, and costs about as much" {
  var rng = random.new(u64(each(0..2)))
  solid = clearances(edit rng, 7, 50)
  flat = shape_of(12, each(Equations.all).limits(edit rng, 7) + widened(solid, 5))
  expect flat.dimension == 7 and flat.edges == shape_of(7, solid).edges
}

test "a polygon isn't slowed by having far more equations than dimensions" {
  (more, repeats) = each((38, 1), (1, 3000))
  polygon = List.filled_by(600, x => at_most("side {x}", [2 * x, -1], x * x))
  equations = cube(2 + more, 0)[4..].flat_map(limit => {
    List.filled_by(repeats, at => Limit { ..limit, label: "{limit.label} {at}" })
  })

  expect shape_of(2 + more, equations + widened(polygon, more)).edges == shape_of(2, polygon).edges
}

test "a flat cube takes 50,000 equations that repeat one" {
  repeats = List.filled_by(50_000, at => exactly("same {at}", [0, 0, at + 1], 0))
  shape = shape_of(3, repeats + widened(cube(2, 1), 1))
  expect shape.flattening == ["same 0"] and shape.redundant.size == repeats.size - 1
}

// The same limits in the same order, with labels that sort at random. They may come before those of
// another call, after them or among them.
fn relabeled(edit rng: random.Rng, limits: [Limit]) -> List<Limit> {
  group = rng.below(3)
  limits.map(limit => Limit { ..limit, label: "{group} {rng.below(1000)} {limit.label}" })
}

// In the next two tests, some of the limits would make a box with millions of corners, though the
// region never has more than a few dozen.
test "a conflict among dozens of axes is found at once, whatever the labels" {
  var rng = random.new(u64(each(0..16)))
  axes = Size(22 + rng.below(9))
  weights = List.filled_by(axes, _ => 1 + rng.below(3))
  (low, high) = (1 + rng.below(2), 3 + rng.below(3))
  lows = List.filled_by(axes, axis => at_least("low {axis}", along(axes, axis), low))
  highs = List.filled_by(axes, axis => at_most("high {axis}", along(axes, axis), high))
  (broken, spare, value) = if rng.below(2) == 0 {
    (lows, highs, low * weights.sum() - 1 - rng.below(20))
  } else {
    (highs, lows, high * weights.sum() + 1 + rng.below(20))
  }

  conflict = relabeled(edit rng, [exactly("total", weights, value)]) + relabeled(edit rng, broken)
  expect shape_of(axes, conflict + relabeled(edit rng, spare)).conflict == labels_of(conflict)
}

test "what keeps dozens of axes at 0 is found at once, for a shape or a view" {
  var rng = random.new(u64(each(0..16)))
  axes = Size(24 + rng.below(4))

  // Each axis after the third is from 0 to a multiple of the third, and that's at most 0.
  var pins: List<Limit> = [at_most("third", along(axes, 2), 0)]
  for axis in 3..axes {
    pins.push(at_least("least {axis}", along(axes, axis), 0))
    var share = along(axes, axis)
    share[2] = -1 - rng.below(9)
    pins.push(at_most("most {axis}", share, 0))
  }

  pins = relabeled(edit rng, pins)
  region = region_of(axes, pins + widened(cube(2, 1), axes - 2))
  shape = region.shape()
  expect shape.dimension == 2 and shape.flattening == labels_of(pins)
  expect region.view([0, 1]).sides
    == [:limits(["low 1"]), :limits(["high 0"]), :limits(["high 1"]), :limits(["low 0"])]
}

// Ways for a region to become empty.
type Slip = pair | triangle | equations | unmeetable

fn Slip.limits(self, axes: Size) -> List<Limit> {
  (x, y) = (along(axes, 0), along(axes, 1))
  both = List.filled_by(axes, axis => x[axis] + y[axis])
  match self {
    :pair => [at_least("a", x, 1), at_most("b", x, 0)]
    :triangle => [at_least("a", x, 1), at_least("b", y, 1), at_most("c", both, 1)]
    :equations => [exactly("a", both, 1), exactly("b", both, 2)]
    :unmeetable => [at_most("a", List.filled(axes, 0), -1)]
  }
}

test "however a region became empty, it takes thousands more limits at once" {
  var rng = random.new(u64(each(0..3)))
  axes = Size(9 + rng.below(4))
  slip = each(Slip.all).limits(axes)

  // They all lean one way, so that endless directions get past every one of them.
  others = clearances(edit rng, axes - 1, 5000)
    .map(limit => at_most("other {limit.label}", limit.coefficients + [-1], limit.bound))
  before = rng.below(12)
  region = region_of(axes, others[..before] + slip + others[before..])
  expect region.is_empty() and region.limits.size == slip.size + others.size
  expect region.shape().conflict == labels_of(slip)
  expect region.view([0, 1]) fails :empty
}

// Limits that a region's corners can lie on without being changed by them.
type Padding = zeros | multiples | sums | disguises | repeated_ties | more_ties

// Returns an equation that makes a later coordinate a random mix of the first seven.
fn tie(edit rng: random.Rng, axes: Size, axis: Int) -> Limit {
  coefficients = List.filled_by(axes, at => if at < 7 { rng.below(5) - 2 } else { Int(at == axis) })
  exactly("tie {axis}", coefficients, 0)
}

// Returns `a + times * b`, with the first one's label and relation.
fn plus(a: Limit, times: Int, b: Limit) -> Limit {
  coefficients =
    List.filled_by(a.coefficients.size, at => a.coefficients[at] + times * b.coefficients[at])
  Limit { ..a, coefficients, bound: a.bound + times * b.bound }
}

// The region has the `solid` limits, which are all "at most", and is kept flat by `first_tie`.
fn Padding.limits(self, edit rng: random.Rng, solid: [Limit], first_tie: Limit) -> List<Limit> {
  axes = first_tie.coefficients.size
  if self == :more_ties {
    return List.filled_by(axes - 8, at => tie(edit rng, axes, 8 + at))
  }

  List.filled_by(400, at => {
    (some_limit, times) = (solid[rng.below(solid.size)], 1 + rng.below(9))
    limit = match self {
      :zeros => Limit {
        ..first_tie,
        coefficients: List.filled(axes, 0),
        relation: Relation.all[at % 3],
      }
      :multiples => plus(some_limit, times, some_limit)
      :sums => plus(some_limit, times, solid[rng.below(solid.size)])
      :disguises => plus(some_limit, times, first_tie)
      :repeated_ties | :more_ties => plus(first_tie, times, first_tie)
    }

    Limit { ..limit, label: "with {at}" }
  })
}

test "limits that leave its corners as they are don't slow a region with thousands of them" {
  set_time_limit(120s)
  (padding, seed) = (each(Padding.all), each(0..2))
  var rng = random.new(u64(seed))
  axes: Size = if padding == :more_ties { 60 } else { 8 }
  solid = clearances(edit rng, 7, 50)
  (wide, first_tie) = (widened(solid, axes - 7), tie(edit rng, axes, 7))
  var limits = wide + [first_tie] + padding.limits(edit rng, wide, first_tie)
  if seed == 1 { rng.shuffle(edit limits) }

  (plain, padded) = (shape_of(7, solid), shape_of(axes, limits))
  expect plain.vertices.size > 4000
  expect padded.edges == plain.edges and padded.faces == plain.faces
}
