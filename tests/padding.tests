// Limits that leave a region's corners as they are mustn't make it much slower, whether it has four
// corners or thousands. These tests fail by running out of steps, or of time.

import halfspaces { Limit, Shape, at_least, at_most, exactly }
import random
import ./helpers { along, as_pairs, copies, cube, shape_of, widened }
import ./samples { clearances }

// Ways to make a redundant limit from two that a region has.
type Padding = zeros | multiple | sum | loose_sum

// A multiple is of `a`. A sum has the relation of `a`, and touches the region just where both do.
// A loose one misses it. Each limit is taken up to `most_times` times.
fn Padding.limit(self, edit rng: random.Rng, a: Limit, b: Limit, most_times: Int) -> Limit {
  (p, q) = (1 + rng.below(most_times), 1 + rng.below(most_times))
  match self {
    :zeros => {
      none_of = List.filled(a.coefficients.size, 0)
      match rng.below(4) {
        0 => exactly(a.label, none_of, 0)
        1 => at_least(a.label, none_of, 0)
        2 => at_most(a.label, none_of, 0)
        else => at_most(a.label, none_of, 1)
      }
    }
    :multiple => combined(p, a, 0, b)
    :sum => combined(p, a, q, b)
    :loose_sum => combined(p, Limit { ..a, bound: a.bound + 1 }, q, b)
  }
}

// Returns `p * a + q * b`, with the first one's label and relation.
fn combined(p: Int, a: Limit, q: Int, b: Limit) -> Limit {
  coefficients =
    List.filled_by(a.coefficients.size, at => p * a.coefficients[at] + q * b.coefficients[at])
  Limit { ..a, coefficients, bound: p * a.bound + q * b.bound }
}

// Makes each limit from one of `firsts` and one of `seconds`, with a label that sorts after theirs.
fn Padding.limits(
  self,
  edit rng: random.Rng,
  count: Size,
  firsts: [Limit],
  seconds: [Limit],
  most_times: Int,
) -> List<Limit> {
  List.filled_by(count, at => {
    (a, b) = (firsts[rng.below(firsts.size)], seconds[rng.below(seconds.size)])
    Limit { ..@limit(edit rng, a, b, most_times), label: "with {at}" }
  })
}

// Returns equations that make each of `count` more coordinates a random mix of the first seven.
fn ties(edit rng: random.Rng, count: Size) -> List<Limit> {
  List.filled_by(count, at => {
    exactly("tie {at}", List.filled_by(7, _ => rng.below(5) - 2) + along(count, at), 0)
  })
}

// Says the same as some equations, by the "at least" of each and the "at most" of their sum.
fn closed_by_sum(equations: [Limit]) -> List<Limit> {
  var sum = Limit { ..equations[0], label: "sum", relation: :at_most }
  for equation in equations[1..] { sum = combined(1, sum, 1, equation) }
  equations.map(equation => Limit { ..equation, relation: :at_least }) + [sum]
}

// Checks that some limits have the edges and the faces of a large solid on seven axes.
fn expect_like_solid(limits: [Limit], solid: [Limit]) {
  (plain, padded) = (shape_of(7, solid), shape_of(limits[0].coefficients.size, limits))
  expect plain.vertices.size > 4000 and padded.vertices.size == plain.vertices.size
  expect padded.dimension == 7 and padded.edges == plain.edges and padded.faces == plain.faces
}

test "a cube takes 100,000 limits that miss it" {
  far = List.filled_by(100_000, at => at_most("far {at}", [1, 1, 1], 10 + at))
  expect shape_of(3, cube(3, 1) + far).redundant.size == far.size
}

test "a limit that changes nothing costs no more for coming after many others" {
  var rng = random.new(1)
  square = cube(2, 1)
  (right, top) = (square[1], square[3])
  spare = each(Padding.all).limits(edit rng, 100_000, [right], [top], most_times: 1000)
  shape = shape_of(2, square + spare)
  expect shape.redundant.size == spare.size
  expect Shape { ..shape, redundant: [] } == shape_of(2, square)
}

test "five equations don't slow a region with thousands of corners" {
  var rng = random.new(1)
  solid = clearances(edit rng, 7, 50)
  expect_like_solid(cube(12, 0)[14..] + widened(solid, 5), solid)
}

test "a flat region has the edges of a solid one like it, and costs about as much" {
  var rng = random.new(u64(each(0..2)))
  solid = clearances(edit rng, 7, 50)
  single = ties(edit rng, 5)
  pairs = as_pairs(single)
  equations = each(single, pairs, pairs + copies(pairs), closed_by_sum(single))
  expect_like_solid(equations + widened(solid, 5), solid)
}

test "a polygon isn't slowed by having far more equations than dimensions" {
  (more, repeats) = each((38, 1), (1, 3000))
  polygon = List.filled_by(600, x => at_most("side {x}", [2 * x, -1], x * x))
  equations = cube(2 + more, 0)[4..].flat_map(limit => {
    List.filled_by(repeats, at => Limit { ..limit, label: "{limit.label} {at}" })
  })

  expect shape_of(2 + more, equations + widened(polygon, more)).edges == shape_of(2, polygon).edges
}

test "a flat cube takes 50,000 equations that repeat one" {
  repeats = List.filled_by(50_000, at => exactly("same {at}", [0, 0, at + 1], 0))
  shape = shape_of(3, repeats + widened(cube(2, 1), 1))
  expect shape.flattening == ["same 0"] and shape.redundant.size == repeats.size - 1
}

test "limits that leave its corners as they are don't slow a region with thousands of them" {
  set_time_limit(120s)
  seed = each(0..2)
  var rng = random.new(u64(seed))
  solid = clearances(edit rng, 7, 50)
  (wide, tie) = (widened(solid, 1), ties(edit rng, 1))
  var limits = each(
    wide + tie + Padding.zeros.limits(edit rng, 600, wide, wide, most_times: 10),
    wide + tie + Padding.multiple.limits(edit rng, 400, wide, wide, most_times: 10),
    wide + tie + Padding.multiple.limits(edit rng, 400, tie, tie, most_times: 10),
    wide + tie + Padding.sum.limits(edit rng, 400, wide, wide, most_times: 10),
    wide + tie + Padding.sum.limits(edit rng, 400, wide, tie, most_times: 10),
    widened(solid, 53) + ties(edit rng, 53),
  )
  if seed == 1 { rng.shuffle(edit limits) }
  expect_like_solid(limits, solid)
}
