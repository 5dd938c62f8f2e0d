import halfspaces { Boundary, Interval, Limit, View, ViewError, ViewFace }
import random
import ./helpers { as_pairs, cube, region_of, shape_of }
import ./samples { Sample, large_sample, sample, with_equations }
import ./view_model { Request }

type Outcome = view(View) | nothing(ViewError)

fn outcome(request: Request, limits: [Limit]) -> Outcome {
  region = region_of(request.space, limits)
  :view(region.view(request.axes, request.window) catch why { return :nothing(why) })
}

fn expected_outcome(request: Request) -> Outcome {
  :view(request.expected() catch why { return :nothing(why) })
}

// Asks for a view of the first sample that has enough axes. Windows are small, so that they often
// just touch the shadow. Some regions are put in a box, since few others have a bounded shadow.
fn request_for(seed: u64, draw: fn(u64) -> Sample, reach: Int = 3) -> Request {
  var rng = random.new(seed), given = draw(seed)
  while given.axes < 2 { given = draw(u64(rng.below(1 << 60))) }
  if rng.below(3) == 0 {
    given.limits.append(cube(given.axes, reach - 1).filter(_ => rng.below(8) > 0))
  }

  var axes = List.filled_by(given.axes, axis => axis)
  rng.shuffle(edit axes)
  axes.truncate(2 + rng.below(2))
  window = axes.map(_ => {
    low = 1 - rng.below(reach + 1)
    Interval { low, high: low + 1 + rng.below(reach + 1) }
  })

  Request {
    space: given.axes,
    limits: given.limits,
    axes,
    window: if rng.below(2) == 0 { window } else { none },
  }
}

fn small_request(seed: u64, most_axes: Int) -> Request {
  request_for(seed, next => sample(next, most_axes))
}

fn large_request(seed: u64) -> Request { request_for(seed, large_sample, 1 << (2 + seed % 60)) }

fn checked(request: Request) -> Outcome {
  found = outcome(request, request.limits)
  expect found == expected_outcome(request)
  found
}

fn views_in(outcomes: [Outcome]) -> List<View> {
  outcomes.filter_map(found => if found is :view(view) { view } else { none })
}

fn boundaries(view: View) -> List<Boundary> { view.sides + view.faces.map(face => face.formed_by) }

test "a view agrees with the model" (seed: u64) {
  set_time_limit(120s)
  _ = checked(small_request(seed, 5))
}

test "the model agrees on many views of every kind" {
  set_time_limit(120s)
  outcomes = List.filled_by(2000, seed => checked(small_request(u64(seed), 4)))
  for why in [ViewError.empty, :out_of_sight, :endless] {
    expect outcomes.count(found => found == :nothing(why)) >= 20
  }

  views = views_in(outcomes)
  for dimension in 0..=3 {
    expect views.count(view => view.dimension == dimension) >= 20
  }

  expect views.count(view => view.outline.size > 3 and view.sides.is_empty()) >= 5
  expect views.count(view => view.sides.size > 4) >= 20
  expect views.count(view => view.faces.any(face => face.outline.size > 4)) >= 20

  formed = views.flat_map(view => boundaries(view))
  expect formed.count(by => by is :window(_, _)) >= 100
  expect formed.count(by => by is :limits(labels) and labels.size > 2) >= 20
}

test "with large numbers, a view agrees with the model" (seed: u64) {
  set_time_limit(120s)
  _ = checked(large_request(seed))
}

test "a view often overflows, and often doesn't though the shape does" {
  set_time_limit(120s)
  var overflows = 0, escapes = 0
  for seed in 0..500 {
    request = large_request(u64(seed))
    found = checked(request)
    if found == :nothing(:overflow) { overflows += 1 }
    _ = shape_of(request.space, request.limits) catch _ {
      if found is :view(_) { escapes += 1 }
      continue
    }
  }

  expect overflows >= 20 and escapes >= 10
}

fn expect_same_when_shuffled_or_trimmed(request: Request, seed: u64) {
  redundant = shape_of(request.space, request.limits).redundant
  var limits = copy request.limits, rng = random.new(seed)
  rng.shuffle(edit limits)
  found = outcome(request, request.limits)
  expect outcome(request, limits) == found
  expect outcome(request, limits.filter(limit => not redundant.has(limit.label))) == found
}

test "neither the order of the limits nor removing the redundant ones changes a view" {
  set_time_limit(120s)
  for seed in 0..2000 {
    expect_same_when_shuffled_or_trimmed(small_request(u64(seed), 6), u64(seed))
    expect_same_when_shuffled_or_trimmed(equations_request(u64(seed), 6), u64(seed))
  }
}

fn equations_request(seed: u64, most_axes: Int) -> Request {
  request_for(seed, next => with_equations(sample(next, most_axes), next))
}

// Leaves out all that names a limit.
fn unlabeled(found: Outcome) -> Outcome {
  :view(view) = found else return found
  faces = view.faces.map(face => ViewFace { ..face, formed_by: :limits([]) })
  :view(View { ..view, sides: [], faces })
}

test "with equations, many views agree with the model and with pairs" {
  set_time_limit(120s)
  var sides = 0, faces = 0
  for seed in 0..5000 {
    request = equations_request(u64(seed), 4 + Int(seed % 8 == 0))
    found = checked(request)
    expect unlabeled(found) == unlabeled(outcome(request, as_pairs(request.limits)))

    :view(view) = found else continue
    equations = request.limits.filter(limit => limit.relation == :exactly)
    count = boundaries(view).count(by => {
      by is :limits(labels) and equations.any(limit => labels.has(limit.label))
    })

    if view.dimension == 2 { sides += count } else { faces += count }
  }

  expect sides >= 100 and faces >= 100
}

test "with equations and large numbers, a view agrees with the model" (seed: u64) {
  set_time_limit(120s)
  _ = checked(
    request_for(seed, next => with_equations(large_sample(next), next), 1 << (2 + seed % 60))
  )
}
