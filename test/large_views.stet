// Asks for views of large regions, checks what geometry says of them, and prints how long each
// takes.
import halfspaces { Interval, Limit, Region, View, at_least, at_most, exactly }
import random

// A view should take a few seconds at most. This leaves room for a slow or a busy machine.
const patience = 20s

fn region_of(limits: [Limit]) -> Region {
  var region = Region.new(limits[0].coefficients.size)
  for limit in limits { region.add(limit) }
  region
}

fn timed_view(name: Str, limits: [Limit], axes: [Int], window: [Interval]? = none) -> View {
  region = region_of(limits)
  start = Clock.monotonic()
  view = region.view(axes, window)
  time = Clock.monotonic() - start
  seen = "{view.corners.size} corners and {view.sides.size + view.faces.size} sides or faces"
  Console.print("{name} on {axes}: {seen}, in {time.ms()} ms")
  if time > patience { panic("that's too slow") }
  if view.dimension != axes.size or not is_closed(view) { panic("the view has a hole") }
  view
}

// A solid's outlines go along each edge once each way, and Euler's formula holds.
fn is_closed(view: View) -> Bool {
  if view.dimension == 2 {
    return view.outline.size == view.corners.size == view.sides.size
  }

  var steps = Set<(Size, Size)>()
  for face in view.faces {
    for at, from in face.outline {
      if not steps.add((from, face.outline[(at + 1) % face.outline.size])) { return false }
    }
  }

  steps.all(((from, to)) => steps.has((to, from)))
    and view.corners.size + view.faces.size == steps.size / 2 + 2
}

fn check_counts(view: View, corners: Int, faces: Int) {
  if view.corners.size != corners or view.faces.size != faces {
    panic("expected {corners} corners and {faces} faces")
  }
}

// Planes that touch a ball, at the points that a grid makes when it's wrapped around it.
fn ball() -> List<Limit> {
  List.filled_by(1000, at => {
    (u, v) = (at / 40 * 101 - 1200, at % 40 * 67 - 1300 + at * at % 29)
    r = 700
    at_most("{at}", [2 * u * r, 2 * v * r, u * u + v * v - r * r], u * u + v * v + r * r)
  })
}

// Each of its ends has 998 corners.
fn prism() -> List<Limit> {
  List.filled_by(997, x => at_most("side {x}", [2 * x - 996, -1, 0], (x - 498) * (x - 498))) + [
    at_most("back", [0, 1, 0], 1_000_000),
    at_least("bottom", [0, 0, 1], 0),
    at_most("top", [0, 0, 1], 1),
  ]
}

// Its tip is on 999 faces.
fn pyramid() -> List<Limit> {
  List.filled_by(998, x => at_most("side {x}", [2 * x - 996, -1, -(x - 498) * (x - 498)], 0))
    + [at_most("back", [0, 1, -1_000_000], 0), at_most("base", [0, 0, 1], 1)]
}

// An equation can be given as one limit, or as a pair.
type Form = single | paired

fn Form.limits(self, label: Str, coefficients: [Int], value: Int) -> List<Limit> {
  match self {
    :single => [exactly(label, coefficients, value)]
    :paired => [
      at_least("low {label}", coefficients, value),
      at_most("high {label}", coefficients, value),
    ]
  }
}

// Ten amounts that add up to 100, under some random rules.
fn mix(form: Form) -> List<Limit> {
  var rng = random.new(1)
  all = List.filled(10, 1)
  List.filled_by(10, at => at_least("some {at}", List.filled_by(10, axis => Int(axis == at)), 0))
    + form.limits("total", all, 100)
    + List.filled_by(13, at => {
      costs = List.filled_by(10, _ => rng.below(20))
      at_most("rule {at}", costs, 11 * costs.sum())
    })
}

// The ball, with seven more amounts that equations tie to its three. Every corner shows, and it
// takes up to eight limits to form a face.
fn tied_ball(form: Form) -> List<Limit> {
  var rng = random.new(1)
  ties = List.filled_by(7, at => {
    List.filled_by(3, _ => rng.below(19) - 9) + List.filled_by(7, axis => Int(axis == at))
  })

  var limits = List<Limit>()
  for at, tie in ties { limits.append(form.limits("tie {at}", tie, 0)) }

  for limit in ball() {
    var coefficients = limit.coefficients + List.filled(7, 0)
    for tie in ties {
      times = rng.below(7) - 3
      for axis, entry in tie { coefficients[axis] += times * entry }
    }

    limits.push(Limit { ..limit, coefficients })
  }

  limits
}

fn main() {
  round = timed_view("ball", ball(), [0, 1, 2])
  check_counts(round, round.corners.size, 1000)
  _ = timed_view("ball in a window", ball(), [2, 0, 1], [Interval { low: 0, high: 1 }; 3])
  check_counts(timed_view("prism", prism(), [0, 1, 2]), 2 * 998, 1000)
  check_counts(timed_view("prism", prism(), [2, 1, 0]), 2 * 998, 1000)
  check_counts(timed_view("prism", prism(), [0, 1]), 998, 0)
  check_counts(timed_view("pyramid", pyramid(), [2, 1, 0]), 1000, 1000)
  for form in Form.all {
    if region_of(mix(form)).shape().vertices.size < 2000 { panic("the mix has too few corners") }
    _ = timed_view("mix, {form.name}", mix(form), [7, 1])
    _ = timed_view("mix, {form.name}", mix(form), [0, 1, 2])
    tied = timed_view("tied ball, {form.name}", tied_ball(form), [0, 1, 2])
    check_counts(tied, round.corners.size, 1000)
  }
}
