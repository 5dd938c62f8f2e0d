// Asks for views of large regions, checks what geometry says of them, and prints how long each
// takes.
import halfspaces { Interval, Limit, View, at_least, at_most, exactly }
import random
import /tests/helpers { along, as_pairs, region_of, shape_of }
import /tests/mixes { mix, mix_rule }

// A view should take a few seconds at most. This leaves room for a slow or a busy machine.
const patience = 20s

fn timed_view(name: Str, limits: [Limit], axes: [Int], window: [Interval]? = none) -> View {
  region = region_of(limits[0].coefficients.size, limits)
  start = Clock.monotonic()
  view = region.view(axes, window)
  time = Clock.monotonic() - start
  seen = "{view.corners.size} corners and {view.sides.size + view.faces.size} sides or faces"
  Console.print("{name} on {axes}: {seen}, in {time.ms()} ms")
  if time > patience { panic("that's too slow") }
  if view.dimension != axes.size or not is_closed(view) { panic("the view has a hole") }
  view
}

// A solid's outlines go along each edge once each way, and Euler's formula holds.
fn is_closed(view: View) -> Bool {
  if view.dimension == 2 {
    return view.outline.size == view.corners.size == view.sides.size
  }

  var steps = Set<(Size, Size)>()
  for face in view.faces {
    for at, from in face.outline {
      if not steps.add((from, face.outline[(at + 1) % face.outline.size])) { return false }
    }
  }

  steps.all(((from, to)) => steps.has((to, from)))
    and view.corners.size + view.faces.size == steps.size / 2 + 2
}

fn check_counts(view: View, corners: Int, faces: Int) {
  if view.corners.size != corners or view.faces.size != faces {
    panic("expected {corners} corners and {faces} faces")
  }
}

// Planes that touch a ball, at the points that a grid makes when it's wrapped around it.
fn ball() -> List<Limit> {
  List.filled_by(1000, at => {
    (u, v) = (at / 40 * 101 - 1200, at % 40 * 67 - 1300 + at * at % 29)
    r = 700
    at_most("{at}", [2 * u * r, 2 * v * r, u * u + v * v - r * r], u * u + v * v + r * r)
  })
}

// Each of its ends has 998 corners.
fn prism() -> List<Limit> {
  List.filled_by(997, x => at_most("side {x}", [2 * x - 996, -1, 0], (x - 498) * (x - 498))) + [
    at_most("back", [0, 1, 0], 1_000_000),
    at_least("bottom", [0, 0, 1], 0),
    at_most("top", [0, 0, 1], 1),
  ]
}

// Its tip is on 999 faces.
fn pyramid() -> List<Limit> {
  List.filled_by(998, x => at_most("side {x}", [2 * x - 996, -1, -(x - 498) * (x - 498)], 0))
    + [at_most("back", [0, 1, -1_000_000], 0), at_most("base", [0, 0, 1], 1)]
}

fn random_mix() -> List<Limit> {
  var rng = random.new(1)
  mix(rules: 0)
    + List.filled_by(13, at => mix_rule("rule {at}", List.filled_by(10, _ => rng.below(20))))
}

// The ball, with seven more amounts that equations tie to its three. Every corner shows, and it
// takes up to eight limits to form a face.
fn tied_ball() -> List<Limit> {
  var rng = random.new(1)
  ties = List.filled_by(7, at => { List.filled_by(3, _ => rng.below(19) - 9) + along(7, at) })

  var limits = List.filled_by(7, at => exactly("tie {at}", ties[at], 0))
  for limit in ball() {
    var coefficients = limit.coefficients + List.filled(7, 0)
    for tie in ties {
      times = rng.below(7) - 3
      for axis, entry in tie { coefficients[axis] += times * entry }
    }

    limits.push(Limit { ..limit, coefficients })
  }

  limits
}

fn main() {
  round = timed_view("ball", ball(), [0, 1, 2])
  check_counts(round, round.corners.size, 1000)
  _ = timed_view("ball in a window", ball(), [2, 0, 1], [Interval { low: 0, high: 1 }; 3])
  check_counts(timed_view("prism", prism(), [0, 1, 2]), 2 * 998, 1000)
  check_counts(timed_view("prism", prism(), [2, 1, 0]), 2 * 998, 1000)
  check_counts(timed_view("prism", prism(), [0, 1]), 998, 0)
  check_counts(timed_view("pyramid", pyramid(), [2, 1, 0]), 1000, 1000)
  if shape_of(10, random_mix()).vertices.size < 2000 { panic("the mix has too few corners") }
  for (form, mixed, tied) in [
    ("single", random_mix(), tied_ball()),
    ("paired", as_pairs(random_mix()), as_pairs(tied_ball())),
  ] {
    _ = timed_view("mix, {form}", mixed, [7, 1])
    _ = timed_view("mix, {form}", mixed, [0, 1, 2])
    check_counts(timed_view("tied ball, {form}", tied, [0, 1, 2]), round.corners.size, 1000)
  }
}
