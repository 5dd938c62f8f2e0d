// Times a large mix beside the same one with more rows, which mustn't make it much slower.
import halfspaces { Limit, Region, at_least, at_most, exactly }

// A table should take a few seconds at most. This leaves room for a slow or a busy machine.
const patience = 20s

data Times { in_all: Duration, shape: Duration }

// Returns the best of a few runs, since other programs may slow any one.
fn timed(name: Str, limits: [Limit], redundant: Int) -> Times {
  var best = Times { in_all: patience, shape: patience }
  for _ in 0..3 {
    start = Clock.monotonic()
    var region = Region.new(limits[0].coefficients.size)
    for limit in limits { region.add(limit) }
    added = Clock.monotonic()
    shape = region.shape()
    end = Clock.monotonic()
    if end - start > patience { panic("{name} is too slow") }
    found = (shape.vertices.size, shape.edges.size, shape.faces.size, shape.redundant.size)
    if found != (7244, 32_598, 30, redundant) { panic("{name} has the wrong shape: {found}") }
    best = Times { in_all: min(best.in_all, end - start), shape: min(best.shape, end - added) }
  }

  Console.print("{name}: {best.in_all.ms()} ms in all, shape in {best.shape.ms()} ms")
  best
}

fn check_close(time: Duration, plain: Duration) {
  if time > plain * 3 + 200ms { panic("that's too slow beside the plain mix") }
}

fn along(axes: Size, axis: Int) -> List<Int> { List.filled_by(axes, at => Int(at == axis)) }

// Returns base, base^2 and so on up to base^10, each mod `modulus`.
fn powers(base: Int, modulus: Int) -> List<Int> {
  var power = 1, all = List<Int>()
  for _ in 0..10 {
    power = power * base % modulus
    all.push(power)
  }

  all
}

// Ten amounts that add up to 100 under 20 rules, and an axis for each nutrient.
fn mix(nutrients: Size) -> List<Limit> {
  List.filled_by(10, j => at_least("some {j}", along(10 + nutrients, j), 0))
    + [exactly("total", List.filled(10, 1) + List.filled(nutrients, 0), 100)]
    + List.filled_by(20, at => {
      costs = powers(at + 2, 23)
      at_most("rule {at + 1}", costs + List.filled(nutrients, 0), 11 * costs.sum())
    })
    + List.filled_by(nutrients, at => {
      less = along(nutrients, at).map(entry => -entry)
      exactly("nutrient {at + 1}", powers(at + 2, 101) + less, 0)
    })
}

fn idle(count: Size) -> List<Limit> {
  List.filled_by(count, at => exactly("idle {at + 1}", List.filled(10, 0), 0))
}

fn main() {
  limits = mix(0)
  plain = timed("the mix", limits, 0)

  copies = limits.map(limit => Limit { ..limit, label: "{limit.label} again" })
  in_turn = List.filled_by(62, at => if at % 2 == 0 { limits[at / 2] } else { copies[at / 2] })
  check_close(timed("copies last", limits + copies, 31).in_all, plain.in_all)
  check_close(timed("copies in turn", in_turn, 31).in_all, plain.in_all)

  check_close(timed("350 idle rows last", limits + idle(350), 350).shape, plain.shape)
  check_close(timed("2,000 idle rows first", idle(2000) + limits, 2000).shape, plain.shape)

  _ = timed("60 nutrients", mix(60), 0)
}
