// Times a large mix beside the same one with more rows, which mustn't make it much slower.
import halfspaces { Limit }
import /tests/helpers { copies, each_twice, region_of, widened }
import /tests/mixes { idle_rows, mix, nutrients }

// A table should take a few seconds at most. This leaves room for a slow or a busy machine.
const patience = 20s

data Times { in_all: Duration, shape: Duration }

// Returns the best of a few runs, since other programs may slow any one.
fn timed(name: Str, limits: [Limit], redundant: Int) -> Times {
  var best = Times { in_all: patience, shape: patience }
  for _ in 0..3 {
    start = Clock.monotonic()
    region = region_of(limits[0].coefficients.size, limits)
    added = Clock.monotonic()
    shape = region.shape()
    end = Clock.monotonic()
    if end - start > patience { panic("{name} is too slow") }
    found = (shape.vertices.size, shape.edges.size, shape.faces.size, shape.redundant.size)
    if found != (7244, 32_598, 30, redundant) { panic("{name} has the wrong shape: {found}") }
    best = Times { in_all: min(best.in_all, end - start), shape: min(best.shape, end - added) }
  }

  Console.print("{name}: {best.in_all.ms()} ms in all, shape in {best.shape.ms()} ms")
  best
}

fn check_close(time: Duration, plain: Duration) {
  if time > plain * 3 + 200ms { panic("that's too slow beside the plain mix") }
}

fn main() {
  limits = mix(20)
  plain = timed("the mix", limits, 0)

  check_close(timed("copies last", limits + copies(limits), 31).in_all, plain.in_all)
  check_close(timed("copies in turn", each_twice(limits), 31).in_all, plain.in_all)

  check_close(timed("350 idle rows last", limits + idle_rows(350), 350).shape, plain.shape)
  check_close(timed("2,000 idle rows first", idle_rows(2000) + limits, 2000).shape, plain.shape)

  _ = timed("60 nutrients", widened(limits, 60) + nutrients(60), 0)
}
