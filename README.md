# halfspaces

A Stet package that turns linear inequalities in a few dimensions into the exact shape of the
region that they describe: its corners, edges, faces and endless directions, and which of the
limits are redundant. It uses the double description method, so you can add limits one at a time
and look after each.

Add it to your project with `stet add PATH_TO_THIS_FOLDER local/halfspaces`, and then:

```stet
import local/halfspaces { Region, at_least, at_most }

fn main() {
  var region = Region.new(2)
  region.add(at_least("left", [1, 0], 0))  // x >= 0
  region.add(at_least("floor", [0, 1], 0))  // y >= 0
  region.add(at_most("roof", [2, 3], 4))  // 2x + 3y <= 4
  region.add(at_most("right", [1, 0], 5))  // x <= 5

  shape = region.shape()
  Console.print(shape.extent.name)  // bounded
  for vertex in shape.vertices { Console.print("{vertex}") }  // (0, 0), (0, 4/3) and (2, 0)
  Console.print(shape.redundant.join(", "))  // right
}
```

demo/main.stet is a longer example, which narrows down the ways to mix concrete.

## Calls

| Call | What it does |
|-|-|
| `Region.new(axes)` | Starts with the whole of a space. |
| `region.add(limit)` | Cuts the region by an `at_most` or an `at_least`. For an equation, add both. It fails if the label is in use, or if there isn't one coefficient for each axis. |
| `region.is_empty()` | Says quickly whether the limits can't all be met. |
| `region.shape()` | Describes the region, or fails with `Overflow` if a number in the answer doesn't fit in 64 bits. The region can still be used after that. |
| `region.limits`, `region.axes()` | Give back what you put in. To drop a limit, add the others to a new region. |

| In a `Shape` | What it is |
|-|-|
| `extent` | `:empty`, `:bounded` or `:unbounded` |
| `dimension`, `is_flat` | 0 for a point, 1 for a segment and so on, or none if it's empty. It's flat if that's less than the number of axes. |
| `vertices` | The corners, as `numerators` over one `denominator`. `to_floats()` rounds one for drawing. |
| `rays`, `lines` | The directions in which it's endless one way, and both ways |
| `anchors` | A region that has lines, such as a strip, has no corners. These points on it take their place. |
| `edges` | Segments, half-lines and whole lines, by positions in the lists above |
| `faces` | The label of the limit that forms each face, and what lies on that face |
| `flattening`, `conflict` | The labels of limits that together keep it flat, or empty |
| `redundant` | The labels of all the other limits. They can all be removed at once. |

## What's proved

These hold for any limits, in any number of dimensions. "Every point" means every point whose
coordinates are fractions, of any size.

- **Corners.** Every corner and anchor satisfies every limit exactly, and no limit is broken by
  going along a ray, or either way along a line. The vertices are exactly the region's corners.
- **Nothing is missing.** Any inequality that the listed points, rays and lines all keep is kept by
  every point of the region.
- **Nothing is spare.** No point or ray is a repeat or a mix of others, the lines are independent,
  and no ray or line is all zeros. All are in lowest terms, and in order.
- **Edges.** Each is listed once, and its positions are within their lists. Two corners, or a corner
  and a ray, have an edge exactly when no third one is on all the limits that both are on.
- **Empty, unbounded and flat.** A region is called empty exactly when no point meets its limits,
  by `is_empty` and by `extent`. Any other is unbounded exactly when some direction never breaks a
  limit, and then has a ray or a line. Its dimension is the number of independent directions along
  the limits that it lies in, and it's flat exactly when that's less than the number of axes.
- **Redundant limits.** Removing them all lets no new point in, and removing any other as well does.
  Each limit is in exactly one of `faces`, `flattening`, `conflict` and `redundant`, as its role
  says. A face lists just the corners, anchors and rays that are on its limit.
- **Order.** Two regions with the same limits give equal shapes, or both overflow.
- **Overflow** is reported only if the exact answer, in lowest terms, has a number that doesn't fit.
- **Adding.** A limit is accepted exactly when its label is new and its size is right. One that's
  refused changes nothing, and its error says why.
- **No call panics,** given fewer than 2^48 axes, and `new`, `add`, `is_empty` and `shape` all end.
  Running out of memory isn't ruled out, and nothing limits how long a call takes.

The claims are on the calls in halfspaces.stet, in terms that meaning.stet defines. theory/ has the
geometry, and proofs/ ties it to the code. They rely on the claims of Stet's own lists, big integers
and bit sets. The one about order also takes two sets with the same labels in the same order to be
the same, as Stet's model of sets does. No rule is left to a check at run time.

`stet add` mentions unproved guards, and loops that may not end. The claims rule those out, and
proved.stet has that checked here, so that your first `stet add` and `stet build` take only about
8 seconds in all. But **your first `stet prove` or `stet release` takes a minute or two,** since
Stet proves again what the package's functions require of each other. Later ones use its cache.

## What's only tested

- Which limits are chosen where several would do: for a face, a conflict or keeping a region flat.
- That the test for an edge above agrees with counting dimensions, and that each face has one
  dimension fewer than the region.
- `at_most` and `at_least`, the text of points and errors, and `to_floats`.

tests/ also compares whole shapes with a brute-force model that shares no code with the package or
its claims. The regions are random: in up to five dimensions with tiny numbers, and in up to four
with numbers of up to 64 bits, where each of a numerator, a denominator, a ray and a line overflows.

## Speed

test/large.stet checks large regions whose shapes are known. In an optimized build, 2,500 limits
with as many corners in three dimensions take about 1.2 s in all, and 40 limits with 8,400 corners
in six take about 0.3 s. Each `add` looks at every corner, and `shape` at every pair of them. The
number of corners can grow exponentially with the dimension. For a flat or an empty region, `shape`
also makes cuts of its own, to find which limits are needed. Those take milliseconds for hundreds of
limits in eight dimensions, but can grow exponentially with the dimension too, even if each `add`
was quick. Giving each limit twice can make a large region several times slower.

tests/effort.tests checks that equations cost little, and so do 100,000 limits that change nothing,
and hundreds around an empty or a flat region.
