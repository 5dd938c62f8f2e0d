# halfspaces

A Stet package that turns linear inequalities in a few dimensions into the exact shape of the
region that they describe: its corners, edges, faces and endless directions, and which of the
limits are redundant. It uses the double description method, so you can add limits one at a time
and look after each.

Add it to your project with `stet add PATH_TO_THIS_FOLDER local/halfspaces`, and then:

```stet
import local/halfspaces { Region, at_least, at_most }

fn main() {
  var region = Region.new(2)
  region.add(at_least("left", [1, 0], 0))  // x >= 0
  region.add(at_least("floor", [0, 1], 0))  // y >= 0
  region.add(at_most("roof", [2, 3], 4))  // 2x + 3y <= 4
  region.add(at_most("right", [1, 0], 5))  // x <= 5

  shape = region.shape()
  Console.print(shape.extent.name)  // bounded
  for vertex in shape.vertices { Console.print("{vertex}") }  // (0, 0), (0, 4/3) and (2, 0)
  Console.print(shape.redundant.join(", "))  // right
}
```

demo/main.stet is a longer example, which narrows down the ways to mix concrete.

## Calls

| Call | What it does |
|-|-|
| `Region.new(axes)` | Starts with the whole of a space. |
| `region.add(limit)` | Cuts the region by an `at_most` or an `at_least`. For an equation, add both. It fails if the label is in use, or if there isn't one coefficient for each axis. |
| `region.is_empty()` | Says quickly whether the limits can't all be met. |
| `region.shape()` | Describes the region, or fails with `Overflow` if a number in the answer doesn't fit in 64 bits. The region can still be used after that. |
| `region.limits`, `region.axes()` | Give back what you put in. To drop a limit, add the others to a new region. |

| In a `Shape` | What it is |
|-|-|
| `extent` | `:empty`, `:bounded` or `:unbounded` |
| `dimension`, `is_flat` | 0 for a point, 1 for a segment and so on, or none if it's empty. It's flat if that's less than the number of axes. |
| `vertices` | The corners, as `numerators` over one `denominator`. `to_floats()` rounds one for drawing. |
| `rays`, `lines` | The directions in which it's endless one way, and both ways |
| `anchors` | A region that has lines, such as a strip, has no corners. These points on it take their place. |
| `edges` | Segments, half-lines and whole lines, by positions in the lists above |
| `faces` | The label of the limit that forms each face, and what lies on that face |
| `flattening`, `conflict` | The labels of limits that together keep it flat, or empty |
| `redundant` | The labels of all the other limits. They can all be removed at once. |

## What's proved

- Every corner and anchor that's returned satisfies every limit that was added, exactly. No limit
  is ever broken by going along a returned ray, or either way along a returned line.
- A shape that isn't called empty has a corner or an anchor, so its limits really can all be met.
  `is_empty` and `extent` agree.
- A limit is accepted exactly when its label is new and its size is right. One that's refused
  changes nothing.

The proofs rely on what Stet's big integers claim. Their greatest common divisor isn't proved, so
each division by one is checked to be exact at run time. The proofs are about calls that return,
and don't rule out a panic or an endless loop.

## What's only tested

These are checked on examples, and on random regions in up to five dimensions, mostly against a
brute-force model (tests/):

- The returned points really are the corners, and no corner, edge or direction is missing or
  repeated. A region that's called empty really is.
- The dimension and the faces are right, and so are "flat", "bounded" and "unbounded".
- The order of the limits doesn't change the shape.
- Removing all the redundant limits leaves the region the same, and then no other can be removed.
- Overflow is reported only when the answer doesn't fit.

## Speed

test/large.stet checks large regions whose shapes are known. In an optimized build, 2,500 limits
with as many corners in three dimensions take about 1.2 s in all, and 40 limits with 8,400 corners
in six take about 0.3 s. Each `add` looks at every corner, and `shape` at every pair of them. The
number of corners can grow exponentially with the dimension. For a flat or an empty region, `shape`
also repeats some of the cuts, to find which limits are needed.
