# halfspaces

This Stet package is for programs that need to show what a set of limits allows, such as the ratios
in a mix or the clearances between parts. You give it labeled linear inequalities and equations with
whole-number coefficients, one at a time, and can look at the result after each.

It gives you the exact shape of the region that they leave: its corners, edges, faces and endless
directions. It tells you which limits are redundant, or which ones conflict if nothing meets them
all. It also gives views of the region on two or three axes, ready to draw.

## Finding a region's shape

Make a project beside this package's folder, which is called halfspaces here, and add the package:

```sh
stet new triangle tool empty
cd triangle
stet add ../halfspaces local/halfspaces
```

Put this in src/main.stet:

```stet
import local/halfspaces { Region, at_least, at_most }

fn main() {
  var region = Region.new(2)
  region.add(at_least("left", [1, 0], 0))  // x >= 0
  region.add(at_least("floor", [0, 1], 0))  // y >= 0
  region.add(at_most("roof", [2, 3], 4))  // 2x + 3y <= 4
  region.add(at_most("right", [1, 0], 5))  // x <= 5

  shape = region.shape()
  Console.print(shape.extent.name)
  for vertex in shape.vertices { Console.print("{vertex}") }
  Console.print(shape.redundant.join(", "))
}
```

`stet run src/main.stet` then prints that the region is bounded, its three corners, and the one limit
that makes no difference:

```text
bounded
(0, 0)
(0, 4/3)
(2, 0)
right
```

**Your project's first `stet prove` or `stet release` takes a minute or two,** since Stet proves
again what the package's functions require of each other. Later ones use its cache, and your first
`stet add` and `stet build` take only about 8 seconds in all. `stet add` mentions unproved guards,
and loops that may not end, but the package's claims rule those out.

For a longer example, run `stet run demo/main.stet` in this package's folder. It narrows down the
ways to mix concrete.

## Drawing a mix

A view is the region's shadow on two or three of its axes, cut to a window if you give one. A point
is in the shadow if some values of the other axes complete it to a point of the region.

This program draws the ways to mix concrete as SVG for a web page, with cement going right and sand
going up. Pointing at a side shows what forms it. To try it, run `stet run demo/draw.stet` in this
package's folder.

```stet
import local/halfspaces { Interval, Region, at_least, at_most, exactly }

fn main() {
  var mixes = Region.new(3)  // A point is the buckets of (cement, sand, gravel).
  mixes.add(at_least("cement", [1, 0, 0], 1))
  mixes.add(at_least("gravel", [0, -1, 1], 0))
  mixes.add(exactly("total", [1, 1, 1], 12))
  mixes.add(at_most("workable", [0, -2, 1], 0))
  mixes.add(at_most("budget", [9, 2, 3], 50))

  view = mixes.view([0, 1], [Interval { low: 0, high: 5 }, Interval { low: 0, high: 5 }])

  // In SVG, y goes down.
  points = view.outline.map(at => {
    corner = view.corners[at].to_floats()
    "{corner[0].to_fixed(2)},{(5.0 - corner[1]).to_fixed(2)}"
  })

  Console.print("<svg viewBox='0 0 5 5' stroke-width='0.05'>")
  Console.print("<polygon points='{points.join(" ")}' fill='tan'/>")
  for at, side in view.sides {
    name = match side {
      :limits(labels) => labels.join(" and ")
      :window(axis, end) => "the window's {end.name} end on axis {axis}"
    }

    ends = "{points[at]} {points[(at + 1) % points.size]}"
    Console.print("<polyline points='{ends}' stroke='black'><title>{name}</title></polyline>")
  }

  Console.print("</svg>")
}
```

That draws five sides: `total and workable`, `budget and total`, `gravel and total`, the top of the
window, and `cement`. Gravel isn't drawn, so it takes two limits to form most of them. Without the
window, as `mixes.view([0, 1])`, you get the whole shadow, which has four.

## Calls

| Call | What it does |
|-|-|
| `Region.new(axes)` | Starts with the whole of a space. |
| `region.add(limit)` | Cuts the region by an `at_most`, an `at_least` or an `exactly`, which is an equation. It fails if the label is in use, or if there isn't one coefficient for each axis. |
| `region.is_empty()` | Says quickly whether the limits can't all be met. |
| `region.shape()` | Describes the region, or fails with `Overflow` if a number in the answer doesn't fit in 64 bits. The region can still be used after that. |
| `region.view(axes, window)` | Gives the shadow on two or three different axes, in any order, counting from 0. The window is optional, and has an `Interval` for each of them, ends included. It fails with a `ViewError` if there's nothing to draw. |
| `region.limits`, `region.axes()` | Give back what you put in. To drop a limit, add the others to a new region. |

| In a `Shape` | What it is |
|-|-|
| `extent` | `:empty`, `:bounded` or `:unbounded` |
| `dimension`, `is_flat` | 0 for a point, 1 for a segment and so on, or none if it's empty. It's flat if that's less than the number of axes. |
| `vertices` | The corners, as `numerators` over one `denominator`. `to_floats()` rounds one for drawing. |
| `rays`, `lines` | The directions in which it's endless one way, and both ways |
| `anchors` | A region that has lines, such as a strip, has no corners. These points on it take their place. |
| `edges` | Segments, half-lines and whole lines, by positions in the lists above |
| `faces` | The label of the limit that forms each face, and what lies on that face |
| `flattening`, `conflict` | The labels of limits that together keep it flat, or empty |
| `redundant` | The labels of all the other limits. They can all be removed at once. |

An equation is one limit, and goes by its one label here and in a view. It never forms one of a
shape's faces, so it's in `flattening`, `conflict` or `redundant`.

| In a `View` | What it is |
|-|-|
| `dimension`, `corners` | As in a shape, with just the chosen coordinates. A point or a segment has nothing more. |
| `outline` | A polygon's corners in order around it, by position, starting at 0. On two axes it runs counterclockwise, with the first axis pointing right and the second up. On three, it goes first to the earlier neighbor. A solid has none of its own. |
| `sides` | For a polygon on two axes, what forms the side from each corner of the outline to the next |
| `faces` | A solid's faces, in order of their outlines. Each has an `outline` that starts at its earliest corner and runs counterclockwise as seen from outside, with the axes right-handed, and what it's `formed_by`. |

A side or a face is formed by `:window(axis, end)` if the shadow goes on beyond it, where `axis` is
the region's number for it and `end` is `:low` or `:high`. Otherwise it's formed by
`:limits(labels)`, which together keep the shadow behind it. None of those is to spare, or redundant
for the whole region.

| A `ViewError` | When, taking the first that applies |
|-|-|
| `:refused(why)` | There aren't two or three axes, one is repeated or doesn't exist, or the window has the wrong size or a low that isn't below its high. |
| `:empty` | No point meets the limits. |
| `:out_of_sight` | The region has points, but the window misses them. |
| `:endless` | There's no window, and the shadow is unbounded. |
| `:overflow` | A corner of the view doesn't fit in 64 bits. Corners that are hidden or cut away don't count. |

## What's proved

These hold for any limits, in any number of dimensions. "Every point" means every point whose
coordinates are fractions, of any size. A point is "on" a limit if its sum equals the limit's bound.

- **Equations.** An equation lets through exactly the points where its sum equals its value. In all
  that follows it counts as one limit, and no list has its label twice.
- **Corners.** Every corner and anchor satisfies every limit exactly, and no limit is broken by
  going along a ray, or either way along a line. The vertices are exactly the region's corners.
- **Nothing is missing.** The listed points, rays and lines make up the whole region: an inequality
  that none of them breaks holds at every point of it.
- **Nothing is spare.** No point or ray is a repeat or a mix of others, the lines are independent,
  and no ray or line is all zeros. All are in lowest terms, and in order.
- **Edges.** Each is listed once, and its positions are within their lists. Two corners, or a corner
  and a ray, have an edge exactly when no third one is on all the limits that both are on.
- **Empty, unbounded and flat.** A region is called empty exactly when no point meets its limits,
  by `is_empty` and by `extent`. Any other is unbounded exactly when some direction never breaks a
  limit, and then has a ray or a line. Its dimension is the number of independent directions in
  which it extends, and it's flat exactly when that's less than the number of axes.
- **Redundant limits.** Removing them all lets no new point in, and removing any other as well does.
  Each limit is in exactly one of `faces`, `flattening`, `conflict` and `redundant`. Only an empty
  region has a conflict. The whole region is on each limit in `flattening`, and never on a face's.
  A face lists just the corners, anchors and rays that are on its limit.
- **A view's corners.** Each is in the window, and is the shadow of a point of the region. None is
  missing: an inequality that holds at all of them holds for all of the shadow that's in the window.
  None is a mix of others. They're in lowest terms and in order, and the view's dimension is right.
- **Outlines.** Each has every corner of its polygon or face just once, and starts at the earliest.
  Any three of its corners, in its order, turn in the stated direction. So it goes once around, and
  never crosses itself.
- **A view's faces.** Each is where a plane touches the solid from outside, and has just the corners
  on that plane. No face is missing, repeated or part of another, and they're in order.
- **What forms a side or a face.** An end of the window is named only if the side or face lies in it
  and the shadow goes on beyond. Limits that are named are sorted, keep the shadow behind it, and
  wouldn't without any one of them.
- **Nothing to draw.** A view is refused exactly when the axes or the window are wrong, and the fault
  that's named is real. Each other error is given only when its reason is true.
- **Order.** The same limits, with the same labels, give equal shapes in whatever order they're
  added, or always overflow. They give equal views too, or the same error.
- **Overflow** is reported only if the exact answer has a number that doesn't fit in 64 bits. A
  point is written over its least common denominator, so it can overflow even if each coordinate
  would fit alone, as (1/4294967291, 1/4294967279) does.
- **Adding.** A limit is accepted exactly when its label is new and its size is right, and is then
  given back just as it was added. One that's refused changes nothing, and its error says why.
- **No call panics,** given fewer than 2^48 axes, and `new`, `add`, `is_empty`, `shape` and `view`
  all end. Running out of memory isn't ruled out, and nothing limits how long a call takes.

The claims are on the calls in halfspaces.stet and view.stet, in terms that meaning.stet and
view_meaning.stet define. theory/ has the geometry, and proofs/ ties it to the code. They rely on
the claims of Stet's own lists, sets, big integers, bit sets and shuffle. No rule is left to a check
at run time.

proved.stet has Stet prove here that no call panics. Even so, Stet doesn't let code of your own that
says `must not panic` call the package, but `must only panic explicitly` is fine.

## What's only tested

Tests check these things, and no claim covers them:
- Where several limits would do for a face, a conflict, keeping a region flat, or a view's side or
  face, the labels decide as NOTES.md says. A refused view with several faults names the first.
- A view names no redundant limit, and so names the same ones once those are removed. The rest of a
  view depends only on the region's points, which are proved to stay the same.
- The test for an edge above agrees with counting dimensions, and each face has one dimension fewer
  than the region.
- An equation gives the very same corners, edges, directions and outlines as a pair of limits. Both
  are proved right for the same points, but no claim compares them.
- Calls are quick on large inputs like those in the table below.
- `at_most`, `at_least` and `exactly` make the limits that they name, points and errors have the
  right text, and `to_floats` rounds a point's coordinates.

tests/ also compares whole shapes and views with brute-force models that share no code with the
package or its claims. The regions are random, with and without equations: in up to five dimensions
with tiny numbers, and in up to four with numbers of up to 64 bits, where each of a numerator, a
denominator, a ray and a line overflows.

## Speed

Times are for an optimized build.

| What | How long |
|-|-|
| 2,500 limits with as many corners, in three dimensions | 0.4 s in all |
| 40 limits with 8,400 corners, in six | 0.15 s in all |
| A ten-ingredient mix with 7,244 corners | 0.2 s in all, and 0.06 s of that for `shape` |
| That mix with each limit twice, or with 350 equations of 0 = 0 | About the same |
| That mix with an axis and an equation for each of 60 nutrients | 2 s in all, and 0.4 s of that for `shape` |
| The conflict of a 30-ingredient mix whose caps can't fill it | 0.1 s, whatever the labels |
| 5,000 limits added to an empty region of ten axes, and then its shape | 0.01 s |
| A view of a ten-ingredient mix with over 2,000 corners | Under 0.1 s |
| A view with 1,000 faces | 0.3 s, or 1 s if each is formed by up to eight limits |

The scripts in test/ time large regions, tables and views whose shapes are known. In tests/,
effort.tests, padding.tests and tables.tests check that conflicts, equations and limits that change
nothing cost little.

These can still be slow:
- **A vast number of corners,** which can grow exponentially with the dimension. The time for
  `shape` grows with their square, so the 65,536 of a 16-dimensional cube take 8 s.
- **A vast number on the way,** even if later limits cut them all off. So the order of adding
  matters: give a mix its total first, since its caps and floors alone make a box. The 1,024 faces
  of a ten-dimensional octahedron take 0.02 s in a regular order, and 10 s shuffled.
- **Many limits on a region with many corners.** Until the region is empty, each `add` looks at
  every corner, even if it changes nothing. Adding 5,000 equations of 0 = 0 after the mix above
  takes 3 s. Each copy of a face's limit also costs `shape` a look at that face's corners.
- **A conflict or a set of equations with many dozens of limits.** Finding which are needed grows
  with about the fourth power of their number. A capped mix of 60 ingredients takes 1 s, 100
  nutrients take 2 s, and 200 take 20 s. That search uses the simplex method, which can take
  exponentially many steps on input that's built to defeat it.
- **A view with thousands of faces.** The time grows with the region's corners times the faces of
  its whole shadow, however small the window is, so 6,000 faces take 25 s.
- **A view of a region with dozens of axes,** since each side or face needs a search for the limits
  that form it. A view of two nutrients out of 60 takes 3 s, and so does the triangle that a plain
  mix of 200 ingredients casts.

## Reading the code

The calls are in halfspaces.stet and view.stet. cone.stet keeps a region's corners and directions by
the double description method, and describe.stet turns them into a shape. facet_search.stet finds
the faces. roles.stet finds the limits that keep a region flat, empty or behind a side of its view,
using the search in wall_search.stet.
