import halfspaces {
  Boundary, Interval, Limit, Overflow, View, ViewError, at_least, at_most, exactly,
}
import ./helpers { along, as_pairs, cube, region_of, shape_of, texts }
import ./mixes { concrete }

const x = 0
const y = 1
const z = 2

fn window(ends: [(Int, Int)]) -> List<Interval> {
  ends.map(((low, high)) => Interval { low, high })
}

fn view_of(limits: [Limit], axes: [Int], intervals: [Interval]? = none) -> View {
  region_of(limits[0].coefficients.size, limits).view(axes, intervals)
}

fn names(boundaries: [Boundary]) -> Text {
  boundaries
    .map(boundary => match boundary {
      :window(axis, end) => "{end.name} {["x", "y", "z"][axis]}"
      :limits(labels) => labels.join(" and ")
    })
    .join(", ")
}

fn triangle() -> List<Limit> {
  [
    at_least("left", [1, 0], 0),
    at_least("floor", [0, 1], 0),
    at_most("roof", [2, 3], 4),
    at_most("right", [1, 0], 5),
  ]
}

fn strip() -> List<Limit> { [at_least("over", [-1, 1], 0), at_most("under", [-1, 1], 1)] }

// Its top edge is at z = 2^64.
fn tall_wedge() -> List<Limit> {
  [
    at_most("a", [1, 0, 0], 4),
    at_least("b", [0, 1, 0], 0),
    at_most("c", [0, 1, 0], 1),
    at_least("d", [0, 0, 1], 0),
    at_least("e", [4611686018427387904, 0, -1], 0),
  ]
}

test "a triangle on its own axes" {
  view = view_of(triangle(), [x, y])
  expect view.dimension == 2
  expect texts(view.corners) == "(0, 0) (0, 4/3) (2, 0)"
  expect view.outline == [0, 2, 1] and view.faces == []
  expect names(view.sides) == "floor, roof, left"
}

test "a triangle with its axes swapped" {
  view = view_of(triangle(), [y, x])
  expect texts(view.corners) == "(0, 0) (0, 2) (4/3, 0)"
  expect view.outline == [0, 2, 1]
  expect names(view.sides) == "left, roof, floor"
}

test "a refusal says what's wrong" {
  region = region_of(2, triangle())
  expect region.view([x]) fails :refused(:axis_count(1))
  expect region.view([x, x]) fails :refused(:repeated_axis(0))
  expect region.view([x, z]) fails :refused(:no_such_axis(2))
  expect region.view([-1, x]) fails :refused(:no_such_axis(-1))
  expect region.view([x, y], window([(0, 1)])) fails :refused(:window_size(2, 1))
  expect region.view([x, y], window([])) fails :refused(:window_size(2, 0))
  expect region.view([x, y], window([(0, 1), (3, 3)])) fails :refused(:low_not_below_high(1))
  expect region.view([y, x], window([(0, 1), (4, 3)])) fails :refused(:low_not_below_high(0))
}

test "the first fault is the one that's reported, even for an empty region" {
  region = region_of(2, [at_least("never", [0, 0], 1)])
  expect region.view([x, y, z, z], window([])) fails :refused(:axis_count(4))
  expect region.view([7, y, y], window([])) fails :refused(:repeated_axis(1))
  expect region.view([8, y, 7], window([])) fails :refused(:no_such_axis(8))
  expect region.view([y, x], window([(1, 0)])) fails :refused(:window_size(2, 1))
  expect region.view([y, x], window([(1, 0), (1, 0)])) fails :refused(:low_not_below_high(1))
  expect region.view([y, x]) fails :empty
}

fn message(error: ViewError) -> Text { "{error}" }

test message {
  :refused(:axis_count(1))         => "a view needs two or three axes, not 1"
  :refused(:repeated_axis(0))      => "axis 0 is chosen more than once"
  :refused(:no_such_axis(2))       => "the region has no axis 2"
  :refused(:window_size(2, 1))     => "the window needs 2 intervals, not 1"
  :refused(:low_not_below_high(1)) => "the window's low isn't below its high on axis 1"
  :empty                           => "no point meets the region's limits"
  :out_of_sight                    => "the window misses the region"
  :endless                         => "the region's shadow is endless, so it needs a window"
  :overflow                        => "a corner of the view has a number that doesn't fit in 64 bits"
}

test "a region on one axis has no second axis to view" {
  var refusal = ""
  region = region_of(1, [])
  { _ = region.view([x, y]) } catch error { refusal = message(error) }
  expect refusal == "the region has no axis 1"
}

test "a window cuts a corner off the triangle" {
  view = view_of(triangle(), [x, y], window([(0, 1), (-1, 5)]))
  expect texts(view.corners) == "(0, 0) (0, 4/3) (1, 0) (1, 2/3)"
  expect view.outline == [0, 2, 3, 1]
  expect names(view.sides) == "floor, high x, roof, left"
}

test "a window that just touches the triangle shows a point or a segment" {
  point = view_of(triangle(), [x, y], window([(2, 3), (0, 1)]))
  expect point.dimension == 0 and texts(point.corners) == "(2, 0)"

  segment = view_of(triangle(), [x, y], window([(1, 3), (-1, 0)]))
  expect segment.dimension == 1 and texts(segment.corners) == "(1, 0) (2, 0)"
  expect point == View { dimension: 0, corners: point.corners }
  expect segment == View { dimension: 1, corners: segment.corners }
}

test "a region that's out of sight isn't mistaken for an empty one" {
  beside = window([(3, 4), (0, 1)])
  expect view_of(triangle(), [x, y], beside) fails :out_of_sight
  expect view_of(triangle() + [at_least("far", [1, 0], 3)], [x, y], beside) fails :empty
}

test "a cube" {
  view = view_of(cube(3, 1), [x, y, z])
  expect view.dimension == 3
  expect texts(view.corners)
    == "(0, 0, 0) (0, 0, 1) (0, 1, 0) (0, 1, 1) (1, 0, 0) (1, 0, 1) (1, 1, 0) (1, 1, 1)"
  expect view.outline == []
  expect view.faces.map(face => face.outline)
    == [[0, 1, 3, 2], [0, 2, 6, 4], [0, 4, 5, 1], [1, 5, 7, 3], [2, 3, 7, 6], [4, 6, 7, 5]]
  expect names(view.faces.map(face => face.formed_by))
    == "low 0, low 2, low 1, high 2, high 1, high 0"
  expect view.sides == []
}

test "a window cuts the tip off a solid whose axes are in another order" {
  floors = List.filled_by(3, axis => at_least(["x", "y", "z"][axis], along(3, axis), 0))
  limits = floors + [at_most("roof", [1, 1, 1], 2)]
  view = view_of(limits, [z, x, y], window([(0, 1), (0, 5), (-1, 5)]))
  expect view.dimension == 3
  expect texts(view.corners) == "(0, 0, 0) (0, 0, 2) (0, 2, 0) (1, 0, 0) (1, 0, 1) (1, 1, 0)"
  expect view.faces.map(face => face.outline)
    == [[0, 1, 2], [0, 2, 5, 3], [0, 3, 4, 1], [1, 4, 5, 2], [3, 5, 4]]
  expect names(view.faces.map(face => face.formed_by)) == "z, y, x, roof, high z"
}

test "a hidden amount and the total form a face together" {
  floors = List.filled_by(4, axis => at_least(["a", "b", "c", "d"][axis], along(4, axis), 0))
  view = view_of(floors + [exactly("total", [1, 1, 1, 1], 6)], [3, 1, 0])
  expect view.dimension == 3
  expect texts(view.corners) == "(0, 0, 0) (0, 0, 6) (0, 6, 0) (6, 0, 0)"
  expect view.faces.map(face => face.outline) == [[0, 1, 2], [0, 2, 3], [0, 3, 1], [1, 3, 2]]
  expect names(view.faces.map(face => face.formed_by)) == "d, a, b, c and total"
}

test "concrete on two axes" {
  view = view_of(as_pairs(concrete()), [x, y])
  expect texts(view.corners) == "(1, 11/3) (1, 11/2) (54/19, 58/19) (40/13, 58/13)"
  expect view.outline == [0, 2, 3, 1]
  expect names(view.sides)
    == "total low and workable, budget and total low, gravel and total high, cement"
}

test "concrete on three axes is a polygon" {
  view = view_of(as_pairs(concrete()), [x, y, z])
  expect view.dimension == 2
  expect texts(view.corners)
    == "(1, 11/3, 22/3) (1, 11/2, 11/2) (54/19, 58/19, 116/19) (40/13, 58/13, 58/13)"
  expect view.outline == [0, 1, 3, 2] and view.sides == [] and view.faces == []
}

test "a polygon on three axes goes first to the earlier neighbor, whichever way it faces" {
  var intervals = window([(0, 1), (0, 1), (0, 1)])
  intervals[each(0..3)] = each(Interval { low: -1, high: 0 }, Interval { low: 1, high: 2 })
  view = view_of(cube(3, 1), each([x, y, z], [y, x, z]), intervals)
  expect view.dimension == 2 and view.outline == [0, 1, 3, 2]
}

test "a strip needs a window" {
  expect view_of(strip(), [x, y]) fails :endless

  view = view_of(strip(), [x, y], window([(0, 2), (0, 2)]))
  expect texts(view.corners) == "(0, 0) (0, 1) (1, 2) (2, 2)"
  expect view.outline == [0, 3, 2, 1]
  expect names(view.sides) == "over, high y, under, low x"
}

test "an endless column has a bounded shadow" {
  column = cube(3, 1)[..4]
  expect view_of(column, [x, z]) fails :endless

  view = view_of(column, [x, y])
  expect texts(view.corners) == "(0, 0) (0, 1) (1, 0) (1, 1)"
  expect view.outline == [0, 2, 3, 1]
  expect names(view.sides) == "low 1, high 0, high 1, low 0"
}

test "a hidden corner doesn't overflow" {
  expect shape_of(3, tall_wedge()) fails Overflow {}
  expect view_of(tall_wedge(), [x, z]) fails :overflow

  view = view_of(tall_wedge(), [x, y])
  expect texts(view.corners) == "(0, 0) (0, 1) (4, 0) (4, 1)"
  expect view.outline == [0, 2, 3, 1]
  expect names(view.sides) == "b, a, c, d and e"
}

test "a corner that's cut away doesn't overflow" {
  view = view_of(tall_wedge(), [x, z], window([(1, 9), (0, 9)]))
  expect texts(view.corners) == "(1, 0) (1, 9) (4, 0) (4, 9)"
}

test "the window's axes are numbered as they are in the region" {
  view = view_of(tall_wedge(), [z, x], window([(-1, 5), (1, 4)]))
  expect names(view.sides) == "low x, high z, a, d"
}

test "of several sets that form a side, the one whose last label is earliest is given" {
  // Either pair of opposite slopes keeps the shadow where x >= 0.
  slopes = [[1, 0, 1, 0], [1, 0, -1, 0], [1, 0, 0, 1], [1, 0, 0, -1]]
  (labels, expected) = each((["a", "d", "b", "c"], "b and c"), (["c", "a", "b", "d"], "a and c"))
  limits = List.filled_by(4, at => at_least(labels[at], slopes[at], 0))
  view = view_of(limits, [x, y], window([(-1, 1), (0, 1)]))
  expect names(view.sides) == "low y, high x, high y, {expected}"
}

test "a redundant limit forms no side, even if it alone would do" {
  view = view_of(tall_wedge() + [at_least("a shortcut", [1, 0, 0], 0)], [x, y])
  expect names(view.sides) == "b, a, c, d and e"
}

test "a window can be as wide as an Int" {
  (low, high) = (Int.min_value(), Int.max_value())
  view = region_of(2, []).view([x, y], window([(low, high), (low, high)]))
  expect texts(view.corners) == "({low}, {low}) ({low}, {high}) ({high}, {low}) ({high}, {high})"
}
