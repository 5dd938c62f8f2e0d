import halfspaces { Boundary, Face, Limit, Overflow, at_least, at_most, exactly }
import ./helpers { face_labels, region_of, shape_of, texts }
import ./mixes { concrete }

fn quadrant() -> List<Limit> { [at_least("left", [1, 0], 0), at_least("floor", [0, 1], 0)] }

test "a mix's total is one limit, which keeps it flat" {
  region = region_of(3, concrete())
  expect region.limits == concrete()
  expect region.limits[5]
    == Limit { label: "total", coefficients: [1, 1, 1], relation: :exactly, bound: 12 }

  shape = region.shape()
  expect shape.extent == :bounded and shape.is_flat and shape.dimension == 2
  expect texts(shape.vertices)
    == "(1, 11/3, 22/3) (1, 11/2, 11/2) (54/19, 58/19, 116/19) (40/13, 58/13, 58/13)"
  expect face_labels(shape) == ["budget", "cement", "gravel", "workable"]
  expect shape.flattening == ["total"] and shape.redundant == ["sand"]
}

test "a view names the total by its one label, whichever of its inequalities is used" {
  view = region_of(3, concrete()).view([0, 1])
  expect texts(view.corners) == "(1, 11/3) (1, 11/2) (54/19, 58/19) (40/13, 58/13)"
  expect view.outline == [0, 2, 3, 1]
  expect view.sides == [
    Boundary.limits(["total", "workable"]),
    Boundary.limits(["budget", "total"]),
    Boundary.limits(["gravel", "total"]),
    Boundary.limits(["cement"]),
  ]
}

test "one equation leaves a line of a plane, and two a point" {
  var region = region_of(2, [exactly("slope", [1, 2], 4)])
  line = region.shape()
  expect line.extent == :unbounded and line.is_flat and line.dimension == 1
  expect line.vertices.is_empty() and line.faces.is_empty()
  expect texts(line.anchors) == "(0, 2)" and line.lines == [[2, -1]]
  expect line.flattening == ["slope"]

  region.add(exactly("even", [1, -1], 0))
  point = region.shape()
  expect point.extent == :bounded and point.dimension == 0
  expect texts(point.vertices) == "(4/3, 4/3)" and point.flattening == ["even", "slope"]
}

test "an equation and a floor leave half of a plane" {
  shape = shape_of(3, [exactly("plane", [1, 2, 3], 6), at_least("floor", [0, 0, 1], 1)])
  expect shape.extent == :unbounded and shape.is_flat and shape.dimension == 2
  expect shape.vertices.is_empty() and texts(shape.anchors) == "(0, 3/2, 1)"
  expect shape.rays == [[0, -3, 2]] and shape.lines == [[2, -1, 0]]
  expect shape.edges == [:whole_line(0)]
  expect shape.faces == [Face { label: "floor", vertices: [], anchors: [0], rays: [] }]
  expect shape.flattening == ["plane"] and shape.redundant.is_empty()
}

test "an equation can be part of a conflict" {
  shape = shape_of(2, quadrant() + [at_most("right", [1, 0], 5), exactly("sum", [1, 1], -1)])
  expect shape.extent == :empty
  expect shape.conflict == ["floor", "left", "sum"] and shape.redundant == ["right"]
}

test "an equation whose coefficients are all 0 is redundant, or can't be met" {
  var region = region_of(2, quadrant() + [exactly("idle", [0, 0], 0)])
  idle = region.shape()
  expect idle.extent == :unbounded and not idle.is_flat
  expect face_labels(idle) == ["floor", "left"] and idle.redundant == ["idle"]

  region.add(exactly("never", [0, 0], each(1, -1)))
  nothing = region.shape()
  expect nothing.extent == :empty
  expect nothing.conflict == ["never"] and nothing.redundant == ["floor", "idle", "left"]
}

test "an equation is refused like any other limit, and its label can't be shared" {
  var region = region_of(3, concrete())
  expect region.add(exactly("sand", [0, 1, 0], 4)) fails :label_in_use("sand")
  expect region.add(at_most("total", [1, 1, 1], 11)) fails :label_in_use("total")
  expect region.add(exactly("short", [1, 1], 4)) fails :wrong_size(3, 2)
  expect region.limits == concrete() and region.shape() == shape_of(3, concrete())
}

test "an equation takes the least Int" {
  least = Int.min_value()
  expect texts(shape_of(1, [exactly("low", [1], least)]).vertices) == "(-9223372036854775808)"

  region = region_of(1, [exactly("high", [-1], least)])
  expect region.shape() fails Overflow {}
}

test "a limit that repeats half of an equation is redundant, even with an earlier label" {
  shape = shape_of(1, [each(at_most("a", [1], 3), at_least("a", [1], 3)), exactly("b", [1], 3)])
  expect shape.flattening == ["b"] and shape.redundant == ["a"]
}

test "labels decide between an equation and a pair" {
  pair = [at_least("b", [1], 3), at_most("d", [1], 3)]
  expect shape_of(1, pair + [exactly("c", [1], 3)]).redundant == ["b", "d"]
  expect shape_of(1, pair + [exactly("e", [1], 3)]).redundant == ["e"]
}

test "labels decide a conflict, whichever side of an equation it's on" {
  sign = each(1, -1)
  limits = [at_least("a", [sign], 1), at_most("b", [sign], -1), exactly("0", [1], 0)]
  expect shape_of(1, limits).conflict == ["0", "a"]
}
