import halfspaces { LimitError, Overflow, Point, Region, at_least, at_most }
import ./helpers { cube, region_of, shape_of, texts }

test "corners are exact fractions, in order" {
  shape = shape_of(2, cube(2, 1) + [at_most("roof", [2, 3], 4)])
  expect shape.extent == :bounded
  expect texts(shape.vertices) == "(0, 0) (0, 1) (1/2, 1) (1, 0) (1, 2/3)"
  expect shape.vertices[2] == Point { numerators: [1, 2], denominator: 2 }
  expect shape.vertices[2].to_floats() == [0.5, 1.0]
  expect shape.anchors.is_empty() and shape.rays.is_empty() and shape.lines.is_empty()
}

test "a point's text gives each coordinate exactly, in lowest terms" (point: Point) {
  text = "{point}"
  expect text.starts_with("(") and text.ends_with(")")
  parts = if point.numerators.is_empty() {
    []
  } else {
    text[1..text.size - 1].split_text(", ").list()
  }

  expect parts.size == point.numerators.size
  for axis, part in parts {
    (above, below) = part.cut('/')
    expect below != "1"
    numerator = above.to_int() else panic("it's a number")
    denominator = (below else "1").to_int() else panic("it's a number")
    expect denominator > 0 and denominator.gcd(numerator % denominator) == 1
    expect i128(numerator) * point.denominator == i128(point.numerators[axis]) * denominator
  }
}

test "a point is shown and rounded at the ends of an Int" {
  (least, most) = (Int.min_value(), Int.max_value())
  point = Point { numerators: [least, most, -6, 0], denominator: 4 }
  expect "{point}" == "({least / 4}, {most}/4, -3/2, 0)"
  expect point.to_floats() == [F64(least) / 4.0, F64(most) / 4.0, -1.5, 0.0]
}

test "a region shrinks from the whole plane to nothing" {
  var region = Region.new(2)
  plane = region.shape()
  expect plane.extent == :unbounded and plane.lines == [[1, 0], [0, 1]]
  expect plane.vertices.is_empty() and texts(plane.anchors) == "(0, 0)"

  region.add(at_least("slope", [-1, 2], -1))
  half = region.shape()
  expect half.lines == [[2, 1]] and half.rays == [[0, 1]]
  expect half.vertices.is_empty() and texts(half.anchors) == "(0, -1/2)"

  region.add(at_least("left", [1, 0], 3))
  wedge = region.shape()
  expect wedge.extent == :unbounded and wedge.lines.is_empty() and wedge.rays == [[0, 1], [2, 1]]
  expect texts(wedge.vertices) == "(3, 1)" and wedge.anchors.is_empty()
  expect not region.is_empty()

  region.add(at_most("right", [1, 0], 2))
  nothing = region.shape()
  expect region.is_empty() and nothing.extent == :empty
  expect nothing.vertices.is_empty() and nothing.anchors.is_empty() and nothing.rays.is_empty()
}

test "a limit whose coefficients are all 0 allows everything or nothing" {
  axes = each(0, 2)
  zeros = List.filled(axes, 0)
  expect not region_of(axes, [at_most("a", zeros, each(0, 1))]).is_empty()
  expect region_of(axes, [at_most("a", zeros, -1)]).is_empty()
}

test "a refused limit changes nothing" {
  var region = region_of(2, cube(2, 1))
  expect region.add(at_most("new", [1], -5)) fails :wrong_size(2, 1)
  expect region.add(at_most("new", [1, 1, 1], -5)) fails :wrong_size(2, 3)
  expect region.add(at_most("low 0", [1, 1], -5)) fails :label_in_use("low 0")
  expect region.add(at_most("low 0", [1], -5)) fails :wrong_size(2, 1)
  expect region.axes() == 2
  expect region.limits == cube(2, 1) and region.shape() == shape_of(2, cube(2, 1))

  region.add(at_most("new", [1, 1], -5))
  expect region.is_empty()
}

test "a refusal on one axis asks for one coefficient" {
  var region = Region.new(1), refusal = ""
  region.add(at_most("wide", [1, 1], 2)) catch error { refusal = "{error}" }
  expect refusal == "a limit needs 1 coefficient, not 2"
}

expect "{LimitError.wrong_size(2, 1)}" == "a limit needs 2 coefficients, not 1"
expect "{LimitError.label_in_use("a")}" == "there's already a limit labeled \"a\""
expect "{Overflow {}}" == "the region's shape has a number that doesn't fit in 64 bits"

test "the largest numbers that fit are returned" {
  (least, most) = (Int.min_value(), Int.max_value())
  shape = shape_of(1, [at_least("low", [1], least), at_most("high", [most], most - 1)])
  expect texts(shape.vertices) == "({least}) ({most - 1}/{most})"
}

test "overflow is reported for a numerator, a denominator, a ray and a line" {
  (least, most) = (Int.min_value(), Int.max_value())
  expect shape_of(1, [at_most("a", [-1], least)]) fails Overflow {}
  expect shape_of(1, [at_most("a", [least], 1)]) fails Overflow {}

  chain = [at_most("a", [most, -1, 0], 0), at_most("b", [0, most, -1], 0)]
  expect shape_of(3, chain) fails Overflow {}
  expect shape_of(3, chain + [at_least("c", [1, 0, 0], 0)]) fails Overflow {}
}

test "a corner that's too large does no harm once it's cut away" {
  most = Int.max_value()
  var region = region_of(2, [at_most("a", [1, 0], most), at_most("b", [-most, 1], most)])
  expect region.shape() fails Overflow {}

  for limit in cube(2, 1) { region.add(limit) }
  expect texts(region.shape().vertices) == "(0, 0) (0, 1) (1, 0) (1, 1)"
}
