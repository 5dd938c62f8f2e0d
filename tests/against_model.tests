import halfspaces { Shape }
import random
import ./helpers { shape_of }
import ./model { Model }
import ./samples { Sample, sample }

fn expect_points_and_directions(given: Sample, shape: Shape, expected: Model) {
  points = if expected.free_axes.is_empty() { shape.vertices } else { shape.anchors }
  expect shape.vertices.size + shape.anchors.size == expected.points.size
  expect expected.points.all(point => points.has(point))
  expect points.map(point => point.to_floats()).is_sorted()
  expect shape.rays == expected.rays.sorted()

  expect shape.lines.size == expected.free_axes.size
  for at, line in shape.lines {
    expect given.limits.all(limit => model.room(limit, line, 0) == 0)
    for other, axis in expected.free_axes { expect line[axis].sign() == Int(other == at) }
  }

  is_endless = not expected.rays.is_empty() or not expected.free_axes.is_empty()
  expect (shape.extent == :empty) == expected.points.is_empty()
  expect (shape.extent == :unbounded) == is_endless
}

fn checked_shape(given: Sample) -> Shape {
  shape = shape_of(given.axes, given.limits)
  expected = model.solve(given.axes, given.limits)
  expect_points_and_directions(given, shape, expected)
  shape
}

test "a shape agrees with the model" (seed: u64) { _ = checked_shape(sample(seed)) }

test "the model agrees on many regions of every kind" {
  set_time_limit(120s)
  shapes = List.filled_by(3000, seed => checked_shape(sample(u64(seed), 4)))
  expect shapes.count(shape => shape.extent == :empty) >= 50
  expect shapes.count(shape => shape.extent == :bounded and shape.vertices.size > 4) >= 20
  expect shapes.count(shape => shape.rays.size > 4) >= 50
  expect shapes.count(shape => shape.anchors.size > 1) >= 20
}

test "the order of the limits never changes the shape" (seed: u64) {
  given = sample(seed)
  var limits = copy given.limits, rng = random.new(seed)
  for _ in 0..5 {
    rng.shuffle(edit limits)
    expect shape_of(given.axes, limits) == shape_of(given.axes, given.limits)
  }
}
