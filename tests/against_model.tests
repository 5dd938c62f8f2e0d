import halfspaces { Edge, Face, Limit, Overflow, Point, Shape }
import random
import ./helpers { as_pairs, shape_of }
import ./model { Model, Row, fits, row_of }
import ./samples { Sample, large_sample, sample, with_equations }

fn point_row(point: Point) -> Row { row_of(point.numerators, point.denominator) }

fn expect_points_and_directions(shape: Shape, expected: Model) {
  points = if expected.lines.is_empty() { shape.vertices } else { shape.anchors }
  expect shape.vertices.size + shape.anchors.size == expected.points.size
  expect points.map(point => point_row(point)) == expected.points
  expect shape.rays.map(ray => row_of(ray, 0)) == expected.rays
  expect shape.lines.map(line => row_of(line, 0)) == expected.lines

  expect shape.lines.size == expected.free_axes.size
  for at, line in shape.lines {
    expect line.find_where(step => step != 0) == expected.free_axes[at]
  }

  is_endless = not expected.rays.is_empty() or not expected.lines.is_empty()
  expect (shape.extent == :empty) == expected.points.is_empty()
  expect (shape.extent == :unbounded) == is_endless
}

fn is_on(limit: Limit, point: Point) -> Bool { model.slack_sign(limit, point_row(point)) == 0 }

fn is_along(limit: Limit, ray: [Int]) -> Bool { model.slack_sign(limit, row_of(ray, 0)) == 0 }

// Something is an edge if the limits that it lies on leave it just one way to move.
fn is_edge(given: Sample, lies_on: fn(Limit) -> Bool) -> Bool {
  model.freedom(given.axes, given.limits.filter(lies_on)) == 1
}

fn expect_edges(given: Sample, shape: Shape) {
  var edges = List<Edge>()
  for from, vertex in shape.vertices {
    for to in from + 1..shape.vertices.size {
      if is_edge(given, limit => is_on(limit, vertex) and is_on(limit, shape.vertices[to])) {
        edges.push(:segment(from, to))
      }
    }

    for at, ray in shape.rays {
      if is_edge(given, limit => is_on(limit, vertex) and is_along(limit, ray)) {
        edges.push(:half_line(from, at))
      }
    }
  }

  for at, anchor in shape.anchors {
    if is_edge(given, limit => is_on(limit, anchor)) { edges.push(:whole_line(at)) }
  }

  expect shape.edges == edges
}

fn positions<T>(items: [T], matches: fn(T) -> Bool) -> List<Size> {
  List.filled_by(items.size, at => Size(at)).filter(at => matches(items[at]))
}

fn expect_dimension_and_faces(given: Sample, shape: Shape, expected: Model) {
  dimension = expected.dimension_of(expected.points, expected.rays)
  expect shape.dimension == dimension
  expect shape.is_flat == (dimension is some(n) and n < given.axes)

  var faces = List<Face>()
  for limit in given.limits.sorted_by(limit => limit.label) {
    points = expected.points.filter(point => model.slack_sign(limit, point) == 0)
    rays = expected.rays.filter(ray => model.slack_sign(limit, ray) == 0)
    face_dimension = expected.dimension_of(points, rays) else continue
    face = Face {
      label: limit.label,
      vertices: positions(shape.vertices, vertex => points.has(point_row(vertex))),
      anchors: positions(shape.anchors, anchor => points.has(point_row(anchor))),
      rays: positions(shape.rays, ray => rays.has(row_of(ray, 0))),
    }

    is_repeat = faces.any(other => Face { ..other, label: limit.label } == face)
    if dimension == face_dimension + 1 and not is_repeat { faces.push(face) }
  }

  expect shape.faces == faces
}

fn expect_redundant_limits(given: Sample, shape: Shape) {
  lists = [shape.faces.map(face => face.label), shape.flattening, shape.conflict, shape.redundant]
  expect lists.all(labels => labels.is_sorted())
  expect lists.flat_map(labels => labels).sorted()
    == given.limits.map(limit => limit.label).sorted()
  expect shape.flattening.is_empty() == not shape.is_flat
  expect shape.conflict.is_empty() == (shape.extent != :empty)

  kept = given.limits.filter(limit => not shape.redundant.has(limit.label))
  expect model.implies(given.axes, kept, given.limits)
  expect shape_of(given.axes, kept) == Shape { ..shape, redundant: [] }
  for at in 0..kept.size {
    expect not model.implies(given.axes, kept[..at] + kept[at + 1..], kept)
  }
}

fn expect_earliest_sets(given: Sample, shape: Shape, expected: Model) {
  if expected.points.is_empty() {
    expect shape.conflict == model.earliest_set(given.axes, given.limits)
  } else {
    rows = expected.points + expected.rays
    equations = given.limits.filter(limit => rows.all(row => model.slack_sign(limit, row) == 0))
    expect shape.flattening == model.earliest_set(given.axes, equations)
  }
}

fn checked_shape(given: Sample, expected: Model) -> Shape {
  shape = shape_of(given.axes, given.limits)
  expect_points_and_directions(shape, expected)
  expect_edges(given, shape)
  expect_dimension_and_faces(given, shape, expected)
  expect_redundant_limits(given, shape)
  expect_earliest_sets(given, shape, expected)
  shape
}

fn checked_small_shape(given: Sample) -> Shape {
  shape = checked_shape(given, model.solve(given.axes, given.limits))
  expect (shape.vertices + shape.anchors).map(point => point.to_floats()).is_sorted()
  shape
}

test "a shape agrees with the model" (seed: u64) { _ = checked_small_shape(sample(seed)) }

test "the model agrees on many regions of every kind" {
  set_time_limit(120s)
  shapes = List.filled_by(3000, seed => checked_small_shape(sample(u64(seed), 4)))
  expect shapes.count(shape => shape.extent == :empty) >= 50
  expect shapes.count(shape => shape.extent == :bounded and shape.vertices.size > 4) >= 20
  expect shapes.count(shape => shape.is_flat and shape.extent == :bounded) >= 20
  expect shapes.count(shape => shape.is_flat and shape.extent == :unbounded) >= 20
  expect shapes.count(shape => shape.flattening.size > 2) >= 20
  expect shapes.count(shape => shape.conflict.size > 3) >= 20
  expect shapes.count(shape => shape.rays.size > 4) >= 50
  expect shapes.count(shape => shape.anchors.size > 1) >= 20
}

test "the order of the limits never changes the shape" (seed: u64) {
  given = sample(seed)
  var limits = copy given.limits, rng = random.new(seed)
  for _ in 0..5 {
    rng.shuffle(edit limits)
    expect shape_of(given.axes, limits) == shape_of(given.axes, given.limits)
  }
}

type Part = numerator | denominator | ray | line

// Checks the shape, or that it overflows if the model's does. Returns the parts that don't fit.
fn checked_overflows(given: Sample) -> List<Part> {
  expected = model.solve(given.axes, given.limits)
  too_large = Part.all.filter(part => match part {
    :numerator => not expected.points.all(point => fits(point[..given.axes]))
    :denominator => not expected.points.all(point => fits(point[given.axes..]))
    :ray => not expected.rays.all(ray => fits(ray))
    :line => not expected.lines.all(line => fits(line))
  })

  reversed = Sample { ..given, limits: given.limits.reversed() }
  if too_large.is_empty() {
    expect checked_shape(given, expected) == shape_of(given.axes, reversed.limits)
  } else {
    expect shape_of(given.axes, given.limits) fails Overflow {}
    expect shape_of(given.axes, reversed.limits) fails Overflow {}
  }

  too_large
}

test "with large numbers, a shape agrees with the model or doesn't fit" (seed: u64) {
  _ = checked_overflows(large_sample(seed))
}

test "each part of a shape is often the only one that doesn't fit" {
  set_time_limit(120s)
  found = List.filled_by(5000, seed => checked_overflows(large_sample(u64(seed))))
  expect found.count(parts => parts.is_empty()) >= 2500
  for part in Part.all { expect found.count(parts => parts == [part]) >= 10 }
}

// Leaves out all that names a limit.
fn unlabeled(shape: Shape) -> Shape {
  Shape { ..shape, faces: [], flattening: [], conflict: [], redundant: [] }
}

fn checked_equations(seed: u64, most_axes: Int) -> (Sample, Shape) {
  given = with_equations(sample(seed, most_axes), seed)
  shape = checked_small_shape(given)
  expect unlabeled(shape) == unlabeled(shape_of(given.axes, as_pairs(given.limits)))

  var limits = copy given.limits, rng = random.new(seed)
  rng.shuffle(edit limits)
  expect shape_of(given.axes, limits) == shape
  (given, shape)
}

test "with equations, a shape agrees with the model and with pairs, in any order" (seed: u64) {
  _ = checked_equations(seed, 5)
}

test "the model agrees on many regions whose equations have each role" {
  set_time_limit(120s)
  var flattening = List<Int>(), conflicting = List<Int>(), redundant = 0
  for seed in 0..3000 {
    (given, shape) = checked_equations(u64(seed), 4)
    labels = given.limits.filter(limit => limit.relation == :exactly).map(limit => limit.label)
    if labels.any(label => shape.flattening.has(label)) { flattening.push(shape.flattening.size) }
    if labels.any(label => shape.conflict.has(label)) { conflicting.push(shape.conflict.size) }
    if shape.is_flat and labels.any(label => shape.redundant.has(label)) { redundant += 1 }
  }

  expect flattening.count(size => size > 2) >= 20
  expect conflicting.count(size => size > 3) >= 20
  expect redundant >= 20
}

test "with equations and large numbers, a shape agrees with the model or doesn't fit" (seed: u64) {
  _ = checked_overflows(with_equations(large_sample(seed), seed))
}
