import halfspaces { Edge, Face, Limit, Point, Shape }
import random
import ./helpers { shape_of }
import ./model { Model }
import ./samples { Sample, sample }

fn expect_points_and_directions(given: Sample, shape: Shape, expected: Model) {
  points = if expected.free_axes.is_empty() { shape.vertices } else { shape.anchors }
  expect shape.vertices.size + shape.anchors.size == expected.points.size
  expect expected.points.all(point => points.has(point))
  expect points.map(point => point.to_floats()).is_sorted()
  expect shape.rays == expected.rays.sorted()

  expect shape.lines.size == expected.free_axes.size
  for at, line in shape.lines {
    expect given.limits.all(limit => model.room(limit, line, 0) == 0)
    for other, axis in expected.free_axes { expect line[axis].sign() == Int(other == at) }
  }

  is_endless = not expected.rays.is_empty() or not expected.free_axes.is_empty()
  expect (shape.extent == :empty) == expected.points.is_empty()
  expect (shape.extent == :unbounded) == is_endless
}

fn is_on(limit: Limit, point: Point) -> Bool {
  model.room(limit, point.numerators, point.denominator) == 0
}

// Something is an edge if the limits that it lies on leave it just one way to move.
fn is_edge(given: Sample, lies_on: fn(Limit) -> Bool) -> Bool {
  model.rank(given.limits.filter(lies_on).map(limit => limit.coefficients)) == given.axes - 1
}

fn expect_edges(given: Sample, shape: Shape) {
  var edges = List<Edge>()
  for from, vertex in shape.vertices {
    for to in from + 1..shape.vertices.size {
      if is_edge(given, limit => is_on(limit, vertex) and is_on(limit, shape.vertices[to])) {
        edges.push(:segment(from, to))
      }
    }

    for at, ray in shape.rays {
      if is_edge(given, limit => is_on(limit, vertex) and model.room(limit, ray, 0) == 0) {
        edges.push(:half_line(from, at))
      }
    }
  }

  for at, anchor in shape.anchors {
    if is_edge(given, limit => is_on(limit, anchor)) { edges.push(:whole_line(at)) }
  }

  expect shape.edges == edges
}

fn positions<T>(items: [T], matches: fn(T) -> Bool) -> List<Size> {
  List.filled_by(items.size, at => Size(at)).filter(at => matches(items[at]))
}

fn expect_dimension_and_faces(given: Sample, shape: Shape, expected: Model) {
  dimension = expected.dimension_of(expected.points, expected.rays)
  expect shape.dimension == dimension
  expect shape.is_flat == (dimension is some(n) and n < given.axes)

  var faces = List<Face>()
  for limit in given.limits.sorted_by(limit => limit.label) {
    points = expected.points.filter(point => is_on(limit, point))
    rays = expected.rays.filter(ray => model.room(limit, ray, 0) == 0)
    face_dimension = expected.dimension_of(points, rays) else continue
    face = Face {
      label: limit.label,
      vertices: positions(shape.vertices, vertex => points.has(vertex)),
      anchors: positions(shape.anchors, anchor => points.has(anchor)),
      rays: positions(shape.rays, ray => rays.has(ray)),
    }

    is_repeat = faces.any(other => Face { ..other, label: limit.label } == face)
    if dimension == face_dimension + 1 and not is_repeat { faces.push(face) }
  }

  expect shape.faces == faces
}

fn expect_redundant_limits(given: Sample, shape: Shape) {
  lists = [shape.faces.map(face => face.label), shape.flattening, shape.conflict, shape.redundant]
  expect lists.all(labels => labels.is_sorted())
  expect lists.flat_map(labels => labels).sorted()
    == given.limits.map(limit => limit.label).sorted()
  expect shape.flattening.is_empty() == not shape.is_flat
  expect shape.conflict.is_empty() == (shape.extent != :empty)

  kept = given.limits.filter(limit => not shape.redundant.has(limit.label))
  expect model.implies(given.axes, kept, given.limits)
  expect shape_of(given.axes, kept) == Shape { ..shape, redundant: [] }
  for at in 0..kept.size {
    expect not model.implies(given.axes, kept[..at] + kept[at + 1..], kept)
  }
}

fn checked_shape(given: Sample) -> Shape {
  shape = shape_of(given.axes, given.limits)
  expected = model.solve(given.axes, given.limits)
  expect_points_and_directions(given, shape, expected)
  expect_edges(given, shape)
  expect_dimension_and_faces(given, shape, expected)
  expect_redundant_limits(given, shape)
  shape
}

test "a shape agrees with the model" (seed: u64) { _ = checked_shape(sample(seed)) }

test "the model agrees on many regions of every kind" {
  set_time_limit(120s)
  shapes = List.filled_by(3000, seed => checked_shape(sample(u64(seed), 4)))
  expect shapes.count(shape => shape.extent == :empty) >= 50
  expect shapes.count(shape => shape.extent == :bounded and shape.vertices.size > 4) >= 20
  expect shapes.count(shape => shape.is_flat and shape.extent == :bounded) >= 20
  expect shapes.count(shape => shape.is_flat and shape.extent == :unbounded) >= 20
  expect shapes.count(shape => shape.flattening.size > 2) >= 20
  expect shapes.count(shape => shape.conflict.size > 3) >= 20
  expect shapes.count(shape => shape.rays.size > 4) >= 50
  expect shapes.count(shape => shape.anchors.size > 1) >= 20
}

test "the order of the limits never changes the shape" (seed: u64) {
  given = sample(seed)
  var limits = copy given.limits, rng = random.new(seed)
  for _ in 0..5 {
    rng.shuffle(edit limits)
    expect shape_of(given.axes, limits) == shape_of(given.axes, given.limits)
  }
}
