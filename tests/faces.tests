import halfspaces { Face, at_least, at_most }
import ./helpers { along, cube, face_labels, region_of, shape_of }

test "a cube flattens to a square, a segment, a point and nothing" {
  var limits = cube(3, 1)
  solid = shape_of(3, limits)
  expect solid.dimension == 3 and not solid.is_flat and solid.faces.size == 6

  for axis in 0..3 {
    limits.push(at_most("press {axis}", along(3, axis), 0))
    flat = shape_of(3, limits)
    expect flat.is_flat and flat.extent == :bounded
    expect flat.dimension == 2 - axis and flat.faces.size == 2 * (2 - axis)
  }

  nothing = shape_of(3, limits + [at_least("away", [1, 1, 1], 1)])
  expect nothing.dimension is none and not nothing.is_flat and nothing.faces.is_empty()
}

test "a region can be both flat and unbounded" {
  line = shape_of(2, [at_most("a", [1, 1], 1), at_least("b", [2, 2], 2)])
  expect line.is_flat and line.extent == :unbounded and line.dimension == 1
  expect line.faces.is_empty()
}

test "a limit that only touches a corner or an edge forms no face" {
  grazing = [at_most("corner", [1, 1, 1], 3), at_most("edge", [1, 1, 0], 2)]
  expect shape_of(3, grazing + cube(3, 1)).faces == shape_of(3, cube(3, 1)).faces
}

test "of two limits on one face, the earlier label forms it" {
  shape = shape_of(1, [at_most("c", [1], 2), at_most("b", [2], 4), at_most("a", [1], 3)])
  expect face_labels(shape) == ["b"]
}

test "labels are compared by their bytes, and an empty one comes first" {
  var region = region_of(1, ["é", "a", "Z", "9", "10"].map(label => at_most(label, [1], 2)))
  expect face_labels(region.shape()) == ["10"]
  expect region.shape().redundant == ["9", "Z", "a", "é"]

  region.add(at_most("", [1], 2))
  expect face_labels(region.shape()) == [""]
  expect region.shape().redundant == ["10", "9", "Z", "a", "é"]
}

test "a face lists what lies on it" {
  expect shape_of(2, cube(2, 1)[..3]).faces == [
    Face { label: "high 0", vertices: [1], anchors: [], rays: [0] },
    Face { label: "low 0", vertices: [0], anchors: [], rays: [0] },
    Face { label: "low 1", vertices: [0, 1], anchors: [], rays: [] },
  ]

  half_plane = shape_of(2, cube(2, 1)[..1])
  expect half_plane.faces == [Face { label: "low 0", vertices: [], anchors: [0], rays: [] }]
}
