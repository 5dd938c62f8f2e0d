import halfspaces { Shape, at_least, at_most }
import ./helpers { cube, shape_of, texts }

test "limits that miss, graze, repeat or say nothing are redundant" {
  spare = [
    at_most("misses", [1, 1], 5),
    at_most("grazes", [1, 1], 2),
    at_most("repeats", [3, 0], 3),
    at_most("says nothing", [0, 0], 0),
  ]

  shape = shape_of(2, spare + cube(2, 1))
  expect shape.redundant == ["grazes", "misses", "repeats", "says nothing"]
  expect shape.flattening.is_empty() and shape.conflict.is_empty()
}

test "three limits can pin a point although no two are opposite" {
  shape = shape_of(2, cube(2, 1) + [at_most("sum", [1, 1], 0), at_most("sum again", [2, 1], 0)])
  expect texts(shape.vertices) == "(0, 0)" and shape.faces.is_empty()
  expect shape.flattening == ["low 0", "low 1", "sum"]
  expect shape.redundant == ["high 0", "high 1", "sum again"]
}

test "different limits that form the same end of a segment aren't both redundant" {
  line = [at_least("above", [0, 1], 0), at_most("below", [0, 1], 0)]
  shape = shape_of(2, line + [at_most("leans left", [1, 1], 1), at_most("leans right", [1, -1], 1)])
  expect shape.flattening == ["above", "below"] and shape.redundant == ["leans right"]
}

test "an empty region names the limits that conflict" {
  shape = shape_of(2, cube(2, 1) + [at_least("too much", [1, 1], 3)])
  expect shape.conflict == ["high 0", "high 1", "too much"]
  expect shape.redundant == ["low 0", "low 1"]
  expect shape_of(2, cube(2, 1) + [at_least("never", [0, 0], 1)]).conflict == ["never"]
}

test "earlier labels make the conflict, even if a later limit alone can't be met" {
  shape = shape_of(2, [
    at_least("a", [1, 0], 1),
    at_least("b", [0, 1], 1),
    at_most("c", [1, 1], 1),
    at_most("d", [0, 0], -1),
  ])

  expect shape.conflict == ["a", "b", "c"] and shape.redundant == ["d"]
}

test "a space with no axes is one point, which isn't flat" {
  shape = shape_of(0, [at_most("true", [], each(0, 1))])
  expect texts(shape.vertices) == "()" and shape.dimension == 0 and not shape.is_flat
  expect shape.extent == :bounded and shape.redundant == ["true"]
}

test "hundreds of redundant limits leave the rest of the shape alone" {
  far = List.filled_by(1000, at => at_most("far {at}", [1, 1, 1], 10 + at))
  near = cube(3, 2) + [at_most("corner", [1, 1, 1], 5), at_most("edge", [1, 1, 0], 2)]
  crowded = shape_of(3, far + near)
  expect crowded.redundant.size == 1000 + shape_of(3, near).redundant.size
  expect Shape { ..crowded, redundant: [] } == Shape { ..shape_of(3, near), redundant: [] }
}
