import halfspaces { at_least, at_most }
import ./helpers { cube, shape_of, texts }

test "a square's edges are its sides" {
  square = shape_of(2, cube(2, 1))
  expect texts(square.vertices) == "(0, 0) (0, 1) (1, 0) (1, 1)"
  expect square.edges == [:segment(0, 1), :segment(0, 2), :segment(1, 3), :segment(2, 3)]
}

test "a cube has an edge from each corner along each axis" {
  axes = each(1..=7)
  shape = shape_of(axes, cube(axes, 3))
  expect shape.vertices.size == 1 << axes
  expect shape.edges.size == axes * shape.vertices.size / 2
}

test "an open box has two endless edges, which share a ray" {
  shape = shape_of(2, cube(2, 1)[..3])
  expect texts(shape.vertices) == "(0, 0) (1, 0)" and shape.rays == [[0, 1]]
  expect shape.edges == [:segment(0, 1), :half_line(0, 0), :half_line(1, 0)]
}

test "a strip's edges are whole lines, and a slab has none" {
  expect shape_of(2, cube(2, 1)[..2]).edges == [:whole_line(0), :whole_line(1)]
  expect shape_of(3, cube(3, 1)[..2]).edges == []
}

test "repeating a limit doesn't make an edge of a face's diagonal" {
  repeats = [at_least("again", [0, 0, 1], 0), at_most("and again", [0, 0, -2], 0)]
  expect shape_of(3, cube(3, 1) + repeats).edges == shape_of(3, cube(3, 1)).edges
}
