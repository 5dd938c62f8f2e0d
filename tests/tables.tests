// Ordinary tables, whose answers have to come at once. These tests fail by running out of steps.

import halfspaces { Limit, at_least, at_most, exactly }
import ./helpers { along, labels_of, shape_of }

fn caps(count: Size, cap: Int) -> List<Limit> {
  List.filled_by(count, j => at_most("max {j}", along(count, j), cap))
}

fn floors(count: Size) -> List<Limit> {
  List.filled_by(count, j => at_least("min {j}", along(count, j), 1))
}

test "caps that can't fill the batch are its conflict, whatever the total is called" {
  (count, cap) = each((Size(18), 5), (Size(30), 3))
  total = exactly(each("total", "all"), List.filled(count, 1), 100)
  shape = shape_of(count, [total] + caps(count, cap) + floors(count))
  expect shape.extent == :empty
  expect shape.conflict == labels_of([total] + caps(count, cap))
  expect shape.redundant == labels_of(floors(count))
}

test "caps that can't fill the batch conflict with just the low side of its total" {
  high = at_most("total high", List.filled(30, 1), 100)
  low = at_least("total low", List.filled(30, 1), 100)
  shape = shape_of(30, [high, low] + caps(30, 3) + floors(30))
  expect shape.conflict == labels_of([low] + caps(30, 3))
  expect shape.redundant == labels_of([high] + floors(30))
}
