// Ordinary tables, whose answers have to come at once. These tests fail by running out of steps.

import halfspaces { Limit, at_least, at_most, exactly }
import ./helpers { along, labels_of, region_of, shape_of }

fn caps(count: Size, cap: Int) -> List<Limit> {
  List.filled_by(count, j => at_most("max {j}", along(count, j), cap))
}

fn floors(count: Size) -> List<Limit> {
  List.filled_by(count, j => at_least("min {j}", along(count, j), 1))
}

test "caps that can't fill the batch are its conflict, whatever the total is called" {
  (count, cap) = each((Size(18), 5), (Size(30), 3))
  total = exactly(each("total", "all"), List.filled(count, 1), 100)
  shape = shape_of(count, [total] + caps(count, cap) + floors(count))
  expect shape.extent == :empty
  expect shape.conflict == labels_of([total] + caps(count, cap))
  expect shape.redundant == labels_of(floors(count))
}

test "caps that can't fill the batch conflict with just the low side of its total" {
  high = at_most("total high", List.filled(30, 1), 100)
  low = at_least("total low", List.filled(30, 1), 100)
  shape = shape_of(30, [high, low] + caps(30, 3) + floors(30))
  expect shape.conflict == labels_of([low] + caps(30, 3))
  expect shape.redundant == labels_of([high] + floors(30))
}

// Returns base, base^2 and so on up to base^10, each mod `modulus`.
fn powers(base: Int, modulus: Int) -> List<Int> {
  var power = 1, all = List<Int>()
  for _ in 0..10 {
    power = power * base % modulus
    all.push(power)
  }

  all
}

fn slipped_table() -> List<Limit> {
  clearances = List.filled_by(150, at => {
    at_most("clear {at + 1}", powers(at + 2, 1009)[..9].map(power => power % 41 - 20) + [-1], 100)
  })

  [at_least("too far", along(10, 0), 1), at_most("too near", along(10, 0), 0)] + clearances
}

test "a table loads after a slip in its first rows, and its later rows still count" {
  rows = slipped_table()
  var region = region_of(10, rows)
  shape = region.shape()
  expect shape.extent == :empty and shape.conflict == ["too far", "too near"]
  expect shape.redundant == labels_of(rows[2..])
  expect region.add(at_most("clear 1", along(10, 0), 1)) fails :label_in_use("clear 1")
  expect region.add(at_most("short", along(9, 0), 1)) fails :wrong_size(10, 9)
  expect region.limits == rows

  region.add(at_least("away", along(10, 0), 7))
  expect region.shape().conflict == ["away", "too near"]
  region.add(at_least("a low", along(10, 1), 1))
  region.add(at_most("a high", along(10, 1), 0))
  expect region.shape().conflict == ["a high", "a low"]
  expect region.shape().redundant == labels_of(region.limits[..153])
}
