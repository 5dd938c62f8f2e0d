// Ordinary tables, whose answers have to come at once. These tests fail by running out of steps.

import halfspaces { Limit, Shape, at_least, at_most, exactly }
import ./helpers { along, copies, each_twice, labels_of, region_of, shape_of, widened }
import ./mixes { idle_rows, mix, mix_total, nutrients, powers }

fn caps(count: Size, cap: Int) -> List<Limit> {
  List.filled_by(count, j => at_most("max {j}", along(count, j), cap))
}

fn floors(count: Size) -> List<Limit> {
  List.filled_by(count, j => at_least("min {j}", along(count, j), 1))
}

test "caps that can't fill the batch are its conflict, whatever the total is called" {
  (count, cap) = each((Size(18), 5), (Size(30), 3))
  total = exactly(each("total", "all"), List.filled(count, 1), 100)
  shape = shape_of(count, [total] + caps(count, cap) + floors(count))
  expect shape.extent == :empty
  expect shape.conflict == labels_of([total] + caps(count, cap))
  expect shape.redundant == labels_of(floors(count))
}

test "caps that can't fill the batch conflict with just the low limit on its total" {
  high = at_most("total high", List.filled(30, 1), 100)
  low = at_least("total low", List.filled(30, 1), 100)
  shape = shape_of(30, [high, low] + caps(30, 3) + floors(30))
  expect shape.conflict == labels_of([low] + caps(30, 3))
  expect shape.redundant == labels_of([high] + floors(30))
}

fn slipped_table() -> List<Limit> {
  clearances = List.filled_by(150, at => {
    at_most("clear {at + 1}", powers(at + 2, 1009)[..9].map(power => power % 41 - 20) + [-1], 100)
  })

  [at_least("too far", along(10, 0), 1), at_most("too near", along(10, 0), 0)] + clearances
}

test "a table loads after a slip in its first rows, and its later rows still count" {
  rows = slipped_table()
  var region = region_of(10, rows)
  shape = region.shape()
  expect shape.extent == :empty and shape.conflict == ["too far", "too near"]
  expect shape.redundant == labels_of(rows[2..])
  expect region.add(at_most("clear 1", along(10, 0), 1)) fails :label_in_use("clear 1")
  expect region.add(at_most("short", along(9, 0), 1)) fails :wrong_size(10, 9)
  expect region.limits == rows

  region.add(at_least("away", along(10, 0), 7))
  expect region.shape().conflict == ["away", "too near"]
  region.add(at_least("a low", along(10, 1), 1))
  region.add(at_most("a high", along(10, 1), 0))
  expect region.shape().conflict == ["a high", "a low"]
  expect region.shape().redundant == labels_of(region.limits[..153])
}

fn expect_mix(shape: Shape, corners: Int, edges: Int, faces: Int) {
  expect shape.extent == :bounded and shape.dimension == 9
  expect (shape.vertices.size, shape.edges.size, shape.faces.size) == (corners, edges, faces)
  expect shape.redundant.is_empty()
}

test "rows that say nothing new are just redundant, before the mix or after it" {
  plain = shape_of(10, mix(13))
  expect_mix(plain, 2804, 12_618, 23)
  expect plain.flattening == ["total"]

  idle = each(
    idle_rows(150),
    List.filled_by(400, at => at_most("idle {at + 1}", List.filled(10, 0), 0)),
    List.filled_by(200, at => mix_total("total {at + 1}")),
  )
  limits = if each(true, false) { mix(13) + idle } else { idle + mix(13) }
  expect shape_of(10, limits) == Shape { ..plain, redundant: labels_of(idle) }
}

test "an axis for each nutrient just gives the mix's corners more coordinates" {
  (plain, shape) = (shape_of(10, mix(13)), shape_of(42, widened(mix(13), 32) + nutrients(32)))
  expect_mix(shape, 2804, 12_618, 23)
  expect shape.faces == plain.faces and shape.edges == plain.edges
  expect shape.flattening == labels_of(nutrients(32)) + ["total"]
  for at, corner in shape.vertices {
    expect corner.numerators[..10] == plain.vertices[at].numerators
    expect corner.denominator == plain.vertices[at].denominator
  }
}

test "giving each limit twice just makes the copies redundant" {
  limits = mix(20)
  plain = shape_of(10, limits)
  expect_mix(plain, 7244, 32_598, 30)
  expect plain.flattening == ["total"]

  expect shape_of(10, each(limits + copies(limits), each_twice(limits)))
    == Shape { ..plain, redundant: labels_of(copies(limits)) }
}
