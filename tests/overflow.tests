// Moving a region far along an axis changes nothing but its corners, so a small region says what a
// huge one's shape must be, and whether it fits.

import halfspaces { Limit, Overflow, Point, Shape, at_least, exactly }
import ./helpers { region_of, shape_of }
import ./samples { sample }

// Returns none if the moved point doesn't fit.
fn moved(point: Point, distance: Int) -> Point? {
  first = try Int.of(i128(point.denominator) * distance + point.numerators[0])
  Point { ..point, numerators: [first] + point.numerators[1..] }
}

test "overflow is reported exactly when a corner doesn't fit" {
  var fitted = 0, overflowed = 0
  for seed in 0..1000 {
    given = sample(u64(seed))
    near = shape_of(given.axes, given.limits)
    if not near.lines.is_empty() or given.limits.is_empty() { continue }

    // This is about as far as the limits can go before their own bounds overflow.
    reach = given.limits.map(limit => limit.coefficients[0].abs()).max() else panic("it has limits")
    distance = Int.max_value() / (reach + 1) * if seed % 2 == 0 { 1 } else { -1 }
    far = given.limits.map(limit => Limit {
      ..limit,
      bound: limit.bound + limit.coefficients[0] * distance,
    })

    vertices = near.vertices.filter_map(vertex => moved(vertex, distance))
    if vertices.size == near.vertices.size {
      expect shape_of(given.axes, far) == Shape { ..near, vertices }
      fitted += Int(not vertices.is_empty())
    } else {
      expect shape_of(given.axes, far) fails Overflow {}
      overflowed += 1
    }
  }

  expect fitted >= 50 and overflowed >= 50
}

test "a shared denominator overflows, until a limit leaves no point" {
  var region = region_of(2, [exactly("x", [4294967291, 0], 1), exactly("y", [0, 4294967279], 1)])
  expect region.shape() fails Overflow {}
  expect region.view([0, 1]) fails :overflow

  region.add(at_least("far", [1, 0], 1))
  shape = region.shape()
  expect shape.extent == :empty and shape.conflict == ["far", "x"] and shape.redundant == ["y"]
  expect region.view([0, 1]) fails :empty
}
