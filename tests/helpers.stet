// What the tests share with the scripts in test/, which can't import a .tests file.

import halfspaces { Limit, Point, Region, Shape, at_least, at_most }

pub fn region_of(axes: Size, limits: [Limit]) -> Region {
  var region = Region.new(axes)
  for limit in limits { region.add(limit) }
  region
}

pub fn shape_of(axes: Size, limits: [Limit]) -> Shape { region_of(axes, limits).shape() }

pub fn texts(points: [Point]) -> Text { points.map(point => "{point}").join(" ") }

pub fn labels_of(limits: [Limit]) -> List<Text> { limits.map(limit => limit.label).sorted() }

pub fn face_labels(shape: Shape) -> List<Text> { shape.faces.map(face => face.label) }

// The coefficients that pick out one coordinate.
pub fn along(axes: Size, axis: Int) -> List<Int> { List.filled_by(axes, at => Int(at == axis)) }

// The limits that keep each coordinate from 0 to `side`, labeled "low 0", "high 0" and so on.
pub fn cube(axes: Size, side: Int) -> List<Limit> {
  var limits = List<Limit>()
  for axis in 0..axes {
    limits.push(at_least("low {axis}", along(axes, axis), 0))
    limits.push(at_most("high {axis}", along(axes, axis), side))
  }

  limits
}

// The same limits, in a space that has more axes.
pub fn widened(limits: [Limit], more: Size) -> List<Limit> {
  limits.map(limit => Limit { ..limit, coefficients: limit.coefficients + List.filled(more, 0) })
}

// Replaces each equation with an "at most" and an "at least".
pub fn as_pairs(limits: [Limit]) -> List<Limit> {
  var paired = List<Limit>()
  for limit in limits {
    if limit.relation == :exactly {
      paired.push(at_least("{limit.label} low", limit.coefficients, limit.bound))
      paired.push(at_most("{limit.label} high", limit.coefficients, limit.bound))
    } else {
      paired.push(limit)
    }
  }

  paired
}

// The same limits, each with a label that sorts after its own.
pub fn copies(limits: [Limit]) -> List<Limit> {
  limits.map(limit => Limit { ..limit, label: "{limit.label} again" })
}

// Each limit, followed by its copy.
pub fn each_twice(limits: [Limit]) -> List<Limit> {
  limits.flat_map(limit => [limit] + copies([limit]))
}
