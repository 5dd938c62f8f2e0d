// Finds every way to mix 12 buckets of concrete, and watches the choices shrink as rules are added.
// A point is the buckets of (cement, sand, gravel).
import halfspaces { Region, Shape, at_least, at_most }

fn summary(shape: Shape) -> Text {
  dimension = shape.dimension else return "empty"
  flat = if shape.is_flat { ", flat" } else { "" }
  corners = shape.vertices.size.with_noun("corner")
  "{shape.extent.name}{flat}, dimension {dimension}, {corners}"
}

fn print_details(shape: Shape) {
  for at, vertex in shape.vertices { Console.print("corner {at}: {vertex}") }
  for face in shape.faces { Console.print("side {face.vertices}: {face.label}") }
  Console.print("flat because of: {shape.flattening.join(", ")}")
  Console.print("redundant: {shape.redundant.join(", ")}")
}

fn main() {
  var mixes = Region.new(3)
  for limit in [
    at_least("some cement", [1, 0, 0], 1),
    at_least("some sand", [0, 1, 0], 1),
    at_least("enough gravel", [0, -1, 1], 0),
    at_most("fits the mixer", [1, 1, 1], 12),
    at_least("fills the form", [1, 1, 1], 12),
    at_least("strong enough", [6, -1, -1], 0),  // Sand and gravel are at most 6 times the cement.
    at_most("workable", [0, -2, 1], 0),         // Gravel is at most twice the sand.
    at_most("in budget", [9, 2, 3], 50),
  ] {
    mixes.add(limit)
    Console.print("{"+ {limit.label}".pad_end(18)}{summary(mixes.shape())}")
  }

  Console.print("")
  print_details(mixes.shape())

  mixes.add(at_least("extra strong", [1, 0, 0], 4))
  Console.print("\nno mix meets all of: {mixes.shape().conflict.join(", ")}")
}
