// Runs large regions whose shapes are known from geometry, and prints how long each takes.
import halfspaces { Limit, Shape, at_least, at_most, exactly }
import /tests/helpers { along, as_pairs, cube, region_of }

data Counts { dimension: Size?, vertices: Int, edges: Int, faces: Int, redundant: Int }

fn check(name: Str, limits: [Limit], expected: Counts) {
  start = Clock.monotonic()
  region = region_of(limits[0].coefficients.size, limits)
  added = Clock.monotonic()
  found = counts(region.shape())
  times = "added in {(added - start).ms()} ms, shape in {(Clock.monotonic() - added).ms()} ms"
  Console.print("{name}: {limits.size} limits, {found.vertices} corners, {times}")
  if found != expected { panic("expected {expected}, and found {found}") }
}

fn counts(shape: Shape) -> Counts {
  Counts {
    dimension: shape.dimension,
    vertices: shape.vertices.size,
    edges: shape.edges.size,
    faces: shape.faces.size,
    redundant: shape.redundant.size,
  }
}

// The planes that touch z = x^2 + y^2 above a square grid. From above, they look like that grid.
fn bowl(side: Int) -> List<Limit> {
  var limits = List<Limit>()
  for x in 0..side {
    for y in 0..side {
      limits.push(at_most("{x} {y}", [2 * x, 2 * y, -1], x * x + y * y))
    }
  }

  limits
}

// An octahedron in any dimension. Each of its corners is on half of all its faces.
fn cross_polytope(axes: Size) -> List<Limit> {
  List.filled_by(1 << axes, signs => {
    at_most("{signs}", List.filled_by(axes, axis => 1 - ((signs >> axis) & 1) * 2), 1)
  })
}

// The dual of a cyclic polytope, which has the most corners that this many limits can make.
fn most_corners(axes: Size, count: Size) -> List<Limit> {
  curve = List.filled_by(count, at => List.filled_by(axes, axis => (at - count / 2).pow(axis + 1)))
  List.filled_by(count, at => {
    centered = List.filled_by(axes, axis => count * curve[at][axis] - curve.sum(row => row[axis]))
    at_most("{at}", centered, 1)
  })
}

// The square tables of nonnegative numbers whose rows and columns add up to 1. It's flat, and has a
// corner for each permutation.
fn birkhoff(side: Size) -> List<Limit> {
  cells = side * side
  var limits = List<Limit>()
  for n in 0..side {
    row = List.filled_by(cells, cell => Int(cell / side == n))
    column = List.filled_by(cells, cell => Int(cell % side == n))
    limits.extend([exactly("row {n}", row, 1), exactly("column {n}", column, 1)])
  }

  limits + List.filled_by(cells, at => at_least("cell {at}", along(cells, at), 0))
}

fn main() {
  check("bowl", bowl(50), Counts {
    dimension: 3,
    vertices: 49 * 49,
    edges: 2 * 49 * 50,
    faces: 50 * 50,
    redundant: 0,
  })

  check("12-cube", cube(12, 2), Counts {
    dimension: 12,
    vertices: 4096,
    edges: 12 * 2048,
    faces: 24,
    redundant: 0,
  })

  check("9-octahedron", cross_polytope(9), Counts {
    dimension: 9,
    vertices: 18,
    edges: 18 * 16 / 2,
    faces: 512,
    redundant: 0,
  })

  check("most corners in 6", most_corners(6, 40), Counts {
    dimension: 6,
    vertices: 8400,
    edges: 8400 * 6 / 2,
    faces: 40,
    redundant: 0,
  })

  // The other sums imply the last row's, so its two limits are redundant.
  check("5 by 5 tables", as_pairs(birkhoff(5)), Counts {
    dimension: 16,
    vertices: 120,
    edges: 5040,
    faces: 25,
    redundant: 2,
  })

  check("5 by 5 tables, by equations", birkhoff(5), Counts {
    dimension: 16,
    vertices: 120,
    edges: 5040,
    faces: 25,
    redundant: 1,
  })

  // This conflicts with the bowl's lowest plane, and its label comes after all of the others.
  check("empty bowl", bowl(50) + [at_least("under", [0, 0, -1], 1)], Counts {
    dimension: none,
    vertices: 0,
    edges: 0,
    faces: 0,
    redundant: 50 * 50 - 1,
  })
}
