// Gaussian elimination, whose one step the cone and the simplex method also take.

import ./theory/basis { is_basis }
import ./theory/factors { is_lowest }
import ./theory/row { Row, is_slid }
import ./vector { Vector, row_of, rows_of, slide_to_wall, turned_inward }

// Takes out the vector at `at`, which crosses a wall, and returns it turned toward the inside. The
// others slide along it until they lie in the wall, so those that already do are left alone.
pub fn pivot(edit vectors: List<Vector>, at: Size, wall: Vector) -> Vector {
  spec before = rows_of(old vectors)
  proved require every x in vectors { x.size == wall.size }
  proved require at < vectors.size, row_of(wall).dot(row_of(vectors[at])) != 0
  claim result.size == wall.size, every x in vectors { x.size == wall.size }
  claim is_pivot(before, at, row_of(result), row_of(wall), rows_of(vectors))
  claim if every x in old vectors { is_lowest(row_of(x)) } {
    is_lowest(row_of(result)) and every x in vectors { is_lowest(row_of(x)) }
  }

  inward = turned_inward(vectors.remove(at), wall)
  for edit other in vectors {
    slack = vector.dot(wall, other)
    if not slack.is_zero() { other = slide_to_wall(other, slack, inward, wall) }
  }

  inward
}

// Whether `inward` goes along the row at `at` into a wall, and the other rows were slid along it.
pub spec fn is_pivot(before: [Row], at: Int, inward: Row, wall: Row, slid: [Row]) -> Bool {
  0 <= at < before.size
    and wall.dot(inward) > 0
    and (every other: Row { (other.dot(inward) == 0) == (other.dot(before[at]) == 0) })
    and slid.size == before.size - 1
    and (every k in 0..at { is_slid(slid[k], before[k], inward, wall) })
    and every k in at..slid.size { is_slid(slid[k], before[k + 1], inward, wall) }
}

// Returns a basis for the vectors that lie in all of these walls.
pub fn lines_along(size: Size, walls: [Vector]) -> List<Vector> {
  proved require every wall in walls { wall.size == size }
  claim is_basis(size, rows_of(walls), rows_of(result))

  var lines = List.filled_by(size, axis => vector.unit(size, axis))
  proof basis.units_are_basis(size, size, rows_of(walls)[..0])
  for done, wall in walls {
    invariant is_basis(size, rows_of(walls)[..done], rows_of(lines))

    lines = lines_in(lines, wall, proof_only(rows_of(walls)[..done]))
  }

  lines
}

// Turns a basis for some walls into one for those and another.
fn lines_in(take lines: List<Vector>, wall: Vector, walls: ProofOnly<List<Row>>) -> List<Vector> {
  proved require every line in lines { line.size == wall.size }
  proved require is_basis(wall.size, walls, rows_of(lines))
  claim every line in result { line.size == wall.size }
  claim is_basis(wall.size, walls + [row_of(wall)], rows_of(result))

  at = lines.find_last_where(line => not vector.dot(wall, line).is_zero()) else return lines

  inward = pivot(edit lines, at, wall)
  proof basis.halving_keeps_basis(
    wall.size,
    walls,
    rows_of(old lines),
    at,
    row_of(inward),
    row_of(wall),
    rows_of(lines),
  )
  lines
}
