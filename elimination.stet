// Gaussian elimination.

import ./theory/basis { is_basis }
import ./theory/row { Row }
import ./vector { Vector, row_of, rows_of, slide_to_wall, turned_inward }

// Returns a basis for the vectors that lie in all of these walls.
pub fn lines_along(size: Size, walls: [Vector]) -> List<Vector> {
  proved require every wall in walls { wall.size == size }
  claim is_basis(size, rows_of(walls), rows_of(result))

  var lines = List.filled_by(size, axis => vector.unit(size, axis))
  proof basis.units_are_basis(size, size, rows_of(walls)[..0])
  for done, wall in walls {
    invariant is_basis(size, rows_of(walls)[..done], rows_of(lines))

    lines = lines_in(lines, wall, proof_only(rows_of(walls)[..done]))
  }

  lines
}

// Turns a basis for some walls into one for those and another.
fn lines_in(take lines: List<Vector>, wall: Vector, walls: ProofOnly<List<Row>>) -> List<Vector> {
  proved require every line in lines { line.size == wall.size }
  proved require is_basis(wall.size, walls, rows_of(lines))
  claim every line in result { line.size == wall.size }
  claim is_basis(wall.size, walls + [row_of(wall)], rows_of(result))

  at = lines.find_last_where(line => not vector.dot(wall, line).is_zero()) else return lines

  inward = turned_inward(lines.remove(at), wall)
  slid = lines.map(other => slide_to_wall(other, inward, wall))
  proof basis.halving_keeps_basis(
    wall.size,
    walls,
    rows_of(old lines),
    at,
    row_of(inward),
    row_of(wall),
    rows_of(slid),
  )
  slid
}
