// Works out how many walls two rays have to share before they can share an edge.

part of cone

// Every edge lies in all of the level walls, which are those that the whole cone lies in. They
// leave some dimensions, and it takes another wall to lose each of them but the lines' and the
// edge's two.
pub fn Cone.walls_per_edge(self) -> Int {
  claim edges_have_walls(@frame(), result)

  // Each level wall takes away at most one dimension, but an equation's two take only one between
  // them. The exact count is worth finding only if that costs no more than a look at every ray.
  positions = @level_positions()
  if positions.count() > @rays.size / (@space + 1) {
    proof adjacent.edges_have_a_wall_per_dimension(@frame())
    return @space - @lines.size - 1
  }

  level = @level_walls(positions)
  span = lines_along(@space + 1, level)
  proof adjacent.edges_have_enough_walls(@frame(), rows_of(span))
  level.size + span.size - @lines.size - 2
}

spec fn Cone.are_level(self, positions: BitSet) -> Bool {
  every at, wall in @frame().walls { positions.has(at) == adjacent.has_all_rays(wall, @frame()) }
}

fn Cone.level_positions(self) -> BitSet {
  claim @are_level(result)

  var positions = wall_set.all_before(@walls.size)
  for done, ray in @rays {
    invariant every at in 0..@walls.size {
      positions.has(at) == every k in 0..done { @rays[k].touches.has(at) }
    }

    positions.retain_all(ray.touches)
  }

  positions
}

fn Cone.level_walls(self, positions: BitSet) -> List<Vector> {
  proved require @are_level(positions)
  claim rows_of(result) == adjacent.level_walls(@frame())
  claim every wall in result { wall.size == @space + 1 }

  var level = List<Vector>()
  for at, wall in @walls {
    invariant rows_of(level)
      == @frame().walls[..at].filter(each => adjacent.has_all_rays(each, @frame()))

    if positions.has(at) { level.push(wall) }
  }

  level
}

// Returns a basis for the vectors that lie in all of these walls, by Gaussian elimination.
pub fn lines_along(size: Size, walls: [Vector]) -> List<Vector> {
  proved require every wall in walls { wall.size == size }
  claim is_basis(size, rows_of(walls), rows_of(result))

  var lines = List.filled_by(size, axis => vector.unit(size, axis))
  proof basis.units_are_basis(size, size, rows_of(walls)[..0])
  for done, wall in walls {
    invariant is_basis(size, rows_of(walls)[..done], rows_of(lines))

    lines = lines_in(lines, wall, proof_only(rows_of(walls)[..done]))
  }

  lines
}

// Turns a basis for some walls into one for those and another.
fn lines_in(take lines: List<Vector>, wall: Vector, walls: ProofOnly<List<Row>>) -> List<Vector> {
  proved require every line in lines { line.size == wall.size }
  proved require is_basis(wall.size, walls, rows_of(lines))
  claim every line in result { line.size == wall.size }
  claim is_basis(wall.size, walls + [row_of(wall)], rows_of(result))

  at = lines.find_last_where(line => not vector.dot(wall, line).is_zero()) else return lines

  inward = turned_inward(lines.remove(at), wall)
  slid = lines.map(other => slide_to_wall(other, inward, wall))
  proof basis.halving_keeps_basis(
    wall.size,
    walls,
    rows_of(old lines),
    at,
    row_of(inward),
    row_of(wall),
    rows_of(slid),
  )
  slid
}
