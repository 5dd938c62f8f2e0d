// Two rays can only share an edge if they lie in enough of the same walls.

import ./basis
import ./frame { Frame, is_on_shared_face }
import ./row { Row, is_along, mix }

// With fewer walls, there would be a way off the edge that stays in all of them.
pub proof fn edge_has_enough_walls(cone: Frame, i: Int, j: Int) {
  require cone.is_right(), cone.are_adjacent(i, j)

  spec shared =
    cone.walls.filter(wall => wall.dot(cone.rays[i]) == 0 and wall.dot(cone.rays[j]) == 0)
  claim shared.size >= cone.size - 2 - cone.lines.size

  leads = cone.lines.map(line => row.unit(cone.size, line.lead(cone.size)))
  ends: List<Row> = [cone.wall_between(i, j), cone.wall_between(j, i)]
  equations = shared + leads + ends
  solutions = basis.basis_of(cone.size, equations)
  if solutions.size > 0 {
    way = solutions[0]
    prove every k, line in cone.lines { way.at(line.lead(cone.size)) == 0 } by {
      row.unit_picks_entry(cone.size, line.lead(cone.size), way)
    }

    prove not is_along(way, cone.walls)

    no_way_off_edge(cone, i, j, way)
    no_way_off_edge(cone, i, j, mix(-1, way, 0, way))
  }
}

proof fn no_way_off_edge(cone: Frame, i: Int, j: Int, way: Row) {
  require cone.is_right(), cone.are_adjacent(i, j)
  require is_on_shared_face(way, cone.rays[i], cone.rays[j], cone.walls)
  require cone.wall_between(i, j).dot(way) == 0, cone.wall_between(j, i).dot(way) == 0
  claim every wall in cone.walls { wall.dot(way) <= 0 }

  if any wall in cone.walls { wall.dot(way) > 0 } {
    middle = mix(1, cone.rays[i], 1, cone.rays[j])
    found = frame.retreat(cone.walls, middle, way)
    prove cone.ray_beside(found.end, cone.wall_between(i, j)) == j
    prove cone.ray_beside(found.end, cone.wall_between(j, i)) == i
  }
}
