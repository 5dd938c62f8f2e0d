// Two rays can only share an edge if they lie in enough of the same walls.

import ./basis
import ./frame { Frame, is_on_shared_face }
import ./row { Row, is_along, mix }
import ./spans

pub spec fn has_all_rays(wall: Row, cone: Frame) -> Bool {
  every ray in cone.rays { wall.dot(ray) == 0 }
}

pub spec fn level_walls(cone: Frame) -> List<Row> {
  cone.walls.filter(wall => has_all_rays(wall, cone))
}

pub spec fn shared_walls(cone: Frame, i: Int, j: Int) -> List<Row> {
  require 0 <= i < cone.rays.size, 0 <= j < cone.rays.size

  cone.walls.filter(wall => wall.dot(cone.rays[i]) == 0 and wall.dot(cone.rays[j]) == 0)
}

// Whether every edge lies in at least this many walls.
pub spec fn edges_have_walls(cone: Frame, count: Int) -> Bool {
  opaque
  every i in 0..cone.rays.size {
    every j in 0..cone.rays.size {
      not cone.are_adjacent(i, j) or shared_walls(cone, i, j).size >= count
    }
  }
}

pub proof fn edges_have_enough_walls(cone: Frame, span: [Row]) {
  require cone.is_right(), basis.is_basis(cone.size, level_walls(cone), span)
  claim edges_have_walls(cone, level_walls(cone).size + span.size - cone.lines.size - 2)

  prove every i in 0..cone.rays.size {
    every j in 0..cone.rays.size {
      if cone.are_adjacent(i, j) {
        shared_walls(cone, i, j).size >= level_walls(cone).size + span.size - cone.lines.size - 2
      }
    }
  } by {
    edge_has_enough_walls(cone, span, i, j)
  }
}

pub proof fn edges_have_a_wall_per_dimension(cone: Frame) {
  require cone.is_right(), cone.size >= 0
  claim edges_have_walls(cone, cone.size - cone.lines.size - 2)

  edges_have_enough_walls(cone, basis.basis_of(cone.size, level_walls(cone)))
}

// Each further wall takes away at most one line.
proof fn lines_are_left(size: Int, walls: [Row], more: [Row]) {
  require size >= 0, every wall in walls + more { wall.entries.size <= size }
  claim basis.basis_of(size, walls + more).size >= basis.basis_of(size, walls).size - more.size

  if more.size > 0 { lines_are_left(size, walls, more[..more.size - 1]) }
}

// With fewer walls, there would be a way off the edge that stays in all of them.
proof fn edge_has_enough_walls(cone: Frame, span: [Row], i: Int, j: Int) {
  require cone.is_right(),
    cone.are_adjacent(i, j),
    basis.is_basis(cone.size, level_walls(cone), span)
  claim shared_walls(cone, i, j).size >= level_walls(cone).size + span.size - cone.lines.size - 2

  level = level_walls(cone)
  others = cone.walls.filter(
    wall => wall.dot(cone.rays[i]) == 0
      and wall.dot(cone.rays[j]) == 0
      and not has_all_rays(wall, cone)
  )
  prove shared_walls(cone, i, j).size == level.size + others.size

  leads = cone.lines.map(line => row.unit(cone.size, line.lead(cone.size)))
  ends: List<Row> = [cone.wall_between(i, j), cone.wall_between(j, i)]
  more = others + leads + ends
  solutions = basis.basis_of(cone.size, level + more)
  lines_are_left(cone.size, level, more)
  spans.more_walls_fewer_lines(cone.size, level, basis.basis_of(cone.size, level), level, span)
  if solutions.size > 0 {
    way = solutions[0]
    prove every k, line in cone.lines { way.at(line.lead(cone.size)) == 0 } by {
      row.unit_picks_entry(cone.size, line.lead(cone.size), way)
    }

    prove not is_along(way, cone.walls)

    no_way_off_edge(cone, i, j, way)
    no_way_off_edge(cone, i, j, mix(-1, way, 0, way))
  }
}

proof fn no_way_off_edge(cone: Frame, i: Int, j: Int, way: Row) {
  require cone.is_right(), cone.are_adjacent(i, j)
  require is_on_shared_face(way, cone.rays[i], cone.rays[j], cone.walls)
  require cone.wall_between(i, j).dot(way) == 0, cone.wall_between(j, i).dot(way) == 0
  claim every wall in cone.walls { wall.dot(way) <= 0 }

  if any wall in cone.walls { wall.dot(way) > 0 } {
    middle = mix(1, cone.rays[i], 1, cone.rays[j])
    found = frame.retreat(cone.walls, middle, way)
    prove cone.ray_beside(found.end, cone.wall_between(i, j)) == j
    prove cone.ray_beside(found.end, cone.wall_between(j, i)) == i
  }
}
