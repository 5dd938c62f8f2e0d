// The walls that a whole region lies in, and the dimension that they leave it.

import ./basis { basis_of, has_every_lead, is_basis }
import ./frame { Frame }
import ./row { Row, is_along, is_inside, mix }
import ./unique { leads_of }

// More walls leave fewer lines. If they leave as many, they took nothing away.
pub proof fn more_walls_fewer_lines(
  size: Int,
  few: [Row],
  of_few: [Row],
  many: [Row],
  of_many: [Row],
) {
  require is_basis(size, few, of_few), is_basis(size, many, of_many)
  require every wall in many { wall.entries.size <= size },
    every line in of_many { is_along(line, few) }
  claim of_many.size <= of_few.size
  claim if of_many.size == of_few.size {
    every line in of_few { is_along(line, many) }
  }

  pigeonhole(leads_of(size, of_many), lead => lead, leads_of(size, of_few))
  if of_many.size == of_few.size {
    prove every line in of_few {
      any other in of_many { other.lead(size) == line.lead(size) }
    }

    prove every line in of_few {
      every wall in many { wall.dot(line) == 0 }
    } by {
      basis.made_of_lines(size, few, of_many, wall, line)
    }
  }
}

// Given rows that are all inside a wall, their sum lies in it only if they all do.
pub spec fn sum_of(rows: [Row]) -> Row {
  opaque

  claim every wall: Row {
    if every x in rows { wall.dot(x) >= 0 } {
      wall.dot(result) >= 0 and (wall.dot(result) == 0) == every x in rows { wall.dot(x) == 0 }
    }
  }

  if rows.is_empty() { return mix(0, row.unit(0, 0), 0, row.unit(0, 0)) }
  mix(1, sum_of(rows[..rows.size - 1]), 1, rows[rows.size - 1])
}

// A point that's on no face of the region.
pub spec fn center(cone: Frame) -> Row {
  opaque

  require cone.is_right(), cone.is_weighted(), cone.has_point()
  claim cone.slack(0, result) > 0, is_inside(result, cone.walls)
  claim every wall in 0..cone.walls.size { (cone.slack(wall, result) == 0) == cone.is_level(wall) }

  prove every ray in cone.rays {
    is_inside(ray, cone.walls) and cone.slack(0, ray) == ray.at(cone.size - 1)
  }

  sum_of(cone.rays)
}

// A wall that all the rays lie in has the whole cone in it.
pub proof fn lies_in_level_wall(cone: Frame, wall: Int, x: Row) {
  require cone.is_right(),
    0 <= wall < cone.walls.size,
    cone.is_level(wall),
    is_inside(x, cone.walls)
  claim cone.slack(wall, x) == 0

  if cone.slack(wall, x) != 0 {
    prove cone.slack(wall, cone.rays[cone.ray_beside(x, cone.walls[wall])]) != 0
  }
}

// Whether these are the positions of just the level walls, but for the first, in ascending order.
pub spec fn are_level_walls(cone: Frame, level: [Size]) -> Bool {
  cone.are_limits(level)
    and (every wall in level { cone.is_level(wall) })
    and every wall in 1..cone.walls.size {
      not cone.is_level(wall) or any each in level { each == wall }
    }
}

// Whether this many independent directions lie in all of the walls, and no more do.
pub spec fn have_dimension(size: Int, walls: [Row], dimension: Int) -> Bool {
  opaque
  any span: Frame {
    is_basis(size, walls, span.lines) and span.lines.size == dimension
  }
}

// The lines that `have_dimension` says there are.
pub spec fn lines_along(size: Int, walls: [Row], dimension: Int) -> List<Row> {
  opaque

  require size >= 0,
    have_dimension(size, walls, dimension),
    every wall in walls { wall.entries.size <= size }
  claim is_basis(size, walls, result), result.size == dimension

  lines = basis_of(size, walls)
  prove every span: Frame {
    if is_basis(size, walls, span.lines) { span.lines.size == lines.size }
  } by {
    more_walls_fewer_lines(size, walls, lines, walls, span.lines)
    more_walls_fewer_lines(size, walls, span.lines, walls, lines)
  }

  proof unfold have_dimension(size, walls, dimension)
  lines
}

pub proof fn basis_gives_dimension(size: Int, walls: [Row], lines: [Row], same: [Row]) {
  require is_basis(size, walls, lines), every x: Row { is_along(x, walls) == is_along(x, same) }
  claim have_dimension(size, same, lines.size)

  span = Frame { size, walls: same, rays: [], lines }
  prove has_every_lead(size, same, span.lines) by { unfold has_every_lead(size, walls, lines) }
  prove is_basis(size, same, span.lines)
  unfold have_dimension(size, same, lines.size)
}

// The dimension is less than the space's just if some wall isn't 0 along every axis.
pub proof fn is_flat_if_pressed(space: Int, walls: [Row], dimension: Int) {
  require space >= 0,
    have_dimension(space + 1, walls, dimension),
    walls.has(row.unit(space + 1, space))
  require every wall in walls { wall.entries.size == space + 1 }
  claim dimension <= space
  claim (dimension < space) == any wall in walls {
    any axis in 0..space { wall.at(axis) != 0 }
  }

  size = space + 1
  weight = range_list(space, size).map(axis => row.unit(size, axis))
  axes = range_list(0, space).map(axis => row.unit(size, axis))
  lines = lines_along(size, walls, dimension)
  basis.units_are_basis(size, space, weight)
  more_walls_fewer_lines(size, weight, axes, walls, lines)
  prove every wall in walls {
    every axis in 0..space { wall.dot(axes[axis]) == wall.at(axis) }
  } by {
    row.picks_entry_of_wall(wall, size, axis)
  }

  if every wall in walls {
    every axis in 0..space { wall.at(axis) == 0 }
  } {
    more_walls_fewer_lines(size, walls, lines, weight, axes)
  }
}
