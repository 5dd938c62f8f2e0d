// The lines of a cone are a basis for the rows that lie in all of its walls.

import ./row { Row, is_along, is_slid }

// Whether the lines are in reduced row echelon form, and so are independent.
pub spec fn is_echelon(size: Int, lines: [Row]) -> Bool {
  (every line in lines { 0 <= line.lead(size) < size and line.at(line.lead(size)) > 0 })
    and every j in 0..lines.size {
      every i in 0..j {
        lines[i].lead(size) < lines[j].lead(size) and lines[i].at(lines[j].lead(size)) == 0
      }
    }
}

// Whether a row is 0 wherever a line has its leading entry.
pub spec fn is_reduced(size: Int, x: Row, lines: [Row]) -> Bool {
  every line in lines { x.at(line.lead(size)) == 0 }
}

// Whether no line is missing. Any row that lies in all the walls leads where some line does.
pub spec fn has_every_lead(size: Int, walls: [Row], lines: [Row]) -> Bool {
  opaque
  every x: Row {
    if is_along(x, walls) and x.lead(size) < size {
      any line in lines { line.lead(size) == x.lead(size) }
    }
  }
}

pub spec fn is_basis(size: Int, walls: [Row], lines: [Row]) -> Bool {
  size >= 0
    and (every line in lines { is_along(line, walls) })
    and is_echelon(size, lines)
    and has_every_lead(size, walls, lines)
}

// A row that lies in all the walls is made of the lines at whose leading entries it isn't 0. So it
// lies in any other wall that those do.
pub proof fn made_of_lines(size: Int, walls: [Row], lines: [Row], wall: Row, x: Row) {
  require is_basis(size, walls, lines), wall.entries.size <= size, is_along(x, walls)
  require every line in lines { wall.dot(line) == 0 or x.at(line.lead(size)) == 0 }
  decreases size - x.lead(size)
  claim wall.dot(x) == 0

  lead = x.lead(size)
  if lead == size { return }

  line = lines[lines.find_where(each => each.lead(size) == lead) else never]
  rest = row.mix(line.at(lead), x, -x.at(lead), line)
  made_of_lines(size, walls, lines, wall, rest)
}

// A wall that every line lies in leaves the lines as they are.
pub proof fn keeps_basis(size: Int, walls: [Row], lines: [Row], wall: Row) {
  require is_basis(size, walls, lines), every line in lines { wall.dot(line) == 0 }
  claim is_basis(size, walls + [wall], lines)
}

// Whether `inward` goes along the line at `at`, which is the last that crosses the wall, and `slid`
// is the other lines after a slide along it.
pub spec fn is_halving(lines: [Row], at: Int, inward: Row, wall: Row, slid: [Row]) -> Bool {
  0 <= at < lines.size
    and wall.dot(lines[at]) != 0
    and (every later in at + 1..lines.size { wall.dot(lines[later]) == 0 })
    and (every other: Row { (other.dot(inward) == 0) == (other.dot(lines[at]) == 0) })
    and slid.size == lines.size - 1
    and (every i in 0..at { is_slid(slid[i], lines[i], inward, wall) })
    and (every i in at..slid.size { is_slid(slid[i], lines[i + 1], inward, wall) })
}

// The same, in terms of entries.
proof fn halving_keeps_leads(
  size: Int,
  lines: [Row],
  at: Int,
  inward: Row,
  wall: Row,
  slid: [Row],
  i: Int,
) {
  require is_echelon(size, lines), is_halving(lines, at, inward, wall, slid), 0 <= i < slid.size

  spec before = lines[if i < at { i } else { i + 1 }]
  claim slid[i].lead(size) == before.lead(size)
  claim every k, line in lines {
    k == at or slid[i].at(line.lead(size)).sign() == before.at(line.lead(size)).sign()
  }

  prove every axis in 0..size {
    if lines[at].at(axis) == 0 or i >= at { slid[i].at(axis).sign() == before.at(axis).sign() }
  } by {
    row.unit_picks_entry(size, axis, inward)
  }
}

// Halving a line leaves a basis for the rows that lie in the new wall too.
pub proof fn halving_keeps_basis(
  size: Int,
  walls: [Row],
  lines: [Row],
  at: Int,
  inward: Row,
  wall: Row,
  slid: [Row],
) {
  require is_basis(size, walls, lines), wall.entries.size <= size
  require is_halving(lines, at, inward, wall, slid)
  claim is_basis(size, walls + [wall], slid)
  claim every i in 0..slid.size {
    slid[i].lead(size) == lines[if i < at { i } else { i + 1 }].lead(size)
  } by {
    halving_keeps_leads(size, lines, at, inward, wall, slid, i)
  }

  prove every i in 0..slid.size {
    slid[i].lead(size) == lines[if i < at { i } else { i + 1 }].lead(size)
      and slid[i].at(slid[i].lead(size)) > 0
  } by {
    halving_keeps_leads(size, lines, at, inward, wall, slid, i)
  }

  prove every j in 0..slid.size {
    every i in 0..j { slid[i].at(slid[j].lead(size)) == 0 }
  } by {
    halving_keeps_leads(size, lines, at, inward, wall, slid, i)
  }

  prove is_echelon(size, slid)
  prove every line in slid { is_along(line, walls + [wall]) }
  prove every x: Row {
    if is_along(x, walls + [wall]) and x.lead(size) < size {
      any line in slid { line.lead(size) == x.lead(size) }
    }
  } by {
    unfold has_every_lead(size, walls, lines)
    prove is_along(x, walls)
    k = lines.find_where(line => line.lead(size) == x.lead(size)) else never
    if k == at { crosses_like_its_lead(size, walls, lines, at, wall, x) }
    prove slid[if k < at { k } else { k - 1 }].lead(size) == x.lead(size)
  }

  unfold has_every_lead(size, walls + [wall], slid)
}

// A row that leads where the last line to cross a wall does, crosses that wall too.
proof fn crosses_like_its_lead(size: Int, walls: [Row], lines: [Row], at: Int, wall: Row, x: Row) {
  require is_basis(size, walls, lines), wall.entries.size <= size, is_along(x, walls)
  require 0 <= at < lines.size, x.lead(size) == lines[at].lead(size), wall.dot(lines[at]) != 0
  require every later in at + 1..lines.size { wall.dot(lines[later]) == 0 }
  claim wall.dot(x) != 0

  lead = x.lead(size)
  rest = row.mix(lines[at].at(lead), x, -x.at(lead), lines[at])
  made_of_lines(size, walls, lines, wall, rest)
}

// Gaussian elimination. Each wall takes away at most one line.
pub spec fn basis_of(size: Int, walls: [Row]) -> List<Row> {
  opaque

  require size >= 0, every wall in walls { wall.entries.size <= size }
  claim is_basis(size, walls, result), result.size >= size - walls.size

  if walls.is_empty() {
    proof units_are_basis(size, size, walls)
    return range_list(0, size).map(axis => row.unit(size, axis))
  }

  (earlier, wall) = (walls[..walls.size - 1], walls[walls.size - 1])
  lines = basis_of(size, earlier)
  prove walls == earlier + [wall]
  at = lines.find_last_where(line => wall.dot(line) != 0) else {
    proof keeps_basis(size, earlier, lines, wall)
    return lines
  }

  slid = lines.without(at).map(line => row.slide(line, lines[at], wall))
  proof halving_keeps_basis(size, earlier, lines, at, lines[at], wall, slid)
  slid
}

// The first `count` axes are a basis if the walls just keep the later entries at 0.
pub proof fn units_are_basis(size: Int, count: Int, walls: [Row]) {
  require 0 <= count <= size, walls == range_list(count, size).map(axis => row.unit(size, axis))

  spec lines = range_list(0, count).map(axis => row.unit(size, axis))
  claim is_basis(size, walls, lines)

  prove every x: Row {
    if is_along(x, walls) and x.lead(size) < size {
      any line in lines { line.lead(size) == x.lead(size) }
    }
  } by {
    if x.lead(size) >= count { prove walls[x.lead(size) - count].dot(x) != 0 }
    prove lines[x.lead(size)].lead(size) == x.lead(size)
  }
}
