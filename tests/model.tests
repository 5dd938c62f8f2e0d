// A slow model of a region, for numbers of any size. It shares no code or method with the package:
// it solves every choice of limits as equations, and keeps the solutions that satisfy the rest.

import big { Integer, Nat }
import halfspaces { Limit }

// A point's numerators and then its denominator, or a direction's steps and then 0.
pub type Row = List<Integer>

pub data Model {
  // One axis for each independent line in the region. Points and rays are 0 along these.
  free_axes: List<Int>,
  // In order of their coordinates.
  points: List<Row>,
  rays: List<Row>,
  // Each goes forward along its own free axis, and is 0 along the others.
  lines: List<Row>,
}

pub fn row_of(numbers: [Int], last: Int) -> Row {
  (numbers + [last]).map(number => Integer.from_int(number))
}

pub fn fits(row: [Integer]) -> Bool { row.all(entry => entry.to_int() is not none) }

pub fn total(a: [Integer], b: [Integer]) -> Integer {
  var sum = Integer.from_int(0)
  for at, entry in a { sum = sum.add(entry.mul(b[at])) }
  sum
}

fn opposite(row: [Integer]) -> Row { row.map(entry => entry.neg()) }

fn equation(limit: Limit) -> Row {
  limit.coefficients.map(number => Integer.from_int(number)) + [Integer.from_int(limit.bound).neg()]
}

// Returns 1 if a point or a direction is inside a limit, 0 if it's on it, and -1 if it's outside.
// For an equation, anything but 0 is outside.
pub fn slack_sign(limit: Limit, row: [Integer]) -> Int {
  excess = total(equation(limit), row).sign()
  if limit.relation == :at_most { -excess } else { excess }
}

pub fn allows(limit: Limit, row: [Integer]) -> Bool {
  if limit.relation == :exactly { slack_sign(limit, row) == 0 } else { slack_sign(limit, row) >= 0 }
}

pub fn reduced(row: [Integer]) -> Row {
  var common = Nat.zero()
  for entry in row { common = common.gcd(entry.magnitude) }
  divisor = common.to_integer()
  row.map(entry => if entry.div_rem_floor(divisor) is some(part) { part.quotient } else { entry })
}

pub fn rank(rows: [Row]) -> Int {
  var left = copy rows, found = 0
  while left.pop() is some(row) {
    pivot = row.find_where(entry => not entry.is_zero()) else continue
    found += 1
    left = left.map(other => {
      List.filled_by(row.size, at => other[at].mul(row[pivot]).sub(row[at].mul(other[pivot])))
    })
  }

  found
}

fn normals(limits: [Limit]) -> List<Row> { limits.map(limit => row_of(limit.coefficients, 0)) }

// Returns how many independent directions go along all of these limits.
pub fn freedom(axes: Size, limits: [Limit]) -> Int { axes - rank(normals(limits)) }

// Given n - 1 rows of n numbers, returns a row at right angles to them all, or zeros if they aren't
// independent. This is Cramer's rule. Each minor is of the first rows, and is kept under the set of
// its columns.
fn cofactors(rows: [Row]) -> Row {
  width = rows.size + 1
  all_columns = (1 << width) - 1
  var minors: Row = [Integer.from_int(1)]
  for columns in 1..all_columns {
    var minor = Integer.from_int(0)
    for column in 0..width {
      if (columns >> column) & 1 == 0 { continue }
      entry = rows[columns.count_ones() - 1][column]
      minor = entry.mul(minors[columns - (1 << column)]).sub(minor)
    }

    minors.push(minor)
  }

  List.filled_by(width, column => {
    minor = minors[all_columns - (1 << column)]
    if column % 2 == 0 { minor } else { minor.neg() }
  })
}

fn choices(rows: [Row], count: Int) -> List<List<Row>> {
  if count == 0 { return [[]] }
  if count < 0 or rows.size < count { return [] }
  first: List<Row> = [rows[0]]
  choices(rows[1..], count - 1).map(rest => first + rest) + choices(rows[1..], count)
}

// Returns the wanted solutions, of either sign, for each choice of rows that completes the fixed
// ones.
pub fn solutions(axes: Size, rows: [Row], fixed: [Row], is_wanted: fn(Row) -> Bool) -> List<Row> {
  var found = List<Row>()
  for chosen in choices(rows, axes - fixed.size) {
    solution = cofactors(chosen + fixed)
    if solution.all(entry => entry.is_zero()) { continue }
    if is_wanted(solution) { found.push_unique(reduced(solution)) }
    if is_wanted(opposite(solution)) { found.push_unique(reduced(opposite(solution))) }
  }

  found
}

// Returns the equation that says a row is 0 at this axis.
pub fn pin(axes: Size, axis: Int) -> Row {
  List.filled_by(axes + 1, at => Integer.from_int(Int(at == axis)))
}

// Sorts rows by their coordinates, with all of the points brought to one denominator.
pub fn in_order(axes: Size, rows: [Row]) -> List<Row> {
  var common = Integer.from_int(1), sorted = copy rows
  for row in rows {
    if not row[axes].is_zero() { common = common.mul(row[axes]) }
  }

  for axis in reverse 0..axes {
    sorted.sort_with((a, b) => scaled(a, axis, common).compare(scaled(b, axis, common)) < 0)
  }

  sorted
}

fn scaled(row: Row, axis: Int, common: Integer) -> Integer {
  division = common.div_rem_floor(row[row.size - 1]) else return row[axis]
  row[axis].mul(division.quotient)
}

pub fn solve(axes: Size, limits: [Limit]) -> Model {
  var free_axes = List<Int>(), pins = List<Row>()
  for axis in 0..axes {
    more = pins + [pin(axes, axis)]
    if rank(normals(limits) + more) > rank(normals(limits) + pins) {
      free_axes.push(axis)
      pins = more
    }
  }

  equations = limits.map(limit => equation(limit))
  points = solutions(axes, equations, pins, row => {
    row[axes].sign() > 0 and limits.all(limit => allows(limit, row))
  })

  if points.is_empty() {
    return Model { free_axes: [], points: [], rays: [], lines: [] }
  }

  pins.push(pin(axes, axes))
  rays = solutions(axes, equations, pins, row => limits.all(limit => allows(limit, row)))
  lines = List.filled_by(free_axes.size, at => {
    solutions(axes, equations, pins[..at] + pins[at + 1..], row => {
      row[free_axes[at]].sign() > 0 and limits.all(limit => slack_sign(limit, row) == 0)
    })
  })

  Model {
    free_axes,
    points: in_order(axes, points),
    rays: in_order(axes, rays),
    lines: lines.flat_map(found => found),
  }
}

// Returns the dimension of the part of the region that's spanned by these points and rays, and all
// of its lines, or none if there are no points.
pub fn Model.dimension_of(self, points: [Row], rays: [Row]) -> Int? {
  if points.is_empty() { return none }
  rank(points + rays) - 1 + @lines.size
}

// Returns true if every point that satisfies the `kept` limits also satisfies the `others`.
pub fn implies(axes: Size, kept: [Limit], others: [Limit]) -> Bool {
  region = solve(axes, kept)
  others.all(limit => {
    (region.points + region.rays).all(row => allows(limit, row))
      and region.lines.all(line => slack_sign(limit, line) == 0)
  })
}

// Going from the latest label to the earliest, drops each limit that the ones still left imply.
pub fn earliest_set(axes: Size, limits: [Limit]) -> List<Text> {
  var kept = limits.sorted_by(limit => limit.label)
  for at in reverse 0..limits.size {
    if implies(axes, kept[..at] + kept[at + 1..], limits) { _ = kept.remove(at) }
  }

  kept.map(limit => limit.label)
}
