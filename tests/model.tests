// A slow model of a region, for small numbers. It shares no code or method with the package: it
// solves every choice of limits as equations, and keeps the solutions that satisfy the rest.

import halfspaces { Limit, Point }

pub type Row = List<Int>

pub data Model {
  // One axis for each independent line in the region. Points and rays are 0 along these.
  free_axes: List<Int>,
  points: List<Point>,
  rays: List<Row>,
}

pub fn total(a: [Int], b: [Int]) -> Int { List.filled_by(a.size, at => a[at] * b[at]).sum() }

// Returns how far inside a limit a point is, times its denominator. A direction's is 0.
pub fn room(limit: Limit, numerators: [Int], denominator: Int) -> Int {
  excess = total(limit.coefficients, numerators) - limit.bound * denominator
  if limit.relation == :at_most { -excess } else { excess }
}

fn reduced(row: [Int]) -> Row {
  var common = 0
  for entry in row { common = common.gcd(entry) }
  if common == 0 { row } else { row.map(entry => entry / common) }
}

pub fn rank(rows: [Row]) -> Int {
  var left = copy rows, found = 0
  while left.pop() is some(row) {
    pivot = row.find_where(entry => entry != 0) else continue
    found += 1
    left = left.map(other => {
      reduced(List.filled_by(row.size, at => other[at] * row[pivot] - row[at] * other[pivot]))
    })
  }

  found
}

// Given n - 1 rows of n numbers, returns a row at right angles to them all, or zeros if they aren't
// independent. This is Cramer's rule.
fn cofactors(rows: [Row]) -> Row {
  List.filled_by(rows.size + 1, column => {
    minor = rows.map(row => row[..column] + row[column + 1..])
    determinant = if minor.is_empty() { 1 } else { total(minor[0], cofactors(minor[1..])) }
    if column % 2 == 0 { determinant } else { -determinant }
  })
}

fn choices(rows: [Row], count: Int) -> List<List<Row>> {
  if count == 0 { return [[]] }
  if count < 0 or rows.size < count { return [] }
  first: List<Row> = [rows[0]]
  choices(rows[1..], count - 1).map(rest => first + rest) + choices(rows[1..], count)
}

// Returns the solutions, of both signs, for each choice of `count` rows beside the fixed ones.
fn solutions(rows: [Row], count: Int, fixed: [Row]) -> List<Row> {
  var found = List<Row>()
  for chosen in choices(rows, count) {
    solution = reduced(cofactors(chosen + fixed))
    if solution.all(entry => entry == 0) { continue }
    found.push_unique(solution)
    found.push_unique(solution.map(entry => -entry))
  }

  found
}

pub fn solve(axes: Size, limits: [Limit]) -> Model {
  normals = limits.map(limit => limit.coefficients)
  var free_axes = List<Int>(), pins = List<Row>()
  for axis in 0..axes {
    pin: List<Row> = [List.filled_by(axes, at => Int(at == axis))]
    if rank(normals + pins + pin) > rank(normals + pins) {
      free_axes.push(axis)
      pins.append(pin)
    }
  }

  equations = limits.map(limit => limit.coefficients + [-limit.bound])
  points = solutions(equations, axes - pins.size, pins.map(pin => pin + [0]))
    .filter(row => row[axes] > 0 and limits.all(limit => room(limit, row[..axes], row[axes]) >= 0))
    .map(row => Point { numerators: row[..axes], denominator: row[axes] })

  if points.is_empty() { return Model { free_axes: [], points: [], rays: [] } }
  rays = solutions(normals, axes - pins.size - 1, pins)
    .filter(ray => limits.all(limit => room(limit, ray, 0) >= 0))

  Model { free_axes, points, rays }
}

// Returns the dimension of the part of the region that's spanned by these points and rays, and all
// of its lines, or none if there are no points.
pub fn Model.dimension_of(self, points: [Point], rays: [Row]) -> Int? {
  if points.is_empty() { return none }
  rows = points.map(point => point.numerators + [point.denominator]) + rays.map(ray => ray + [0])
  rank(rows) - 1 + @free_axes.size
}

// Returns true if every point that satisfies the `kept` limits also satisfies the `others`.
pub fn implies(axes: Size, kept: [Limit], others: [Limit]) -> Bool {
  region = solve(axes, kept)
  if region.points.is_empty() { return true }
  keeps_lines =
    rank((kept + others).map(limit => limit.coefficients)) == axes - region.free_axes.size
  keeps_lines and others.all(limit => {
    region.points.all(point => room(limit, point.numerators, point.denominator) >= 0)
      and region.rays.all(ray => room(limit, ray, 0) >= 0)
  })
}
