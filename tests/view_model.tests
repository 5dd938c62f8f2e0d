// A slow model of a view. Unlike the package, it cuts the region to the window before it casts the
// shadow, tries every choice of points for a side or a face, and walks from corner to corner.

import big { Integer }
import halfspaces { Boundary, Interval, Limit, Point, View, ViewError, ViewFace, at_least, at_most }
import ./model { Row, rank, total }

pub data Request { space: Size, limits: List<Limit>, axes: List<Int>, window: List<Interval>? }

fn Request.cast(self, row: Row) -> Row { @axes.map(axis => row[axis]) + [row[@space]] }

// The window's ends as limits on the region, each with the name that it would have in a view.
fn Request.window_ends(self) -> List<(Limit, Boundary)> {
  var ends = List<(Limit, Boundary)>()
  for at, interval in @window else [] {
    axis = @axes[at]
    along = List.filled_by(@space, other => Int(other == axis))
    ends.push((at_least("", along, interval.low), :window(axis, :low)))
    ends.push((at_most("", along, interval.high), :window(axis, :high)))
  }

  ends
}

// Returns true if these limits keep the shadow behind a plane.
fn Request.is_behind(self, limits: [Limit], plane: Row) -> Bool {
  region = model.solve(@space, limits)
  (region.points + region.rays).all(row => total(plane, @cast(row)).sign() >= 0)
    and region.lines.all(line => is_on(plane, @cast(line)))
}

fn is_on(plane: Row, point: Row) -> Bool { total(plane, point).is_zero() }

// `kept` is the limits that aren't redundant, in order of their labels. `on` is the region's points
// whose shadows are on the plane.
fn Request.boundary(self, kept: [Limit], plane: Row, on: [Row]) -> Boundary {
  if not @is_behind(kept, plane) {
    end = @window_ends().first_where(end => on.all(point => model.slack_sign(end.0, point) == 0))
    return end?.1 else panic("the shadow goes beyond a side that isn't the window's")
  }

  var left = copy kept
  for at in reverse 0..kept.size {
    if @is_behind(left[..at] + left[at + 1..], plane) { _ = left.remove(at) }
  }

  :limits(left.map(limit => limit.label))
}

// A view's corners, and a plane for each of its largest parts, such as the sides of a polygon.
data Hull { dimension: Int, corners: List<Row>, planes: List<Row> }

fn hull_of(axes: Size, points: [Row]) -> Hull {
  // A flat view's planes are made to stand across it.
  var across = List<Row>()
  for axis in 0..axes {
    more = across + [model.pin(axes, axis)]
    if rank(points + more) > rank(points + across) { across = more }
  }

  dimension = rank(points) - 1
  planes = model.solutions(axes, points, across, plane => {
    points.all(point => total(plane, point).sign() >= 0)
  })

  corners = points.filter(point => rank(planes.filter(plane => is_on(plane, point))) == dimension)
  Hull { dimension, corners: model.in_order(axes, corners), planes }
}

fn Hull.planes_through(self, a: Size, b: Size) -> List<Row> {
  @planes.filter(plane => is_on(plane, @corners[a]) and is_on(plane, @corners[b]))
}

// Walks along the edges between some corners, always to the earliest one that's left.
fn Hull.walk(self, is_wanted: fn(Row) -> Bool) -> List<Size> {
  var left = List.filled_by(@corners.size, at => Size(at)).filter(at => is_wanted(@corners[at]))
  var path: List<Size> = [left.remove(0)]
  while left.find_where(next => {
    @planes_through(path[path.size - 1], next).size == @dimension - 1
  }) is some(at) {
    path.push(left.remove(at))
  }

  path
}

// Returns the path or its reverse, so that its first steps, and then one to `above` if that's
// given, are right-handed.
fn Hull.turned(self, path: [Size], above: [Row]) -> List<Size> {
  start = @corners[path[0]]
  steps = ([@corners[path[1]], @corners[path[2]]] + above).map(end => {
    List.filled_by(@dimension, axis => {
      end[axis].mul(start[@dimension]).sub(start[axis].mul(end[@dimension]))
    })
  })

  if determinant(steps).sign() > 0 { copy path } else { path[..1] + path[1..].reversed() }
}

fn determinant(rows: [Row]) -> Integer {
  if rows.is_empty() { return Integer.from_int(1) }
  var sum = Integer.from_int(0)
  for at, row in reverse rows {
    sum = row[0].mul(determinant((rows[..at] + rows[at + 1..]).map(rest => copy rest[1..])))
      .sub(sum)
  }

  sum
}

fn Hull.outline_of(self, plane: Row) -> List<Size> {
  // From a corner behind the face, it's seen from the inside.
  behind = @corners.filter(corner => not is_on(plane, corner))
  path = @turned(@walk(corner => is_on(plane, corner)), behind[..1])
  path[..1] + path[1..].reversed()
}

fn point_of(row: Row) -> Point {
  numbers = row.filter_map(entry => entry.to_int())
  Point { numerators: numbers[..row.size - 1], denominator: numbers[row.size - 1] }
}

// The request mustn't be one that's refused.
pub fn Request.expected(self) -> View fails ViewError {
  if model.solve(@space, @limits).points.is_empty() { fail :empty }
  visible = model.solve(@space, @limits + @window_ends().map(end => end.0))
  if visible.points.is_empty() { fail :out_of_sight }
  if (visible.rays + visible.lines).any(way => @cast(way).any(step => not step.is_zero())) {
    fail :endless
  }

  var points = List<Row>()
  for point in visible.points { points.push_unique(model.reduced(@cast(point))) }
  hull = hull_of(@axes.size, points)
  if not hull.corners.all(corner => model.fits(corner)) { fail :overflow }

  var view = View {
    dimension: Size(hull.dimension),
    corners: hull.corners.map(corner => point_of(corner)),
  }

  if hull.dimension == 2 { view.outline = hull.walk(_ => true) }
  if hull.dimension < @axes.size { return view }

  labels = model.earliest_set(@space, @limits)
  kept = @limits.filter(limit => labels.has(limit.label)).sorted_by(limit => limit.label)
  boundaries = hull.planes.map(plane => {
    @boundary(kept, plane, visible.points.filter(point => is_on(plane, @cast(point))))
  })

  if hull.dimension == 2 {
    view.outline = hull.turned(view.outline, [])
    for at, from in view.outline {
      plane = hull.planes_through(from, view.outline[(at + 1) % view.outline.size])[0]
      view.sides.push(boundaries[hull.planes.find(plane) else never])
    }
  } else {
    for at, plane in hull.planes {
      view.faces.push(ViewFace { outline: hull.outline_of(plane), formed_by: boundaries[at] })
    }

    view.faces.sort_with((a, b) => a.outline < b.outline)
  }

  view
}
