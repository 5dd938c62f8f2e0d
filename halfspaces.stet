// Turns linear inequalities into the exact shape of the region that they describe.
//
//     var region = Region.new(2)
//     region.add(at_least("left", [1, 0], 0))    // x >= 0
//     region.add(at_least("floor", [0, 1], 0))   // y >= 0
//     region.add(at_most("roof", [2, 3], 4))     // 2x + 3y <= 4
//     for vertex in region.shape().vertices { Console.print("{vertex}") }

pub module

must not panic

part meaning, proofs/any_order, proofs/dimension, proofs/edges, proofs/labels, proofs/points

import big { Integer }
import bitset { BitSet }
import ./cone { Cone, is_arrangement }
import ./roles { Facet }
import ./theory/basis
import ./theory/spans
import ./theory/facets
import ./theory/forcing
import ./theory/frame { Frame, is_on_face }
import ./theory/ray_order
import ./theory/row { is_along, is_inside }
import ./theory/unique
import ./vector { Vector, row_of, rows_of }

pub type Relation = at_most | at_least

// An inequality. A point satisfies it if the sum of each coordinate times its coefficient is at
// most, or at least, the bound.
pub data Limit { label: Text, coefficients: List<Int>, relation: Relation, bound: Int }

pub fn at_most(label: Str, coefficients: [Int], bound: Int) -> Limit {
  Limit { label, coefficients, relation: :at_most, bound }
}

pub fn at_least(label: Str, coefficients: [Int], bound: Int) -> Limit {
  Limit { label, coefficients, relation: :at_least, bound }
}

fn Limit.wall(self) -> Vector {
  claim row_of(result) == @row()

  var wall = vector.from_ints(@coefficients)
  wall.push(Integer.from_int(@bound).neg())
  match @relation {
    :at_least => wall
    :at_most => vector.negated(wall)
  }
}

// An exact point. Each coordinate is its numerator over the denominator, which is the least that
// serves for all of them.
pub data Point { numerators: List<Int>, denominator: Int } where denominator > 0

Point is Shown {
  // Gives each coordinate in its lowest terms, as in "(1/2, 3)".
  fn text(self) -> Text {
    "({@numerators.map(numerator => fraction_text(numerator, @denominator)).join(", ")})"
  }
}

fn fraction_text(numerator: Int, denominator: Int) -> Text {
  require denominator > 0

  common = denominator.gcd(numerator % denominator)
  if common == denominator { return "{numerator / common}" }
  "{numerator / common}/{denominator / common}"
}

// Returns rounded coordinates, for drawing. They may be just outside the region.
pub fn Point.to_floats(self) -> List<F64> {
  @numerators.map(numerator => F64(numerator) / F64(@denominator))
}

// A step along each axis. The steps have no common factor.
pub type Direction = List<Int>

pub type Extent = empty | bounded | unbounded

// An edge names its parts by their positions in the Shape's lists.
pub type Edge =
  // Joins two vertices, the earlier one first.
  | segment(from: Size, to: Size)
  // Leaves a vertex along a ray, and never ends.
  | half_line(vertex: Size, ray: Size)
  // Runs both ways through an anchor, in a region that has exactly one line.
  | whole_line(anchor: Size)

// A part of the region's boundary that has one dimension fewer than the region, such as a side of a
// polygon. It has the label of the limit that forms it, and the positions in the Shape's lists of
// what lies on it, in ascending order. It also contains all of the region's lines.
pub data Face { label: Text, vertices: List<Size>, anchors: List<Size>, rays: List<Size> }

// A region's points are those that can be reached by starting at a weighted average of its vertices
// (or its anchors), and going any distance forward along its rays and either way along its lines.
// An empty region has none of these.
pub data Shape {
  extent: Extent,
  // This is 0 for a point, 1 for a segment, 2 for a polygon and so on, or none if it's empty.
  dimension: Size?,
  // A flat region has some points, but fewer dimensions than its space. It may also be unbounded.
  is_flat: Bool,
  // The corners, in order of their coordinates.
  vertices: List<Point>,
  // A region that has lines has no corners, and has these instead. There's one on each of its
  // smallest faces, such as the two sides of a strip.
  anchors: List<Point>,
  // The directions in which the region is endless one way.
  rays: List<Direction>,
  // Independent directions in which it's endless both ways.
  lines: List<Direction>,
  edges: List<Edge>,
  // Every limit is in exactly one of the remaining lists, and each is in order of its labels.
  faces: List<Face>,
  // Limits that together keep a flat region flat.
  flattening: List<Text>,
  // Limits that together keep an empty region empty. Without any one, the others could be met.
  conflict: List<Text>,
  // Limits that can all be removed at once without changing the region. After that, no other can.
  redundant: List<Text>,
}

pub type LimitError = wrong_size(expected: Size, given: Size) | label_in_use(Text)

LimitError is Shown {
  fn text(self) -> Text {
    match self {
      :wrong_size(expected, given) =>
        "a limit needs {expected.with_noun("coefficient")}, not {given}"
      :label_in_use(label) => "there's already a limit labeled \"{label}\""
    }
  }
}

// A point or a direction of the shape has a number that doesn't fit in an Int.
pub data Overflow {}

Overflow is Shown {
  fn text(self) -> Text {
    "the region's shape has a number that doesn't fit in 64 bits"
  }
}

// The points that satisfy all of the limits that have been added.
pub type Region {
  // In the order that they were added.
  pub readonly limits: List<Limit>,
  cone: Cone,
}
  claim @cone.walls.size == @limits.size + 1
  claim every at, limit in @limits { row_of(@cone.walls[at + 1]) == limit.row() }
  claim @limits.all_distinct(limit => limit.label)

// Returns how many coordinates a point has.
pub fn Region.axes(self) -> Size { @cone.space }

// Returns a region with no limits yet, whose points have this many coordinates.
pub fn Region.new(axes: Size) -> Region {
  require axes < Size.max_items()  // A list has to hold one more number than that.
  claim result.axes() == axes and result.limits.is_empty()
  claim terminates

  Region { limits: [], cone: Cone.new(axes) }
}

// Cuts away the part of the region that breaks a limit. The limit needs a coefficient for each
// axis, and a label of its own. If it's refused, the region stays as it was.
pub fn Region.add(edit self, take limit: Limit) fails LimitError {
  spec is_new = not (old @limits).any(other => other.label == (old limit).label)
  claim succeeds == ((old limit).coefficients.size == (old self).axes() and is_new)
  claim if succeeds { @limits == old @limits + [old limit] } else { identical(self, old self) }
  claim @axes() == (old self).axes()
  claim terminates

  if limit.coefficients.size != @cone.space {
    fail :wrong_size(@cone.space, limit.coefficients.size)
  }

  if @limits.any(other => other.label == limit.label) { fail :label_in_use(limit.label) }
  @cone.cut(limit.wall())
  @limits.push(limit)
}

// Returns true if no point satisfies every limit. It's much quicker than `shape`.
pub fn Region.is_empty(self) -> Bool {
  claim result == not can_be_met(@axes(), @limits) by { emptiness_is_right(self) }
  claim terminates

  @cone.is_empty()
}

// Describes the region. The answer doesn't depend on the order in which limits were added, and nor
// does an overflow. After an overflow the region can still be used, and more limits may cut away
// the corner that was too large.
pub fn Region.shape(self) -> Shape fails Overflow {
  claim if succeeds { result.is_within(@limits) }
  claim if succeeds { (result.extent == :empty) == @is_empty() }
  claim if succeeds { result.has_right_extent(@axes(), @limits) }
  claim if succeeds { result.has_right_dimension(@axes(), @limits) }
  claim if succeeds { result.has_just_the_corners(@axes(), @limits) }
  claim if succeeds { result.misses_nothing(@axes(), @limits) }
  claim if succeeds { result.has_nothing_spare(@axes(), @limits) }
  claim if succeeds { result.has_just_the_edges(@axes(), @limits) }
  claim if succeeds { result.has_each_limit_once(@limits) }
  claim if succeeds { result.has_right_redundant(@axes(), @limits) }
  claim if succeeds { result.has_right_roles(@axes(), @limits) }
  claim if fails { is_too_large(@axes(), @limits) }
  claim terminates

  sorted = @sorted()
  proof cone_has_limits(sorted, @limits)
  shape = sorted.sorted_shape()
  proof points_are_right(shape, sorted.cone.frame(), @axes(), @limits)
  proof edges_are_right(shape, sorted.cone.frame(), @axes(), @limits)
  proof dimension_is_right(shape, sorted.cone.frame(), @axes(), @limits)
  proof labels_are_right(shape, @axes(), sorted.limits, @limits)
  shape
}

// Regions that have the same limits, added in any order, have the same shape or both overflow.
pub proof fn order_never_matters(a: Region, b: Region) {
  require a.axes() == b.axes(), have_same_limits(a.limits, b.limits)
  claim if a.outcome() returns first and b.outcome() returns second { first == second }

  if a.sorted() returns first and b.sorted() returns second {
    sorted_regions_are_identical(first, second)
  }
}

// How a call of `shape` ends, as a value that the claim above can compare.
type Outcome = shape(Shape) | overflow

fn Region.outcome(self) -> Outcome {
  :shape(@shape() catch _ { return :overflow })
}

// Returns the region that adding the limits in order of their labels would give. Nothing in it
// depends on the order in which they really were added.
fn Region.sorted(self) -> Region {
  claim result.axes() == @axes(), result.is_empty() == @is_empty(), result.is_sorted()
  claim have_same_limits(result.limits, @limits)

  order = by_label(@limits)
  walls =
    List.filled_by(order.size + 1, at => if at == 0 { Size(0) } else { Size(order[at - 1] + 1) })
  prove every at in 1..walls.size {
    any found in walls { found == at }
  } by {
    prove walls[(order.find_where(each => each == at - 1) else never) + 1] == at
  }

  Region { limits: order.map(at => @limits[at]), cone: @cone.sorted(walls) }
}

spec fn Region.is_sorted(self) -> Bool {
  @cone.is_sorted() and every j in 0..@limits.size {
    every i in 0..j { @limits[i].label < @limits[j].label }
  }
}

// Returns the limits' positions, in order of their labels.
fn by_label(limits: [Limit]) -> List<Size> {
  proved require limits.all_distinct(limit => limit.label)
  claim is_arrangement(result, limits.size)
  claim every j in 0..result.size {
    every i in 0..j { limits[result[i]].label < limits[result[j]].label }
  }

  positions = List.filled_by(limits.size, at => Size(at))
  prove is_arrangement(positions, limits.size) by {
    prove every at in 0..limits.size { positions[at] == at }
  }

  positions.sorted_by(at => limits[at].label[..])
}

spec fn Region.is_shown_by(self, shape: Shape) -> Bool {
  shape.shows(@cone.frame())
    and shape.shows_edges(@cone.frame())
    and shape.shows_dimension(@cone.frame())
    and shape.has_right_labels(@axes(), @limits)
}

fn Region.sorted_shape(self) -> Shape {
  proved require @is_sorted()
  claim if succeeds { @is_shown_by(result) }
  claim if fails { @cone.frame().has_point() and not fits(@cone.frame()) }

  if @cone.is_empty() { @empty_shape() } else { @occupied_shape() }
}

fn Region.empty_shape(self) -> Shape {
  proved require @cone.is_empty(), @is_sorted()
  claim @is_shown_by(result)

  conflict = roles.conflicting_walls(@cone)
  redundant = all_but(@cone, conflict)
  shape = Shape {
    extent: :empty,
    dimension: none,
    is_flat: false,
    vertices: [],
    anchors: [],
    rays: [],
    lines: [],
    edges: [],
    faces: [],
    flattening: [],
    conflict: @labels_of(conflict),
    redundant: @labels_of(redundant),
  }

  proof empty_labels_are_right(self, shape, conflict, redundant)
  shape
}

fn Region.occupied_shape(self) -> Shape {
  proved require not @cone.is_empty(), @is_sorted()
  claim if succeeds { @is_shown_by(result) }
  claim if fails { not fits(@cone.frame()) }

  cone = @cone
  (points, rays, lines) = points_and_directions(cone)
  level = roles.level_walls(cone)
  dimension = roles.dimension(cone, level)
  flattening = roles.flattening_walls(cone, level, dimension)
  found = roles.facets_of(cone)
  face_walls = found.map(facet => facet.wall)
  spec walls = face_walls
  redundant = all_but(cone, flattening + face_walls)
  shape = Shape {
    extent: if rays.is_empty() and lines.is_empty() { :bounded } else { :unbounded },
    dimension,
    is_flat: dimension < cone.space,
    vertices: if lines.is_empty() { points } else { [] },
    anchors: if lines.is_empty() { [] } else { points },
    rays,
    lines,
    edges: edges_of(cone, points.size),
    faces: @faces_of(found, points.size),
    flattening: @labels_of(flattening),
    conflict: [],
    redundant: @labels_of(redundant),
  }

  prove shape.shows(cone.frame())
  proof occupied_labels_are_right(self, shape, level, flattening, walls, redundant)
  shape
}

// The cone's first wall isn't a limit, so each limit's wall is one place later.
fn Region.label_of(self, wall: Size) -> Str {
  require 1 <= wall <= @limits.size

  @limits[wall - 1].label
}

fn Region.labels_of(self, walls: [Size]) -> List<Text> {
  proved require @is_sorted(), @cone.frame().are_limits(walls)
  claim are_labels_of(result, @limits, walls) by { labels_follow_walls(self, result, walls) }

  walls.map(wall => copy @label_of(wall))
}

fn all_but(cone: Cone, kept: [Size]) -> List<Size> {
  claim are_the_rest(cone.frame(), result, kept)

  kept_set = BitSet.of(kept)
  roles.limit_walls(cone).filter(wall => not kept_set.has(wall))
}

fn Region.faces_of(self, found: [Facet], point_count: Size) -> List<Face> {
  proved require point_count <= @cone.rays.size,
    every facet in found {
      1 <= facet.wall <= @limits.size and facet.lists_its_rays(@cone.frame())
    }

  claim result.size == found.size,
    every at, face in result {
      face.label == @limits[found[at].wall - 1].label
        and face.shows(@cone.frame(), found[at].wall, point_count)
    }

  found.map(facet => @face_of(facet, point_count))
}

// The facet has to be of the sorted cone, whose first `point_count` rays are its points.
fn Region.face_of(self, facet: Facet, point_count: Size) -> Face {
  proved require point_count <= @cone.rays.size
  proved require 1 <= facet.wall <= @limits.size, facet.lists_its_rays(@cone.frame())
  claim result.label == @limits[facet.wall - 1].label
  claim result.shows(@cone.frame(), facet.wall, point_count)

  points = facet.rays.filter(at => at < point_count)
  later = facet.rays.filter(at => at >= point_count)
  rays = later.map(at => Size(at - point_count))
  prove every k, at in later { rays[k] == at - point_count }
  prove are_positions_on(points, @cone.frame().rays[..point_count], @cone.frame().walls[facet.wall])
  prove are_positions_on(rays, @cone.frame().rays[point_count..], @cone.frame().walls[facet.wall])
  Face {
    label: @label_of(facet.wall),
    vertices: if @cone.lines.is_empty() { points } else { [] },
    anchors: if @cone.lines.is_empty() { [] } else { points },
    rays,
  }
}

// The cone has to be sorted, so that its first `point_count` rays are its points.
fn edges_of(cone: Cone, point_count: Size) -> List<Edge> {
  proved require point_count <= cone.rays.size
  claim are_edges_of(result, cone.frame(), point_count)

  // Each line gives every face another dimension, so one makes edges of the points, and two leave
  // no edges at all.
  if cone.lines.size == 1 {
    edges = List.filled_by(point_count, anchor => Edge.whole_line(anchor))
    prove every edge: Edge {
      if edge is :whole_line(anchor) and anchor < point_count { edges[anchor] == edge }
    }

    return edges
  }

  if cone.lines.size > 1 { return [] }

  var edges = List<Edge>()
  for from in 0..point_count {
    invariant every edge: Edge {
      edges.has(edge) == (edge.is_in(cone.frame(), point_count) and edge.ends(point_count).0 < from)
    }

    invariant every j in 0..edges.size {
      every i in 0..j { edges[i].is_before(edges[j], point_count) }
    }

    edges.append(edges_from(cone, from, point_count))
  }

  edges
}

// Returns the edges from a corner to the corners after it, and along rays.
fn edges_from(cone: Cone, from: Size, point_count: Size) -> List<Edge> {
  proved require from < point_count <= cone.rays.size, cone.lines.is_empty()
  claim every edge: Edge {
    result.has(edge) == (edge.is_in(cone.frame(), point_count) and edge.ends(point_count).0 == from)
  }

  claim every j in 0..result.size {
    every i in 0..j { result[i].is_before(result[j], point_count) }
  }

  later = cone.neighbors(from).filter(to => to > from)
  edges = later.map(to => if to < point_count {
    Edge.segment(from, to)
  } else {
    Edge.half_line(from, to - point_count)
  })

  prove every at, edge in edges {
    edge.ends(point_count) == (from, later[at]) and edge.is_in(cone.frame(), point_count)
  }

  prove every edge: Edge {
    if edge.is_in(cone.frame(), point_count) and edge.ends(point_count).0 == from {
      edges.has(edge)
    }
  } by {
    prove edges[later.find_where(to => to == edge.ends(point_count).1) else never] == edge
  }

  edges
}

// Returns a sorted cone's points, its other rays and its lines, as 64-bit numbers.
fn points_and_directions(cone: Cone) -> (List<Point>, List<Direction>, List<Direction>) {
  proved require cone.is_sorted()
  claim if succeeds {
    point_rows(result.0) + direction_rows(result.1) == cone.frame().rays
  }

  claim if succeeds { direction_rows(result.2) == cone.frame().lines }
  claim if fails { not fits(cone.frame()) }

  proof points_come_first(cone.frame())
  var points = List<Point>(), rays = List<Direction>(), lines = List<Direction>()
  for at, ray in cone.rays {
    invariant point_rows(points) + direction_rows(rays) == cone.frame().rays[..at]
    invariant rays.is_empty() or cone.frame().rays[at - 1].at(cone.space) == 0

    prove row_of(ray.vector) == cone.frame().rays[at]
    if ray.is_point() {
      points.push(point_of(ray.vector))
    } else {
      rays.push(direction_of(ray.vector))
    }
  }

  for at, line in cone.lines {
    invariant direction_rows(lines) == cone.frame().lines[..at]

    prove row_of(line) == cone.frame().lines[at]
    lines.push(direction_of(line))
  }

  (points, rays, lines)
}

fn point_of(entries: Vector) -> Point {
  proved require entries.size > 0, row_of(entries).at(entries.size - 1) > 0
  claim if succeeds { result.row() == row_of(entries) } else { not row_fits(row_of(entries)) }

  numbers = numbers_of(entries)
  Point { numerators: numbers[..numbers.size - 1], denominator: numbers[numbers.size - 1] }
}

fn direction_of(entries: Vector) -> Direction {
  proved require entries.size > 0, row_of(entries).at(entries.size - 1) == 0
  claim if succeeds {
    direction_row(result) == row_of(entries)
  } else {
    not row_fits(row_of(entries))
  }

  numbers = numbers_of(entries)
  numbers[..numbers.size - 1]
}

fn numbers_of(entries: Vector) -> List<Int> {
  claim if succeeds { result == row_of(entries).entries } else { not row_fits(row_of(entries)) }

  vector.to_ints(entries) else fail Overflow {}
}
