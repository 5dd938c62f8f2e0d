// Turns linear inequalities into the exact shape of the region that they describe.
//
//     var region = Region.new(2)
//     region.add(at_least("left", [1, 0], 0))    // x >= 0
//     region.add(at_least("floor", [0, 1], 0))   // y >= 0
//     region.add(at_most("roof", [2, 3], 4))     // 2x + 3y <= 4
//     for vertex in region.shape().vertices { Console.print("{vertex}") }

pub module

part proofs/any_order, proofs/slacks

import big { Integer }
import ./cone { Cone, is_arrangement }
import ./roles { Facet }
import ./theory/row { is_along, is_inside }
import ./vector { Vector, row_of, rows_of }

pub type Relation = at_most | at_least

// An inequality. A point satisfies it if the sum of each coordinate times its coefficient is at
// most, or at least, the bound.
pub data Limit { label: Text, coefficients: List<Int>, relation: Relation, bound: Int }

pub fn at_most(label: Str, coefficients: [Int], bound: Int) -> Limit {
  Limit { label, coefficients, relation: :at_most, bound }
}

pub fn at_least(label: Str, coefficients: [Int], bound: Int) -> Limit {
  Limit { label, coefficients, relation: :at_least, bound }
}

// The sum of the first `count` numbers, each times its coefficient.
pub spec fn Limit.total(self, numbers: [Int], count: Int) -> Int {
  if count <= 0 or count > @coefficients.size or count > numbers.size { return 0 }
  @total(numbers, count - 1) + @coefficients[count - 1] * numbers[count - 1]
}

// Whether the inequality holds for these numbers, with its bound multiplied by `scale`.
pub spec fn Limit.holds(self, numbers: [Int], scale: Int) -> Bool {
  numbers.size == @coefficients.size and match @relation {
    :at_most => @total(numbers, numbers.size) <= @bound * scale
    :at_least => @total(numbers, numbers.size) >= @bound * scale
  }
}

pub spec fn Limit.allows_point(self, point: Point) -> Bool {
  @holds(point.numerators, point.denominator)
}

// Whether a point that satisfies the limit still does, however far it moves this way.
pub spec fn Limit.allows_ray(self, steps: [Int]) -> Bool { @holds(steps, 0) }

// The same, for moving either way.
pub spec fn Limit.allows_line(self, steps: [Int]) -> Bool {
  steps.size == @coefficients.size and @total(steps, steps.size) == 0
}

spec fn Limit.side(self) -> Int {
  if @relation == :at_least { 1 } else { -1 }
}

// Whether this is the limit's wall in the cone.
spec fn Limit.has_wall(self, wall: [Integer]) -> Bool {
  wall.size == @coefficients.size + 1
    and wall[@coefficients.size].value() == -@side() * @bound
    and every axis, coefficient in @coefficients { wall[axis].value() == @side() * coefficient }
}

fn Limit.wall(self) -> Vector {
  claim @has_wall(result)

  var wall = vector.from_ints(@coefficients)
  wall.push(Integer.from_int(@bound).neg())
  match @relation {
    :at_least => wall
    :at_most => vector.negated(wall)
  }
}

// An exact point. Each coordinate is its numerator over the denominator, which is the least that
// serves for all of them.
pub data Point { numerators: List<Int>, denominator: Int } where denominator > 0

Point is Shown {
  // Gives each coordinate in its lowest terms, as in "(1/2, 3)".
  fn text(self) -> Text {
    "({@numerators.map(numerator => fraction_text(numerator, @denominator)).join(", ")})"
  }
}

fn fraction_text(numerator: Int, denominator: Int) -> Text {
  require denominator > 0

  common = denominator.gcd(numerator % denominator)
  if common == denominator { return "{numerator / common}" }
  "{numerator / common}/{denominator / common}"
}

// Returns rounded coordinates, for drawing. They may be just outside the region.
pub fn Point.to_floats(self) -> List<F64> {
  @numerators.map(numerator => F64(numerator) / F64(@denominator))
}

// A step along each axis. The steps have no common factor.
pub type Direction = List<Int>

pub type Extent = empty | bounded | unbounded

// An edge names its parts by their positions in the Shape's lists.
pub type Edge =
  // Joins two vertices, the earlier one first.
  | segment(from: Size, to: Size)
  // Leaves a vertex along a ray, and never ends.
  | half_line(vertex: Size, ray: Size)
  // Runs both ways through an anchor, in a region that has exactly one line.
  | whole_line(anchor: Size)

// A part of the region's boundary that has one dimension fewer than the region, such as a side of a
// polygon. It has the label of the limit that forms it, and the positions in the Shape's lists of
// what lies on it, in ascending order. It also contains all of the region's lines.
pub data Face { label: Text, vertices: List<Size>, anchors: List<Size>, rays: List<Size> }

// A region's points are those that can be reached by starting at a weighted average of its vertices
// (or its anchors), and going any distance forward along its rays and either way along its lines.
// An empty region has none of these.
pub data Shape {
  extent: Extent,
  // This is 0 for a point, 1 for a segment, 2 for a polygon and so on, or none if it's empty.
  dimension: Size?,
  // A flat region has some points, but fewer dimensions than its space. It may also be unbounded.
  is_flat: Bool,
  // The corners, in order of their coordinates.
  vertices: List<Point>,
  // A region that has lines has no corners, and has these instead. There's one on each of its
  // smallest faces, such as the two sides of a strip.
  anchors: List<Point>,
  // The directions in which the region is endless one way.
  rays: List<Direction>,
  // Independent directions in which it's endless both ways.
  lines: List<Direction>,
  edges: List<Edge>,
  // Every limit is in exactly one of the remaining lists, and each is in order of its labels.
  faces: List<Face>,
  // Limits that together keep a flat region flat.
  flattening: List<Text>,
  // Limits that together keep an empty region empty. Without any one, the others could be met.
  conflict: List<Text>,
  // Limits that can all be removed at once without changing the region. After that, no other can.
  redundant: List<Text>,
}

// Whether all of the shape's points and directions satisfy all of the limits.
pub spec fn Shape.is_within(self, limits: [Limit]) -> Bool {
  every limit in limits {
    (every vertex in @vertices { limit.allows_point(vertex) })
      and (every anchor in @anchors { limit.allows_point(anchor) })
      and (every ray in @rays { limit.allows_ray(ray) })
      and (every line in @lines { limit.allows_line(line) })
  }
}

pub type LimitError = wrong_size(expected: Size, given: Size) | label_in_use(Text)

LimitError is Shown {
  fn text(self) -> Text {
    match self {
      :wrong_size(expected, given) =>
        "a limit needs {expected.with_noun("coefficient")}, not {given}"
      :label_in_use(label) => "there's already a limit labeled \"{label}\""
    }
  }
}

// A point or a direction of the shape has a number that doesn't fit in an Int.
pub data Overflow {}

Overflow is Shown {
  fn text(self) -> Text {
    "the region's shape has a number that doesn't fit in 64 bits"
  }
}

// The points that satisfy all of the limits that have been added.
pub type Region {
  // In the order that they were added.
  pub readonly limits: List<Limit>,
  cone: Cone,
}
  claim @cone.walls.size == @limits.size + 1
  claim every at, limit in @limits { limit.has_wall(@cone.walls[at + 1]) }
  claim @limits.all_distinct(limit => limit.label)

// Returns how many coordinates a point has.
pub fn Region.axes(self) -> Size { @cone.space }

// Returns a region with no limits yet, whose points have this many coordinates.
pub fn Region.new(axes: Size) -> Region {
  claim result.axes() == axes and result.limits.is_empty()

  Region { limits: [], cone: Cone.new(axes) }
}

// Cuts away the part of the region that breaks a limit. The limit needs a coefficient for each
// axis, and a label of its own. If it's refused, the region stays as it was.
pub fn Region.add(edit self, take limit: Limit) fails LimitError {
  spec is_new = not (old @limits).any(other => other.label == (old limit).label)
  claim succeeds == ((old limit).coefficients.size == (old self).axes() and is_new)
  claim if succeeds { @limits == old @limits + [old limit] } else { identical(self, old self) }
  claim @axes() == (old self).axes()

  if limit.coefficients.size != @cone.space {
    fail :wrong_size(@cone.space, limit.coefficients.size)
  }

  if @limits.any(other => other.label == limit.label) { fail :label_in_use(limit.label) }
  @cone.cut(limit.wall())
  @limits.push(limit)
}

// Returns true if no point satisfies every limit. It's much quicker than `shape`.
pub fn Region.is_empty(self) -> Bool { @cone.is_empty() }

// Describes the region. The answer doesn't depend on the order in which limits were added, and nor
// does an overflow. After an overflow the region can still be used, and more limits may cut away
// the corner that was too large.
pub fn Region.shape(self) -> Shape fails Overflow {
  claim if succeeds { result.is_within(@limits) }
  claim if succeeds { (result.extent == :empty) == @is_empty() }
  claim if succeeds {
    @is_empty() == (result.vertices.is_empty() and result.anchors.is_empty())
  }

  @sorted().sorted_shape()
}

// Regions that have the same limits, added in any order, have the same shape or both overflow.
pub proof fn order_never_matters(a: Region, b: Region) {
  require a.axes() == b.axes(), have_same_limits(a.limits, b.limits)
  claim if a.outcome() returns first and b.outcome() returns second { first == second }

  if a.sorted() returns first and b.sorted() returns second {
    sorted_regions_are_identical(first, second)
  }
}

// How a call of `shape` ends, as a value that the claim above can compare.
type Outcome = shape(Shape) | overflow

fn Region.outcome(self) -> Outcome {
  :shape(@shape() catch _ { return :overflow })
}

// Returns the region that adding the limits in order of their labels would give. Nothing in it
// depends on the order in which they really were added.
fn Region.sorted(self) -> Region {
  claim result.axes() == @axes(), result.is_empty() == @is_empty(), result.is_sorted()
  claim have_same_limits(result.limits, @limits)

  order = by_label(@limits)
  walls =
    List.filled_by(order.size + 1, at => if at == 0 { Size(0) } else { Size(order[at - 1] + 1) })
  prove every at in 1..walls.size {
    any found in walls { found == at }
  } by {
    prove walls[(order.find_where(each => each == at - 1) else never) + 1] == at
  }

  Region { limits: order.map(at => @limits[at]), cone: @cone.sorted(walls) }
}

spec fn Region.is_sorted(self) -> Bool {
  @cone.is_sorted() and every j in 0..@limits.size {
    every i in 0..j { @limits[i].label < @limits[j].label }
  }
}

pub spec fn have_same_limits(a: [Limit], b: [Limit]) -> Bool {
  (every limit in a { b.has(limit) }) and every limit in b { a.has(limit) }
}

// Returns the limits' positions, in order of their labels.
fn by_label(limits: [Limit]) -> List<Size> {
  proved require limits.all_distinct(limit => limit.label)
  claim is_arrangement(result, limits.size)
  claim every j in 0..result.size {
    every i in 0..j { limits[result[i]].label < limits[result[j]].label }
  }

  positions = List.filled_by(limits.size, at => Size(at))
  prove is_arrangement(positions, limits.size) by {
    prove every at in 0..limits.size { positions[at] == at }
  }

  positions.sorted_by(at => limits[at].label[..])
}

fn Region.sorted_shape(self) -> Shape {
  proved require @is_sorted()
  claim if succeeds { result.is_within(@limits) }
  claim if succeeds { (result.extent == :empty) == @is_empty() }
  claim if succeeds {
    @is_empty() == (result.vertices.is_empty() and result.anchors.is_empty())
  }

  if @is_empty() { @empty_shape() } else { @occupied_shape() }
}

fn Region.empty_shape(self) -> Shape {
  conflict = roles.conflicting_walls(@cone)
  Shape {
    extent: :empty,
    dimension: none,
    is_flat: false,
    vertices: [],
    anchors: [],
    rays: [],
    lines: [],
    edges: [],
    faces: [],
    flattening: [],
    conflict: @labels_of(conflict),
    redundant: @labels_of(without(roles.limit_walls(@cone), conflict)),
  }
}

fn Region.occupied_shape(self) -> Shape {
  proved require not @is_empty()
  claim if succeeds { result.is_within(@limits) and result.extent != :empty }
  claim if succeeds { result.vertices.size + result.anchors.size > 0 }

  cone = @cone
  var points = List<Point>(), rays = List<Direction>()
  for at, ray in cone.rays {
    invariant every point in points {
      every limit in @limits { limit.allows_point(point) }
    }

    invariant every steps in rays {
      every limit in @limits { limit.allows_ray(steps) }
    }

    invariant points.is_empty() == not cone.rays[..at].any(each => each.is_point())

    if ray.is_point() { points.push(@point_of(ray.vector)) } else { rays.push(@ray_of(ray.vector)) }
  }

  lines = cone.lines.map(line => @line_of(line))
  level = roles.level_walls(cone)
  dimension = roles.dimension(cone, level)
  flattening = roles.flattening_walls(cone, level, dimension)
  facets = roles.facets(cone)
  Shape {
    extent: if rays.is_empty() and lines.is_empty() { :bounded } else { :unbounded },
    dimension,
    is_flat: dimension < cone.space,
    vertices: if lines.is_empty() { points } else { [] },
    anchors: if lines.is_empty() { [] } else { points },
    rays,
    lines,
    edges: edges_of(cone, points.size),
    faces: facets.map(facet => @face_of(facet, points.size)),
    flattening: @labels_of(flattening),
    conflict: [],
    redundant: @labels_of(
      without(roles.limit_walls(cone), flattening + facets.map(facet => facet.wall))
    ),
  }
}

// The cone's first wall isn't a limit, so each limit's wall is one place later.
fn Region.label_of(self, wall: Size) -> Str { @limits[wall - 1].label }

fn Region.labels_of(self, walls: [Size]) -> List<Text> { walls.map(wall => copy @label_of(wall)) }

fn without(walls: [Size], unwanted: [Size]) -> List<Size> {
  unwanted_set = Set.of(unwanted)
  walls.filter(wall => not unwanted_set.has(wall))
}

// The facet has to be of the sorted cone, whose first `point_count` rays are its points.
fn Region.face_of(self, facet: Facet, point_count: Size) -> Face {
  points = facet.rays.filter(at => at < point_count)
  Face {
    label: @label_of(facet.wall),
    vertices: if @cone.lines.is_empty() { points } else { [] },
    anchors: if @cone.lines.is_empty() { [] } else { points },
    rays: facet.rays[points.size..].map(at => Size(at - point_count)),
  }
}

// The cone has to be sorted, so that its first `point_count` rays are its points.
fn edges_of(cone: Cone, point_count: Size) -> List<Edge> {
  // Each line gives every face another dimension, so one makes edges of the points, and two leave
  // no edges at all.
  if cone.lines.size == 1 {
    return List.filled_by(point_count, anchor => Edge.whole_line(anchor))
  }

  if cone.lines.size > 1 { return [] }

  var edges = List<Edge>()
  for from in 0..point_count {
    for to in cone.neighbors(from) {
      if to >= point_count {
        edges.push(:half_line(from, to - point_count))
      } else if to > from {
        edges.push(:segment(from, to))
      }
    }
  }

  edges
}

fn Region.point_of(self, entries: Vector) -> Point {
  proved require entries.size == @cone.space + 1, is_inside(row_of(entries), rows_of(@cone.walls))
  claim if succeeds {
    every limit in @limits { limit.allows_point(result) }
  }

  denominator = entries[entries.size - 1].to_int() else fail Overflow {}
  numerators = steps_of(entries)
  proof slacks_match_limits(self, entries, numerators)
  Point { numerators, denominator }
}

fn Region.ray_of(self, entries: Vector) -> Direction {
  proved require entries.size == @cone.space + 1,
    is_inside(row_of(entries), rows_of(@cone.walls)),
    entries[@cone.space].value() <= 0
  claim if succeeds {
    every limit in @limits { limit.allows_ray(result) }
  }

  steps = steps_of(entries)
  proof slacks_match_limits(self, entries, steps)
  steps
}

fn Region.line_of(self, entries: Vector) -> Direction {
  proved require entries.size == @cone.space + 1, is_along(row_of(entries), rows_of(@cone.walls))
  claim if succeeds {
    every limit in @limits { limit.allows_line(result) }
  }

  steps = steps_of(entries)
  proof slacks_match_limits(self, entries, steps)
  steps
}

// Returns all of a vector but its weight.
fn steps_of(entries: Vector) -> List<Int> {
  vector.to_ints(entries[..entries.size - 1]) else fail Overflow {}
}
