// Turns linear inequalities and equations into the exact shape of the region that they describe.
//
//     var region = Region.new(2)
//     region.add(at_least("left", [1, 0], 0))    // x >= 0
//     region.add(at_least("floor", [0, 1], 0))   // y >= 0
//     region.add(at_most("roof", [2, 3], 4))     // 2x + 3y <= 4
//     for vertex in region.shape().vertices { Console.print("{vertex}") }

pub module

part describe, meaning, view, view_faces, view_meaning
part proofs/any_order, proofs/dimension, proofs/edges, proofs/equations, proofs/labels
part proofs/points, proofs/view_corners, proofs/view_faces

import big { Integer }
import bitset { BitSet }
import ./cone { Cone, is_arrangement }
import ./facet_search { Facet, facets_of }
import ./outline
import ./roles
import ./shadow { Shadow }
import ./theory/basis
import ./theory/bounding
import ./theory/casting { Source }
import ./theory/facets
import ./theory/forcing
import ./theory/frame { Frame, is_on_face }
import ./theory/ownership
import ./theory/ray_order
import ./theory/row { is_along, is_inside }
import ./theory/spans
import ./theory/turning { next_place }
import ./theory/unique
import ./vector { Vector, row_of, rows_of }
import ./wall_search { Walls }

pub type Relation = at_most | at_least | exactly

// An inequality or an equation. A point satisfies it if the sum of each coordinate times its
// coefficient is at most, at least or exactly the bound.
pub data Limit { label: Text, coefficients: List<Int>, relation: Relation, bound: Int }

pub fn at_most(label: Str, coefficients: [Int], bound: Int) -> Limit {
  Limit { label, coefficients, relation: :at_most, bound }
}

pub fn at_least(label: Str, coefficients: [Int], bound: Int) -> Limit {
  Limit { label, coefficients, relation: :at_least, bound }
}

pub fn exactly(label: Str, coefficients: [Int], value: Int) -> Limit {
  Limit { label, coefficients, relation: :exactly, bound: value }
}

// Returns an equation's two inequalities, which both have its label, or any other limit as it is.
fn Limit.split(self) -> List<Limit> {
  claim result == @inequalities()

  if @relation != :exactly { return [self] }
  [Limit { ..self, relation: :at_most }, Limit { ..self, relation: :at_least }]
}

fn Limit.wall(self) -> Vector {
  proved require @relation != :exactly
  claim row_of(result) == @row()

  var wall = vector.from_ints(@coefficients)
  wall.push(Integer.from_int(@bound).neg())
  if @relation == :at_least { wall } else { vector.negated(wall) }
}

// An exact point. Each coordinate is its numerator over the denominator, which is the least that
// serves for all of them.
pub data Point { numerators: List<Int>, denominator: Int } where denominator > 0

Point is Shown {
  // Gives each coordinate in its lowest terms, as in "(1/2, 3)".
  fn text(self) -> Text {
    "({@numerators.map(numerator => fraction_text(numerator, @denominator)).join(", ")})"
  }
}

fn fraction_text(numerator: Int, denominator: Int) -> Text {
  require denominator > 0

  common = denominator.gcd(numerator % denominator)
  if common == denominator { return "{numerator / common}" }
  "{numerator / common}/{denominator / common}"
}

// Returns rounded coordinates, for drawing. They may be just outside the region.
pub fn Point.to_floats(self) -> List<F64> {
  @numerators.map(numerator => F64(numerator) / F64(@denominator))
}

// A step along each axis. The steps have no common factor.
pub type Direction = List<Int>

pub type Extent = empty | bounded | unbounded

// An edge names its parts by their positions in the Shape's lists.
pub type Edge =
  // Joins two vertices, the earlier one first.
  | segment(from: Size, to: Size)
  // Leaves a vertex along a ray, and never ends.
  | half_line(vertex: Size, ray: Size)
  // Runs both ways through an anchor, in a region that has exactly one line.
  | whole_line(anchor: Size)

// A part of the region's boundary that has one dimension fewer than the region, such as a side of a
// polygon. It has the label of the limit that forms it, and the positions in the Shape's lists of
// what lies on it, in ascending order. It also contains all of the region's lines.
pub data Face { label: Text, vertices: List<Size>, anchors: List<Size>, rays: List<Size> }

// A region's points are those that can be reached by starting at a weighted average of its vertices
// (or its anchors), and going any distance forward along its rays and either way along its lines.
// An empty region has none of these.
pub data Shape {
  extent: Extent,
  // This is 0 for a point, 1 for a segment, 2 for a polygon and so on, or none if it's empty.
  dimension: Size?,
  // A flat region has some points, but fewer dimensions than its space. It may also be unbounded.
  is_flat: Bool,
  // The corners, in order of their coordinates.
  vertices: List<Point>,
  // A region that has lines has no corners, and has these instead. There's one on each of its
  // smallest faces, such as the two sides of a strip.
  anchors: List<Point>,
  // The directions in which the region is endless one way.
  rays: List<Direction>,
  // Independent directions in which it's endless both ways.
  lines: List<Direction>,
  edges: List<Edge>,
  // Every limit is in exactly one of the remaining lists, and each is in order of its labels.
  faces: List<Face>,
  // Limits that together keep a flat region flat.
  flattening: List<Text>,
  // Limits that together keep an empty region empty. Without any one, the others could be met.
  conflict: List<Text>,
  // Limits that can all be removed at once without changing the region. After that, no other can.
  redundant: List<Text>,
}

pub type LimitError = wrong_size(expected: Size, given: Size) | label_in_use(Text)

LimitError is Shown {
  fn text(self) -> Text {
    match self {
      :wrong_size(expected, given) =>
        "a limit needs {expected.with_noun("coefficient")}, not {given}"
      :label_in_use(label) => "there's already a limit labeled \"{label}\""
    }
  }
}

// A point or a direction of the shape has a number that doesn't fit in an Int.
pub data Overflow {}

Overflow is Shown {
  fn text(self) -> Text {
    "the region's shape has a number that doesn't fit in 64 bits"
  }
}

// The points that satisfy all of the limits that have been added.
pub type Region {
  // In the order that they were added.
  pub readonly limits: List<Limit>,
  // Lets `add` refuse a label without looking at every limit.
  labels: Set<Text>,
  space: Size,
  // An empty region has none. Its cone could still have any number of directions, which each limit
  // would have to cut, and which no answer needs.
  cone: Cone?,
}
  claim @space < Size.max_items(), every limit in @limits { limit.coefficients.size == @space }
  claim if @cone is some(kept) {
    kept.space == @space
      and kept.frame().has_point()
      and has_wall_for_each(kept.frame(), inequalities_of(@limits))
  } else {
    not can_be_met(@space, @limits)
  }

  claim @limits.all_distinct(limit => limit.label)
  claim @labels.keys() == @limits.map(limit => limit.label)

// Returns how many coordinates a point has.
pub fn Region.axes(self) -> Size { @space }

// Returns a region with no limits yet, whose points have this many coordinates.
pub fn Region.new(axes: Size) -> Region {
  require axes < Size.max_items()  // A list has to hold one more number than that.
  claim result.axes() == axes and result.limits.is_empty()
  claim terminates

  Region { limits: [], labels: Set(), space: axes, cone: Cone.new(axes) }
}

// Cuts away the part of the region that breaks a limit. The limit needs a coefficient for each
// axis, and a label of its own. If it's refused, the region stays as it was.
pub fn Region.add(edit self, take limit: Limit) fails LimitError {
  spec is_new = not (old @limits).any(other => other.label == (old limit).label)
  claim succeeds == ((old limit).coefficients.size == (old self).axes() and is_new)
  claim if succeeds { @limits == old @limits + [old limit] } else { identical(self, old self) }
  claim if fails :wrong_size(expected, given) {
    expected == @axes() and given == (old limit).coefficients.size and given != expected
  }

  claim if fails :label_in_use(label) {
    label == (old limit).label and (old limit).coefficients.size == @axes()
  }

  claim @axes() == (old self).axes()
  claim terminates

  if limit.coefficients.size != @space { fail :wrong_size(@space, limit.coefficients.size) }
  if @labels.has(limit.label) { fail :label_in_use(limit.label) }
  @labels.add(limit.label)
  if edit @cone is some(kept) {
    cut_by(edit kept, limit)
    proof cone_decides(kept.frame(), @space, @limits + [limit])
    if kept.is_empty() { @cone = none }
  }

  @limits.push(limit)
}

// Gives the cone a wall for a limit, or two for an equation.
fn cut_by(edit cone: Cone, limit: Limit) {
  proved require limit.coefficients.size == cone.space
  claim cone.space == old cone.space
  claim cone.frame().walls
    == (old cone).frame().walls + limit.inequalities().map(inequality => inequality.row())

  for inequality in limit.split() {
    invariant cone.space == old cone.space

    cone.cut(inequality.wall())
  }
}

// Returns true if no point satisfies every limit. It's much quicker than `shape`.
pub fn Region.is_empty(self) -> Bool {
  claim result == not can_be_met(@axes(), @limits) by { emptiness_is_right(self) }
  claim terminates

  @cone is none
}

// Describes the region. The answer doesn't depend on the order in which limits were added, and nor
// does an overflow. After an overflow the region can still be used, and more limits may cut away
// the corner that was too large.
pub fn Region.shape(self) -> Shape fails Overflow {
  // meaning.stet says what each of these terms means.
  claim if succeeds { result.is_within(@limits) }
  claim if succeeds { (result.extent == :empty) == @is_empty() }
  claim if succeeds { result.has_right_extent(@axes(), @limits) }
  claim if succeeds { result.has_right_dimension(@axes(), @limits) }
  claim if succeeds { result.has_just_the_corners(@axes(), @limits) }
  claim if succeeds { result.misses_nothing(@axes(), @limits) }
  claim if succeeds { result.has_nothing_spare(@axes(), @limits) }
  claim if succeeds { result.has_just_the_edges(@axes(), @limits) }
  claim if succeeds { result.has_each_limit_once(@limits) }
  claim if succeeds { result.has_right_redundant(@axes(), @limits) }
  claim if succeeds { result.has_right_roles(@axes(), @limits) }
  claim if fails { is_too_large(@axes(), @limits) }
  claim terminates

  sorted = @sorted() else {
    nothing = empty_shape(@space, @limits)
    proof nothing_is_right(nothing, @axes(), @limits)
    return nothing
  }

  proof cone_has_limits(sorted, @limits)
  proof inequalities_stand_in(sorted.inequalities.list, @limits)
  shape = sorted.shape()
  proof points_are_right(shape, sorted.cone.frame(), @axes(), @limits)
  proof edges_are_right(shape, sorted.cone.frame(), @axes(), @limits)
  proof dimension_is_right(shape, sorted.cone.frame(), @axes(), @limits)
  proof labels_are_right(shape, @axes(), sorted.inequalities.list, @limits)
  shape
}

// An equation lets through exactly the points where its sum equals its value. The claims above say
// that a region has just the points that satisfy its limits.
pub proof fn equation_means_equal(equation: Limit, numerators: [Int], denominator: Int) {
  spec point = Row { entries: numerators + [denominator] }

  require equation.relation == :exactly, numerators.size == equation.coefficients.size

  claim satisfies(point, [equation])
    == (equation.total(numerators, numerators.size) == equation.bound * denominator)

  dot_matches_total(equation, numerators, denominator)
}

// Regions that have the same limits, added in any order, have the same shape or both overflow.
pub proof fn order_never_matters(a: Region, b: Region) {
  require a.axes() == b.axes(), have_same_limits(a.limits, b.limits)
  claim if a.outcome() returns first and b.outcome() returns second { first == second }

  sorted_regions_are_identical(a, b)
}

// How a call of `shape` ends, as a value that the claim above can compare.
type Outcome = shape(Shape) | overflow

fn Region.outcome(self) -> Outcome {
  :shape(@shape() catch _ { return :overflow })
}
