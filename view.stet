// A region's shadow on two or three of its axes, in a form that can be drawn.

part of halfspaces

// The part of one axis that a window shows. Both ends are included.
pub data Interval { low: Int, high: Int }

// The part of a region's shadow that's in a window.
pub data View {
  // This is 0 for a point, 1 for a segment, 2 for a polygon and 3 for a solid.
  dimension: Size,
  // They have just the chosen coordinates, and are in order of those.
  corners: List<Point>,
  // A polygon's corners in order around it, by their positions, starting at 0. On two axes it runs
  // counterclockwise, with the first axis pointing right and the second up. On three, it goes first
  // to the earlier neighbor. Any other view has none.
  outline: List<Size> = [],
  // What forms each side of a polygon on two axes. A side runs from the corner at the same place in
  // the outline to the next. Any other view has none.
  sides: List<Boundary> = [],
  // A solid's faces, in order of their outlines. Any other view has none.
  faces: List<ViewFace> = [],
}

// Its outline starts at its earliest corner. It runs counterclockwise as seen from outside, taking
// the chosen axes as right-handed.
pub data ViewFace { outline: List<Size>, formed_by: Boundary }

// What forms a side or a face.
pub type Boundary =
  // The shadow goes on beyond it. The axis is numbered as it is in the region.
  | window(axis: Int, end: End)
  // The sorted labels of limits that together keep the shadow behind it. None is to spare, and none
  // is redundant for the whole region.
  | limits(List<Text>)

pub type End = low | high

// What's wrong with the axes or the window. Each axis here is numbered as it is in the region.
pub type Refusal =
  | axis_count(given: Size)
  | repeated_axis(Int)
  | no_such_axis(Int)
  | window_size(expected: Size, given: Size)
  | low_not_below_high(axis: Int)

// Why there's nothing to draw. It's the first of these that applies.
pub type ViewError =
  | refused(Refusal)
  // No point meets the limits.
  | empty
  // The region has points, but the window misses them.
  | out_of_sight
  // There's no window, and the shadow is unbounded.
  | endless
  // A corner of the view has a number that doesn't fit in an Int.
  | overflow

Refusal is Shown {
  fn text(self) -> Text {
    match self {
      :axis_count(given) => "a view needs two or three axes, not {given}"
      :repeated_axis(axis) => "axis {axis} is chosen more than once"
      :no_such_axis(axis) => "the region has no axis {axis}"
      :window_size(expected, given) =>
        "the window needs {expected.with_noun("interval")}, not {given}"
      :low_not_below_high(axis) => "the window's low isn't below its high on axis {axis}"
    }
  }
}

ViewError is Shown {
  fn text(self) -> Text {
    match self {
      :refused(refusal) => refusal.text()
      :empty => "no point meets the region's limits"
      :out_of_sight => "the window misses the region"
      :endless => "the region's shadow is endless, so it needs a window"
      :overflow => "a corner of the view has a number that doesn't fit in 64 bits"
    }
  }
}

// Returns the region's shadow on two or three different axes, which count from 0. If there's a
// window, it has an interval for each of those, in the same order, and the shadow is cut to it.
pub fn Region.view(self, axes: [Int], window: [Interval]? = none) -> View fails ViewError {
  // view_meaning.stet says what each of these terms means.
  spec scene = @scene(axes, window else [])
  claim if fails :refused(refusal) { refusal.is_true_of(@axes(), axes, window) }
  claim (fails :refused(_)) == not is_good_request(@axes(), axes, window)
  claim if fails ViewError(error) { error is :refused(_) or scene.is_hidden_by(error) }
  claim if succeeds { scene.has_corners(point_rows(result.corners)) }
  claim if succeeds {
    span_dimensions(point_rows(result.corners), axes.size, result.dimension)
  }

  claim if succeeds { result.has_right_outline(axes.size) }
  claim if succeeds {
    result.has_right_sides(scene) and result.has_right_faces(scene)
  }

  claim terminates

  if refusal_of(@axes(), axes, window) is some(refusal) { fail :refused(refusal) }

  sorted = @sorted() else fail :empty
  intervals = window else []
  proof inequalities_stand_in(sorted.inequalities.list, @limits)
  proof same_limits_show_the_same(sorted.scene(axes, intervals), scene)
  view = sorted.view(axes, intervals)
  proof same_limits_form_the_same(sorted.scene(axes, intervals), scene, view)
  view
}

// Regions that have the same limits, added in any order, give the same view or the same error.
pub proof fn order_never_changes_a_view(a: Region, b: Region, axes: [Int], window: [Interval]?) {
  require a.axes() == b.axes(), have_same_limits(a.limits, b.limits)
  claim if a.view_outcome(axes, window) returns first
      and b.view_outcome(axes, window) returns second {
    first == second
  }

  sorted_regions_are_identical(a, b)
}

// How a call of `view` ends, as a value that the claim above can compare.
type ViewOutcome = view(View) | nothing(ViewError)

fn Region.view_outcome(self, axes: [Int], window: [Interval]?) -> ViewOutcome {
  :view(@view(axes, window) catch error { return :nothing(error) })
}

fn refusal_of(space: Size, axes: [Int], window: [Interval]?) -> Refusal? {
  claim (result is none) == is_good_request(space, axes, window)
  claim if result is some(refusal) { refusal.is_true_of(space, axes, window) }

  if not 2 <= axes.size <= 3 { return :axis_count(axes.size) }
  if axes.first_where(axis => axes.count(other => other == axis) > 1) is some(axis) {
    return :repeated_axis(axis)
  }

  if axes.first_where(axis => not 0 <= axis < space) is some(axis) { return :no_such_axis(axis) }

  intervals = try window
  if intervals.size != axes.size { return :window_size(axes.size, intervals.size) }
  :low_not_below_high(axes[try intervals.find_where(interval => interval.low >= interval.high)])
}

// Here, a view without a window has no intervals.
fn Sorted.view(self, axes: [Int], window: [Interval]) -> View fails ViewError {
  spec scene = @scene(axes, window)
  proved require scene.is_good()
  claim if fails ViewError(error) { scene.is_hidden_by(error) }
  claim if succeeds { scene.has_corners(point_rows(result.corners)) }
  claim if succeeds {
    span_dimensions(point_rows(result.corners), axes.size, result.dimension)
  }

  claim if succeeds { result.has_right_outline(axes.size) }
  claim if succeeds {
    result.has_right_sides(scene) and result.has_right_faces(scene)
  }

  proof limits_have_walls(self)
  whole = Shadow.new(@cone, axes)
  ends = window_ends(axes, window)
  seen = visible_part(whole, ends)
  proof ends_make_visible_part(seen.frame(), @cone.frame(), whole.places, axes, window, ends)
  proof fault_is_right(scene, @cone.frame(), seen.frame())
  corners = corners_of(seen)
  proof rays_are_corners(scene, @cone.frame(), seen.frame())

  level = seen.level.list()
  proof roles.level_walls_flatten(seen, level)
  dimension = roles.dimension(seen, level)
  proof corners_span_dimension(seen.frame(), dimension)
  proof corners_can_be_drawn(seen, level, dimension)
  around = if dimension == 2 { outline.of_polygon(seen) } else { [] }
  if dimension < axes.size { return View { dimension, corners, outline: around } }

  sight = Sight {
    region: self,
    scene: proof_only(scene),
    window_ends: ends,
    whole,
    seen,
    kept: roles.kept_walls(@cone, @inequalities.owners),
  }

  if dimension == 2 {
    View { dimension, corners, outline: around, sides: sight.sides(around) }
  } else {
    View { dimension, corners, faces: sight.faces() }
  }
}

// Returns the sorted cone of the part of a shadow that's in a window.
fn visible_part(whole: Shadow, ends: [WindowEnd]) -> Cone {
  proved require every end in ends { end.wall.size == whole.places.size }
  claim result.is_sorted(), is_cut_to(result.frame(), whole.cone.frame(), whole.places, ends)

  var seen = Cone.new(whole.places.size - 1)
  for done, end in ends {
    invariant seen.space == whole.places.size - 1, seen.walls.size == done + 1
    invariant every at in 0..done { seen.walls[at + 1] == ends[at].wall }

    seen.cut(end.wall)
  }

  spec framed = seen.frame()
  walls = whole.walls()
  spec planes = rows_of(walls)
  shadow.cut_by_all(edit seen, walls)
  sorted = seen.sorted(List.filled_by(seen.walls.size, at => Size(at)))
  prove sorted.frame().walls == seen.frame().walls
  proof cuts_keep_ends(framed, planes, sorted.frame(), whole.cone.frame(), whole.places, ends)
  sorted
}

// One end of an interval, and its wall. The axis is numbered as it is in the region.
data WindowEnd { axis: Int, end: End, wall: Vector }

fn window_ends(axes: [Int], window: [Interval]) -> List<WindowEnd> {
  proved require window.size <= axes.size <= 3
  claim are_ends_of(result, axes, window)

  var ends = List<WindowEnd>()
  for at, interval in window {
    ends.push(WindowEnd { axis: axes[at], end: :low, wall: interval.wall(:low, at, axes.size) })
    ends.push(WindowEnd { axis: axes[at], end: :high, wall: interval.wall(:high, at, axes.size) })
  }

  ends
}

// Returns the wall at one end of the interval for the coordinate at `at`.
fn Interval.wall(self, end: End, at: Size, axes: Size) -> Vector {
  proved require at < axes <= 3
  claim result.size == axes + 1
  claim every y: Row {
    row_of(result).dot(y).sign() == @room(end, y, at, axes).sign()
  } by {
    row.dot_commutes(row.unit(axes + 1, at), y)
    row.dot_commutes(row.unit(axes + 1, axes), y)
  }

  (along, weight) = (vector.unit(axes + 1, at), vector.unit(axes + 1, axes))
  match end {
    :low => vector.combine(Integer.from_int(1), along, Integer.from_int(@low).neg(), weight)
    :high => vector.combine(Integer.from_int(-1), along, Integer.from_int(@high), weight)
  }
}

fn corners_of(seen: Cone) -> List<Point> fails ViewError {
  proved require seen.is_sorted()
  claim if succeeds {
    is_bounded(seen.frame()) and point_rows(result) == seen.frame().rays
  }

  claim if fails ViewError(error) { is_fault_of(error, seen.frame()) }

  if seen.is_empty() { fail :out_of_sight }
  if not seen.lines.is_empty() or not seen.rays.all(ray => ray.is_point()) { fail :endless }

  (corners, _, _) = points_and_directions(seen) catch _ { fail :overflow }
  corners
}
