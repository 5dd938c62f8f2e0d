// The terms that a view's claims are written in. None of this is compiled.

part of halfspaces

// What a view is asked to show. Without a window, it has no intervals. Below, `x` is a Row in the
// region's space, and `y` is one with just the chosen coordinates.
pub spec data Scene { space: Int, limits: List<Limit>, axes: List<Int>, window: List<Interval> }

pub spec fn Region.scene(self, axes: [Int], window: [Interval]) -> Scene {
  Scene { space: @axes(), limits: @limits, axes, window }
}

pub spec fn is_good_request(space: Int, axes: [Int], window: [Interval]?) -> Bool {
  2 <= axes.size <= 3
    and (every j in 0..axes.size {
      0 <= axes[j] < space and every i in 0..j { axes[i] != axes[j] }
    })
    and if window is some(intervals) {
      intervals.size == axes.size and every interval in intervals { interval.low < interval.high }
    }
}

pub spec fn Refusal.is_true_of(self, space: Int, axes: [Int], window: [Interval]?) -> Bool {
  match self {
    :axis_count(given) => given == axes.size and not 2 <= given <= 3
    :repeated_axis(axis) => axes.count_of(axis) > 1
    :no_such_axis(axis) => axes.has(axis) and not 0 <= axis < space
    :window_size(expected, given) =>
      expected == axes.size and given != expected and window is some(all) and given == all.size
    :low_not_below_high(axis) => window is some(all)
      and any at in 0..min(axes.size, all.size) { axes[at] == axis and all[at].low >= all[at].high }
  }
}

// The chosen coordinates of a point, and then its denominator.
pub spec fn Scene.shadow_of(self, x: Row) -> Row { casting.cast(x, @axes + [@space]) }

// This is positive if a point is inside one end of the interval for its coordinate at `at`.
pub spec fn Interval.room(self, end: End, y: Row, at: Int, axes: Int) -> Int {
  match end {
    :low => y.at(at) - @low * y.at(axes)
    :high => @high * y.at(axes) - y.at(at)
  }
}

// Whether `y` is a point in the window, and the shadow of a point of the region.
pub spec fn Scene.shows(self, y: Row) -> Bool {
  opaque
  y.at(@axes.size) > 0
    and (every at, interval in @window {
      interval.room(:low, y, at, @axes.size) >= 0 and interval.room(:high, y, at, @axes.size) >= 0
    })
    and any x: Row {
      is_point_of(x, @space, @limits) and is_same_point(@shadow_of(x), y, @axes.size)
    }
}

// Whether some plane has just this corner on it, so that it isn't between any of the others.
pub spec fn sticks_out(corners: [Row], at: Int) -> Bool {
  opaque
  any plane: Row {
    every other, corner in corners { plane.dot(corner).sign() == Int(other != at) }
  }
}

// Whether no inequality cuts off a point that's shown without cutting off one of these.
pub spec fn Scene.is_spanned_by(self, corners: [Row]) -> Bool {
  opaque
  every y: Row {
    every cut: Row {
      if @shows(y) and cut.entries.size == @axes.size + 1 and cut.dot(y) < 0 {
        any corner in corners { cut.dot(corner) < 0 }
      }
    }
  }
}

// What's shown is just the weighted averages of these, and none is to spare. They're in lowest
// terms, and in order.
pub spec fn Scene.has_corners(self, corners: [Row]) -> Bool {
  corners.size > 0
    and (every at, corner in corners { @shows(corner) and sticks_out(corners, at) })
    and @is_spanned_by(corners)
    and unique.are_lowest(corners, @axes.size + 1)
    and ray_order.are_in_order(corners, @axes.size)
}

// Whether `y` is a direction that goes along every plane that has all of the corners on it.
pub spec fn goes_along(y: Row, corners: [Row], axes: Int) -> Bool {
  opaque
  y.at(axes) == 0 and every plane: Row {
    if plane.entries.size == axes + 1 and every corner in corners { plane.dot(corner) == 0 } {
      plane.dot(y) == 0
    }
  }
}

// The dimension is the number of such directions that are independent.
pub spec fn span_dimensions(corners: [Row], axes: Int, count: Int) -> Bool {
  opaque
  any span: Frame {
    spans.have_dimension(axes + 1, span.walls, count)
      and every y: Row { is_along(y, span.walls) == goes_along(y, corners, axes) }
  }
}

// theory/turning.stet says what it means for an outline to go around.
pub spec fn View.has_right_outline(self, axes: Int) -> Bool {
  if @dimension != 2 { return @outline.is_empty() }
  turning.is_polygons_outline(@outline, turning.spots(point_rows(@corners), axes), axes)
}

pub spec fn Scene.goes_beyond(self, plane: Row) -> Bool {
  opaque
  any x: Row {
    is_point_of(x, @space, @limits) and plane.dot(@shadow_of(x)) < 0
  }
}

// Whether a plane is this end of the window, and the shadow goes on beyond it.
pub spec fn Scene.is_windows_end(self, plane: Row, axis: Int, end: End) -> Bool {
  @goes_beyond(plane) and any at in 0..min(@axes.size, @window.size) {
    @axes[at] == axis and every y: Row {
      plane.dot(y).sign() == @window[at].room(end, y, at, @axes.size).sign()
    }
  }
}

// Whether `x` is a point that satisfies the limits with these labels.
pub spec fn Scene.lets_through(self, labels: [Text], x: Row) -> Bool {
  x.at(@space) > 0 and every limit in @limits { not labels.has(limit.label) or limit.allows(x) }
}

// Whether the shadow would go beyond a plane without one of these limits.
pub spec fn Scene.needs(self, labels: [Text], label: Text, plane: Row) -> Bool {
  opaque
  any x: Row {
    @lets_through(labels.filter(other => other != label), x) and plane.dot(@shadow_of(x)) < 0
  }
}

// Whether these are the sorted labels of limits that keep the shadow behind a plane, with none to
// spare.
pub spec fn Scene.are_just_enough(self, labels: [Text], plane: Row) -> Bool {
  are_labels_in_order(labels, @limits)
    and (every x: Row {
      not @lets_through(labels, x) or plane.dot(@shadow_of(x)) >= 0
    })
    and every label in labels { @needs(labels, label, plane) }
}

pub spec fn Scene.is_formed_by(self, plane: Row, boundary: Boundary) -> Bool {
  opaque
  match boundary {
    :window(axis, end) => @is_windows_end(plane, axis, end)
    :limits(labels) => @are_just_enough(labels, plane)
  }
}

// Whether this is what forms the line through two corners, which has the polygon inside it.
pub spec fn Scene.has_side(self, corners: [Row], from: Size, to: Size, side: Boundary) -> Bool {
  opaque
  from < corners.size and to < corners.size and any plane: Row {
    bounding.supports(plane, corners)
      and plane.dot(corners[from]) == 0
      and plane.dot(corners[to]) == 0
      and @is_formed_by(plane, side)
  }
}

pub spec fn View.has_right_sides(self, scene: Scene) -> Bool {
  opaque
  if @dimension != 2 or scene.axes.size != 2 { return @sides.is_empty() }
  scene.has_sides(point_rows(@corners), @outline, @sides)
}

pub spec fn Scene.has_sides(self, corners: [Row], around: [Size], sides: [Boundary]) -> Bool {
  sides.size == around.size and every at, side in sides {
    @has_side(corners, around[at], around[next_place(at, around.size)], side)
  }
}

// Whether the plane has some of the corners on it, and all the others strictly inside it.
pub spec fn has_just(plane: Row, corners: [Row], on: [Size]) -> Bool {
  every at, corner in corners {
    plane.dot(corner).sign() == if any each in on { each == at } { 0 } else { 1 }
  }
}

// Whether a face goes around just the corners on a plane that has the solid inside it, as seen from
// outside, and says what forms that plane.
pub spec fn Scene.has_face(self, corners: [Row], face: ViewFace) -> Bool {
  opaque
  any plane: Row {
    bounding.supports(plane, corners)
      and has_just(plane, corners, face.outline)
      and turning.is_outline(
        face.outline,
        turning.spots(corners, 3),
        turning.spot(plane, 3).opposite(),
      )
      and @is_formed_by(plane, face.formed_by)
  }
}

pub spec fn ViewFace.has_all_on(self, plane: Row, corners: [Row]) -> Bool {
  every at, corner in corners {
    plane.dot(corner) != 0 or any each in @outline { each == at }
  }
}

// Whether some face has all the corners where any plane touches the solid from outside.
pub spec fn cover_the_surface(faces: [ViewFace], corners: [Row]) -> Bool {
  opaque
  every plane: Row {
    if plane.entries.size == 4
        and bounding.supports(plane, corners)
        and any corner in corners { plane.dot(corner) == 0 } {
      any face in faces { face.has_all_on(plane, corners) }
    }
  }
}

pub spec fn ViewFace.is_part_of(self, other: ViewFace) -> Bool {
  opaque
  every at in @outline { other.outline.has(at) }
}

// No face is missing, and none is a repeat, or just an edge or a corner of another.
pub spec fn Scene.has_faces(self, corners: [Row], faces: [ViewFace]) -> Bool {
  (every face in faces { @has_face(corners, face) })
    and cover_the_surface(faces, corners)
    and every j in 0..faces.size {
      every i in 0..j {
        faces[i].outline <= faces[j].outline
          and not faces[i].is_part_of(faces[j])
          and not faces[j].is_part_of(faces[i])
      }
    }
}

pub spec fn View.has_right_faces(self, scene: Scene) -> Bool {
  opaque
  if @dimension == 3 { scene.has_faces(point_rows(@corners), @faces) } else { @faces.is_empty() }
}

// Whether a point could go for ever without breaking a limit, while its shadow moves too.
pub spec fn Scene.has_endless_shadow(self) -> Bool {
  opaque
  any x: Row {
    x.at(@space) == 0 and satisfies(x, @limits) and any axis in @axes { x.at(axis) != 0 }
  }
}

pub spec fn Scene.has_huge_corner(self) -> Bool {
  opaque
  any exact: Frame {
    @has_corners(exact.rays) and any corner in exact.rays { not row_fits(corner) }
  }
}

// Whether this is why a good request has nothing to draw. No two of these can both be true, and
// none can be if the scene has corners that fit.
pub spec fn Scene.is_hidden_by(self, error: ViewError) -> Bool {
  match error {
    :refused(_) => false
    :empty => not can_be_met(@space, @limits)
    :out_of_sight => can_be_met(@space, @limits) and every y: Row { not @shows(y) }
    :endless => can_be_met(@space, @limits) and @window.is_empty() and @has_endless_shadow()
    :overflow => @has_huge_corner()
  }
}
