// Connects the cone of a view's visible part to the limits and the window as the caller wrote them.

part of halfspaces

// Whether the two walls after the first `1 + 2 * at` are the ends of an interval.
spec fn has_interval(walls: [Row], interval: Interval, at: Int, axes: Int) -> Bool {
  0 <= at and 2 * at + 2 < walls.size and every y: Row {
    walls[2 * at + 1].dot(y).sign() == interval.room(:low, y, at, axes).sign()
      and walls[2 * at + 2].dot(y).sign() == interval.room(:high, y, at, axes).sign()
  }
}

spec fn is_visible_part(seen: Frame, whole: Frame, places: [Int], window: [Interval]) -> Bool {
  seen.size == places.size
    and seen.is_weighted()
    and 2 * window.size < seen.walls.size
    and (every at, interval in window { has_interval(seen.walls, interval, at, seen.size - 1) })
    and casting.enclose(seen.walls[2 * window.size + 1..], whole.walls, places)
}

// Whether these are the low and the high end of each interval, in order.
spec fn are_ends_of(ends: [WindowEnd], axes: [Int], window: [Interval]) -> Bool {
  ends.size == 2 * window.size and window.size <= axes.size and every k, each in ends {
    each.axis == axes[k / 2]
      and (each.end == :low) == (k % 2 == 0)
      and each.wall.size == axes.size + 1
      and every y: Row {
        row_of(each.wall).dot(y).sign() == window[k / 2].room(each.end, y, k / 2, axes.size).sign()
      }
  }
}

// Whether the walls after a cone's first begin with those of a window's ends.
spec fn starts_with_ends(seen: Frame, ends: [WindowEnd]) -> Bool {
  ends.size < seen.walls.size and every at, end in ends { seen.walls[at + 1] == row_of(end.wall) }
}

// Whether a cone has the walls of a window's ends, and then those of a shadow.
spec fn is_cut_to(seen: Frame, whole: Frame, places: [Int], ends: [WindowEnd]) -> Bool {
  seen.size == places.size
    and seen.is_weighted()
    and starts_with_ends(seen, ends)
    and casting.enclose(seen.walls[ends.size + 1..], whole.walls, places)
}

proof fn cuts_keep_ends(
  before: Frame,
  planes: [Row],
  seen: Frame,
  whole: Frame,
  places: [Int],
  ends: [WindowEnd],
) {
  require before.walls.size == ends.size + 1, starts_with_ends(before, ends)
  require before.walls.is_prefix_of(seen.walls)
  require frame.have_same_rows(seen.walls[before.walls.size..], planes)
  require casting.enclose(planes, whole.walls, places), seen.size == places.size, seen.is_weighted()
  claim is_cut_to(seen, whole, places, ends)
}

proof fn ends_make_visible_part(
  seen: Frame,
  whole: Frame,
  places: [Int],
  axes: [Int],
  window: [Interval],
  ends: [WindowEnd],
) {
  require is_cut_to(seen, whole, places, ends), are_ends_of(ends, axes, window)
  require places.size == axes.size + 1
  claim is_visible_part(seen, whole, places, window)
}

spec fn Sorted.scene(self, axes: [Int], window: [Interval]) -> Scene {
  Scene { space: @axes(), limits: @inequalities.list, axes, window }
}

spec fn Scene.is_good(self) -> Bool {
  2 <= @axes.size <= 3
    and (every axis in @axes { 0 <= axis < @space })
    and (@window.is_empty() or @window.size == @axes.size)
}

// Whether `whole` is the cone of the scene's region, and `seen` is that of its visible part.
spec fn Scene.has_cones(self, whole: Frame, seen: Frame) -> Bool {
  @is_good()
    and has_walls_of(whole, @space, @limits)
    and unique.is_standard(seen)
    and is_visible_part(seen, whole, @axes + [@space], @window)
}

// Whether a cone has corners, and no endless directions.
spec fn is_bounded(seen: Frame) -> Bool {
  seen.rays.size > 0
    and seen.lines.is_empty()
    and every ray in seen.rays { ray.at(seen.size - 1) > 0 }
}

proof fn inside_visible_part(seen: Frame, whole: Frame, places: [Int], window: [Interval], y: Row) {
  require is_visible_part(seen, whole, places, window)

  spec count = seen.size - 1
  claim is_inside(y, seen.walls)
    == (y.at(count) >= 0
      and casting.is_cast(y, whole.walls, places)
      and every at, interval in window {
        interval.room(:low, y, at, count) >= 0 and interval.room(:high, y, at, count) >= 0
      })

  last = 2 * window.size
  prove is_inside(y, seen.walls[last + 1..]) == casting.is_cast(y, whole.walls, places)
  prove every at, interval in window {
    seen.slack(2 * at + 1, y).sign() == interval.room(:low, y, at, seen.size - 1).sign()
      and seen.slack(2 * at + 2, y).sign() == interval.room(:high, y, at, seen.size - 1).sign()
  }

  if seen.walls.find_where(wall => wall.dot(y) < 0) is some(wall) {
    if 0 < wall <= last {
      at = (wall - 1) / 2
      prove window[at].room(:low, y, at, seen.size - 1) < 0
        or window[at].room(:high, y, at, seen.size - 1) < 0
    }
  }
}

proof fn cast_is_shadow(scene: Scene, whole: Frame, y: Row) {
  require scene.is_good(), has_walls_of(whole, scene.space, scene.limits), y.at(scene.axes.size) > 0
  claim casting.is_cast(y, whole.walls, scene.axes + [scene.space]) == any x: Row {
    is_point_of(x, scene.space, scene.limits)
      and is_same_point(scene.shadow_of(x), y, scene.axes.size)
  }

  (places, count) = (scene.axes + [scene.space], scene.axes.size)
  prove every x: Row {
    if is_point_of(x, scene.space, scene.limits) and is_same_point(scene.shadow_of(x), y, count) {
      casting.is_cast(y, whole.walls, places)
    }
  } by {
    scaled = row.mix(y.at(count), x, 0, x)

    prove Source { x: scaled, scale: x.at(scene.space) }.casts(y, whole.walls, places)
  }

  prove every source: Source {
    if source.casts(y, whole.walls, places) {
      is_point_of(source.x, scene.space, scene.limits)
        and is_same_point(scene.shadow_of(source.x), y, count)
    }
  }
}

proof fn shown_is_inside(scene: Scene, whole: Frame, seen: Frame) {
  require scene.has_cones(whole, seen)
  claim every y: Row {
    scene.shows(y) == (y.at(scene.axes.size) > 0 and is_inside(y, seen.walls))
  } by {
    if y.at(scene.axes.size) > 0 {
      inside_visible_part(seen, whole, scene.axes + [scene.space], scene.window, y)
      cast_is_shadow(scene, whole, y)
    }
  }
}

proof fn nothing_is_shown(scene: Scene, whole: Frame, seen: Frame) {
  require scene.has_cones(whole, seen), not seen.has_point()
  claim every y: Row { not scene.shows(y) }

  shown_is_inside(scene, whole, seen)
  prove every y: Row { not (y.at(scene.axes.size) > 0 and is_inside(y, seen.walls)) } by {
    if y.at(scene.axes.size) > 0 and is_inside(y, seen.walls) {
      prove seen.walls[0].dot(seen.rays[seen.ray_beside(y, seen.walls[0])]) > 0
    }
  }
}

// A direction in the visible part gets past any window, and is cast by one in the region.
proof fn direction_is_endless(scene: Scene, whole: Frame, seen: Frame, y: Row) {
  require scene.has_cones(whole, seen), is_inside(y, seen.walls)
  require y.at(scene.axes.size) == 0, y.lead(seen.size) < seen.size
  claim scene.window.is_empty(), scene.has_endless_shadow()

  inside_visible_part(seen, whole, scene.axes + [scene.space], scene.window, y)
}

proof fn unbounded_is_endless(scene: Scene, whole: Frame, seen: Frame) {
  require scene.has_cones(whole, seen), seen.has_point(), not is_bounded(seen)
  claim scene.window.is_empty(), scene.has_endless_shadow()

  points_come_first(seen)
  if seen.lines.is_empty() {
    ray = seen.rays[seen.rays.find_where(each => each.at(seen.size - 1) <= 0) else never]
    wall = seen.walls[seen.walls.find_where(each => each.dot(ray) != 0) else never]
    if ray.lead(seen.size) == seen.size { row.zero_dot(wall, ray, seen.size) }
    direction_is_endless(scene, whole, seen, ray)
  } else {
    direction_is_endless(scene, whole, seen, seen.lines[0])
  }
}

// The sum of the walls that a ray lies in has no other ray on it.
proof fn ray_sticks_out(cone: Frame, at: Int) {
  require cone.is_right(), 0 <= at < cone.rays.size
  claim sticks_out(cone.rays, at)

  walls = cone.walls.filter(wall => wall.dot(cone.rays[at]) == 0)
  plane = spans.sum_of(walls)
  prove every other, ray in cone.rays { plane.dot(ray).sign() == Int(other != at) } by {
    row.dot_commutes(plane, ray)
    if other != at { prove walls.has(cone.wall_between(at, other)) }
  }
}

proof fn rays_are_corners(scene: Scene, whole: Frame, seen: Frame) {
  require scene.has_cones(whole, seen), is_bounded(seen)
  claim scene.has_corners(seen.rays)

  shown_is_inside(scene, whole, seen)
  prove every at, ray in seen.rays { scene.shows(ray) and sticks_out(seen.rays, at) } by {
    ray_sticks_out(seen, at)
  }

  prove every y: Row {
    every cut: Row {
      if scene.shows(y) and cut.entries.size == seen.size and cut.dot(y) < 0 {
        any corner in seen.rays { cut.dot(corner) < 0 }
      }
    }
  } by {
    if scene.shows(y) and cut.entries.size == seen.size and cut.dot(y) < 0 {
      prove cut.dot(seen.rays[seen.ray_beside(y, cut)]) < 0
    }
  }
}

// Whether this is why a cone gives no corners.
spec fn is_fault_of(error: ViewError, seen: Frame) -> Bool {
  match error {
    :out_of_sight => not seen.has_point()
    :endless => seen.has_point() and not is_bounded(seen)
    :overflow => is_bounded(seen) and not fits(seen)
    else => false
  }
}

proof fn fault_is_right(scene: Scene, whole: Frame, seen: Frame) {
  require scene.has_cones(whole, seen), can_be_met(scene.space, scene.limits)
  claim every error: ViewError { not is_fault_of(error, seen) or scene.is_hidden_by(error) }

  if not seen.has_point() {
    nothing_is_shown(scene, whole, seen)
  } else if not is_bounded(seen) {
    unbounded_is_endless(scene, whole, seen)
  } else if not fits(seen) {
    rays_are_corners(scene, whole, seen)
  }
}

// A short way from the center along the level walls is still in the cone.
proof fn level_way_goes_along(cone: Frame, y: Row, plane: Row) {
  require cone.is_right(), cone.is_weighted(), is_bounded(cone), is_along(y, cone.level_rows())
  require plane.entries.size == cone.size, every ray in cone.rays { plane.dot(ray) == 0 }
  claim plane.dot(y) == 0

  middle = spans.center(cone)
  near = forcing.pushed(cone.walls + [plane], middle, y)
  prove every at, wall in cone.walls { wall.dot(near) >= 0 } by {
    prove cone.slack(at, middle) >= 0, (cone.walls + [plane])[at] == wall
  }

  if plane.dot(near) != 0 {
    prove plane.dot(cone.rays[cone.ray_beside(near, plane)]) != 0
  }
}

proof fn corners_span_dimension(cone: Frame, count: Int) {
  require cone.is_right(), cone.is_weighted(), is_bounded(cone), roles.is_dimension(count, cone)
  claim span_dimensions(cone.rays, cone.size - 1, count), count < cone.size

  span = Frame { ..cone, walls: cone.level_rows() }
  prove every y: Row {
    is_along(y, span.walls) == goes_along(y, cone.rays, cone.size - 1)
  } by {
    unfold goes_along(y, cone.rays, cone.size - 1)
    prove span.walls[0].dot(y) == y.at(cone.size - 1)
    prove every plane: Row {
      if is_along(y, span.walls)
          and plane.entries.size == cone.size
          and every ray in cone.rays { plane.dot(ray) == 0 } {
        plane.dot(y) == 0
      }
    } by {
      level_way_goes_along(cone, y, plane)
    }
  }

  prove span.walls[0] == row.unit(cone.size, cone.size - 1)
  spans.is_flat_if_pressed(cone.size - 1, span.walls, count)
}

proof fn spots_are_convex(seen: Frame) {
  require unique.is_standard(seen), is_bounded(seen), 3 <= seen.size <= 4
  claim turning.are_convex(turning.spots(seen.rays, seen.size - 1))

  axes = seen.size - 1
  spots = turning.spots(seen.rays, axes)
  prove every j in 0..spots.size {
    every i in 0..j { turning.comes_before(spots[i], spots[j]) }
  } by {
    turning.spots_have_same_order(seen.rays[i], seen.rays[j], axes)
  }

  prove every at in 0..spots.size { turning.can_stand_alone(spots, at) } by {
    ray_sticks_out(seen, at)
    spot_stands_alone(seen.rays, axes, at)
  }
}

proof fn spot_stands_alone(corners: [Row], axes: Int, at: Int) {
  require sticks_out(corners, at), 2 <= axes <= 3
  require every corner in corners { corner.entries.size == axes + 1 }
  claim turning.can_stand_alone(turning.spots(corners, axes), at)

  spots = turning.spots(corners, axes)
  prove every plane: Row {
    if every other, corner in corners { plane.dot(corner).sign() == Int(other != at) } {
      turning.can_stand_alone(spots, at)
    }
  } by {
    prove every other, corner in corners {
      turning.spot(plane, axes).dot(spots[other]) == plane.dot(corner)
    }

    prove turning.spot(plane, axes).has_only(spots, at)
  }
}

proof fn corners_can_be_drawn(seen: Cone, level: [Size], dimension: Int) {
  require seen.is_sorted(), is_bounded(seen.frame()), 2 <= seen.space <= 3
  require spans.are_level_walls(seen.frame(), level), roles.is_dimension(dimension, seen.frame())
  claim outline.can_be_drawn(seen)
  claim dimension >= seen.space
    or seen.space == 2
    or any wall in level { turning.spot(seen.frame().walls[wall], 3).has_direction() }

  cone = seen.frame()
  spots_are_convex(cone)
  rows = cone.level_rows()
  spans.is_flat_if_pressed(seen.space, rows, dimension)
}

// The order of the limits has no part in any of this.
proof fn same_limits_show_the_same(a: Scene, b: Scene) {
  require a == Scene { ..b, limits: a.limits }, say_the_same(a.limits, b.limits)
  claim every corners: Frame { a.has_corners(corners.rays) == b.has_corners(corners.rays) }
  claim every error: ViewError { a.is_hidden_by(error) == b.is_hidden_by(error) }

  prove every y: Row { a.shows(y) == b.shows(y) }
}
