// Each way of cutting a cone leaves it with exactly the right rays.

import ./basis
import ./frame { Frame, has_every_face, has_none_spare, is_on_face, is_on_shared_face }
import ./row { Row, is_along, is_between, is_inside, is_slid, mix }

// The whole of a space has just one ray, which stands for its origin.
pub proof fn whole_space_is_right(cone: Frame) {
  spec origin = row.unit(cone.size, cone.size - 1)

  require cone.size > 0, cone.walls == [origin], cone.rays == [origin]
  require cone.lines == range_list(0, cone.size - 1).map(axis => row.unit(cone.size, axis))

  claim cone.is_right()

  basis.units_are_basis(cone.size, cone.size - 1, cone.walls)
  prove origin.dot(origin) == 1
}

// A cut by a wall that the line at `at` crosses.
pub proof fn halving_is_right(before: Frame, wall: Row, at: Int, inward: Row, after: Frame) {
  spec count = before.rays.size

  require before.is_right(), wall.entries.size == before.size, wall.dot(inward) > 0
  require after.size == before.size, after.walls == before.walls + [wall]
  require basis.is_halving(before.lines, at, inward, wall, after.lines)
  require after.rays.size == count + 1, after.rays[count] == inward
  require every i in 0..count { is_slid(after.rays[i], before.rays[i], inward, wall) }

  claim after.is_right()

  size = before.size
  basis.halving_keeps_basis(size, before.walls, before.lines, at, inward, wall, after.lines)
  prove is_along(inward, before.walls)
  prove every k, line in before.lines { k == at or inward.at(line.lead(size)) == 0 } by {
    row.unit_picks_entry(size, line.lead(size), inward)
  }

  prove after.allows_ray(inward)
  prove every i in 0..count { after.allows_ray(after.rays[i]) } by {
    prove before.allows_ray(before.rays[i])
    prove every line in after.lines { after.rays[i].at(line.lead(size)) == 0 } by {
      row.slid_entry(after.rays[i], before.rays[i], inward, wall, line.lead(size))
    }
  }

  prove every i in 0..count {
    wall.dot(after.rays[i]) == 0 and every other in before.walls {
      other.dot(after.rays[i]).sign() == other.dot(before.rays[i]).sign()
    }
  }

  prove every x: Row {
    if is_inside(x, after.walls) and not is_along(x, after.walls) {
      any ray in after.rays { is_on_face(ray, x, after.walls) }
    }
  } by {
    found = if is_along(x, before.walls) { count } else { before.ray_on(x) }
    prove is_on_face(after.rays[found], x, after.walls)
  }

  prove every i in 0..count + 1 {
    every j in 0..count + 1 {
      i == j or not is_on_face(after.rays[i], after.rays[j], after.walls)
    }
  } by {
    if i != j and i < count and j < count { prove before.walls.has(before.wall_between(j, i)) }
  }
}

// The positions of two rays, or of the same ray twice.
pub spec data Span { outside: Int, inside: Int }

// Whether these make a ray of the cone that's left by a cut. That's one ray that isn't outside the
// wall, or two that share an edge across it.
pub spec fn makes_ray(cone: Frame, wall: Row, span: Span) -> Bool {
  0 <= span.outside < cone.rays.size
    and 0 <= span.inside < cone.rays.size
    and if span.outside == span.inside {
      wall.dot(cone.rays[span.inside]) >= 0
    } else {
      wall.dot(cone.rays[span.outside]) < 0 < wall.dot(cone.rays[span.inside])
        and cone.are_adjacent(span.outside, span.inside)
    }
}

pub spec fn is_made_from(ray: Row, cone: Frame, wall: Row, span: Span) -> Bool {
  makes_ray(cone, wall, span)
    and if span.outside == span.inside {
      ray == cone.rays[span.inside]
    } else {
      wall.dot(ray) == 0 and is_between(ray, cone.rays[span.outside], cone.rays[span.inside])
    }
}

// Where the segment between two rows crosses a wall.
spec fn crossing(wall: Row, a: Row, b: Row) -> Row {
  opaque

  require wall.dot(a) != 0, wall.dot(b).sign() == -wall.dot(a).sign()
  claim wall.dot(result) == 0, is_between(result, a, b)
  claim every other: Row {
    other.dot(result) == wall.dot(b).abs() * other.dot(a) + wall.dot(a).abs() * other.dot(b)
  }

  mix(wall.dot(b).abs(), a, wall.dot(a).abs(), b)
}

// A mix of one ray with a second is never a multiple of a mix of it with a third.
proof fn retreat_leaves_some(
  cone: Frame,
  i: Int,
  j: Int,
  third: Int,
  found: frame.Retreat,
  p: Int,
  q: Int,
  r: Int,
  first: Row,
  second: Row,
) {
  require cone.is_right(), 0 <= i < cone.rays.size, 0 <= j < cone.rays.size
  require 0 <= third < cone.rays.size, third != j, p > 0, found.kept > 0, found.taken > 0
  require every wall in cone.walls {
    wall.dot(first) == q * wall.dot(cone.rays[i]) + p * wall.dot(cone.rays[j])
      and wall.dot(second) == r * wall.dot(cone.rays[i]) + p * wall.dot(cone.rays[third])
      and wall.dot(found.end) == found.kept * wall.dot(first) - found.taken * wall.dot(second)
  }

  claim not is_along(found.end, cone.walls)

  share = found.kept * q - found.taken * r
  wall = if share >= 0 { cone.wall_between(third, j) } else { cone.wall_between(j, third) }
  (a, b, c) = (wall.dot(cone.rays[i]), wall.dot(cone.rays[j]), wall.dot(cone.rays[third]))
  prove cone.allows_ray(cone.rays[i]), a >= 0
  prove wall.dot(first) == q * a + p * b, wall.dot(second) == r * a + p * c
  prove wall.dot(found.end) == share * a + found.kept * p * b - found.taken * p * c
  prove wall.dot(found.end) != 0
}

// Given two rays on opposite sides of a wall, and a third that's on their shared face and on the
// side of the second, returns a row that lies in the wall, on a smaller face than that.
spec fn tighter_crossing(cone: Frame, wall: Row, i: Int, j: Int, third: Int) -> Row {
  opaque

  require cone.is_right(), 0 <= i < cone.rays.size, 0 <= j < cone.rays.size
  require 0 <= third < cone.rays.size, third != j
  require wall.dot(cone.rays[i]) != 0
  require wall.dot(cone.rays[j]).sign() == -wall.dot(cone.rays[i]).sign()
  require wall.dot(cone.rays[third]).sign() == wall.dot(cone.rays[j]).sign()
  require is_on_shared_face(cone.rays[third], cone.rays[i], cone.rays[j], cone.walls)
  claim is_inside(result, cone.walls), not is_along(result, cone.walls), wall.dot(result) == 0
  claim is_on_shared_face(result, cone.rays[i], cone.rays[j], cone.walls)
  claim not is_on_face(cone.rays[i], result, cone.walls)
    or not is_on_face(cone.rays[j], result, cone.walls)

  (a, b, c) = (cone.rays[i], cone.rays[j], cone.rays[third])
  (first, second) = (crossing(wall, a, b), crossing(wall, a, c))
  prove cone.allows_ray(a), cone.allows_ray(b), cone.allows_ray(c)
  prove every other in cone.walls {
    other.dot(first) >= 0 and (other.dot(first) == 0) == (other.dot(a) == 0 and other.dot(b) == 0)
  }

  prove every other in cone.walls {
    other.dot(second) >= 0 and (other.dot(second) == 0) == (other.dot(a) == 0 and other.dot(c) == 0)
  }

  found = frame.retreat(cone.walls, first, second)
  proof retreat_leaves_some(
    cone,
    i,
    j,
    third,
    found,
    wall.dot(a).abs(),
    wall.dot(b).abs(),
    wall.dot(c).abs(),
    first,
    second,
  )
  found.end
}

// The rays that make a ray on the face of `x`, in the cone that's left by a cut.
spec fn span_on(cone: Frame, wall: Row, x: Row) -> Span {
  opaque

  require cone.is_right(), cone.has_lines_in(wall)
  require is_inside(x, cone.walls), not is_along(x, cone.walls), wall.dot(x) == 0
  decreases frame.looseness(cone.walls, x)
  claim makes_ray(cone, wall, result)
  claim result.outside != result.inside or wall.dot(cone.rays[result.inside]) == 0
  claim is_on_face(cone.rays[result.outside], x, cone.walls)
  claim is_on_face(cone.rays[result.inside], x, cone.walls)

  first = cone.ray_on(x)
  if wall.dot(cone.rays[first]) == 0 { return Span { outside: first, inside: first } }
  rest = frame.retreat(cone.walls, x, cone.rays[first]).end
  prove wall.dot(rest).sign() == -wall.dot(cone.rays[first]).sign()
  second = cone.ray_beside(rest, wall)
  (outside, inside) = if wall.dot(cone.rays[first]) < 0 { (first, second) } else { (second, first) }
  (a, b) = (cone.rays[outside], cone.rays[inside])
  prove is_on_face(a, x, cone.walls), is_on_face(b, x, cone.walls)
  if cone.are_adjacent(outside, inside) { return Span { outside, inside } }

  third = cone.third_ray(outside, inside)
  sign = wall.dot(cone.rays[third])
  if sign == 0 { return Span { outside: third, inside: third } }
  tighter = if sign > 0 {
    tighter_crossing(cone, wall, outside, inside, third)
  } else {
    tighter_crossing(cone, wall, inside, outside, third)
  }

  prove is_on_face(tighter, x, cone.walls), not is_on_face(x, tighter, cone.walls)
  proof frame.smaller_face_is_tighter(cone.walls, x, tighter)
  span_on(cone, wall, tighter)
}

// A ray that a cut makes lies in just the old walls that both of its parents do.
proof fn made_ray_is_between(ray: Row, cone: Frame, wall: Row, span: Span) {
  require cone.is_right(), is_made_from(ray, cone, wall, span)

  spec (a, b) = (cone.rays[span.outside], cone.rays[span.inside])
  claim every other in cone.walls {
    other.dot(ray) >= 0 and (other.dot(ray) == 0) == (other.dot(a) == 0 and other.dot(b) == 0)
  }

  claim cone.allows_ray(ray)

  prove every line in cone.lines { ray.at(line.lead(cone.size)) == 0 } by {
    row.unit_picks_entry(cone.size, line.lead(cone.size), a)
  }
}

// One new ray is only on the face of another if they have the same parents.
proof fn made_rays_differ(cone: Frame, wall: Row, x: Row, of_x: Span, y: Row, of_y: Span) {
  require cone.is_right(), is_made_from(x, cone, wall, of_x), is_made_from(y, cone, wall, of_y)
  require is_on_face(y, x, cone.walls + [wall])
  claim of_x == of_y

  made_ray_is_between(x, cone, wall, of_x)
  made_ray_is_between(y, cone, wall, of_y)
  (a, b) = (cone.rays[of_x.outside], cone.rays[of_x.inside])
  prove is_on_face(y, x, cone.walls), wall.dot(x) != 0 or wall.dot(y) == 0
  prove is_on_shared_face(cone.rays[of_y.outside], a, b, cone.walls)
  prove is_on_shared_face(cone.rays[of_y.inside], a, b, cone.walls)
  unfold has_none_spare(cone.walls, cone.rays)
}

// A cut by a wall that every line lies in. Each new ray comes from the span at the same position.
pub proof fn cutting_is_right(before: Frame, wall: Row, spans: [Span], after: Frame) {
  require before.is_right(), wall.entries.size == before.size, before.has_lines_in(wall)
  require after.size == before.size, after.walls == before.walls + [wall]
  require after.lines == before.lines, after.rays.size == spans.size
  require every at, span in spans { is_made_from(after.rays[at], before, wall, span) }
  require every span: Span {
    if makes_ray(before, wall, span) { spans.has(span) }
  }

  require spans.all_distinct(span => span)
  claim after.is_right()

  prove every at, ray in after.rays { after.allows_ray(ray) } by {
    made_ray_is_between(ray, before, wall, spans[at])
  }

  prove every x: Row {
    if is_inside(x, after.walls) and not is_along(x, after.walls) {
      any ray in after.rays { is_on_face(ray, x, after.walls) }
    }
  } by {
    span = if wall.dot(x) == 0 {
      span_on(before, wall, x)
    } else {
      Span { outside: before.ray_beside(x, wall), inside: before.ray_beside(x, wall) }
    }

    at = spans.find_where(other => other == span) else never
    made_ray_is_between(after.rays[at], before, wall, span)
  }

  prove every i in 0..spans.size {
    every j in 0..spans.size {
      i == j or not is_on_face(after.rays[i], after.rays[j], after.walls)
    }
  } by {
    if is_on_face(after.rays[i], after.rays[j], after.walls) {
      made_rays_differ(before, wall, after.rays[j], spans[j], after.rays[i], spans[i])
    }
  }
}
