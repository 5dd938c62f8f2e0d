// The walls of a cone's shadow are what generates its dual.

import ./frame { Frame }
import ./row { Row, is_inside, mix }

// The row of just the entries at these places.
pub spec fn cast(x: Row, places: [Int]) -> Row {
  opaque

  claim result.entries.size == places.size
  claim every at, place in places { result.at(at) == x.at(place) }

  Row { entries: places.map(place => x.at(place)) }
}

// A row that casts `scale` times another.
pub spec data Source { x: Row, scale: Int }

pub spec fn Source.casts(self, y: Row, walls: [Row], places: [Int]) -> Bool {
  is_inside(@x, walls)
    and @scale > 0
    and every at, place in places { @x.at(place) == @scale * y.at(at) }
}

// Whether `y` is in the shadow of what's inside these walls.
pub spec fn is_cast(y: Row, walls: [Row], places: [Int]) -> Bool {
  opaque
  any source: Source { source.casts(y, walls, places) }
}

pub proof fn casts_its_shadow(x: Row, walls: [Row], places: [Int]) {
  require is_inside(x, walls)
  claim is_cast(cast(x, places), walls, places)

  prove Source { x, scale: 1 }.casts(cast(x, places), walls, places)
}

// Whether the whole shadow is inside a plane.
pub spec fn is_behind(plane: Row, walls: [Row], places: [Int]) -> Bool {
  opaque
  every x: Row {
    if is_inside(x, walls) { plane.dot(cast(x, places)) >= 0 }
  }
}

// Whether these are all in a cone, and any wall that has them inside it has the whole cone.
pub spec fn generate(rows: [Row], cone: Frame) -> Bool {
  (every x in rows { is_inside(x, cone.walls) }) and miss_nothing(rows, cone)
}

pub spec fn miss_nothing(rows: [Row], cone: Frame) -> Bool {
  opaque
  every x: Row {
    every cut: Row {
      if is_inside(x, cone.walls) and cut.entries.size <= cone.size and cut.dot(x) < 0 {
        any listed in rows { cut.dot(listed) < 0 }
      }
    }
  }
}

pub proof fn rays_and_lines_generate(cone: Frame, backward: [Row], rows: [Row]) {
  require cone.is_right(), backward.size == cone.lines.size
  require every at, line in cone.lines {
    every wall: Row { wall.dot(backward[at]) == -wall.dot(line) }
  }

  require rows == cone.rays + cone.lines + backward
  claim generate(rows, cone)

  prove every x: Row {
    every cut: Row {
      if is_inside(x, cone.walls) and cut.entries.size <= cone.size and cut.dot(x) < 0 {
        any listed in rows { cut.dot(listed) < 0 }
      }
    }
  } by {
    if is_inside(x, cone.walls) and cut.entries.size <= cone.size and cut.dot(x) < 0 {
      // If a line crosses the cut, then one way along it is outside.
      if cone.has_lines_in(cut) { prove cut.dot(rows[cone.ray_beside(x, cut)]) < 0 }
    }
  }
}

// The wall of this size that treats a row as the plane's first `count` entries treat its shadow.
pub spec fn lifted(plane: Row, places: [Int], size: Int, count: Int) -> Row {
  opaque

  require 0 <= count <= places.size, size >= 0
  claim result.entries.size == size

  if count == 0 { return Row { entries: range_list(0, size).map(_ => 0) } }
  earlier = lifted(plane, places, size, count - 1)
  Row {
    entries: range_list(0, size).map(axis => {
      earlier.at(axis) + if axis == places[count - 1] { plane.at(count - 1) } else { 0 }
    }),
  }
}

proof fn lifted_dot(plane: Row, places: [Int], size: Int, count: Int, x: Row) {
  require 0 <= count <= places.size, size >= 0, every place in places { 0 <= place < size }
  claim lifted(plane, places, size, count).dot(x) == plane.partial_dot(cast(x, places), count)

  wall = lifted(plane, places, size, count)
  if count > 0 {
    lifted_dot(plane, places, size, count - 1, x)
    (earlier, along) = (lifted(plane, places, size, count - 1), row.unit(size, places[count - 1]))
    row.mixed_wall(1, earlier, plane.at(count - 1), along)
    row.same_products(wall, x, mix(1, earlier, plane.at(count - 1), along), x)
  }
}

pub spec fn are_places(places: [Int], size: Int) -> Bool {
  size >= 0 and every place in places { 0 <= place < size }
}

pub proof fn lifted_looks_the_same(plane: Row, places: [Int], size: Int) {
  require are_places(places, size), plane.entries.size == places.size
  claim every x: Row {
    lifted(plane, places, size, places.size).dot(x) == plane.dot(cast(x, places))
  } by {
    lifted_dot(plane, places, size, places.size, x)
  }
}

// Whether some of the shadow isn't on a plane.
pub spec fn is_off_plane(plane: Row, walls: [Row], places: [Int]) -> Bool {
  opaque
  any y: Row { is_cast(y, walls, places) and plane.dot(y) != 0 }
}

pub proof fn cone_is_off_plane(plane: Row, walls: [Row], places: [Int]) {
  require plane.entries.size == places.size, is_off_plane(plane, walls, places)
  claim any x: Row { is_inside(x, walls) and plane.dot(cast(x, places)) != 0 }

  if every x: Row { not is_inside(x, walls) or plane.dot(cast(x, places)) == 0 } {
    prove every y: Row {
      every source: Source { not source.casts(y, walls, places) or plane.dot(y) == 0 }
    } by {
      if source.casts(y, walls, places) {
        row.dot_is_linear(plane, 1, cast(source.x, places), source.scale, y, 0, y)
      }
    }
  }
}

// A plane has the shadow behind it just if it has what the generators cast.
proof fn generators_decide(cone: Frame, rows: [Row], places: [Int], plane: Row) {
  require generate(rows, cone), are_places(places, cone.size), plane.entries.size == places.size
  claim is_behind(plane, cone.walls, places) == every x in rows { plane.dot(cast(x, places)) >= 0 }

  lifted_looks_the_same(plane, places, cone.size)
}

pub proof fn casts_decide(cone: Frame, rows: [Row], places: [Int], casts: [Row], plane: Row) {
  require generate(rows, cone), are_places(places, cone.size), plane.entries.size == places.size
  require casts.size == rows.size, every at, y in casts { y == cast(rows[at], places) }
  claim is_behind(plane, cone.walls, places) == every y in casts { plane.dot(y) >= 0 }

  generators_decide(cone, rows, places, plane)
}

// A shadow has every positive mix of its rows.
proof fn mix_is_cast(
  walls: [Row],
  places: [Int],
  scale: Int,
  y: Row,
  p: Int,
  a: Row,
  q: Int,
  b: Row,
) {
  require is_cast(a, walls, places), is_cast(b, walls, places), scale > 0, p >= 0, q >= 0
  require every at in 0..places.size { scale * y.at(at) == p * a.at(at) + q * b.at(at) }
  claim is_cast(y, walls, places)

  prove every of_a: Source {
    every of_b: Source {
      if of_a.casts(a, walls, places) and of_b.casts(b, walls, places) { is_cast(y, walls, places) }
    }
  } by {
    if of_a.casts(a, walls, places) and of_b.casts(b, walls, places) {
      x = mix(p * of_b.scale, of_a.x, q * of_a.scale, of_b.x)

      prove Source { x, scale: of_a.scale * of_b.scale * scale }.casts(y, walls, places)
    }
  }
}

// Farkas's lemma: some plane has these rows of the shadow inside it, and not a row that's outside
// the shadow. If the plane for all but the last row won't do, everything slides to it along that
// row, and the plane that's found there is turned to go through the last row.
spec fn separator(walls: [Row], places: [Int], rows: [Row], y: Row) -> Row {
  opaque

  require every x in rows { is_cast(x, walls, places) }, not is_cast(y, walls, places)
  decreases rows.size
  claim result.entries.size == places.size, result.dot(y) < 0
  claim every x in rows { result.dot(x) >= 0 }

  if rows.is_empty() {
    lead = y.lead(places.size)
    prove lead < places.size by {
      if lead == places.size {
        prove Source { x: mix(0, y, 0, y), scale: 1 }.casts(y, walls, places)
      }
    }

    along = row.unit(places.size, lead)
    proof row.mixed_wall(-y.at(lead), along, 0, along)
    return mix(-y.at(lead), along, 0, along)
  }

  (earlier, last) = (rows[..rows.size - 1], rows[rows.size - 1])
  plane = separator(walls, places, earlier, y)
  depth = -plane.dot(last)
  if depth <= 0 { return plane }

  slid = earlier.map(x => mix(depth, x, plane.dot(x), last))
  prove every at, x in earlier { is_cast(slid[at], walls, places) } by {
    mix_is_cast(walls, places, 1, slid[at], depth, x, plane.dot(x), last)
  }

  moved = mix(depth, y, plane.dot(y), last)
  proof if is_cast(moved, walls, places) {
    mix_is_cast(walls, places, depth, y, 1, moved, -plane.dot(y), last)
  }

  other = separator(walls, places, slid, moved)
  turned = mix(depth, other, other.dot(last), plane)
  proof row.mixed_wall(depth, other, other.dot(last), plane)
  prove turned.dot(y) == other.dot(moved), turned.dot(last) == 0
  prove every at, x in earlier { turned.dot(x) == other.dot(slid[at]) } by {
    row.mix_dot(other, depth, x, plane.dot(x), last)
    prove turned.dot(x) == depth * other.dot(x) + other.dot(last) * plane.dot(x)
  }

  turned
}

// Whether these walls have just the shadow inside them.
pub spec fn enclose(planes: [Row], walls: [Row], places: [Int]) -> Bool {
  (every plane in planes {
    plane.entries.size == places.size and is_behind(plane, walls, places)
  }) and every y: Row { is_inside(y, planes) == is_cast(y, walls, places) }
}

pub proof fn behind_is_inside(plane: Row, walls: [Row], places: [Int], y: Row) {
  require plane.entries.size == places.size, is_behind(plane, walls, places)
  require is_cast(y, walls, places)
  claim plane.dot(y) >= 0

  prove every source: Source {
    if source.casts(y, walls, places) { plane.dot(y) >= 0 }
  } by {
    row.dot_is_linear(plane, 1, cast(source.x, places), source.scale, y, 0, y)
  }
}

// The first `size` entries of a row, with zeros where it has none.
pub spec fn resized(x: Row, size: Int) -> Row {
  opaque

  require size >= 0
  claim result.entries.size == size
  claim every axis: Int {
    result.at(axis) == if axis < size { x.at(axis) } else { 0 }
  }

  Row { entries: range_list(0, size).map(axis => x.at(axis)) }
}

// Whether a cone's walls, after the one for its weight, are what these rows cast.
pub spec fn is_dual(dual: Frame, rows: [Row], places: [Int]) -> Bool {
  dual.size == places.size + 1
    and dual.is_weighted()
    and frame.have_same_rows(dual.walls[1..], rows.map(x => resized(cast(x, places), dual.size)))
}

proof fn inside_dual(dual: Frame, rows: [Row], places: [Int], plane: Row) {
  require is_dual(dual, rows, places)
  claim is_inside(plane, dual.walls)
    == (plane.at(places.size) >= 0
      and every x in rows { resized(plane, places.size).dot(cast(x, places)) >= 0 })

  walls = rows.map(x => resized(cast(x, places), dual.size))
  prove every at, x in rows {
    walls[at].dot(plane) == resized(plane, places.size).dot(cast(x, places))
  } by {
    row.same_products(walls[at], plane, resized(plane, places.size), cast(x, places))
  }

  prove is_inside(plane, dual.walls[1..]) == is_inside(plane, walls)
}

pub proof fn dual_gives_walls(
  cone: Frame,
  rows: [Row],
  places: [Int],
  dual: Frame,
  found: [Row],
  planes: [Row],
) {
  require generate(rows, cone), are_places(places, cone.size)
  require is_dual(dual, rows, places), generate(found, dual)
  require planes.size == found.size, every at, x in found { planes[at] == resized(x, places.size) }
  claim enclose(planes, cone.walls, places)

  prove every at, plane in planes { is_behind(plane, cone.walls, places) } by {
    inside_dual(dual, rows, places, found[at])
    generators_decide(cone, rows, places, plane)
  }

  casts = rows.map(x => cast(x, places))
  prove every at, x in rows { is_cast(casts[at], cone.walls, places) } by {
    casts_its_shadow(x, cone.walls, places)
  }

  prove every y: Row { is_inside(y, planes) == is_cast(y, cone.walls, places) } by {
    if is_cast(y, cone.walls, places) {
      prove every plane in planes { plane.dot(y) >= 0 } by {
        behind_is_inside(plane, cone.walls, places, y)
      }
    } else {
      (apart, cut) = (separator(cone.walls, places, casts, y), resized(y, places.size))
      prove resized(apart, places.size) == apart
      prove every at, x in rows { apart.dot(casts[at]) >= 0 }
      inside_dual(dual, rows, places, apart)
      row.same_products(apart, y, cut, apart)
      unfold miss_nothing(found, dual)
      at = found.find_where(x => cut.dot(x) < 0) else never
      row.same_products(cut, found[at], planes[at], y)
    }
  }
}
