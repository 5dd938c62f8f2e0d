// Connects the cone's code to the theory of its rays.

part of cone

// Comparing the sets of walls that rays touch finds the same faces as comparing their slacks.
proof fn touches_show_face(cone: Cone, i: Int, j: Int, k: Int) {
  require 0 <= i < cone.rays.size, 0 <= j < cone.rays.size, 0 <= k < cone.rays.size

  spec (a, b, c) = (cone.rays[i].touches, cone.rays[j].touches, cone.rays[k].touches)
  spec rays = cone.frame().rays
  claim is_on_shared_face(rays[k], rays[i], rays[j], cone.frame().walls)
    == every wall: Int { c.has(wall) or not (a.has(wall) and b.has(wall)) }
}

// Whether each of these sets has the same numbers as one of the others.
spec fn are_among(sets: [BitSet], others: [BitSet]) -> Bool {
  every set in sets {
    any other in others {
      every at: Int { set.has(at) == other.has(at) }
    }
  }
}

// The walls that a ray doesn't touch make no difference to its edges, and nor do the level ones.
proof fn wanted_are_enough(
  cone: Cone,
  wanted: BitSet,
  rays_on: [BitSet],
  sets: [BitSet],
  ray_sets: [BitSet],
  at: Int,
) {
  require 0 <= at < cone.rays.size, cone.are_rays_on(rays_on, wanted, cone.rays.size)
  require every wall in 0..cone.walls.size {
    wanted.has(wall) or cone.frame().is_level(wall) or not cone.rays[at].touches.has(wall)
  }

  require every set in sets {
    any rays in rays_on { identical(rays, set) }
  }

  require every wall, rays in rays_on {
    not wanted.has(wall) or any set in sets { identical(rays, set) }
  }

  require are_among(ray_sets, sets), are_among(sets, ray_sets)
  claim cone.are_ray_sets_at(ray_sets, at)

  rays = cone.frame().rays
  prove every other in 0..rays.size {
    every third in 0..rays.size {
      is_on_shared_face(rays[third], rays[at], rays[other], cone.frame().walls)
        == is_in_sets_of(third, at, other, ray_sets)
    }
  } by {
    touches_show_face(cone, at, other, third)
    prove is_in_sets_of(third, at, other, rays_on) == is_in_sets_of(third, at, other, sets)
  }
}

// Whether the ray at `a` is in each of these sets that the one at `b` is.
spec fn is_as_close(a: Int, b: Int, ray_sets: [BitSet]) -> Bool {
  every set in ray_sets { set.has(a) or not set.has(b) }
}

// Whether the neighbors of the ray at `at` are the rays that no third is as close as.
spec fn Cone.are_own_sets(self, at: Int, ray_sets: [BitSet]) -> Bool {
  opaque
  every other in 0..@rays.size {
    @frame().are_adjacent(at, other)
      == (other != at and every third in 0..@rays.size {
        third == at or third == other or not is_as_close(third, other, ray_sets)
      })
  }
}

proof fn own_sets_decide(cone: Cone, at: Int, ray_sets: [BitSet], own: [BitSet]) {
  require cone.are_ray_sets_at(ray_sets, at), identical(own, ray_sets.filter(set => set.has(at)))
  claim cone.are_own_sets(at, own)

  prove every other in 0..cone.rays.size {
    every third in 0..cone.rays.size {
      is_in_sets_of(third, at, other, ray_sets) == is_as_close(third, other, own)
    }
  }
}

// Whether `closest` has the open rays that are as close as any one of its own, and `apart` has the
// rays that one isn't as close as.
spec fn are_closest(closest: BitSet, apart: BitSet, open: BitSet, ray_sets: [BitSet]) -> Bool {
  (any at: Int { closest.has(at) }) and every at: Int {
    if closest.has(at) {
      every other: Int {
        closest.has(other) == (open.has(other) and is_as_close(other, at, ray_sets))
          and apart.has(other) == not is_as_close(at, other, ray_sets)
      }
    }
  }
}

// The neighbors that aren't open have been found, and what's as close as an open ray is open too.
spec fn Cone.is_sifted(self, at: Int, ray_sets: [BitSet], open: BitSet, found: BitSet) -> Bool {
  (every other: Int {
    found.has(other) == (@frame().are_adjacent(at, other) and not open.has(other))
  })
    and every other: Int {
      if open.has(other) {
        0 <= other < @rays.size and other != at and every third in 0..@rays.size {
          third == at or open.has(third) or not is_as_close(third, other, ray_sets)
        }
      }
    }
}

spec fn count_before(set: BitSet, end: Size) -> Int {
  claim result >= 0

  if end == 0 { 0 } else { count_before(set, end - 1) + Int(set.has(end - 1)) }
}

proof fn fewer_are_left(before: BitSet, after: BitSet, gone: Int, end: Size) {
  require every at: Int { before.has(at) or not after.has(at) }
  require 0 <= gone <= Int.max_value(), before.has(gone), not after.has(gone)
  claim count_before(after, end) + Int(gone < end) <= count_before(before, end)

  if end > 0 { fewer_are_left(before, after, gone, end - 1) }
}

proof fn pass_keeps_sifted(
  cone: Cone,
  at: Int,
  ray_sets: [BitSet],
  was_open: BitSet,
  was_found: BitSet,
  closest: BitSet,
  apart: BitSet,
  taken: Int,
  open: BitSet,
  found: BitSet,
) {
  spec is_alone = every other: Int { other == taken or not closest.has(other) }

  require Int.min_value() <= taken <= Int.max_value()
  require cone.are_own_sets(at, ray_sets), cone.is_sifted(at, ray_sets, was_open, was_found)
  require are_closest(closest, apart, was_open, ray_sets), closest.has(taken)
  require every other: Int {
    open.has(other) == (was_open.has(other) and apart.has(other))
  }

  require every other: Int {
    found.has(other) == (was_found.has(other) or (other == taken and is_alone))
  }

  claim cone.is_sifted(at, ray_sets, open, found)
  claim count_before(open, cone.rays.size) < count_before(was_open, cone.rays.size)

  unfold cone.are_own_sets(at, ray_sets)
  fewer_are_left(was_open, open, taken, cone.rays.size)
  prove cone.frame().are_adjacent(at, taken) == is_alone
}

// The positions before `end` of the rays that aren't outside a wall.
spec fn kept_before(signs: [Int], end: Int) -> List<Int> {
  require end <= signs.size
  claim every at in result { 0 <= at < end and signs[at] >= 0 }
  claim every at in 0..end { signs[at] < 0 or result.has(at) }
  claim every j in 0..result.size {
    every i in 0..j { result[i] < result[j] }
  }

  if end <= 0 { return [] }
  if signs[end - 1] < 0 {
    kept_before(signs, end - 1)
  } else {
    kept_before(signs, end - 1) + [end - 1]
  }
}

// Whether `kept` is what's left of the first `end` rays, given a wall that's to go at `position`.
spec fn are_kept(kept: [Ray], rays: [Ray], signs: [Int], end: Int, position: Int) -> Bool {
  end <= rays.size == signs.size
    and kept.size == kept_before(signs, end).size
    and every k, at in kept_before(signs, end) {
      kept[k].vector == rays[at].vector and every wall: Int {
        kept[k].touches.has(wall)
          == (rays[at].touches.has(wall) or (wall == position and signs[at] == 0))
      }
    }
}

// Whether these are the edges from the first `end` rays that cross a wall, each just once.
spec fn are_edges_across(edges: [(Size, Size)], frame: Frame, signs: [Int], end: Int) -> Bool {
  signs.size == frame.rays.size
    and (every edge in edges {
      edge.0 < end and frame.are_adjacent(edge.0, edge.1) and signs[edge.0] < 0 < signs[edge.1]
    })
    and (every outside in 0..min(end, signs.size) {
      every inside in 0..signs.size {
        if signs[outside] < 0 < signs[inside] and frame.are_adjacent(outside, inside) {
          any edge in edges { edge.0 == outside and edge.1 == inside }
        }
      }
    })
    and every j in 0..edges.size {
      every i in 0..j { edges[i] != edges[j] }
    }
}

// Whether this is where the edge between two rays crosses the next wall.
spec fn Cone.is_crossing(self, ray: Ray, outside: Int, inside: Int, wall: Row) -> Bool {
  0 <= outside < @rays.size
    and 0 <= inside < @rays.size
    and ray.fits(@space, rows_of(@walls) + [wall])
    and wall.dot(row_of(ray.vector)) == 0
    and is_between(row_of(ray.vector), @frame().rays[outside], @frame().rays[inside])
}

proof fn cut_is_right(before: Frame, wall: Row, signs: [Int], edges: [(Size, Size)], after: Frame) {
  require before.is_right(), wall.entries.size == before.size, before.has_lines_in(wall)
  require are_edges_across(edges, before, signs, signs.size)
  require every at, ray in before.rays { signs[at] == wall.dot(ray).sign() }
  require after.size == before.size,
    after.walls == before.walls + [wall],
    after.lines == before.lines

  spec kept = kept_before(signs, signs.size)

  require after.rays.size == kept.size + edges.size
  require every k, at in kept { after.rays[k] == before.rays[at] }
  require every k, edge in edges {
    wall.dot(after.rays[kept.size + k]) == 0
      and is_between(after.rays[kept.size + k], before.rays[edge.0], before.rays[edge.1])
  }

  claim after.is_right()

  same = kept_before(signs, signs.size).map(at => Span { outside: at, inside: at })
  across = edges.map(edge => Span { outside: edge.0, inside: edge.1 })
  spans = same + across

  prove every span: Span {
    if cutting.makes_ray(before, wall, span) { spans.has(span) }
  }

  cutting.cutting_is_right(before, wall, spans, after)
}

// The new ray lies in every old wall, and is off the new one.
proof fn halving_keeps_level(level: BitSet, before: Frame, wall: Row, after: Frame) {
  spec count = before.rays.size

  require is_level_set(level, before), after.walls == before.walls + [wall]
  require after.rays.size == count + 1, wall.dot(after.rays[count]) > 0
  require row.is_along(after.rays[count], before.walls)
  require every i in 0..count {
    is_slid(after.rays[i], before.rays[i], after.rays[count], wall)
  }

  claim is_level_set(level, after)
}

// With enough of a ray that's strictly inside the new wall, any old ray is inside it too.
proof fn cut_keeps_level(level: BitSet, before: Frame, wall: Row, signs: [Int], after: Frame) {
  require before.is_right(), after.is_right(), after.walls == before.walls + [wall]
  require is_level_set(level, before), signs.size == before.rays.size
  require every at, ray in before.rays { signs[at] == wall.dot(ray).sign() }
  claim if any sign in signs { sign > 0 } { is_level_set(level, after) }

  inside = signs.find_where(sign => sign > 0) else return
  inner = before.rays[inside]
  prove is_inside(inner, after.walls), after.slack(before.walls.size, inner) > 0
  if after.is_level(before.walls.size) { lies_in_level_wall(after, before.walls.size, inner) }
  prove every at in 0..before.walls.size { after.is_level(at) == before.is_level(at) } by {
    if before.is_level(at) {
      prove every ray in after.rays { after.slack(at, ray) == 0 } by {
        lies_in_level_wall(before, at, ray)
      }
    }

    if after.is_level(at) {
      prove every ray in before.rays { before.slack(at, ray) == 0 } by {
        lies_in_level_wall(after, at, row.mix(wall.dot(ray).abs(), inner, 1, ray))
      }
    }
  }
}

proof fn all_are_kept(signs: [Int], end: Int) {
  require 0 <= end <= signs.size
  claim kept_before(signs, end).size <= end
  claim if kept_before(signs, end).size == end {
    every k, at in kept_before(signs, end) { at == k }
  }

  if end > 0 { all_are_kept(signs, end - 1) }
}

spec fn precedes(cone: Frame, i: Int, j: Int) -> Bool {
  0 <= i < cone.rays.size
    and 0 <= j < cone.rays.size
    and is_before(cone.rays[i], cone.rays[j], cone.size - 1)
}

// Whether each of the rays at these positions comes before the next.
spec fn is_sequence(cone: Frame, sequence: [Size]) -> Bool {
  every at in 1..sequence.size { precedes(cone, sequence[at - 1], sequence[at]) }
}

proof fn insertion_keeps_sequence(cone: Frame, before: [Size], place: Int, after: [Size]) {
  spec next = before.size

  require cone.is_right(),
    next < cone.rays.size,
    is_arrangement(before, next),
    is_sequence(cone, before)
  require 0 <= place <= next, after.size == next + 1, after[place] == next
  require every at in 0..place { after[at] == before[at] },
    every at in place..next { after[at + 1] == before[at] }
  require place == 0 or not precedes(cone, next, before[place - 1])
  require place == next or precedes(cone, next, before[place])

  claim is_arrangement(after, next + 1), is_sequence(cone, after)

  // Two rays never tie, since one lies in a wall that the other doesn't.
  if place > 0 and not precedes(cone, before[place - 1], before.size) {
    (i, j) = (before[place - 1], before.size)
    ray_order.tie_is_parallel(cone.rays[i], cone.rays[j], cone.size - 1, cone.wall_between(i, j))
  }
}

// The order of a cone's walls and rays doesn't matter.
proof fn sorted_is_right(before: Frame, order: [Size], sequence: [Size], after: Frame) {
  require before.is_right(), after.size == before.size, after.lines == before.lines
  require is_arrangement(order, before.walls.size), after.walls.size == order.size
  require every place, at in order { after.walls[place] == before.walls[at] }
  require is_arrangement(sequence, before.rays.size), is_sequence(before, sequence)
  require after.rays.size == sequence.size,
    every place, at in sequence { after.rays[place] == before.rays[at] }
  claim after.is_right(), are_in_order(after.rays, after.size - 1)

  between = Frame { ..before, rays: after.rays }
  prove frame.have_same_rows(before.rays, after.rays),
    frame.have_same_rows(before.walls, after.walls)
  prove frame.has_every_face(before.walls, after.rays)

  frame.any_wall_order_is_right(between, after)
  ray_order.neighbors_are_enough(after.rays, after.size - 1)
}

proof fn sorting_keeps_level(before: Frame, order: [Size], sequence: [Size], after: Frame) {
  require is_arrangement(order, before.walls.size), after.walls.size == order.size
  require every place, at in order { after.walls[place] == before.walls[at] }
  require is_arrangement(sequence, before.rays.size), after.rays.size == sequence.size
  require every place, at in sequence { after.rays[place] == before.rays[at] }
  claim every place, at in order { after.is_level(place) == before.is_level(at) }
}

pub proof fn sorted_cones_are_identical(a: Cone, b: Cone) {
  require a.is_sorted(), b.is_sorted(), a.space == b.space, rows_of(a.walls) == rows_of(b.walls)
  claim identical(a, b)

  unique.only_one_frame(a.frame(), b.frame())
  same_rows_are_same_vectors(a.walls, b.walls)
  same_rows_are_same_vectors(a.lines, b.lines)
  position_set.tidy_sets_are_identical(a.level, b.level)
  prove every at in 0..a.rays.size { identical(a.rays[at], b.rays[at]) } by {
    vector.same_row_is_same_vector(a.rays[at].vector, b.rays[at].vector)
    position_set.tidy_sets_are_identical(a.rays[at].touches, b.rays[at].touches)
  }
}

proof fn same_rows_are_same_vectors(a: [Vector], b: [Vector]) {
  require rows_of(a) == rows_of(b)
  claim a == b

  prove every at in 0..a.size { a[at] == b[at] } by { vector.same_row_is_same_vector(a[at], b[at]) }
}
