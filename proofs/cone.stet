// Connects the cone's code to the theory of its rays.

part of cone

// Comparing the sets of walls that rays touch finds the same faces as comparing their slacks.
proof fn touches_show_face(cone: Cone, i: Int, j: Int, k: Int) {
  require 0 <= i < cone.rays.size, 0 <= j < cone.rays.size, 0 <= k < cone.rays.size

  spec (a, b, c) = (cone.rays[i].touches, cone.rays[j].touches, cone.rays[k].touches)
  spec rays = cone.frame().rays
  claim is_on_shared_face(rays[k], rays[i], rays[j], cone.frame().walls)
    == every wall: Int { c.has(wall) or not (a.has(wall) and b.has(wall)) }
}

// The positions before `end` of the rays that aren't outside a wall.
spec fn kept_before(sides: [Int], end: Int) -> List<Int> {
  require end <= sides.size
  claim every at in result { 0 <= at < end and sides[at] >= 0 }
  claim every at in 0..end { sides[at] < 0 or result.has(at) }
  claim every j in 0..result.size {
    every i in 0..j { result[i] < result[j] }
  }

  if end <= 0 { return [] }
  if sides[end - 1] < 0 {
    kept_before(sides, end - 1)
  } else {
    kept_before(sides, end - 1) + [end - 1]
  }
}

// Whether `kept` is what's left of the first `end` rays, given a wall that's to go at `position`.
spec fn are_kept(kept: [Ray], rays: [Ray], sides: [Int], end: Int, position: Int) -> Bool {
  end <= rays.size == sides.size
    and kept.size == kept_before(sides, end).size
    and every k, at in kept_before(sides, end) {
      kept[k].vector == rays[at].vector and every wall: Int {
        kept[k].touches.has(wall)
          == (rays[at].touches.has(wall) or (wall == position and sides[at] == 0))
      }
    }
}

// Whether these are the edges from the first `end` rays that cross a wall, each just once.
spec fn are_edges_across(edges: [(Size, Size)], frame: Frame, sides: [Int], end: Int) -> Bool {
  sides.size == frame.rays.size
    and (every edge in edges {
      edge.0 < end and frame.are_adjacent(edge.0, edge.1) and sides[edge.0] < 0 < sides[edge.1]
    })
    and (every outside in 0..min(end, sides.size) {
      every inside in 0..sides.size {
        if sides[outside] < 0 < sides[inside] and frame.are_adjacent(outside, inside) {
          any edge in edges { edge.0 == outside and edge.1 == inside }
        }
      }
    })
    and every j in 0..edges.size {
      every i in 0..j { edges[i] != edges[j] }
    }
}

// Whether this is where the edge between two rays crosses the next wall.
spec fn Cone.is_crossing(self, ray: Ray, outside: Int, inside: Int, wall: Row) -> Bool {
  0 <= outside < @rays.size
    and 0 <= inside < @rays.size
    and ray.fits(@space, rows_of(@walls) + [wall])
    and wall.dot(row_of(ray.vector)) == 0
    and is_between(row_of(ray.vector), @frame().rays[outside], @frame().rays[inside])
}

proof fn cut_is_right(before: Frame, wall: Row, sides: [Int], edges: [(Size, Size)], after: Frame) {
  require before.is_right(), wall.entries.size == before.size, before.has_lines_in(wall)
  require are_edges_across(edges, before, sides, sides.size)
  require every at, ray in before.rays { sides[at] == wall.dot(ray).sign() }
  require after.size == before.size,
    after.walls == before.walls + [wall],
    after.lines == before.lines

  spec kept = kept_before(sides, sides.size)

  require after.rays.size == kept.size + edges.size
  require every k, at in kept { after.rays[k] == before.rays[at] }
  require every k, edge in edges {
    wall.dot(after.rays[kept.size + k]) == 0
      and is_between(after.rays[kept.size + k], before.rays[edge.0], before.rays[edge.1])
  }

  claim after.is_right()

  same = kept_before(sides, sides.size).map(at => Span { outside: at, inside: at })
  across = edges.map(edge => Span { outside: edge.0, inside: edge.1 })
  spans = same + across

  prove every span: Span {
    if cutting.makes_ray(before, wall, span) { spans.has(span) }
  }

  cutting.cutting_is_right(before, wall, spans, after)
}

spec fn precedes(cone: Frame, i: Int, j: Int) -> Bool {
  0 <= i < cone.rays.size
    and 0 <= j < cone.rays.size
    and is_before(cone.rays[i], cone.rays[j], cone.size - 1)
}

// Whether each of the rays at these positions comes before the next.
spec fn is_sequence(cone: Frame, sequence: [Size]) -> Bool {
  every at in 1..sequence.size { precedes(cone, sequence[at - 1], sequence[at]) }
}

proof fn insertion_keeps_sequence(cone: Frame, before: [Size], place: Int, after: [Size]) {
  spec next = before.size

  require cone.is_right(),
    next < cone.rays.size,
    is_arrangement(before, next),
    is_sequence(cone, before)
  require 0 <= place <= next, after.size == next + 1, after[place] == next
  require every at in 0..place { after[at] == before[at] },
    every at in place..next { after[at + 1] == before[at] }
  require place == 0 or not precedes(cone, next, before[place - 1])
  require place == next or precedes(cone, next, before[place])

  claim is_arrangement(after, next + 1), is_sequence(cone, after)

  // Two rays never tie, since one lies in a wall that the other doesn't.
  if place > 0 and not precedes(cone, before[place - 1], before.size) {
    (i, j) = (before[place - 1], before.size)
    ray_order.tie_is_parallel(cone.rays[i], cone.rays[j], cone.size - 1, cone.wall_between(i, j))
  }
}

// The order of a cone's walls and rays doesn't matter.
proof fn sorted_is_right(before: Frame, order: [Size], sequence: [Size], after: Frame) {
  require before.is_right(), after.size == before.size, after.lines == before.lines
  require is_arrangement(order, before.walls.size), after.walls.size == order.size
  require every place, at in order { after.walls[place] == before.walls[at] }
  require is_arrangement(sequence, before.rays.size), is_sequence(before, sequence)
  require after.rays.size == sequence.size,
    every place, at in sequence { after.rays[place] == before.rays[at] }
  claim after.is_right(), are_in_order(after.rays, after.size - 1)

  between = Frame { ..before, rays: after.rays }
  prove frame.have_same_rows(before.rays, after.rays),
    frame.have_same_rows(before.walls, after.walls)
  prove frame.has_every_face(before.walls, after.rays)

  frame.any_wall_order_is_right(between, after)
  ray_order.neighbors_are_enough(after.rays, after.size - 1)
}

pub proof fn sorted_cones_are_identical(a: Cone, b: Cone) {
  require a.is_sorted(), b.is_sorted(), a.space == b.space, rows_of(a.walls) == rows_of(b.walls)
  claim identical(a, b)

  unique.only_one_frame(a.frame(), b.frame())
  same_rows_are_same_vectors(a.walls, b.walls)
  same_rows_are_same_vectors(a.lines, b.lines)
  prove every at in 0..a.rays.size { identical(a.rays[at], b.rays[at]) } by {
    vector.same_row_is_same_vector(a.rays[at].vector, b.rays[at].vector)
    wall_set.tidy_sets_are_identical(a.rays[at].touches, b.rays[at].touches)
  }
}

proof fn same_rows_are_same_vectors(a: [Vector], b: [Vector]) {
  require rows_of(a) == rows_of(b)
  claim a == b

  prove every at in 0..a.size { a[at] == b[at] } by { vector.same_row_is_same_vector(a[at], b[at]) }
}
