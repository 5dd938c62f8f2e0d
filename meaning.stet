// The terms that the package's claims are written in. None of this is compiled.
//
// Claims about all points can't stop at 64 bits, so they take a point as a Row: its numerators and
// then its denominator, which may be of any size. A direction has 0 for its denominator.

part of halfspaces

pub type Row = row.Row

// The sum of the first `count` numbers, each times its coefficient.
pub spec fn Limit.total(self, numbers: [Int], count: Int) -> Int {
  if count <= 0 or count > @coefficients.size or count > numbers.size { return 0 }
  @total(numbers, count - 1) + @coefficients[count - 1] * numbers[count - 1]
}

// Whether the limit holds for these numbers, with its bound multiplied by `scale`.
pub spec fn Limit.holds(self, numbers: [Int], scale: Int) -> Bool {
  numbers.size == @coefficients.size and match @relation {
    :at_most => @total(numbers, numbers.size) <= @bound * scale
    :at_least => @total(numbers, numbers.size) >= @bound * scale
    :exactly => @total(numbers, numbers.size) == @bound * scale
  }
}

pub spec fn Limit.allows_point(self, point: Point) -> Bool {
  @holds(point.numerators, point.denominator)
}

// Whether a point that satisfies the limit still does, however far it moves this way.
pub spec fn Limit.allows_ray(self, steps: [Int]) -> Bool { @holds(steps, 0) }

// The same, for moving either way.
pub spec fn Limit.allows_line(self, steps: [Int]) -> Bool {
  steps.size == @coefficients.size and @total(steps, steps.size) == 0
}

// Whether all of the shape's points and directions satisfy all of the limits.
pub spec fn Shape.is_within(self, limits: [Limit]) -> Bool {
  every limit in limits {
    (every vertex in @vertices { limit.allows_point(vertex) })
      and (every anchor in @anchors { limit.allows_point(anchor) })
      and (every ray in @rays { limit.allows_ray(ray) })
      and (every line in @lines { limit.allows_line(line) })
  }
}

pub spec fn have_same_limits(a: [Limit], b: [Limit]) -> Bool {
  (every limit in a { b.has(limit) }) and every limit in b { a.has(limit) }
}

pub spec fn Point.row(self) -> Row { Row { entries: @numerators + [@denominator] } }

pub spec fn direction_row(steps: [Int]) -> Row { Row { entries: steps + [0] } }

pub spec fn point_rows(points: [Point]) -> List<Row> { points.map(point => point.row()) }

pub spec fn direction_rows(directions: [Direction]) -> List<Row> {
  directions.map(steps => direction_row(steps))
}

// A limit's dot product with a point is positive inside it, 0 on its boundary and negative outside.
// An equation has no inside, and has the row of its "at most".
pub spec fn Limit.row(self) -> Row {
  opaque

  claim result.entries.size == @coefficients.size + 1

  sign = if @relation == :at_least { 1 } else { -1 }
  Row { entries: @coefficients.map(coefficient => sign * coefficient) + [-sign * @bound] }
}

pub spec fn Limit.allows(self, x: Row) -> Bool {
  if @relation == :exactly { @row().dot(x) == 0 } else { @row().dot(x) >= 0 }
}

pub spec fn satisfies(x: Row, limits: [Limit]) -> Bool {
  every limit in limits { limit.allows(x) }
}

// The inequalities that say the same as a limit.
pub spec fn Limit.inequalities(self) -> List<Limit> {
  if @relation != :exactly { return [self] }
  [Limit { ..self, relation: :at_most }, Limit { ..self, relation: :at_least }]
}

pub spec fn inequalities_of(limits: [Limit]) -> List<Limit> {
  limits.flat_map(limit => limit.inequalities())
}

// Whether `x` is a point of the region that the limits describe.
pub spec fn is_point_of(x: Row, axes: Int, limits: [Limit]) -> Bool {
  x.at(axes) > 0 and satisfies(x, limits)
}

pub spec fn can_be_met(axes: Int, limits: [Limit]) -> Bool {
  opaque
  any x: Row { is_point_of(x, axes, limits) }
}

// Whether there's a direction in which a point could go for ever without breaking a limit.
pub spec fn have_endless_direction(axes: Int, limits: [Limit]) -> Bool {
  opaque
  any x: Row {
    x.at(axes) == 0 and satisfies(x, limits) and any axis in 0..axes { x.at(axis) != 0 }
  }
}

// The extent is true of the limits, and agrees with the shape's lists.
pub spec fn Shape.has_right_extent(self, axes: Int, limits: [Limit]) -> Bool {
  opaque
  has_points = @vertices.size + @anchors.size > 0
  has_directions = @rays.size + @lines.size > 0
  has_points == can_be_met(axes, limits)
    and has_directions == (has_points and have_endless_direction(axes, limits))
    and @extent
      == (if has_directions { :unbounded } else if has_points { :bounded } else { :empty })
    and if @lines.is_empty() { @anchors.is_empty() } else { @vertices.is_empty() }
}

// Whether `y` is on the boundary of every limit that `x` is.
pub spec fn is_on_limits_of(y: Row, x: Row, limits: [Limit]) -> Bool {
  every limit in limits { limit.row().dot(x) != 0 or limit.row().dot(y) == 0 }
}

pub spec fn is_same_point(a: Row, b: Row, axes: Int) -> Bool {
  every axis in 0..axes { a.at(axis) * b.at(axes) == b.at(axis) * a.at(axes) }
}

// A corner is a point of the region that's the only one where its limits' boundaries meet.
pub spec fn is_corner(x: Row, axes: Int, limits: [Limit]) -> Bool {
  opaque
  is_point_of(x, axes, limits) and every y: Row {
    if y.at(axes) > 0 and is_on_limits_of(y, x, limits) { is_same_point(x, y, axes) }
  }
}

// Every vertex is a corner, and every corner is a vertex.
pub spec fn Shape.has_just_the_corners(self, axes: Int, limits: [Limit]) -> Bool {
  opaque
  (every vertex in @vertices { is_corner(vertex.row(), axes, limits) }) and every x: Row {
    if is_corner(x, axes, limits) {
      any vertex in @vertices { is_same_point(x, vertex.row(), axes) }
    }
  }
}

// The vertices or the anchors, and then the rays.
pub spec fn Shape.rows(self) -> List<Row> {
  point_rows(@vertices + @anchors) + direction_rows(@rays)
}

// No inequality cuts off a point of the region without cutting off something that the shape lists.
// So the region has no point that can't be reached from those.
pub spec fn Shape.misses_nothing(self, axes: Int, limits: [Limit]) -> Bool {
  opaque
  every x: Row {
    every cut: Row {
      if is_point_of(x, axes, limits) and cut.entries.size == axes + 1 and cut.dot(x) < 0 {
        (any listed in @rows() { cut.dot(listed) < 0 })
          or any line in direction_rows(@lines) { cut.dot(line) != 0 }
      }
    }
  }
}

// The rows of the limits' inequalities, after one that keeps a denominator from being negative.
pub spec fn walls_of(axes: Int, limits: [Limit]) -> List<Row> {
  [row.unit(axes + 1, axes)] + inequalities_of(limits).map(inequality => inequality.row())
}

// Nothing that's listed is all zeros, a repeat, or a mix of other things that are listed.
pub spec fn Shape.has_nothing_spare(self, axes: Int, limits: [Limit]) -> Bool {
  opaque

  // No point or ray is on all the walls that another is, as each part of a mix would be.
  frame.has_none_spare(walls_of(axes, limits), @rows())
    // A ray can't be followed backward, so it isn't a line, or zeros.
    and (every ray in @rays {
      any limit in limits { limit.row().dot(direction_row(ray)) > 0 }
    })
    // Each line starts with a positive step, on an axis where every other line and row is 0.
    and basis.is_echelon(axes + 1, direction_rows(@lines))
    and (every listed in @rows() { basis.is_reduced(axes + 1, listed, direction_rows(@lines)) })
    // No common factor is left, and the points and the rays are in order.
    and unique.are_lowest(@rows() + direction_rows(@lines), axes + 1)
    and ray_order.are_in_order(@rows(), axes)
}

// Whether an edge is one of the cone's, whose first `point_count` rays are points. Two of them
// share an edge if no third one is on all of the walls that they both are.
spec fn Edge.is_in(self, cone: Frame, point_count: Int) -> Bool {
  (from, to) = @ends(point_count)
  from < point_count and match self {
    :segment(_, _) =>
      cone.lines.is_empty() and from < to < point_count and cone.are_adjacent(from, to)
    :half_line(_, _) => cone.lines.is_empty() and cone.are_adjacent(from, to)
    :whole_line(_) => cone.lines.size == 1
  }
}

// The positions of an edge's ends, in a list of the points and then the rays.
spec fn Edge.ends(self, point_count: Int) -> (Int, Int) {
  match self {
    :segment(from, to) => (from, to)
    :half_line(vertex, ray) => (vertex, point_count + ray)
    :whole_line(anchor) => (anchor, anchor)
  }
}

spec fn Edge.is_before(self, other: Edge, point_count: Int) -> Bool {
  (mine, theirs) = (@ends(point_count), other.ends(point_count))
  mine.0 < theirs.0 or (mine.0 == theirs.0 and mine.1 < theirs.1)
}

spec fn are_edges_of(edges: [Edge], cone: Frame, point_count: Int) -> Bool {
  (every edge: Edge { edges.has(edge) == edge.is_in(cone, point_count) })
    and every j in 0..edges.size {
      every i in 0..j { edges[i].is_before(edges[j], point_count) }
    }
}

// Each edge is listed once, in order of its ends, and nothing else is. Its positions are in range.
pub spec fn Shape.has_just_the_edges(self, axes: Int, limits: [Limit]) -> Bool {
  opaque
  cone = Frame {
    size: axes + 1,
    walls: walls_of(axes, limits),
    rays: @rows(),
    lines: direction_rows(@lines),
  }

  are_edges_of(@edges, cone, @vertices.size + @anchors.size) and every edge in @edges {
    match edge {
      :segment(from, to) => from < to < @vertices.size
      :half_line(vertex, ray) => vertex < @vertices.size and ray < @rays.size
      :whole_line(anchor) => anchor < @anchors.size
    }
  }
}

// A limit is level if the whole region is on its boundary. An equation always is, and so may an
// inequality be.
pub spec fn Limit.is_level(self, axes: Int, limits: [Limit]) -> Bool {
  opaque
  every x: Row {
    if is_point_of(x, axes, limits) { @row().dot(x) == 0 }
  }
}

// The dimension is the number of independent directions that stay on all of the level limits.
// It's flat just if one of those says something.
pub spec fn Shape.has_right_dimension(self, axes: Int, limits: [Limit]) -> Bool {
  opaque
  level = limits.filter(limit => limit.is_level(axes, limits))
  if can_be_met(axes, limits) {
    @dimension is some(count)
      and spans.have_dimension(axes + 1, walls_of(axes, level), count)
      and count <= axes
      and @is_flat == (count < axes)
      and @is_flat == any limit in level {
        any coefficient in limit.coefficients { coefficient != 0 }
      }
  } else {
    @dimension is none and not @is_flat
  }
}

pub spec fn are_labels_in_order(labels: [Text], limits: [Limit]) -> Bool {
  (every label in labels {
    any limit in limits { limit.label == label }
  })
    and every j in 0..labels.size {
      every i in 0..j { labels[i] < labels[j] }
    }
}

// Each limit is in exactly one of the four lists, which are in order and have nothing else.
pub spec fn Shape.has_each_limit_once(self, limits: [Limit]) -> Bool {
  opaque
  faces = @faces.map(face => face.label)
  are_labels_in_order(faces, limits)
    and are_labels_in_order(@flattening, limits)
    and are_labels_in_order(@conflict, limits)
    and are_labels_in_order(@redundant, limits)
    and every limit in limits {
      Int(faces.has(limit.label))
          + Int(@flattening.has(limit.label))
          + Int(@conflict.has(limit.label))
          + Int(@redundant.has(limit.label))
        == 1
    }
}

// Whether a point satisfies all of the limits that aren't called redundant.
pub spec fn Shape.keeps(self, x: Row, axes: Int, limits: [Limit]) -> Bool {
  x.at(axes) > 0 and every limit in limits { @redundant.has(limit.label) or limit.allows(x) }
}

// Whether a point outside the region would get in, without this limit and those called redundant.
pub spec fn Shape.needs(self, needed: Limit, axes: Int, limits: [Limit]) -> Bool {
  opaque
  any x: Row {
    x.at(axes) > 0 and not satisfies(x, limits) and every limit in limits {
      limit.label == needed.label or @redundant.has(limit.label) or limit.allows(x)
    }
  }
}

// Removing all the redundant limits lets no point in. Removing any other as well would.
pub spec fn Shape.has_right_redundant(self, axes: Int, limits: [Limit]) -> Bool {
  opaque
  (every x: Row {
    if @keeps(x, axes, limits) { satisfies(x, limits) }
  }) and every limit in limits { @redundant.has(limit.label) or @needs(limit, axes, limits) }
}

// Whether these are the positions of just the rows that lie in a wall, in ascending order.
pub spec fn are_positions_on(positions: [Size], rows: [Row], wall: Row) -> Bool {
  (every at in positions { at < rows.size and wall.dot(rows[at]) == 0 })
    and (every at, x in rows {
      wall.dot(x) != 0 or any listed in positions { listed == at }
    })
    and every j in 0..positions.size {
      every i in 0..j { positions[i] < positions[j] }
    }
}

pub spec fn Shape.has_face_on(self, face: Face, limit: Limit) -> Bool {
  are_positions_on(face.vertices, point_rows(@vertices), limit.row())
    and are_positions_on(face.anchors, point_rows(@anchors), limit.row())
    and are_positions_on(face.rays, direction_rows(@rays), limit.row())
}

// Of the limits that aren't redundant, an empty region's are its conflict. In any other, the
// level ones keep it flat, and each of the rest has a face that lists just what's on it.
pub spec fn Shape.has_right_roles(self, axes: Int, limits: [Limit]) -> Bool {
  opaque
  (if can_be_met(axes, limits) {
    @conflict.is_empty()
  } else {
    @faces.is_empty() and @flattening.is_empty()
  })
    and (every limit in limits {
      not @flattening.has(limit.label) or limit.is_level(axes, limits)
    })
    and every face in @faces {
      any limit in limits {
        limit.label == face.label and not limit.is_level(axes, limits) and @has_face_on(face, limit)
      }
    }
}

spec fn row_fits(x: Row) -> Bool {
  every entry in x.entries { Int.min_value() <= entry <= Int.max_value() }
}

spec fn fits(cone: Frame) -> Bool {
  (every ray in cone.rays { row_fits(ray) }) and every line in cone.lines { row_fits(line) }
}

// Whether this has exactly the right rays and lines for the limits, in lowest terms.
spec fn is_cone_of(cone: Frame, axes: Int, limits: [Limit]) -> Bool {
  cone.size == axes + 1
    and cone.is_weighted()
    and unique.is_standard(cone)
    and frame.have_same_rows(cone.walls, walls_of(axes, limits))
}

// Whether the region has a point, and its exact shape has a number that doesn't fit in an Int.
pub spec fn is_too_large(axes: Int, limits: [Limit]) -> Bool {
  any cone: Frame {
    is_cone_of(cone, axes, limits) and cone.has_point() and not fits(cone)
  }
}
