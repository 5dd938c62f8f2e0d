// Connects a shape's edges to the limits as the caller wrote them.

part of halfspaces

spec fn Shape.shows_edges(self, cone: Frame) -> Bool {
  are_edges_of(@edges, cone, @vertices.size + @anchors.size)
}

proof fn edges_are_right(shape: Shape, cone: Frame, axes: Int, limits: [Limit]) {
  require is_cone_of(cone, axes, limits), shape.shows(cone), shape.shows_edges(cone)
  claim shape.has_just_the_edges(axes, limits)

  listed = Frame { ..cone, walls: walls_of(axes, limits) }
  count = shape.vertices.size + shape.anchors.size
  prove every edge: Edge { edge.is_in(cone, count) == edge.is_in(listed, count) }
}
