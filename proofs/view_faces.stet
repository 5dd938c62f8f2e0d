// Connects a view's sides and faces to the cone of its visible part, and to the limits.

part of halfspaces

// Whether these are all of a cone's faces, each with the rays that are on it.
spec fn are_all_facets(cone: Frame, found: [Facet]) -> Bool {
  facets.are_facets(cone, found.map(facet => facet.wall))
    and every facet in found { facet.lists_its_rays(cone) }
}

proof fn facet_is_boundary(cone: Frame, found: [Facet], at: Int) {
  require cone.is_right(), are_all_facets(cone, found), 0 <= at < found.size
  claim 0 < found[at].wall < cone.walls.size, facets.is_facet(cone, found[at].wall)
  claim bounding.supports(cone.walls[found[at].wall], cone.rays)
}

// The position among the faces of one that has all of the corners that are on a plane.
spec fn facet_with(cone: Frame, found: [Facet], plane: Row) -> Int {
  opaque

  require cone.is_right(), cone.is_weighted(), is_bounded(cone), are_all_facets(cone, found)
  require plane.entries.size == cone.size, bounding.supports(plane, cone.rays)
  require any ray in cone.rays { plane.dot(ray) == 0 }
  claim 0 <= result < found.size
  claim every at, ray in cone.rays {
    plane.dot(ray) != 0 or any listed in found[result].rays { listed == at }
  }

  prove every ray in cone.rays { cone.slack(0, ray) > 0 }

  wall = bounding.facet_under(cone, plane)
  walls = found.map(facet => facet.wall)
  prove wall > 0
  at = walls.find_where(each => each == wall) else never
  prove found[at].wall == wall, found[at].lists_its_rays(cone)
  at
}

// The shadow has a point strictly inside each wall that forms a face.
proof fn shadow_leaves_wall(
  seen: Frame,
  whole: Frame,
  places: [Int],
  window: [Interval],
  wall: Int,
) {
  require seen.is_right(), is_visible_part(seen, whole, places, window), facets.is_facet(seen, wall)
  claim casting.is_off_plane(seen.walls[wall], whole.walls, places)
  claim wall <= 2 * window.size or casting.is_behind(seen.walls[wall], whole.walls, places)
}

proof fn window_forms_it(scene: Scene, whole: Frame, seen: Frame, ends: [WindowEnd], at: Int) {
  require scene.has_cones(whole, seen), bounding.is_occupied(whole)
  require are_ends_of(ends, scene.axes, scene.window), 0 <= at < ends.size
  require not casting.is_behind(row_of(ends[at].wall), whole.walls, scene.axes + [scene.space])

  claim scene.is_windows_end(row_of(ends[at].wall), ends[at].axis, ends[at].end)

  (plane, places) = (row_of(ends[at].wall), scene.axes + [scene.space])
  bound = casting.lifted(plane, places, whole.size, places.size)
  casting.lifted_looks_the_same(plane, places, whole.size)

  prove every x: Row {
    if is_inside(x, whole.walls) and plane.dot(scene.shadow_of(x)) < 0 { scene.goes_beyond(plane) }
  } by {
    point = bounding.point_outside(whole, bound, x)
    prove is_inside(point, whole.walls)
    prove is_point_of(point, scene.space, scene.limits), plane.dot(scene.shadow_of(point)) < 0
  }
}

proof fn limits_form_it(region: Sorted, scene: Scene, plane: Row, walls: [Size], labels: [Text]) {
  spec places = scene.axes + [scene.space]

  require scene.is_good(), scene.space == region.axes(), scene.limits == region.inequalities.list
  require plane.entries.size == places.size, region.cone.frame().are_limits(walls)
  require are_labels_of(labels, region.inequalities.list, walls)
  require bounding.just_keep_inside(
    region.cone.frame(),
    region.inequalities.owners,
    walls,
    casting.lifted(plane, places, scene.space + 1, places.size),
  )

  claim scene.are_just_enough(labels, plane)

  (cone, limits) = (region.cone.frame(), region.inequalities.list)
  bound = casting.lifted(plane, places, scene.space + 1, places.size)
  limits_have_walls(region)
  casting.lifted_looks_the_same(plane, places, scene.space + 1)
  prove every x: Row {
    not scene.lets_through(labels, x) or plane.dot(scene.shadow_of(x)) >= 0
  } by {
    if scene.lets_through(labels, x) {
      prove every wall in walls { cone.slack(wall, x) >= 0 }
    }
  }

  prove every label in labels { scene.needs(labels, label, plane) } by {
    at = limits.find_where(limit => limit.label == label) else never
    label_is_needed(scene, cone, region.inequalities.owners, plane, bound, walls, labels, at)
  }
}

proof fn label_is_needed(
  scene: Scene,
  cone: Frame,
  owners: [Size],
  plane: Row,
  bound: Row,
  walls: [Size],
  labels: [Text],
  at: Int,
) {
  require 0 <= at < scene.limits.size, bounding.is_needed(cone, owners, walls, at + 1, bound)
  require are_labels_of(labels, scene.limits, walls), cone.walls.size == scene.limits.size + 1
  require every k, limit in scene.limits { cone.walls[k + 1] == limit.row() }
  require are_owners_of(owners, scene.limits),
    every limit in scene.limits { limit.relation != :exactly }
  require every x: Row {
    cone.slack(0, x) == x.at(scene.space) and bound.dot(x) == plane.dot(scene.shadow_of(x))
  }

  claim scene.needs(labels, scene.limits[at].label, plane)

  prove every x: Row {
    if cone.slack(0, x) > 0
        and bound.dot(x) < 0
        and forcing.passes_others(cone, owners, walls, at + 1, x) {
      scene.needs(labels, scene.limits[at].label, plane)
    }
  } by {
    others = labels.filter(other => other != scene.limits[at].label)
    prove every k, limit in scene.limits { not others.has(limit.label) or limit.row().dot(x) >= 0 }
  }
}

// Only a flat region has all of its corners on a plane.
proof fn no_plane_has_all(cone: Frame, plane: Row) {
  require cone.is_right(), cone.is_weighted(), is_bounded(cone)
  require roles.is_dimension(cone.size - 1, cone), plane.entries.size == cone.size
  require every ray in cone.rays { plane.dot(ray) == 0 }
  claim every axis in 0..cone.size - 1 { plane.at(axis) == 0 }

  rows = cone.level_rows()
  spans.is_flat_if_pressed(cone.size - 1, rows, cone.size - 1)
  prove every axis in 0..cone.size - 1 { plane.at(axis) == 0 } by {
    way = row.unit(cone.size, axis)
    prove every wall in rows { wall.dot(way) == 0 } by {
      row.picks_entry_of_wall(wall, cone.size, axis)
    }

    level_way_goes_along(cone, way, plane)
  }
}

// Whether one of the faces has both of these corners.
spec fn are_joined(found: [Facet], from: Size, to: Size) -> Bool {
  any facet in found { facet.rays.has(from) and facet.rays.has(to) }
}

proof fn side_is_on_facet(cone: Frame, found: [Facet], around: [Size], at: Int) {
  require unique.is_standard(cone), cone.is_weighted(), is_bounded(cone), cone.size == 3
  require roles.is_dimension(2, cone), are_all_facets(cone, found), 0 <= at < around.size
  require turning.is_polygons_outline(around, turning.spots(cone.rays, 2), 2)
  claim are_joined(found, around[at], around[next_place(at, around.size)])

  (from, to) = (around[at], around[next_place(at, around.size)])
  spots = turning.spots(cone.rays, 2)
  spots_are_convex(cone)
  plane = turning.side_of(around, spots, at)
  prove every k, ray in cone.rays { plane.dot(ray) == turning.spot(plane, 2).dot(spots[k]) } by {
    turning.spots_have_same_dot(plane, ray, 2)
  }

  if every ray in cone.rays { plane.dot(ray) == 0 } { no_plane_has_all(cone, plane) }
  prove bounding.supports(plane, cone.rays)
  prove plane.dot(cone.rays[from]) == 0, plane.dot(cone.rays[to]) == 0
  facet = found[facet_with(cone, found, plane)]
  prove facet.rays.has(from), facet.rays.has(to)
}

// Whether there's a face for each facet, in the same order.
spec fn Scene.follow_facets(self, faces: [ViewFace], cone: Frame, found: [Facet]) -> Bool {
  faces.size == found.size and every at, face in faces {
    turning.have_same_corners(face.outline, found[at].rays) and @has_face(cone.rays, face)
  }
}

proof fn facet_is_face(scene: Scene, cone: Frame, facet: Facet, face: ViewFace) {
  require cone.is_right(), facet.wall < cone.walls.size, facet.lists_its_rays(cone)

  spec plane = cone.walls[facet.wall]

  require bounding.supports(plane, cone.rays), turning.have_same_corners(face.outline, facet.rays)
  require turning.is_outline(
    face.outline,
    turning.spots(cone.rays, 3),
    turning.spot(plane, 3).opposite(),
  )
  require scene.is_formed_by(plane, face.formed_by)

  claim scene.has_face(cone.rays, face)
}

proof fn faces_are_right(scene: Scene, cone: Frame, found: [Facet], faces: [ViewFace]) {
  require cone.is_right(), cone.is_weighted(), is_bounded(cone), cone.size == 4
  require are_all_facets(cone, found), scene.follow_facets(faces, cone, found)
  claim cover_the_surface(faces, cone.rays)
  claim every i in 0..faces.size {
    every j in 0..faces.size { i == j or not faces[i].is_part_of(faces[j]) }
  }

  prove every plane: Row {
    if plane.entries.size == 4
        and bounding.supports(plane, cone.rays)
        and any ray in cone.rays { plane.dot(ray) == 0 } {
      any face in faces { face.has_all_on(plane, cone.rays) }
    }
  } by {
    prove faces[facet_with(cone, found, plane)].has_all_on(plane, cone.rays)
  }

  prove every i in 0..faces.size {
    every j in 0..faces.size { i == j or not faces[i].is_part_of(faces[j]) }
  } by {
    if i != j { facets_differ(cone, found[i], found[j], faces[i], faces[j]) }
  }
}

proof fn facets_differ(cone: Frame, a: Facet, b: Facet, face_a: ViewFace, face_b: ViewFace) {
  require facets.is_facet(cone, a.wall), facets.is_facet(cone, b.wall), a.wall != b.wall
  require a.lists_its_rays(cone), turning.have_same_corners(face_a.outline, a.rays)
  require b.lists_its_rays(cone), turning.have_same_corners(face_b.outline, b.rays)
  claim not face_a.is_part_of(face_b)

  at = cone.rays.find_where(ray => cone.slack(a.wall, ray) == 0 and cone.slack(b.wall, ray) != 0)
    else never
  corner = a.rays[a.rays.find_where(listed => listed == at) else never]
  prove face_a.outline.has(corner), not b.rays.has(corner)
}

// The order of the limits has no part in any of this.
proof fn same_limits_form_the_same(a: Scene, b: Scene, view: View) {
  require a == Scene { ..b, limits: a.limits }, say_the_same(a.limits, b.limits)
  require view.has_right_sides(a), view.has_right_faces(a)
  claim view.has_right_sides(b), view.has_right_faces(b)

  prove every plane: Row {
    every boundary: Boundary {
      not a.is_formed_by(plane, boundary) or b.is_formed_by(plane, boundary)
    }
  } by {
    if a.is_formed_by(plane, boundary) { same_limits_form_it(a, b, plane, boundary) }
  }
}

proof fn same_limits_form_it(a: Scene, b: Scene, plane: Row, boundary: Boundary) {
  require a == Scene { ..b, limits: a.limits }, say_the_same(a.limits, b.limits)
  require a.is_formed_by(plane, boundary)
  claim b.is_formed_by(plane, boundary)

  prove every x: Row { satisfies(x, a.limits) == satisfies(x, b.limits) }

  if boundary is :limits(labels) {
    prove every label in labels { b.needs(labels, label, plane) } by {
      others = labels.filter(other => other != label)
      prove every x: Row { a.lets_through(others, x) == b.lets_through(others, x) }
      unfold a.needs(labels, label, plane)
    }
  }
}
