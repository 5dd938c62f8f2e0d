// Works out a view's sides or faces, and what forms each.

part of halfspaces

// A sorted region's shadow, and the part of it that's seen, which is bounded and isn't flat.
type Sight {
  region: read Sorted,
  scene: ProofOnly<Scene>,
  window_ends: List<WindowEnd>,
  whole: read Shadow,
  seen: read Cone,
  // The region's walls that aren't redundant.
  kept: List<Size>,
}
  claim @scene.space == @region.axes(), @scene.limits == @region.inequalities.list
  claim are_ends_of(@window_ends, @scene.axes, @scene.window)
  claim starts_with_ends(@seen.frame(), @window_ends)
  claim @whole.cone.frame() == @region.cone.frame(),
    @whole.places == @scene.axes + [Int(@region.axes())]
  claim @scene.has_cones(@region.cone.frame(), @seen.frame()), outline.can_be_drawn(@seen)
  claim is_bounded(@seen.frame()), roles.is_dimension(@scene.axes.size, @seen.frame())
  claim facets.are_enough(@region.cone.frame(), @kept),
    ownership.are_whole(@region.inequalities.owners, @kept)
  claim every wall in @kept { 0 < wall < @region.cone.walls.size }

// Returns what forms each side of a polygon, in the order of its outline.
fn Sight.sides(self, around: [Size]) -> List<Boundary> {
  proved require @scene.axes.size == 2,
    turning.is_polygons_outline(around, outline.spots_of(@seen), 2)
  claim @scene.has_sides(@seen.frame().rays, around, result)

  found = facets_of(@seen)
  var sides = List<Boundary>()
  for at, from in around {
    invariant sides.size == at,
      every k, side in sides {
        @scene.has_side(@seen.frame().rays, around[k], around[next_place(k, around.size)], side)
      }

    proof side_is_on_facet(@seen.frame(), found, around, at)
    sides.push(@side_between(found, from, around[if at + 1 < around.size { at + 1 } else { 0 }]))
  }

  sides
}

fn Sight.side_between(self, found: [Facet], from: Size, to: Size) -> Boundary {
  proved require are_all_facets(@seen.frame(), found), are_joined(found, from, to)
  claim @scene.has_side(@seen.frame().rays, from, to, result)

  at = found.find_where(facet => facet.rays.has(from) and facet.rays.has(to)) else never
  proof facet_is_boundary(@seen.frame(), found, at)
  @boundary_at(found[at].wall)
}

// Returns a solid's faces, in order of their outlines.
fn Sight.faces(self) -> List<ViewFace> {
  proved require @scene.axes.size == 3
  claim @scene.has_faces(@seen.frame().rays, result)

  found = facets_of(@seen)
  var faces = List<ViewFace>()
  for at in 0..found.size { faces.push(@face_at(found, at)) }

  proof faces_are_right(@scene, @seen.frame(), found, faces)
  in_order(faces, @scene, proof_only(@seen.frame().rays))
}

fn in_order(
  faces: [ViewFace],
  scene: ProofOnly<Scene>,
  corners: ProofOnly<List<Row>>,
) -> List<ViewFace> {
  proved require every face in faces { scene.has_face(corners, face) },
    cover_the_surface(faces, corners)
  proved require every i in 0..faces.size {
    every j in 0..faces.size { i == j or not faces[i].is_part_of(faces[j]) }
  }

  claim scene.has_faces(corners, result)

  sorted = faces.sorted_by(face => face.outline[..])
  prove every j in 0..sorted.size {
    every i in 0..j { sorted[i].outline <= sorted[j].outline }
  }

  sorted
}

fn Sight.face_at(self, found: [Facet], at: Size) -> ViewFace {
  proved require @scene.axes.size == 3, are_all_facets(@seen.frame(), found), at < found.size
  claim turning.have_same_corners(result.outline, found[at].rays)
  claim @scene.has_face(@seen.frame().rays, result)

  proof facet_is_boundary(@seen.frame(), found, at)
  face = ViewFace {
    outline: outline.of_face(@seen, found[at]),
    formed_by: @boundary_at(found[at].wall),
  }

  proof facet_is_face(@scene, @seen.frame(), found[at], face)
  face
}

// Returns what forms the side or the face that's on one of the visible part's walls.
fn Sight.boundary_at(self, wall: Size) -> Boundary {
  proved require wall > 0, facets.is_facet(@seen.frame(), wall)
  claim @scene.is_formed_by(@seen.frame().walls[wall], result)

  plane = @seen.walls[wall]
  if @window_ends.find_where(end => end.wall == plane) is some(at) and @whole.goes_beyond(plane) {
    proof window_forms_it(@scene, @region.cone.frame(), @seen.frame(), @window_ends, at)
    return :window(@window_ends[at].axis, @window_ends[at].end)
  }

  proof if wall <= @window_ends.size {
    vector.same_row_is_same_vector(@window_ends[wall - 1].wall, plane)
  }

  proof shadow_leaves_wall(@seen.frame(), @region.cone.frame(), @whole.places, @scene.window, wall)
  walls = @whole.walls_behind(plane, @region.inequalities.owners, @kept)
  labels = @region.inequalities.labels_of(walls)
  proof limits_form_it(@region, @scene, row_of(plane), walls, labels)
  :limits(labels)
}
