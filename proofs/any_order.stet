// Two regions with the same limits are identical once they're sorted.

part of halfspaces

proof fn sorted_regions_are_identical(a: Region, b: Region) {
  require a.is_sorted(), b.is_sorted(), a.axes() == b.axes(), have_same_limits(a.limits, b.limits)
  claim identical(a, b)

  same_members_sorted(a.limits, b.limits, (x, y) => x.label < y.label)
  prove every at in 0..a.cone.walls.size {
    row_of(a.cone.walls[at]) == row_of(b.cone.walls[at])
  } by {
    if at > 0 { prove row_of(a.cone.walls[at]) == a.limits[at - 1].row() }
  }

  cone.sorted_cones_are_identical(a.cone, b.cone)
}
