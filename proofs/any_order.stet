// Two regions with the same limits are identical once they're sorted.

part of halfspaces

proof fn sorted_regions_are_identical(a: Region, b: Region) {
  require a.is_sorted(), b.is_sorted(), a.axes() == b.axes(), have_same_limits(a.limits, b.limits)
  claim identical(a, b)

  maps_go_by_entries()
  same_members_sorted(a.limits, b.limits, (x, y) => x.label < y.label)

  cone.sorted_cones_are_identical(a.cone, b.cone)
}
