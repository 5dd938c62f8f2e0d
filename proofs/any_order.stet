// Two regions with the same limits are identical once they're sorted.

part of halfspaces

proof fn sorted_regions_are_identical(a: Sorted, b: Sorted) {
  require a.axes() == b.axes(), have_same_limits(a.limits, b.limits)
  claim identical(a, b)

  same_members_sorted(a.limits, b.limits, (x, y) => x.is_before(y))

  cone.sorted_cones_are_identical(a.cone, b.cone)
}
