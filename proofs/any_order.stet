// Two regions with the same limits are identical once they're sorted.

part of halfspaces

proof fn sorted_regions_are_identical(a: Region, b: Region) {
  require a.axes() == b.axes(), have_same_limits(a.limits, b.limits)
  claim if a.sorted() returns first and b.sorted() returns second { identical(first, second) }
  claim if sorted_inequalities(a.limits) returns first
      and sorted_inequalities(b.limits) returns second {
    identical(first.0, second.0)
  }

  same_limits_have_same_inequalities(a.limits, b.limits)
  emptiness_is_right(a)
  emptiness_is_right(b)
  prove can_be_met(a.axes(), a.limits) == can_be_met(b.axes(), b.limits)
  if sorted_inequalities(a.limits) returns first and sorted_inequalities(b.limits) returns second {
    inequalities_are_identical(first.0, second.0)
  }

  if a.sorted() returns some(first) and b.sorted() returns some(second) {
    inequalities_are_identical(first.inequalities, second.inequalities)
    cone.sorted_cones_are_identical(first.cone, second.cone)
  }
}

proof fn inequalities_are_identical(a: Inequalities, b: Inequalities) {
  require have_same_limits(a.list, b.list)
  claim identical(a, b)

  same_members_sorted(a.list, b.list, (x, y) => x.is_before(y))
}
