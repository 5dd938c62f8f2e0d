// Two regions with the same limits are identical once they're sorted.

part of halfspaces

proof fn sorted_regions_are_identical(a: Region, b: Region) {
  require a.axes() == b.axes(), have_same_limits(a.limits, b.limits)
  claim if a.sorted() returns first and b.sorted() returns second { identical(first, second) }
  claim if sorted_sides(a.limits) returns first and sorted_sides(b.limits) returns second {
    identical(first.0, second.0)
  }

  same_limits_have_same_sides(a.limits, b.limits)
  emptiness_is_right(a)
  emptiness_is_right(b)
  prove can_be_met(a.axes(), a.limits) == can_be_met(b.axes(), b.limits)
  if sorted_sides(a.limits) returns first and sorted_sides(b.limits) returns second {
    sides_are_identical(first.0, second.0)
  }

  if a.sorted() returns some(first) and b.sorted() returns some(second) {
    sides_are_identical(first.sides, second.sides)
    cone.sorted_cones_are_identical(first.cone, second.cone)
  }
}

proof fn sides_are_identical(a: Sides, b: Sides) {
  require have_same_limits(a.limits, b.limits)
  claim identical(a, b)

  same_members_sorted(a.limits, b.limits, (x, y) => x.is_before(y))
}
