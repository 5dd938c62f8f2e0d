// Two regions with the same limits are identical once they're sorted.

part of halfspaces

proof fn sorted_regions_are_identical(a: Region, b: Region) {
  require a.axes() == b.axes(), have_same_limits(a.limits, b.limits)
  claim if a.sorted() returns first and b.sorted() returns second { identical(first, second) }
}
