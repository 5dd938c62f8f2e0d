// Connects the cone's arithmetic to the limits as the caller wrote them.

part of halfspaces

// A vector's slack at the first wall is its weight, and at any other it's how far inside the limit
// it is.
proof fn slacks_match_limits(region: Region, entries: [Integer], steps: [Int]) {
  require entries.size == region.cone.space + 1, steps.size == region.cone.space
  require every axis, step in steps { step == entries[axis].value() }
  claim row_of(region.cone.walls[0]).dot(row_of(entries)) == entries[steps.size].value()
  claim every at, limit in region.limits {
    row_of(region.cone.walls[at + 1]).dot(row_of(entries))
      == limit.side() * (limit.total(steps, steps.size) - limit.bound * entries[steps.size].value())
  } by {
    dot_matches_total(limit, region.cone.walls[at + 1], entries, steps, steps.size)
  }
}

// The same, over the first `count` axes.
proof fn dot_matches_total(
  limit: Limit,
  wall: [Integer],
  entries: [Integer],
  steps: [Int],
  count: Int,
) {
  require limit.has_wall(wall),
    entries.size == wall.size,
    steps.size + 1 == wall.size,
    0 <= count <= steps.size
  require every axis, step in steps { step == entries[axis].value() }
  claim row_of(wall).partial_dot(row_of(entries), count) == limit.side() * limit.total(steps, count)

  if count > 0 { dot_matches_total(limit, wall, entries, steps, count - 1) }
}
