// Connects the limits as the caller wrote them to their sides, which have a wall each.

part of halfspaces

// Whether the walls after the first are those of these inequalities, in the same order.
spec fn has_wall_for_each(cone: Frame, sides: [Limit]) -> Bool {
  cone.walls.size == sides.size + 1 and every at, side in sides { cone.walls[at + 1] == side.row() }
}

// Whether these are the two sides of one equation.
spec fn Limit.is_opposite(self, other: Limit) -> Bool {
  @relation != other.relation and self == Limit { ..other, relation: @relation }
}

// Whether these are all inequalities, and two share a label only if they're an equation's sides.
spec fn are_distinct_sides(sides: [Limit]) -> Bool {
  (every side in sides { side.relation != :exactly }) and every j in 0..sides.size {
    every i in 0..j {
      sides[i].label != sides[j].label or sides[i].is_opposite(sides[j])
    }
  }
}

spec fn Limit.is_before(self, other: Limit) -> Bool {
  @label < other.label or (@label == other.label and Int(@relation) < Int(other.relation))
}

spec fn are_sorted_sides(sides: [Limit]) -> Bool {
  are_distinct_sides(sides) and every j in 0..sides.size {
    every i in 0..j { sides[i].is_before(sides[j]) }
  }
}

// Whether each wall's owner is the first wall that has the same label.
spec fn are_owners_of(owners: [Size], sides: [Limit]) -> Bool {
  owners.size == sides.size + 1
    and ownership.are_ascending(owners)
    and (every wall, owner in owners {
      owner <= wall and owners[owner] == owner and (owner == 0) == (wall == 0)
    })
    and every i in 0..sides.size {
      every j in 0..sides.size {
        (owners[i + 1] == owners[j + 1]) == (sides[i].label == sides[j].label)
      }
    }
}

proof fn sides_are_opposite(a: Limit, b: Limit) {
  require a.is_opposite(b), a.relation != :exactly, b.relation != :exactly
  claim ownership.are_opposite(a.row(), b.row())

  prove every x: Row { a.row().dot(x) == -b.row().dot(x) } by {
    row.dot_is_linear(x, 1, a.row(), -1, b.row(), 0, b.row())

    // That has `x` on the left of both products.
    row.dot_commutes(a.row(), x)
    row.dot_commutes(b.row(), x)
  }
}

proof fn sides_say_the_same(limit: Limit) {
  claim limit.sides()[0].row() == limit.row()
  claim limit.relation != :exactly or ownership.are_opposite(limit.sides()[1].row(), limit.row())
  claim every x: Row {
    limit.allows(x) == every side in limit.sides() { side.row().dot(x) >= 0 }
  }

  if limit.relation == :exactly { sides_are_opposite(limit.sides()[1], limit.sides()[0]) }
}

// Whether these are just the limits' sides, in any order.
spec fn are_sides_of(sides: [Limit], limits: [Limit]) -> Bool {
  (every limit in limits {
    every side in limit.sides() { sides.has(side) }
  })
    and every side in sides {
      any limit in limits { limit.sides().has(side) }
    }
}

proof fn sides_are_listed(limits: [Limit]) {
  claim are_sides_of(sides_of(limits), limits)

  if limits.size > 0 { sides_are_listed(limits[..limits.size - 1]) }
}

proof fn sides_are_distinct(limits: [Limit]) {
  require limits.all_distinct(limit => limit.label)
  claim are_distinct_sides(sides_of(limits))

  if limits.size > 0 { sides_are_distinct(limits[..limits.size - 1]) }
}

proof fn same_limits_have_same_sides(a: [Limit], b: [Limit]) {
  require have_same_limits(a, b)
  claim have_same_limits(sides_of(a), sides_of(b))

  // Both lists have just the sides of those limits.
  sides_are_listed(a)
  sides_are_listed(b)
}

// Whether `b` has each label that `a` has, and stops all that `a` does under the same label.
spec fn stand_in_for(b: [Limit], a: [Limit]) -> Bool {
  (every limit in a {
    any other in b { other.label == limit.label }
  })
    and every x: Row {
      every limit in a {
        limit.allows(x) or any other in b { other.label == limit.label and not other.allows(x) }
      }
    }
}

spec fn say_the_same(a: [Limit], b: [Limit]) -> Bool { stand_in_for(a, b) and stand_in_for(b, a) }

proof fn sides_stand_in(sides: [Limit], limits: [Limit]) {
  require have_same_limits(sides, sides_of(limits))
  claim are_sides_of(sides, limits), say_the_same(sides, limits)

  prove are_sides_of(sides, limits)
  prove every limit in limits {
    every x: Row {
      limit.allows(x) == every side in limit.sides() { side.allows(x) }
    }
  } by {
    sides_say_the_same(limit)
  }
}

// Whether a wall is a limit's, or the other side of an equation.
spec fn Limit.has_wall(self, wall: Row) -> Bool {
  wall == @row() or (@relation == :exactly and ownership.are_opposite(wall, @row()))
}

// Whether `walls_of` gives this wall for one of these limits.
spec fn has_side_on(limits: [Limit], wall: Row) -> Bool {
  any side in sides_of(limits) { side.row() == wall }
}

proof fn limits_have_sides(limits: [Limit]) {
  claim every limit in limits { has_side_on(limits, limit.row()) }
  claim every side in sides_of(limits) {
    any limit in limits { limit.has_wall(side.row()) }
  }

  claim every x: Row {
    satisfies(x, limits) == every side in sides_of(limits) { side.row().dot(x) >= 0 }
  }

  sides = sides_of(limits)
  sides_stand_in(sides, limits)
  prove every limit in limits {
    has_side_on(limits, limit.row()) and every side in limit.sides() { limit.has_wall(side.row()) }
  } by {
    sides_say_the_same(limit)
  }
}

proof fn sides_have_owners(cone: Frame, owners: [Size], sides: [Limit]) {
  require has_wall_for_each(cone, sides), are_distinct_sides(sides), are_owners_of(owners, sides)
  claim ownership.are_owners(owners, cone)

  prove every j in 0..owners.size {
    every i in 0..j {
      owners[i] != owners[j] or ownership.are_opposite(cone.walls[i], cone.walls[j])
    }
  } by {
    if owners[i] == owners[j] { sides_are_opposite(sides[i - 1], sides[j - 1]) }
  }
}
