// Connects the limits as the caller wrote them to their inequalities, which have a wall each.

part of halfspaces

// Whether the walls after the first are those of these inequalities, in the same order.
spec fn has_wall_for_each(cone: Frame, inequalities: [Limit]) -> Bool {
  cone.walls.size == inequalities.size + 1
    and every at, inequality in inequalities { cone.walls[at + 1] == inequality.row() }
}

// Whether these are the two inequalities of one equation.
spec fn Limit.is_opposite(self, other: Limit) -> Bool {
  @relation != other.relation and self == Limit { ..other, relation: @relation }
}

// Whether these are all inequalities, and two share a label only if they're from one equation.
spec fn are_distinct_inequalities(inequalities: [Limit]) -> Bool {
  (every inequality in inequalities { inequality.relation != :exactly })
    and every j in 0..inequalities.size {
      every i in 0..j {
        inequalities[i].label != inequalities[j].label
          or inequalities[i].is_opposite(inequalities[j])
      }
    }
}

spec fn Limit.is_before(self, other: Limit) -> Bool {
  @label < other.label or (@label == other.label and Int(@relation) < Int(other.relation))
}

spec fn are_sorted_inequalities(inequalities: [Limit]) -> Bool {
  are_distinct_inequalities(inequalities) and every j in 0..inequalities.size {
    every i in 0..j { inequalities[i].is_before(inequalities[j]) }
  }
}

// Whether each wall's owner is the first wall that has the same label.
spec fn are_owners_of(owners: [Size], inequalities: [Limit]) -> Bool {
  owners.size == inequalities.size + 1
    and ownership.are_ascending(owners)
    and (every wall, owner in owners {
      owner <= wall and owners[owner] == owner and (owner == 0) == (wall == 0)
    })
    and every i in 0..inequalities.size {
      every j in 0..inequalities.size {
        (owners[i + 1] == owners[j + 1]) == (inequalities[i].label == inequalities[j].label)
      }
    }
}

proof fn inequalities_are_opposite(a: Limit, b: Limit) {
  require a.is_opposite(b), a.relation != :exactly, b.relation != :exactly
  claim ownership.are_opposite(a.row(), b.row())

  prove every x: Row { a.row().dot(x) == -b.row().dot(x) } by {
    row.dot_is_linear(x, 1, a.row(), -1, b.row(), 0, b.row())

    // That has `x` on the left of both products.
    row.dot_commutes(a.row(), x)
    row.dot_commutes(b.row(), x)
  }
}

proof fn inequalities_say_the_same(limit: Limit) {
  claim limit.inequalities()[0].row() == limit.row()
  claim limit.relation != :exactly
    or ownership.are_opposite(limit.inequalities()[1].row(), limit.row())
  claim every x: Row {
    limit.allows(x) == every inequality in limit.inequalities() { inequality.row().dot(x) >= 0 }
  }

  if limit.relation == :exactly {
    inequalities_are_opposite(limit.inequalities()[1], limit.inequalities()[0])
  }
}

// Whether these are just the limits' inequalities, in any order.
spec fn are_inequalities_of(inequalities: [Limit], limits: [Limit]) -> Bool {
  (every limit in limits {
    every inequality in limit.inequalities() { inequalities.has(inequality) }
  })
    and every inequality in inequalities {
      any limit in limits { limit.inequalities().has(inequality) }
    }
}

proof fn inequalities_are_listed(limits: [Limit]) {
  claim are_inequalities_of(inequalities_of(limits), limits)

  if limits.size > 0 { inequalities_are_listed(limits[..limits.size - 1]) }
}

proof fn inequalities_are_distinct(limits: [Limit]) {
  require limits.all_distinct(limit => limit.label)
  claim are_distinct_inequalities(inequalities_of(limits))

  if limits.size > 0 { inequalities_are_distinct(limits[..limits.size - 1]) }
}

proof fn same_limits_have_same_inequalities(a: [Limit], b: [Limit]) {
  require have_same_limits(a, b)
  claim have_same_limits(inequalities_of(a), inequalities_of(b))

  // Both lists have just the inequalities of those limits.
  inequalities_are_listed(a)
  inequalities_are_listed(b)
}

// Whether `b` has each label that `a` has, and stops all that `a` does under the same label.
spec fn stand_in_for(b: [Limit], a: [Limit]) -> Bool {
  (every limit in a {
    any other in b { other.label == limit.label }
  })
    and every x: Row {
      every limit in a {
        limit.allows(x) or any other in b { other.label == limit.label and not other.allows(x) }
      }
    }
}

spec fn say_the_same(a: [Limit], b: [Limit]) -> Bool { stand_in_for(a, b) and stand_in_for(b, a) }

proof fn inequalities_stand_in(inequalities: [Limit], limits: [Limit]) {
  require have_same_limits(inequalities, inequalities_of(limits))
  claim are_inequalities_of(inequalities, limits), say_the_same(inequalities, limits)

  prove are_inequalities_of(inequalities, limits)
  prove every limit in limits {
    every x: Row {
      limit.allows(x) == every inequality in limit.inequalities() { inequality.allows(x) }
    }
  } by {
    inequalities_say_the_same(limit)
  }
}

// Whether a wall is a limit's, or the other inequality of an equation.
spec fn Limit.has_wall(self, wall: Row) -> Bool {
  wall == @row() or (@relation == :exactly and ownership.are_opposite(wall, @row()))
}

// Whether `walls_of` gives this wall for one of these limits.
spec fn has_inequality_on(limits: [Limit], wall: Row) -> Bool {
  any inequality in inequalities_of(limits) { inequality.row() == wall }
}

proof fn limits_have_inequalities(limits: [Limit]) {
  claim every limit in limits { has_inequality_on(limits, limit.row()) }
  claim every inequality in inequalities_of(limits) {
    any limit in limits { limit.has_wall(inequality.row()) }
  }

  claim every x: Row {
    satisfies(x, limits)
      == every inequality in inequalities_of(limits) { inequality.row().dot(x) >= 0 }
  }

  inequalities = inequalities_of(limits)
  inequalities_stand_in(inequalities, limits)
  prove every limit in limits {
    has_inequality_on(limits, limit.row())
      and every inequality in limit.inequalities() { limit.has_wall(inequality.row()) }
  } by {
    inequalities_say_the_same(limit)
  }
}

proof fn inequalities_have_owners(cone: Frame, owners: [Size], inequalities: [Limit]) {
  require has_wall_for_each(cone, inequalities),
    are_distinct_inequalities(inequalities),
    are_owners_of(owners, inequalities)
  claim ownership.are_owners(owners, cone)

  prove every j in 0..owners.size {
    every i in 0..j {
      owners[i] != owners[j] or ownership.are_opposite(cone.walls[i], cone.walls[j])
    }
  } by {
    if owners[i] == owners[j] {
      inequalities_are_opposite(inequalities[i - 1], inequalities[j - 1])
    }
  }
}
