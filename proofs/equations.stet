// Connects the limits as the caller wrote them to their sides, which have a wall each.

part of halfspaces

// Whether the walls after the first are those of these inequalities, in the same order.
spec fn has_wall_for_each(cone: Frame, sides: [Limit]) -> Bool {
  cone.walls.size == sides.size + 1 and every at, side in sides { cone.walls[at + 1] == side.row() }
}

// Whether these are the two sides of one equation.
spec fn Limit.is_opposite(self, other: Limit) -> Bool {
  @relation != other.relation and self == Limit { ..other, relation: @relation }
}

// Whether these are all inequalities, and two share a label only if they're an equation's sides.
spec fn are_distinct_sides(sides: [Limit]) -> Bool {
  (every side in sides { side.relation != :exactly }) and every j in 0..sides.size {
    every i in 0..j {
      sides[i].label != sides[j].label or sides[i].is_opposite(sides[j])
    }
  }
}

spec fn Limit.is_before(self, other: Limit) -> Bool {
  @label < other.label or (@label == other.label and Int(@relation) < Int(other.relation))
}

spec fn are_sorted_sides(sides: [Limit]) -> Bool {
  are_distinct_sides(sides) and every j in 0..sides.size {
    every i in 0..j { sides[i].is_before(sides[j]) }
  }
}

// Whether each wall's owner is the first wall that has the same label.
spec fn are_owners_of(owners: [Size], sides: [Limit]) -> Bool {
  owners.size == sides.size + 1
    and ownership.are_ascending(owners)
    and (every wall, owner in owners {
      owner <= wall and owners[owner] == owner and (owner == 0) == (wall == 0)
    })
    and every i in 0..sides.size {
      every j in 0..sides.size {
        (owners[i + 1] == owners[j + 1]) == (sides[i].label == sides[j].label)
      }
    }
}

proof fn same_limits_have_same_sides(a: [Limit], b: [Limit]) {
  require have_same_limits(a, b)
  claim have_same_limits(sides_of(a), sides_of(b))
}
