// Connects the search for the walls that are needed to the theory of what they force.

part of roles

// The walls that a goal has the region lie in, given those that there are to choose from.
spec fn Goal.targets(self, walls: [Size]) -> List<Size> {
  if self is :empty { [0] } else { walls }
}

spec fn Goal.suits(self, cone: Frame, walls: [Size]) -> Bool {
  match self {
    :empty => true
    :flat(count) => cone.has_point() and are_level_walls(cone, walls) and is_dimension(count, cone)
  }
}

proof fn goal_is_forced(goal: Goal, cone: Cone, walls: [Size], partial: Cone, chosen: [Size]) {
  require goal.suits(cone.frame(), walls), cone.frame().has_part(partial.frame(), chosen)
  require every wall in chosen { walls.has(wall) }
  claim forces(cone.frame(), chosen, goal.targets(walls)) == match goal {
    :empty => not partial.frame().has_point()
    :flat(count) => partial.rays.size == 1 and partial.lines.size == count
  }

  if goal is :flat(count) {
    forcing.flat_part_forces(cone.frame(), walls, count, partial.frame(), chosen)
  } else {
    forcing.empty_part_forces(cone.frame(), partial.frame(), chosen)
  }
}
