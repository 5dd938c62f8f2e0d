fn cone_of(walls: [List<Int>]) -> Cone {
  var cone = Cone.new(Size(walls[0].size - 1))
  for wall in walls { cone.cut(vector.from_ints(wall)) }
  cone
}

test "a limit's other wall can make an earlier limit spare" {
  // x >= 0, and then x >= 0 and x <= 0.
  cone = cone_of([[1, 0], [1, 0], [-1, 0]])
  expect kept_walls(cone, [0, 1, 2, 3]) == [1, 3]
  expect kept_walls(cone, [0, 1, 2, 2]) == [2, 3]
}

test "a conflict or a bound takes all of a limit's walls, though one would do" {
  // y >= 0, then x + y >= 0 and x + y <= 0, and then x >= 1.
  walls: List<List<Int>> = [[0, 1, 0], [1, 1, 0], [-1, -1, 0], [1, 0, -1]]
  cone = cone_of(walls)
  expect conflicting_walls(Walls.new(cone.space, cone.walls), [0, 1, 2, 2, 3]) == [1, 2, 3, 4]

  x_at_most_0 = vector.from_ints([-1, 0, 0])
  expect bounding_walls(cone_of(walls[..3]), [0, 1, 2, 2], [1, 2, 3], x_at_most_0) == [1, 2, 3]
}
