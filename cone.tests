// A wall [a, b, c] means a * x + b * y + c >= 0.
fn plane_cut_by(walls: [[Int; 3]]) -> Cone {
  var cone = Cone.new(2)
  for wall in walls { cone.cut(vector.from_ints(wall)) }
  cone
}

fn ints(entries: Vector) -> List<Int> { vector.to_ints(entries) else panic("it's too large") }

fn Cone.ray_ints(self) -> List<List<Int>> { @rays.map(ray => ints(ray.vector)).sorted() }

const square = [[1, 0, 0], [0, 1, 0], [-1, 0, 2], [0, -1, 2]]

test "the first cuts turn lines into rays" {
  expect plane_cut_by([]).lines.map(line => ints(line)) == [[1, 0, 0], [0, 1, 0]]

  half = plane_cut_by([[1, 2, -3]])
  expect half.lines.map(line => ints(line)) == [[2, -1, 0]]
  expect half.ray_ints() == [[0, 1, 0], [0, 3, 2]]

  quarter = plane_cut_by(square[..2])
  expect quarter.lines.is_empty()
  expect quarter.ray_ints() == [[0, 0, 1], [0, 1, 0], [1, 0, 0]]
}

test "a cut joins neighbors, and not the ends of a diagonal" {
  var cone = plane_cut_by(square)
  expect cone.ray_ints() == [[0, 0, 1], [0, 2, 1], [2, 0, 1], [2, 2, 1]]
  expect cone.neighbors(each(0..4), cone.ray_sets_at([0, 1, 2, 3])).size == 2

  cone.cut(vector.from_ints([-2, -2, 7]))
  expect cone.ray_ints() == [[0, 0, 1], [0, 2, 1], [2, 0, 1], [3, 4, 2], [4, 3, 2]]
}

test "a cut through corners makes no new ones" {
  var cone = plane_cut_by(square)
  cone.cut(vector.from_ints([-1, -1, 2]))
  expect cone.ray_ints() == [[0, 0, 1], [0, 2, 1], [2, 0, 1]]
}

test "a cone with only directions left is an empty region" {
  cone = plane_cut_by([[0, 1, 0], [1, 0, -1], [-1, 0, 0]])
  expect cone.ray_ints() == [[0, 1, 0]]
  expect cone.is_empty()
  expect not plane_cut_by(square).is_empty()
}

test "every ray knows which walls it touches" (walls: List<[Int; 3]>) {
  cone = plane_cut_by(walls)
  for ray in cone.rays {
    for at, wall in cone.walls {
      expect ray.touches.has(at) == vector.dot(wall, ray.vector).is_zero()
    }
  }
}

type Tiny = Int where -1 <= it <= 1

test "a cone knows its level walls after each cut, and once it's sorted" (walls: List<[Tiny; 3]>) {
  var cone = Cone.new(2)
  for wall in walls {
    cone.cut(vector.from_ints(wall.map(entry => Int(entry))))
    count = cone.walls.size
    for version in [cone, cone.sorted(List.filled_by(count, at => Size((count - at) % count)))] {
      for at, plane in version.walls {
        expect version.level.has(at)
          == version.rays.all(ray => vector.dot(plane, ray.vector).is_zero())
      }
    }
  }
}
