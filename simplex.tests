import ./cone { Cone }

type Entry = Int where -2 <= it <= 2
type Wall = [Entry; 4]

fn vector_of(wall: Wall) -> Vector { vector.from_ints(wall.map(entry => Int(entry))) }

// A step adds a wall, keeps to one, or looks for a vector.
type Step = add(Wall) | keep_in(Wall) | find(Wall)

test "a vector is found just when the walls' cone has one" (steps: List<Step>) {
  var simplex = Simplex.new(4), cone = Cone.new(3)
  simplex.add(cone.walls[0])
  for step in steps {
    match step {
      :add(wall) => {
        simplex.add(vector_of(wall))
        cone.cut(vector_of(wall))
      }
      :keep_in(wall) => {
        simplex.keep_in(vector_of(wall))
        expect simplex.lies_in(vector_of(wall))
        cone.cut(vector_of(wall))
        cone.cut(vector.negated(vector_of(wall)))
      }
      :find(wall) => {
        goal = vector_of(wall)
        if simplex.find(goal) is some(x) {
          expect vector.dot(goal, x).sign() > 0
          expect cone.walls.all(each => vector.dot(each, x).sign() >= 0)
        } else {
          expect cone.rays.all(ray => vector.dot(goal, ray.vector).sign() <= 0)
          expect cone.lines.all(line => vector.dot(goal, line).is_zero())
        }
      }
    }
  }
}
