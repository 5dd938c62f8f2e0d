// Finds the walls of a cone's shadow on some of its axes.
//
// The shadow is made of what the cone's rays and lines cast. The walls that have all of those
// inside them form a cone too, called the dual, which has a wall for each thing that's cast. So the
// same method that finds a region's corners finds the dual's rays and lines, and they're all the
// walls that the shadow needs.

import big { Integer }
import random
import ./cone { Cone }
import ./vector { Vector }

// Returns a vector's entries at the chosen axes, and then its weight.
pub fn cast(x: Vector, axes: [Size]) -> Vector { axes.map(axis => x[axis]) + [x[x.size - 1]] }

// Returns vectors whose positive multiples add up to everything in a cone.
fn generators(cone: Cone) -> List<Vector> {
  cone.lines + cone.lines.map(line => vector.negated(line)) + cone.rays.map(ray => ray.vector)
}

// Returns walls that have just the shadow inside them.
pub fn walls_of(cone: Cone, axes: [Size]) -> List<Vector> {
  // The dual has no use for the weight that every Cone has, so its walls ignore that.
  var dual = Cone.new(axes.size + 1)
  cut_by_all(edit dual, generators(cone).map(x => cast(x, axes) + [Integer.from_int(0)]))
  generators(dual).map(wall => copy wall[..axes.size + 1])
}

// Cuts in a scattered order, so that few of the rays that each cut makes are cut away again. In
// their own order, a prism's corners could each replace hundreds of faces.
pub fn cut_by_all(edit cone: Cone, take walls: List<Vector>) {
  var rng = random.new(0)
  rng.shuffle(edit walls)
  for wall in take walls { cone.cut(wall) }
}
