// A cone's shadow on some of its axes.
//
// The shadow is made of what the cone's rays and lines cast. The walls that have all of those
// inside them form a cone too, called the dual, which has a wall for each thing that's cast. So the
// same method that finds a region's corners finds the dual's rays and lines, and they're all the
// walls that the shadow needs.

import big { Integer }
import bitset { BitSet }
import random
import ./cone { Cone }
import ./roles
import ./vector { Vector }

pub type Shadow {
  pub readonly cone: read Cone,
  pub readonly axes: [Size],
  // What each of the cone's generators casts.
  casts: List<Vector>,
}

pub fn Shadow.new(cone: Cone, axes: [Size]) -> Shadow {
  Shadow { cone, axes, casts: generators(cone).map(x => cast(x, axes)) }
}

// Returns vectors whose positive multiples add up to everything in a cone. Its rays come first.
fn generators(cone: Cone) -> List<Vector> {
  cone.rays.map(ray => ray.vector) + cone.lines + cone.lines.map(line => vector.negated(line))
}

// Returns a vector's entries at the chosen axes, and then its weight.
fn cast(x: Vector, axes: [Size]) -> Vector { axes.map(axis => x[axis]) + [x[x.size - 1]] }

// Returns walls that have just the shadow inside them.
pub fn Shadow.walls(self) -> List<Vector> {
  // The dual has no use for the weight that every Cone has, so its walls ignore that.
  var dual = Cone.new(@axes.size + 1)
  cut_by_all(edit dual, @casts.map(x => x + [Integer.from_int(0)]))
  generators(dual).map(wall => copy wall[..@axes.size + 1])
}

pub fn Shadow.goes_beyond(self, wall: Vector) -> Bool {
  @casts.any(x => vector.dot(wall, x).sign() < 0)
}

// Returns some of the cone's `kept` walls that together keep the shadow inside one of its own, with
// none to spare.
pub fn Shadow.walls_behind(self, wall: Vector, kept: BitSet) -> List<Size> {
  // A wall is only of use if it touches all that casts its shadow on this one.
  var candidates = copy kept
  for at, ray in @cone.rays {
    if vector.dot(wall, @casts[at]).is_zero() { candidates.retain_all(ray.touches) }
  }

  roles.bounding_walls(@cone, candidates.list(), @lifted(wall))
}

// Returns the wall in the cone's space that ignores the other axes, and looks like this one.
fn Shadow.lifted(self, wall: Vector) -> Vector {
  var lifted = List.filled(@cone.space + 1, Integer.from_int(0))
  for at, axis in @axes { lifted[axis] = wall[at] }
  lifted[@cone.space] = wall[@axes.size]
  lifted
}

// Cuts in a scattered order, so that few of the rays that each cut makes are cut away again. In
// their own order, a prism's corners could each replace hundreds of faces.
pub fn cut_by_all(edit cone: Cone, take walls: List<Vector>) {
  var rng = random.new(0)
  rng.shuffle(edit walls)
  for wall in take walls { cone.cut(wall) }
}
