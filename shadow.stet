// A cone's shadow on some of its axes.
//
// The shadow is made of what the cone's rays and lines cast. The walls that have all of those
// inside them form a cone too, called the dual, which has a wall for each thing that's cast. So the
// same method that finds a region's corners finds the dual's rays and lines, and they're all the
// walls that the shadow needs.

import big { Integer }
import bitset { BitSet }
import random
import ./cone { Cone }
import ./roles
import ./theory/bounding
import ./theory/casting { generate, is_behind }
import ./theory/facets
import ./theory/frame
import ./theory/ownership { are_owners, are_whole }
import ./theory/row { Row }
import ./vector { Vector, row_of, rows_of, slack_sign }

pub type Shadow {
  pub readonly cone: read Cone,
  // The positions of the entries that a vector's shadow has: the chosen axes, and then the weight.
  pub readonly places: List<Int>,
  // What each of the cone's generators casts.
  casts: List<Vector>,
  sources: ProofOnly<List<Row>>,
}
  claim casting.are_places(@places, @cone.space + 1), 1 <= @places.size <= 4
  claim generate(@sources, @cone.frame()), @cone.frame().rays.is_prefix_of(@sources)
  claim every x in @casts { x.size == @places.size }
  claim @casts.size == @sources.size
  claim every at, x in @casts { row_of(x) == casting.cast(@sources[at], @places) }

pub fn Shadow.new(cone: Cone, axes: [Int]) -> Shadow {
  proved require axes.size <= 3, every axis in axes { 0 <= axis < cone.space }
  claim identical(result.cone, cone), result.places == axes + [Int(cone.space)]

  places = axes + [Int(cone.space)]
  sources = generators(cone)
  casts = sources.map(x => cast(x, places))
  Shadow { cone, places, casts, sources: proof_only(rows_of(sources)) }
}

// Returns vectors whose positive multiples add up to everything in a cone. Its rays come first.
fn generators(cone: Cone) -> List<Vector> {
  claim generate(rows_of(result), cone.frame()), cone.frame().rays.is_prefix_of(rows_of(result))
  claim every x in result { x.size == cone.space + 1 }

  backward = cone.lines.map(line => vector.negated(line))
  spec opposites = rows_of(backward)
  all = cone.rays.map(ray => ray.vector) + cone.lines + backward
  proof casting.rays_and_lines_generate(cone.frame(), opposites, rows_of(all))
  all
}

fn cast(x: Vector, places: [Int]) -> Vector {
  proved require every place in places { 0 <= place < x.size }
  claim row_of(result) == casting.cast(row_of(x), places)

  places.map(place => x[place])
}

// Returns walls that have just the shadow inside them.
pub fn Shadow.walls(self) -> List<Vector> {
  claim casting.enclose(rows_of(result), @cone.frame().walls, @places)
  claim every wall in result { wall.size == @places.size }

  // The dual has no use for the weight that every Cone has, so its walls ignore that.
  var dual = Cone.new(@places.size)
  dual_walls = @casts.map(x => resized(x, @places.size + 1))
  prove rows_of(dual_walls)
    == @sources.map(x => casting.resized(casting.cast(x, @places), @places.size + 1))
  cut_by_all(edit dual, dual_walls)
  found = generators(dual)
  walls = found.map(wall => resized(wall, @places.size))
  proof casting.dual_gives_walls(
    @cone.frame(),
    @sources,
    @places,
    dual.frame(),
    rows_of(found),
    rows_of(walls),
  )
  walls
}

// Returns a vector's first entries, with zeros where it has none.
fn resized(x: Vector, size: Size) -> Vector {
  require size <= Size.max_items()
  claim result.size == size, row_of(result) == casting.resized(row_of(x), size)

  List.filled_by(size, at => if at < x.size { x[at] } else { Integer.from_int(0) })
}

pub fn Shadow.goes_beyond(self, wall: Vector) -> Bool {
  proved require wall.size == @places.size
  claim result == not is_behind(row_of(wall), @cone.frame().walls, @places)

  proof casting.casts_decide(@cone.frame(), @sources, @places, rows_of(@casts), row_of(wall))

  @casts.any(x => slack_sign(wall, x) < 0)
}

// Returns some of the cone's `kept` walls that together keep the shadow inside one of its own, with
// none to spare.
pub fn Shadow.walls_behind(self, wall: Vector, owners: [Size], kept: [Size]) -> List<Size> {
  spec whole = @cone.frame()
  spec bound = casting.lifted(row_of(wall), @places, @cone.space + 1, @places.size)
  proved require wall.size == @places.size, is_behind(row_of(wall), whole.walls, @places)
  proved require whole.has_point(), casting.is_off_plane(row_of(wall), whole.walls, @places)
  proved require facets.are_enough(whole, kept), every each in kept { 0 < each < whole.walls.size }
  proved require are_owners(owners, whole), are_whole(owners, kept)
  claim whole.are_limits(result), bounding.just_keep_inside(whole, owners, result, bound)

  // Only the walls that are there, wherever the region meets this one, can be of use.
  candidates = @walls_touching(wall, kept)
  proof casting.lifted_looks_the_same(row_of(wall), @places, @cone.space + 1)
  proof casting.cone_is_off_plane(row_of(wall), whole.walls, @places)
  proof bounding.touching_walls_are_enough(whole, kept, candidates, bound)
  proof ownership.shared_walls_are_level(owners, whole)
  roles.bounding_walls(@cone, owners, candidates, @lifted(wall))
}

// Returns the `kept` walls that touch every ray whose shadow is on this wall.
fn Shadow.walls_touching(self, wall: Vector, kept: [Size]) -> List<Size> {
  spec whole = @cone.frame()
  proved require wall.size == @places.size, every each in kept { 0 < each < whole.walls.size }
  claim whole.are_limits(result), every each in result { kept.has(each) }
  claim every each in kept {
    result.has(each) or any ray in whole.rays {
      row_of(wall).dot(casting.cast(ray, @places)) == 0 and whole.slack(each, ray) != 0
    }
  }

  var touching = BitSet.of(kept)
  for at, ray in @cone.rays {
    invariant every each: Int {
      not touching.has(each) or any other in kept { other == each }
    }

    invariant every each in kept {
      touching.has(each) or any x in whole.rays {
        row_of(wall).dot(casting.cast(x, @places)) == 0 and whole.slack(each, x) != 0
      }
    }

    if slack_sign(wall, @casts[at]) == 0 { touching.retain_all(ray.touches) }
  }

  touching.list()
}

// Returns the wall in the cone's space that ignores the other axes, and looks like this one.
fn Shadow.lifted(self, wall: Vector) -> Vector {
  proved require wall.size == @places.size
  claim row_of(result) == casting.lifted(row_of(wall), @places, @cone.space + 1, @places.size)

  var lifted = List.filled(@cone.space + 1, Integer.from_int(0))
  for at, place in @places {
    invariant row_of(lifted) == casting.lifted(row_of(wall), @places, @cone.space + 1, at)

    lifted[place] = lifted[place].add(wall[at])
  }

  lifted
}

// Cuts in a scattered order, so that few of the rays that each cut makes are cut away again. In
// their own order, a prism's corners could each replace hundreds of faces.
pub fn cut_by_all(edit cone: Cone, take walls: List<Vector>) {
  proved require every wall in walls { wall.size == cone.space + 1 }
  claim cone.space == old cone.space, (old cone.walls).is_prefix_of(cone.walls)
  claim frame.have_same_rows(cone.frame().walls[old cone.walls.size..], rows_of(old walls))

  var rng = random.new(0)
  rng.shuffle(edit walls)
  prove frame.have_same_rows(rows_of(walls), rows_of(old walls))
  for done, wall in walls {
    invariant cone.space == old cone.space, cone.walls == old cone.walls + walls[..done]

    cone.cut(wall)
  }

  prove cone.frame().walls[old cone.walls.size..] == rows_of(walls)
}
