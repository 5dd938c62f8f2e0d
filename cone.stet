// The double description method.
//
// A region in n dimensions is kept as a cone in n + 1, so that corners and endless directions need
// no separate cases. The last entry of a vector is its weight. A vector with a positive weight
// stands for the point that dividing by the weight gives, and one with no weight is a direction.
//
// The cone is described twice. Its walls say what's in it: each vector whose dot product with
// every wall, called its slack, is at least 0. Its rays and lines say how to make those vectors:
// add up any positive multiples of the rays, and any multiples of the lines.

part cone_edges, cone_sorting, proofs/cone

import big { Integer }
import bitset { BitSet }
import ./elimination { pivot }
import ./position_set { including, shared }
import ./theory/cutting { Span }
import ./theory/factors { is_lowest }
import ./theory/frame { Frame, is_on_shared_face }
import ./theory/ray_order { are_in_order, is_before }
import ./theory/row { Row, is_between, is_inside, is_slid }
import ./theory/spans { lies_in_level_wall }
import ./theory/unique
import ./vector { Vector, row_of, rows_of, slide_to_wall }

pub data Ray {
  vector: Vector,
  // The positions of the walls at which the ray has no slack.
  touches: BitSet,
} where vector.size > 0

fn Ray.weight(self) -> read Integer { @vector[@vector.size - 1] }

pub fn Ray.is_point(self) -> Bool { @weight().sign() > 0 }

// No ray or line is ever spare. The lines are in reduced row echelon form, every ray is 0 wherever
// a line has its leading entry, and all are in lowest terms. So a cone has only one set of each,
// whatever order its walls came in.
pub type Cone {
  pub readonly space: Size,
  // The first wall keeps weights from being negative, and each cut adds another.
  pub readonly walls: List<Vector>,
  pub readonly rays: List<Ray>,
  pub readonly lines: List<Vector>,
  // The positions of the level walls, which are those that the whole cone lies in.
  pub readonly level: BitSet,
}
  claim @walls.size > 0, every wall in @walls { wall.size == @space + 1 }
  claim row_of(@walls[0]) == row.unit(@space + 1, @space)
  claim every ray in @rays { ray.fits(@space, rows_of(@walls)) }
  claim every line in @lines { line.size == @space + 1 and is_lowest(row_of(line)) }
  claim @frame().is_right(), is_level_set(@level, @frame())

// Whether a ray has the right size, is in lowest terms, and knows which of the walls it touches.
pub spec fn Ray.fits(self, space: Int, walls: [Row]) -> Bool {
  @vector.size == space + 1
    and is_lowest(row_of(@vector))
    and are_walls_of(@touches, row_of(@vector), walls)
}

// Whether these are the positions of just the walls that `x` lies in.
pub spec fn are_walls_of(touches: BitSet, x: Row, walls: [Row]) -> Bool {
  every at: Int {
    touches.has(at) == (0 <= at < walls.size and walls[at].dot(x) == 0)
  }
}

pub spec fn is_level_set(level: BitSet, cone: Frame) -> Bool {
  every at: Int {
    level.has(at) == (0 <= at < cone.walls.size and cone.is_level(at))
  }
}

// The cone as the theory sees it.
pub spec fn Cone.frame(self) -> Frame {
  Frame {
    size: @space + 1,
    walls: rows_of(@walls),
    rays: @rays.map(ray => row_of(ray.vector)),
    lines: rows_of(@lines),
  }
}

// Returns the cone for the whole of a space with this many dimensions.
pub fn Cone.new(space: Size) -> Cone {
  require space < Size.max_items()
  claim result.space == space and result.walls.size == 1

  origin = vector.unit(space + 1, space)
  lines = List.filled_by(space, axis => vector.unit(space + 1, axis))
  cone = Cone {
    space,
    walls: [origin],
    rays: [Ray { vector: origin, touches: BitSet.new() }],
    lines,
    level: BitSet.new(),
  }

  proof cutting.whole_space_is_right(cone.frame())
  cone
}

// Returns true if the region has no points. Its cone may still have directions.
pub fn Cone.is_empty(self) -> Bool {
  claim result == not @frame().has_point()

  not @rays.any(ray => ray.is_point())
}

// Sets the level walls aside. Every ray touches them, so they tell no rays apart, and there may be
// thousands.
pub fn Cone.without_level(self, walls: BitSet) -> BitSet {
  claim every at: Int { result.has(at) == (walls.has(at) and not @level.has(at)) }

  var rest = copy walls
  rest.remove_all(@level)
  rest
}

// Keeps only the part of the cone whose slack at `wall` is at least 0.
pub fn Cone.cut(edit self, take wall: Vector) {
  require wall.size == @space + 1
  claim @space == old @space and @walls == old @walls + [old wall]

  // Taking the last line that crosses the wall leaves the others in echelon form.
  if @lines.find_last_where(line => not vector.dot(wall, line).is_zero()) is some(at) {
    @halve_line(at, wall)
  } else {
    @cut_rays(wall)
  }
}

// Cuts by a wall that a line crosses. Everything else slides along that line to the wall, and the
// half of the line that's inside becomes a ray.
fn Cone.halve_line(edit self, at: Size, take wall: Vector) {
  proved require wall.size == @space + 1,
    at < @lines.size,
    row_of(wall).dot(row_of(@lines[at])) != 0
  proved require every later in at + 1..@lines.size { row_of(wall).dot(row_of(@lines[later])) == 0 }
  claim @space == old @space and @walls == old @walls + [old wall]

  inward = pivot(edit @lines, at, wall)
  prove row.is_along(row_of(inward), rows_of(@walls)) and row_of(wall).dot(row_of(inward)) > 0
  @rays = @rays.map(ray => slide_ray(ray, inward, wall, @walls))

  half = Ray { vector: inward, touches: position_set.all_before(@walls.size) }
  @rays.push(half)
  @walls.push(wall)
  prove rows_of(@walls) == rows_of(old @walls) + [row_of(old wall)]
  proof cutting.halving_is_right(
    (old self).frame(),
    row_of(old wall),
    at,
    @frame().rays[@rays.size - 1],
    @frame(),
  )
  proof halving_keeps_level(@level, (old self).frame(), row_of(old wall), @frame())
}

// Cuts by a wall that every line lies in. The rays outside are dropped, and each edge from one of
// them to a ray inside leaves a new ray where it crosses the wall.
fn Cone.cut_rays(edit self, take wall: Vector) {
  proved require wall.size == @space + 1,
    every line in @lines { row_of(wall).dot(row_of(line)) == 0 }
  claim @space == old @space and @walls == old @walls + [old wall]

  signs = @slack_signs(wall)
  has_inside = signs.any(sign => sign > 0)
  edges = if has_inside and signs.any(sign => sign < 0) { @edges_across(signs) } else { [] }
  crossings = @crossings(edges, wall)
  var kept = not_outside(replace(edit @rays, []), signs, @walls.size)
  kept.append(crossings)
  @rays = kept
  @walls.push(wall)
  proof cut_is_right((old self).frame(), row_of(old wall), signs, edges, @frame())
  proof cut_keeps_level(@level, (old self).frame(), row_of(old wall), signs, @frame())

  // A cut only makes walls level if no ray is strictly inside. If it drops none, that's just its
  // own.
  if has_inside { return }
  proof all_are_kept(signs, signs.size)
  if @rays.size == signs.size {
    @level.add(@walls.size - 1)
  } else {
    @level = touched_by_all(@rays, @walls.size)
  }
}

fn touched_by_all(rays: [Ray], wall_count: Size) -> BitSet {
  claim every at: Int {
    result.has(at) == (0 <= at < wall_count and every ray in rays { ray.touches.has(at) })
  }

  var walls = position_set.all_before(wall_count)
  for ray in rays { walls.retain_all(ray.touches) }

  walls
}

// Returns 1 for each ray that's inside a wall, 0 for one that lies in it, and -1 for one outside.
fn Cone.slack_signs(self, wall: Vector) -> List<Int> {
  proved require wall.size == @space + 1
  claim result.size == @rays.size
  claim every at, ray in @frame().rays { result[at] == row_of(wall).dot(ray).sign() }

  @rays.map(ray => vector.dot(wall, ray.vector).sign())
}

// Returns the ends of each edge that goes from a ray outside a wall to one inside it.
fn Cone.edges_across(self, signs: [Int]) -> List<(Size, Size)> {
  proved require signs.size == @rays.size
  claim are_edges_across(result, @frame(), signs, signs.size)

  var edges = List<(Size, Size)>()
  positions = List.filled_by(signs.size, at => Size(at))
  beyond = positions.filter(at => signs[at] < 0)
  ray_sets = @ray_sets_at(beyond)
  for outside, sign in signs {
    invariant are_edges_across(edges, @frame(), signs, outside)

    if sign >= 0 { continue }
    prove positions[outside] == outside, beyond.has(outside)
    edges.append(
      @neighbors(outside, ray_sets)
        .filter(other => signs[other] > 0)
        .map(inside => (outside, inside))
    )
  }

  edges
}

// Drops the rays that are outside the wall that's to go at `position`, and notes which lie in it.
fn not_outside(take rays: List<Ray>, signs: [Int], position: Size) -> List<Ray> {
  proved require signs.size == rays.size
  claim are_kept(result, rays, signs, signs.size, position)

  var kept = List<Ray>()
  for at, ray in take rays {
    if signs[at] < 0 { continue }
    kept.push(ray)
    if signs[at] == 0 { kept[kept.size - 1].touches.add(position) }
  }

  kept
}

// Returns the rays where these edges cross the next wall.
fn Cone.crossings(self, edges: [(Size, Size)], wall: Vector) -> List<Ray> {
  proved require wall.size == @space + 1,
    every edge in edges {
      edge.0 < @rays.size
        and edge.1 < @rays.size
        and row_of(wall).dot(@frame().rays[edge.0]) < 0 < row_of(wall).dot(@frame().rays[edge.1])
    }

  claim result.size == edges.size
  claim every k, ray in result { @is_crossing(ray, edges[k].0, edges[k].1, row_of(wall)) }

  edges.map(((outside, inside)) => @crossing(outside, inside, wall))
}

// Returns the ray where the edge between two rays crosses the next wall.
fn Cone.crossing(self, outside: Size, inside: Size, wall: Vector) -> Ray {
  proved require wall.size == @space + 1, outside < @rays.size, inside < @rays.size
  proved require row_of(wall).dot(@frame().rays[outside])
    < 0
    < row_of(wall).dot(@frame().rays[inside])
  claim @is_crossing(result, outside, inside, row_of(wall))

  start = @rays[outside].vector
  Ray {
    vector: slide_to_wall(start, vector.dot(wall, start), @rays[inside].vector, wall),
    touches: including(shared(@rays[outside].touches, @rays[inside].touches), @walls.size),
  }
}

// Slides a ray along a line to a wall, which is to follow `walls`.
fn slide_ray(ray: Ray, inward: Vector, wall: Vector, walls: [Vector]) -> Ray {
  proved require ray.fits(wall.size - 1, rows_of(walls)), inward.size == wall.size
  proved require row_of(wall).dot(row_of(inward)) > 0, row.is_along(row_of(inward), rows_of(walls))
  claim is_slid(row_of(result.vector), row_of(ray.vector), row_of(inward), row_of(wall))
  claim result.fits(wall.size - 1, rows_of(walls) + [row_of(wall)])

  Ray {
    vector: slide_to_wall(ray.vector, vector.dot(wall, ray.vector), inward, wall),
    touches: including(ray.touches, walls.size),
  }
}
