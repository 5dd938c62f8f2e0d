// Finds which of a cone's rays share an edge.
//
// Two rays do if no third one is on every wall that they both are. So all that matters about a wall
// is which rays are on it. Walls that have the same ones count as one, and those that have them all
// don't count, however many there are and whatever their numbers say.

part of cone

// Returns the positions of the rays that are on each wanted wall. The other walls' sets are empty.
pub fn Cone.rays_on(self, wanted: BitSet) -> List<BitSet> {
  claim @are_rays_on(result, wanted, @rays.size)

  var rays_on = List.filled(@walls.size, BitSet.new())
  for at, ray in @rays {
    invariant @are_rays_on(rays_on, wanted, at)

    if not ray.touches.has_any(wanted) { continue }
    add_to_each(edit rays_on, shared(ray.touches, wanted).list(), at)
  }

  rays_on
}

// Whether each wanted wall's set has the positions of just the rays before `end` that are on it.
pub spec fn Cone.are_rays_on(self, sets: [BitSet], wanted: BitSet, end: Int) -> Bool {
  sets.size == @walls.size and end <= @rays.size and every wall, rays in sets {
    every at: Int {
      rays.has(at) == (wanted.has(wall) and 0 <= at < end and @rays[at].touches.has(wall))
    }
  }
}

fn add_to_each(edit sets: [BitSet], chosen: [Size], number: Size) {
  proved require every at in chosen { at < sets.size }
  claim sets.size == old sets.size
  claim every at, set in sets {
    every n: Int {
      set.has(n) == ((old sets)[at].has(n) or (n == number and chosen.has(at)))
    }
  }

  for at in chosen { sets[at].add(number) }
}

// Returns the set of rays on each wall that matters to the edges of the chosen rays.
pub fn Cone.ray_sets_at(self, chosen: [Size]) -> List<BitSet> {
  proved require every at in chosen { at < @rays.size }
  claim every at in chosen { @are_ray_sets_at(result, at) }

  var wanted = BitSet.new()
  for done, at in chosen {
    invariant every wall: Int {
      wanted.has(wall) == any each in chosen[..done] { @rays[each].touches.has(wall) }
    }

    wanted.add_all(@rays[at].touches)
  }

  wanted = @without_level(wanted)
  rays_on = @rays_on(wanted)
  sets = wanted.list().map(wall => rays_on[wall])
  ray_sets = without_repeats(sets)
  prove every at in chosen { @are_ray_sets_at(ray_sets, at) } by {
    wanted_are_enough(self, wanted, rays_on, sets, ray_sets, at)
  }

  ray_sets
}

// Whether these sets tell which rays are on all the walls that the one at `at` shares with another.
pub spec fn Cone.are_ray_sets_at(self, ray_sets: [BitSet], at: Int) -> Bool {
  opaque
  rays = @frame().rays
  0 <= at < rays.size and every other in 0..rays.size {
    every third in 0..rays.size {
      is_on_shared_face(rays[third], rays[at], rays[other], @frame().walls)
        == is_in_sets_of(third, at, other, ray_sets)
    }
  }
}

// Whether `third` is in each set that has both of the others.
pub spec fn is_in_sets_of(third: Int, at: Int, other: Int, ray_sets: [BitSet]) -> Bool {
  every set in ray_sets { set.has(third) or not (set.has(at) and set.has(other)) }
}

fn without_repeats(sets: [BitSet]) -> List<BitSet> {
  claim are_among(result, sets), are_among(sets, result)

  Set.of(sets.map(set => copy set.key())).keys().map(words => BitSet.of_words(words))
}

// Returns the positions of the rays that share an edge with the one at `at`, in ascending order.
// `ray_sets` is what `ray_sets_at` gives, so that it's found just once for many rays.
pub fn Cone.neighbors(self, at: Size, ray_sets: [BitSet]) -> List<Size> {
  require at < @rays.size
  proved require @are_ray_sets_at(ray_sets, at)
  claim every other in result { @frame().are_adjacent(at, other) }
  claim every other in 0..@rays.size {
    not @frame().are_adjacent(at, other) or any found in result { found == other }
  }

  claim every j in 0..result.size {
    every i in 0..j { result[i] < result[j] }
  }

  own = ray_sets.filter(set => set.has(at))
  proof own_sets_decide(self, at, ray_sets, own)
  var open = position_set.all_before(@rays.size), found = BitSet.new()
  open.remove(at)

  // Each pass finds one neighbor, and rules out all the rays that it's closer than.
  while open.first_from(0) is not none {
    // Every neighbor is either found or still open.
    invariant @is_sifted(at, own, open, found)
    decreases count_before(open, @rays.size)

    spec (was_open, was_found) = (open, found)
    (closest, apart) = closest_of(open, own)
    other = closest.first_from(0) else never
    if closest.first_from(other + 1) is none { found.add(other) }
    open.retain_all(apart)
    proof pass_keeps_sifted(self, at, own, was_open, was_found, closest, apart, other, open, found)
  }

  found.list()
}

// Returns some open rays that are in the same sets, where no open ray is in those and more. It also
// returns the rays that are in any of the other sets.
fn closest_of(open: BitSet, ray_sets: [BitSet]) -> (BitSet, BitSet) {
  proved require any at: Int { open.has(at) }
  claim are_closest(result.0, result.1, open, ray_sets)

  var closest = copy open, apart = BitSet.new()
  for done, set in ray_sets {
    invariant are_closest(closest, apart, open, ray_sets[..done])

    if closest.has_any(set) { closest.retain_all(set) } else { apart.add_all(set) }
  }

  (closest, apart)
}
