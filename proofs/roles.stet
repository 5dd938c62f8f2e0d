// Connects the sets of rays on each wall to the theory of faces.

part of roles

// Whether each wall's set has the positions of just the rays on it, or none if the wall is level.
spec fn are_rays_on(cone: Frame, rays_on: [BitSet]) -> Bool {
  rays_on.size == cone.walls.size
    and cone.rays.size <= Size.max_items()
    and every wall, rays in rays_on {
      every at: Int {
        rays.has(at)
          == (0 <= at < cone.rays.size
            and cone.slack(wall, cone.rays[at]) == 0
            and not cone.is_level(wall))
      }
    }
}

// Whether these are the positions of just the walls that a ray is on, and that aren't level.
spec fn lists_walls_of(walls: [Size], cone: Frame, ray: Row) -> Bool {
  cone.has_walls(walls) and every wall in 0..cone.walls.size {
    (any listed in walls { listed == wall })
      == (cone.slack(wall, ray) == 0 and not cone.is_level(wall))
  }
}

proof fn points_have_weight(cone: Cone) {
  claim every at, ray in cone.rays {
    ray.is_point() == (cone.frame().slack(0, cone.frame().rays[at]) > 0)
  }
}
