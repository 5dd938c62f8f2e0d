// Which of a cone's walls belong to the same limit. Each wall has a number, called its owner, that
// it shares with just the other walls of its limit.

import ./frame { Frame }
import ./row { Row }

pub spec fn have_same_owner(owners: [Size], a: Int, b: Int) -> Bool {
  0 <= a < owners.size and 0 <= b < owners.size and owners[a] == owners[b]
}

pub spec fn are_ascending(owners: [Size]) -> Bool {
  every j in 0..owners.size {
    every i in 0..j { owners[i] <= owners[j] }
  }
}

pub spec fn are_opposite(a: Row, b: Row) -> Bool {
  opaque
  every x: Row { a.dot(x) == -b.dot(x) }
}

// The first wall has an owner of its own, and two walls that share one are those of an equation.
pub spec fn are_owners(owners: [Size], cone: Frame) -> Bool {
  owners.size == cone.walls.size
    and are_ascending(owners)
    and (every wall, owner in owners { (owner == 0) == (wall == 0) })
    and every j in 0..owners.size {
      every i in 0..j {
        owners[i] != owners[j] or are_opposite(cone.walls[i], cone.walls[j])
      }
    }
}

// Whether these are all of the walls of some limits.
pub spec fn are_whole(owners: [Size], walls: [Size]) -> Bool {
  every wall in walls {
    every other in 0..owners.size {
      not have_same_owner(owners, wall, other) or any each in walls { each == other }
    }
  }
}

// The same, leaving out the walls that aren't `among` those.
pub spec fn are_whole_among(owners: [Size], walls: [Size], among: [Size]) -> Bool {
  every wall in walls {
    every other in among { not have_same_owner(owners, wall, other) or walls.has(other) }
  }
}

// A cone lies in both walls of an equation.
pub proof fn shared_walls_are_level(owners: [Size], cone: Frame) {
  require cone.is_right(), are_owners(owners, cone)
  claim every wall in 0..owners.size {
    every other in 0..owners.size {
      wall == other or not have_same_owner(owners, wall, other) or cone.is_level(wall)
    }
  }
}
