// Writes a walk down as one of U, D, L and R for each step, and walks it again.
import ./grid { Direction, Spot }
import ./spelling { is_winning_pose, is_won }
import ./walk { Walk }
import ./yard { Yard }

table initial_of(direction: Direction) -> u8 {
  :up    => 'U'
  :down  => 'D'
  :left  => 'L'
  :right => 'R'
}

spec fn is_step(from: Spot, initial: u8, to: Spot) -> Bool {
  (initial, to.x - from.x, to.y - from.y) is ('U', 0, -1) | ('D', 0, 1) | ('L', -1, 0) | ('R', 1, 0)
}

// Whether the walk is just these steps, taken from its yard's start.
spec fn follows(walk: Walk, route: [u8]) -> Bool {
  start = walk.yard.start.size
  walk.trail.size == start + route.size
    and (every i in 0..route.size {
      is_step(walk.trail[start + i - 1], route[i], walk.trail[start + i])
    })
}

// She stops at a win, so no step of a walk that's still going on can have won.
spec fn is_unfinished(walk: Walk) -> Bool {
  length = walk.yard.start.size
  every steps in 1..=walk.trail.size - length {
    not is_winning_pose(walk.yard, walk.trail[steps..steps + length])
  }
}

pub fn write_route(walk: Walk) -> Text {
  claim follows(walk, result)

  var route = ""
  for i in walk.yard.dog_length()..walk.trail.size {
    direction = walk.trail[i - 1].direction_to(walk.trail[i]) else panic("the dog is in pieces")
    route.push(initial_of(direction))
  }

  route
}

// Takes each step by the rules, since the route may have been damaged or edited.
pub fn retrace(yard: Yard, route: [u8]) -> Walk? {
  claim if result is some(walk) {
    identical(walk.yard, yard) and follows(walk, route) and is_unfinished(walk)
  }

  // Any unfinished walk comes back, just as it was.
  claim every left: Walk {
    if identical(left.yard, yard) and follows(left, route) and is_unfinished(left) {
      result is some(walk) and walk.trail == left.trail
    }
  }

  var walk = Walk(yard)
  for done, initial in route {
    invariant identical(walk.yard, yard) and follows(walk, route[..done]) and is_unfinished(walk)
    invariant every left: Walk {
      if identical(left.yard, yard) and follows(left, route) { left.trail.starts_with(walk.trail) }
    }

    // If some unfinished walk follows the route, then none of the three refusals below can happen.
    prove every left: Walk {
      if follows(left, route) { initial is 'U' | 'D' | 'L' | 'R' }
    }

    direction = try Direction.all.first_where(it => initial_of(it) == initial)
    prove every left: Walk {
      if identical(left.yard, yard) and follows(left, route) {
        left.trail[walk.trail.size] == walk.nose().toward(direction)
          and not walk.pose().has(left.trail[walk.trail.size])
      }
    }

    if not walk.step(direction) { return none }
    prove every left: Walk {
      if identical(left.yard, yard) and follows(left, route) {
        left.trail[done + 1..done + 1 + yard.start.size] == walk.body()
      }
    }

    if is_won(walk) { return none }
  }

  walk
}
