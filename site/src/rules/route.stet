// Writes a walk down as one of U, D, L and R for each step, and walks it again. A plan is
// written in the same way, after its first part's number and square, as in "3,2,0,RDDDR".
import ./grid { Direction, Spot }
import ./plan { Plan }
import ./spelling { is_winning_pose, is_won }
import ./walk { Walk }
import ./yard { Yard }

table initial_of(direction: Direction) -> u8 {
  :up    => 'U'
  :down  => 'D'
  :left  => 'L'
  :right => 'R'
}

spec fn is_step(from: Spot, initial: u8, to: Spot) -> Bool {
  (initial, to.x - from.x, to.y - from.y) is ('U', 0, -1) | ('D', 0, 1) | ('L', -1, 0) | ('R', 1, 0)
}

// Whether the walk is just these steps, taken from its yard's start.
spec fn follows(walk: Walk, route: [u8]) -> Bool {
  start = walk.yard.start.size
  walk.trail.size == start + route.size
    and (every i in 0..route.size {
      is_step(walk.trail[start + i - 1], route[i], walk.trail[start + i])
    })
}

// She stops at a win, so no step of a walk that's still going on can have won.
spec fn is_unfinished(walk: Walk) -> Bool {
  length = walk.yard.start.size
  every steps in 1..=walk.trail.size - length {
    not is_winning_pose(walk.yard, walk.trail[steps..steps + length])
  }
}

pub fn write_route(walk: Walk) -> Text {
  claim follows(walk, result)

  route_through(walk.trail[walk.yard.dog_length() - 1..])
}

spec fn joins(spots: [Spot], route: [u8]) -> Bool {
  spots.size == route.size + 1
    and (every i in 0..route.size { is_step(spots[i], route[i], spots[i + 1]) })
}

fn route_through(spots: [Spot]) -> Text {
  require not spots.is_empty()
  claim joins(spots, result)

  var route = ""
  for i in 1..spots.size {
    direction = spots[i - 1].direction_to(spots[i]) else panic("the dog is in pieces")
    route.push(initial_of(direction))
  }

  route
}

// Takes each step by the rules, since the route may have been damaged or edited.
pub fn retrace(yard: Yard, route: [u8]) -> Walk? {
  claim if result is some(walk) {
    identical(walk.yard, yard) and follows(walk, route) and is_unfinished(walk)
  }

  // Any unfinished walk comes back, just as it was.
  claim every left: Walk {
    if identical(left.yard, yard) and follows(left, route) and is_unfinished(left) {
      result is some(walk) and walk.trail == left.trail
    }
  }

  var walk = Walk(yard)
  for done, initial in route {
    invariant identical(walk.yard, yard) and follows(walk, route[..done]) and is_unfinished(walk)
    invariant every left: Walk {
      if identical(left.yard, yard) and follows(left, route) { left.trail.starts_with(walk.trail) }
    }

    // If some unfinished walk follows the route, then none of the three refusals below can happen.
    prove every left: Walk {
      if follows(left, route) { initial is 'U' | 'D' | 'L' | 'R' }
    }

    direction = try Direction.all.first_where(it => initial_of(it) == initial)
    prove every left: Walk {
      if identical(left.yard, yard) and follows(left, route) {
        left.trail[walk.trail.size] == walk.nose().toward(direction)
          and not walk.pose().has(left.trail[walk.trail.size])
      }
    }

    if not walk.step(direction) { return none }
    prove every left: Walk {
      if identical(left.yard, yard) and follows(left, route) {
        left.trail[done + 1..done + 1 + yard.start.size] == walk.body()
      }
    }

    if is_won(walk) { return none }
  }

  walk
}

pub fn write_plan(plan: Plan) -> Text {
  require not plan.is_empty()

  "{plan.first},{plan.spots[0].x},{plan.spots[0].y},{route_through(plan.spots)}"
}

pub fn read_plan(yard: Yard, text: Str) -> Plan? {
  claim if result is some(plan) { identical(plan.yard, yard) }

  [first, x, y, route] = text.split(',').list() else return none
  redraw(yard, try first.to_int(), Spot { x: try x.to_int(), y: try y.to_int() }, route)
}

// Adds each part by the rules, and gives up on the whole plan if one is refused.
fn redraw(yard: Yard, first: Int, start: Spot, route: [u8]) -> Plan? {
  claim if result is some(plan) {
    identical(plan.yard, yard)
      and plan.first == first
      and joins(plan.spots, route)
      and plan.spots[0] == start
  }

  var plan = Plan(yard)
  if not (0 <= first < yard.dog_length()) or plan.begin(first, start) is not none { return none }
  for done, initial in route {
    invariant identical(plan.yard, yard) and plan.first == first
    invariant joins(plan.spots, route[..done]) and plan.spots[0] == start

    direction = try Direction.all.first_where(it => initial_of(it) == initial)
    if plan.grow(:tail, direction) is not none { return none }
  }

  plan
}
