// Turns a square that the player points at into steps.
import ./grid { Direction, Spot }
import ./plan { End, Plan, Refusal }
import ./walk { Walk }

// She goes straight there, or with one turn. She finds no cleverer way, since choosing the route is
// the game. Returns no steps if both ways are blocked.
pub fn steps_toward(walk: Walk, target: Spot) -> List<Direction> {
  if not walk.yard.ground.is_open(target) { return [] }
  routes_between(walk.nose(), target).first_where(route => is_clear(walk, route)) else []
}

// A plan grows in the same way, for as long as there are parts left. Returns why it fell short, if
// it did.
pub fn draw_toward(edit plan: Plan, end: End, target: Spot) -> Refusal? {
  tip = try plan.tip(end)
  if target == tip { return none }
  if plan.refusal(end, target) is some(refusal) { return refusal }
  routes = routes_between(tip, target)
  route = routes.first_where(it => refusal_along(plan, end, it) is none)
    else return refusal_along(plan, end, routes[0])

  for direction in route {
    if plan.grow(end, direction) is some(refusal) { return refusal }
  }

  none
}

fn routes_between(from: Spot, to: Spot) -> List<List<Direction>> {
  across = straight(to.x - from.x, :left, :right)
  down = straight(to.y - from.y, :up, :down)
  [across + down, down + across]
}

fn straight(distance: Int, backward: Direction, forward: Direction) -> List<Direction> {
  List.filled(distance.abs(), if distance < 0 { backward } else { forward })
}

fn is_clear(walk: Walk, route: [Direction]) -> Bool {
  var trial = copy walk
  route.all(direction => trial.step(direction))
}

fn refusal_along(plan: Plan, end: End, route: [Direction]) -> Refusal? {
  var spot = try plan.tip(end)
  for direction in route {
    spot = spot.toward(direction)
    if plan.refusal(end, spot) is some(refusal) { return refusal }
  }

  none
}
