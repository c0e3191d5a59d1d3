// Turns a square that the player points at into steps.
import ./grid { Direction, Spot }
import ./walk { Walk }

// She goes straight there, or with one turn. She finds no cleverer way, since choosing the route is
// the game. Returns no steps if both ways are blocked.
pub fn steps_toward(walk: Walk, target: Spot) -> List<Direction> {
  if not walk.yard.ground.is_open(target) { return [] }
  across = straight(target.x - walk.nose().x, :left, :right)
  down = straight(target.y - walk.nose().y, :up, :down)
  routes = [across + down, down + across]
  routes.first_where(route => is_clear(walk, route)) else []
}

fn straight(distance: Int, backward: Direction, forward: Direction) -> List<Direction> {
  List.filled(distance.abs(), if distance < 0 { backward } else { forward })
}

fn is_clear(walk: Walk, route: [Direction]) -> Bool {
  var trial = copy walk
  route.all(direction => trial.step(direction))
}
