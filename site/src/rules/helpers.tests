import ./grid { Direction }
import ./sketch { read_yard }
import ./walk { Walk }

pub fn walked(sweater: Str, sketch: Str, route: [Direction]) -> Walk {
  var walk = Walk(read_yard(sweater, sketch))
  for direction in route { expect walk.step(direction) }
  walk
}

// Gives a step for each of U, D, L and R.
pub fn route_of(initials: Str) -> List<Direction> {
  initials.chars.list().map(initial => match initial {
    'U' => Direction.up
    'D' => Direction.down
    'L' => Direction.left
    'R' => Direction.right
    else => panic("{initial} isn't a direction")
  })
}
