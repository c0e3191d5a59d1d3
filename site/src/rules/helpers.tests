import ./grid { Direction }
import ./sketch { read_yard }
import ./walk { Walk }

pub fn walked(sweater: Str, sketch: Str, route: [Direction]) -> Walk {
  var walk = Walk(read_yard(sweater, sketch))
  for direction in route { expect walk.step(direction) }
  walk
}
