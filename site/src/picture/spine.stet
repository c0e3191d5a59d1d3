// The smooth curve that the dog's body lies along. A place on it is a position in her trail, so 2.5
// is halfway from the trail's third square to its fourth.
import ../rules/grid { Direction, Spot }
import ../rules/walk { Walk }
import ../rules/yard { Yard }
import ./point { Point, center_of }

// `nose` is how far along the trail she's drawn, which lags a little behind the game.
// `behind` is the square that her tail starts out in.
pub data Spine { trail: [Spot], nose: F64, behind: Spot }

pub fn Spine.new(walk: Walk, nose: F64) -> Spine {
  Spine { trail: walk.trail, nose, behind: room_for_tail(walk.yard) }
}

// It goes straight back if it can, and otherwise to the side, so that it isn't under a block.
fn room_for_tail(yard: Yard) -> Spot {
  (last, ahead) = (yard.start[0], yard.start[1])
  straight = Spot { x: last.x * 2 - ahead.x, y: last.y * 2 - ahead.y }
  choices = [straight] + Direction.all.map(direction => last.toward(direction))
  choices.first_where(spot => yard.ground.is_open(spot) and not yard.start.has(spot)) else straight
}

pub fn Spine.at(self, place: F64) -> Point {
  nearest = place.round().to_int_clamped(0, @trail.size - 1)
  past = place - F64(nearest)
  arriving = @step_into(nearest)
  leaving = @step_into(nearest + 1)
  unrounded = center_of(@trail[nearest]) + (if past < 0.0 { arriving } else { leaving }) * past

  // A corner is rounded off only as her nose leaves it behind, or she'd jump at each turn.
  reach = min(0.5, (@nose - F64(nearest)) / 2.0)
  depth = reach - past.abs()
  if depth <= 0.0 { return unrounded }
  unrounded + (leaving - arriving) * (depth * depth / (4.0 * reach))
}

// Past her nose, the trail carries straight on.
fn Spine.step_into(self, index: Int) -> Point {
  if index == 0 { return center_of(@trail[0]) - center_of(@behind) }
  last = min(index, @trail.size - 1)
  center_of(@trail[last]) - center_of(@trail[last - 1])
}

pub fn Spine.angle_at(self, place: F64) -> F64 { (@at(place + 0.05) - @at(place - 0.05)).angle() }

pub fn Spine.points(self, from: F64, to: F64) -> List<Point> {
  pieces = ((to - from) * 10.0).ceil().to_int_clamped(1, 5000)
  List.filled_by(pieces + 1, i => @at(from + (to - from) * F64(i) / F64(pieces)))
}
