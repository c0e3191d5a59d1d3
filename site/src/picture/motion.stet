// The game changes at once, and the picture eases after it. This holds how far it has got.
import ../rules/walk { Walk }

pub data Motion {
  // Seconds since the yard appeared.
  clock: F64 = 0.0,
  // Where along the trail her nose is drawn.
  nose: F64,
}

pub fn Motion.new(walk: Walk) -> Motion { Motion { nose: F64(walk.trail.size - 1) } }

pub fn Motion.advance(edit self, walk: Walk, seconds: F64) {
  @clock += seconds

  // She hurries when she's behind. After an undo she's simply back, and is never seen to reverse.
  goal = F64(walk.trail.size - 1)
  speed = 4.0 + 7.0 * max(goal - @nose, 0.0)
  @nose = min(@nose + speed * seconds, goal)
}
