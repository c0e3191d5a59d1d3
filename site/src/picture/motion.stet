// The game changes at once, and the picture eases after it. This holds how far it has got.
import ../rules/grid { Direction }
import ../rules/spelling { Verdict }
import ../rules/walk { Walk }
import ./point { Point, point }

pub data Motion {
  // The seconds that have gone by for things that move of their own accord, such as her tail.
  clock: F64 = 0.0,
  // Where along the trail her nose is drawn.
  nose: F64,
  // How far her head is pressed against something that's in her way.
  lean: Point = Point {},
  // For each line, the seconds for which she has been seen to complete it, or 0.
  complete_for: List<F64>,
}

pub fn Motion.new(walk: Walk) -> Motion {
  Motion { nose: F64(walk.trail.size - 1), complete_for: walk.yard.lines.map(_ => 0.0) }
}

// The seconds since all the words lit up, or 0.
pub fn Motion.won_for(self) -> F64 { @complete_for.min() else 0.0 }

// She hurries when she's behind. After an undo she's simply back, and is never seen to reverse.
pub fn Motion.follow(edit self, walk: Walk, seconds: F64) {
  goal = F64(walk.trail.size - 1)
  speed = 4.0 + 7.0 * max(goal - @nose, 0.0)
  @nose = min(@nose + speed * seconds, goal)
}

// A word lights up only when its letters have slid into place.
pub fn Motion.light_words(edit self, walk: Walk, verdicts: [Verdict], seconds: F64) {
  has_arrived = @nose > F64(walk.trail.size - 1) - 0.2
  for i, edit time in @complete_for {
    is_lit = verdicts.get(i) == :word and (has_arrived or time > 0.0)
    time = if is_lit { time + seconds } else { 0.0 }
  }
}

pub fn Motion.push(edit self, toward: Direction?, seconds: F64) {
  goal = toward.map(it => point(F64(it.dx), F64(it.dy)) * 14.0) else Point {}
  @lean = @lean + (goal - @lean) * min(seconds * 25.0, 1.0)
}
