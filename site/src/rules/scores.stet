// What the player has earned in each yard.
import json { Json }

// Saved scores may have been edited, so these have to cope with any numbers.
must not panic

pub data Score { steps: Int, par: Int }
Score is Json

// Keyed by each yard's `Edition.key`.
pub data Scores { best: Map<Text, Score> = Map() }
Scores is Json

// The most steps that still earn two bones, which is half as many again as par.
pub fn near_par(par: Int) -> i128 { i128(par) + par.ceil_div(2) }

pub fn Score.bones(self) -> Int {
  claim 1 <= result <= 3
  claim (result == 3) == (@steps <= @par)
  claim if @steps > @par { (result == 2) == (2 * @steps <= 3 * @par + 1) }

  if @steps <= @par { 3 } else if @steps <= near_par(@par) { 2 } else { 1 }
}

pub fn Scores.bones_in(self, id: Str) -> Int {
  claim (result > 0) == @best.has(id)

  @best.get(id)?.bones() else 0
}

pub fn Scores.record(edit self, id: Str, score: Score) {
  claim @best.has(id) and @best[id].steps <= score.steps
  claim @best.get(id) == score or @best.get(id) == (old @best).get(id)

  // Playing again never loses a yard or worsens its best, and no other yard is touched.
  claim every each, before in old @best {
    @best.has(each) and @best[each].steps <= before.steps and (each == id or @best[each] == before)
  }

  claim every each, _ in @best { each == id or (old @best).has(each) }

  if @best.get(id) is some(before) and before.steps <= score.steps { return }
  @best[id] = score
}
