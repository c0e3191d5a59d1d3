// What the player has earned in each yard.
import json { Json }
import ./edition_key { EditionKey }

// Saved scores may have been edited, so these have to cope with any numbers.
must not panic

pub data Score { steps: Int, par: Int }
Score is Json

pub data Scores { best: Map<EditionKey, Score> = Map() }
Scores is Json

// The most steps that still earn two bones, which is half as many again as par.
pub fn near_par(par: Int) -> i128 { i128(par) + par.ceil_div(2) }

pub fn Score.bones(self) -> Int {
  claim 1 <= result <= 3
  claim (result == 3) == (@steps <= @par)
  claim if @steps > @par { (result == 2) == (2 * @steps <= 3 * @par + 1) }

  if @steps <= @par { 3 } else if @steps <= near_par(@par) { 2 } else { 1 }
}

pub fn Scores.bones_in(self, key: EditionKey) -> Int {
  claim (result > 0) == @best.has(key)

  @best.get(key)?.bones() else 0
}

pub fn Scores.record(edit self, key: EditionKey, score: Score) {
  claim @best.has(key) and @best[key].steps <= score.steps
  claim @best.get(key) == score or @best.get(key) == (old @best).get(key)

  // Playing again never loses a yard or worsens its best, and no other yard is touched.
  claim every each, before in old @best {
    @best.has(each) and @best[each].steps <= before.steps and (each == key or @best[each] == before)
  }

  claim every each, _ in @best { each == key or (old @best).has(each) }

  if @best.get(key) is some(before) and before.steps <= score.steps { return }
  @best[key] = score
}
