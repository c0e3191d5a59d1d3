import ./rules/grid { Direction }
import ./rules/helpers { hint_for, start_of }
import ./rules/hint { Hint }
import ./rules/remark { remark_on_walk }
import ./rules/spelling { is_won, spelling }
import ./rules/walk { Walk }

type EarlyYard = Int where 1 <= it <= 6

fn wander(edit walk: Walk, route: [Direction]) {
  for direction in route {
    if not is_won(walk) { _ = walk.step(direction) }
  }
}

fn said(walk: Walk, hint: Hint?) -> Text? { remark_on_walk(walk, none, hint).map(of_walk) }

test "wherever she is, a first hint changes the remark, and then names its words or a dead end" (
  yard: EarlyYard,
  before: List<Direction>,
  after: List<Direction>,
) {
  set_time_limit(120s)
  var walk = start_of(yard)
  wander(edit walk, before)
  hint = hint_for(walk, shows_way: false)
  expect is_won(walk) or said(walk, hint) != said(walk, none)

  wander(edit walk, after)
  if is_won(walk) or walk.is_stuck() or hint.steps_to_undo(walk) > 0 { return }
  named = walk.yard.lines.map(line => spelling(:walked(hint.goal), line)).join(", ")
  expect said(walk, hint) == "Hint: {named}. Take another hint to see the way."
}
