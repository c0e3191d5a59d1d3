// The scores, the unfinished walks and the plans that this browser keeps.
import storage
import ./rules/choice { Choice, Edition, LevelNumber, Opened }
import ./rules/levels { levels }
import ./rules/plan { Plan }
import ./rules/recent { Recent, from_lines, to_lines }
import ./rules/route { read_plan, retrace, write_plan, write_route }
import ./rules/scores { Score, Scores }
import ./rules/spelling { is_won }
import ./rules/walk { Walk }
import ./rules/yard { Yard }

live saved = storage.slot("scores", Scores {})

// These are kept apart, so that no damage to them can cost anything else. They're saved at every
// step, which is too often to say that the browser can't.
live saved_walks =
  storage.slot("walks", Recent {}, from_text: from_lines, to_text: to_lines, shows_notice: false)

live saved_plans =
  storage.slot("plans", Recent {}, from_text: from_lines, to_text: to_lines, shows_notice: false)

pub live numbered_yards = List.filled_by(levels.size, i => Choice.numbered(LevelNumber(i + 1)))
pub live total_bones = @numbered_yards.sum(choice => bones_in(choice.edition()))

// A page that was frozen hears of other pages' saves late, or not at all.
pub fn read_again() {
  @saved.read_again()
  @saved_walks.read_again()
  @saved_plans.read_again()
}

pub fn best_in(edition: Edition) -> Score? { @saved.value.best.get(edition.key()) }
pub fn bones_in(edition: Edition) -> Int { @saved.value.bones_in(edition.key()) }

// Where someone who comes back would want to start.
pub fn first_unfinished() -> Choice {
  @numbered_yards.first_where(choice => bones_in(choice.edition()) == 0) else :numbered(1)
}

pub fn record(edition: Edition, score: Score) {
  @saved.change(it => it.record(edition.key(), score))
}

// How she was left in this yard, or else its start.
pub fn walk_in(opened: Opened) -> Walk {
  claim identical(result.yard, opened.puzzle.solution.yard)

  start = opened.puzzle.start()
  route = @saved_walks.value.text_for(opened.edition.key()) else return start
  retrace(start.yard, route) else start
}

pub fn keep_walk(edition: Edition, walk: Walk) {
  if walk.steps() == 0 or is_won(walk) {
    @saved_walks.change(it => it.forget(edition.key()))
  } else {
    @saved_walks.change(it => it.keep(edition.key(), write_route(walk)))
  }
}

// The plan that was left in this yard, or else an empty one.
pub fn plan_in(edition: Edition, yard: Yard) -> Plan {
  claim identical(result.yard, yard)

  text = @saved_plans.value.text_for(edition.key()) else return Plan(yard)
  read_plan(yard, text) else Plan(yard)
}

pub fn keep_plan(edition: Edition, plan: Plan) {
  if plan.is_empty() {
    @saved_plans.change(it => it.forget(edition.key()))
  } else {
    @saved_plans.change(it => it.keep(edition.key(), write_plan(plan)))
  }
}
