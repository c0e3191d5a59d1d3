// Whether she can get to a plan, and how much of her walk is any use for it.
import ./grid { Spot }
import ./plan { Plan, lies_on }
import ./solver { can_win_on, solve_onto }
import ./spelling { completes_every_word, getting_there_wins, is_finished }
import ./walk { Walk }
import ./yard { Yard }

pub type Reach = from_here | after_undoing(steps: Int) | out_of_reach

// Whether any legal steps at all, taken after this trail, would put each planned part on its
// square. They may pass through other wins.
pub spec fn can_get_to(plan: Plan, trail: [Spot]) -> Bool {
  any walk: Walk {
    identical(walk.yard, plan.yard) and walk.trail.starts_with(trail) and lies_on(plan, walk.body())
  }
}

// Returns none until the plan completes every word.
pub fn reach_of(walk: Walk, plan: Plan) -> Reach? {
  claim (result is none) == not is_finished(plan)
  claim if identical(walk.yard, plan.yard) and result is some(reach) { is_true(reach, walk, plan) }

  if not completes_every_word(:planned(plan)) { return none }
  if not is_within_reach(walk.yard, plan) { return :out_of_reach }
  proof getting_there_wins(plan)
  steps = walk.steps() - steps_worth_keeping(walk, plan)
  if steps == 0 { :from_here } else { :after_undoing(steps) }
}

// Whether the plan completes every word, and she can get there, if only by undoing all her steps.
pub fn is_within_reach(yard: Yard, plan: Plan) -> Bool {
  claim result == (is_finished(plan) and can_win_on(plan, yard, yard.start))
  claim if identical(yard, plan.yard) {
    result == (is_finished(plan) and can_get_to(plan, yard.start))
  }

  proof getting_there_wins(plan)
  completes_every_word(:planned(plan)) and solve_onto(Walk(yard), plan) is not none
}

pub spec fn is_true(reach: Reach, walk: Walk, plan: Plan) -> Bool {
  match reach {
    :from_here => can_get_to(plan, walk.trail)
    :after_undoing(steps) => {
      1 <= steps <= walk.steps()
        and can_get_to(plan, walk.trail[..walk.trail.size - steps])
        and (every fewer in 0..steps {
          not can_get_to(plan, walk.trail[..walk.trail.size - fewer])
        })
    }
    :out_of_reach => not can_get_to(plan, walk.yard.start)
  }
}

// If she can win on the plan after some step then she could before it, so this can search by
// halves.
pub fn steps_worth_keeping(walk: Walk, plan: Plan) -> Int {
  spec start = walk.yard.start.size
  claim 0 <= result <= walk.steps()
  claim result == 0 or can_win_on(plan, walk.yard, walk.trail[..start + result])
  claim result == walk.steps() or not can_win_on(plan, walk.yard, walk.trail[..start + result + 1])

  if solve_onto(walk, plan) is not none { return walk.steps() }
  var kept = 0, too_many = walk.steps()
  while too_many - kept > 1 {
    // The step that spoiled her chances lies between these two.
    invariant kept == 0 or can_win_on(plan, walk.yard, walk.trail[..start + kept])
    invariant not can_win_on(plan, walk.yard, walk.trail[..start + too_many])

    middle = (kept + too_many) / 2
    if solve_onto(cut_short(walk, middle), plan) is none {
      too_many = middle
    } else {
      kept = middle
    }
  }

  kept
}

pub fn cut_short(walk: Walk, steps: Int) -> Walk {
  require 0 <= steps <= walk.steps()
  claim walk.goes_on_from(result) and result.steps() == steps

  var shorter = copy walk
  for _ in steps..walk.steps() { shorter.undo() }
  shorter
}
