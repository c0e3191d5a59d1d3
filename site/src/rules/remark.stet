// Chooses what to tell the player about how things stand. ../wording.stet puts it into words.
import ./hint { Hint }
import ./plan { End, Plan, Refusal }
import ./reach { Reach }
import ./solver { can_win_on }
import ./spelling { can_win, is_won, spelling, unknown_word }
import ./walk { Obstacle, Walk, stuck_is_the_end }
import ./words { is_built_in }

pub type WalkRemark =
  | won
  | dead_end(steps_to_undo: Int)
  | off_plan(steps_to_undo: Int)
  | boxed_in
  | blocked(Obstacle)
  | follow_prints
  | hinted_words(List<Text>)
  | unknown_word(Text)

// Returns none if there's nothing to remark on.
pub fn remark_on_walk(walk: Walk, obstacle: Obstacle?, hint: Hint?) -> WalkRemark? {
  // Someone who has won is told so, and is given no advice.
  claim (result is :won) == is_won(walk)

  // Nobody is told to undo a walk that could still win, given a hint that's for this yard.
  claim if result is :boxed_in { not can_win(walk.yard, walk.trail) }
  claim if result is :dead_end(_) {
    hint is some(given) and not can_win(given.goal.yard, walk.trail)
  }

  // The steps that it asks to have undone for a plan are needed, and are enough.
  claim if result is :off_plan(steps) {
    hint is some(given)
      and 1 <= steps <= walk.trail.size
      and given.goal.trail.starts_with(walk.trail[..walk.trail.size - steps])
      and not can_win_on(given.plan, given.goal.yard, walk.trail[..walk.trail.size - steps + 1])
  }

  // A hint is never passed over in silence. Only a win, or her being stopped, comes before it.
  claim if hint is not none and obstacle is none and not is_won(walk) and not walk.is_stuck() {
    result is :dead_end(_) | :off_plan(_) | :follow_prints | :hinted_words(_)
  }

  // It names the words of the hint's win, in the yard's order, and they're all in her book.
  claim if result is :hinted_words(named) {
    hint is some(given)
      and named.size == given.goal.yard.lines.size
      and (every i, line in given.goal.yard.lines {
        named[i] == spelling(:walked(given.goal), line) and is_built_in(named[i])
      })
  }

  if is_won(walk) { return :won }
  if hint is some(given) {
    steps = given.steps_to_undo(walk)
    if steps > 0 {
      return if given.plan.is_empty() { :dead_end(steps) } else { :off_plan(steps) }
    }
  }

  if walk.is_stuck() {
    prove every other: Walk {
      if other.goes_on_from(walk) { other.trail == walk.trail }
    } by {
      stuck_is_the_end(walk, other)
    }

    return :boxed_in
  }

  if obstacle is some(thing) { return :blocked(thing) }
  if hint is some(given) {
    if not given.prints(walk).is_empty() { return :follow_prints }
    return :hinted_words(given.goal.yard.lines.map(line => spelling(:walked(given.goal), line)))
  }

  :unknown_word(try unknown_word(:walked(walk)))
}

// A part is given by its letter, which is none for her head.
pub type PlanRemark =
  | refused(Refusal, reach: Reach?)
  | finished(Reach)
  | unknown_word(Text)
  | begin_with(part: Char?)
  | all_planned
  | reached(End)
  | growing(toward: End, next: Char?)

// `chosen` is the part that an empty plan will begin with, and `reach` is none until the plan
// completes every word.
pub fn remark_on_plan(
  plan: Plan,
  end: End,
  chosen: Int,
  refusal: Refusal?,
  reach: Reach?,
) -> PlanRemark {
  // A refusal doesn't hide whether she can get there, since a finished plan often ends with one.
  if refusal is some(reason) { return :refused(reason, reach) }
  if reach is some(answer) { return :finished(answer) }
  if unknown_word(:planned(plan)) is some(word) { return :unknown_word(word) }
  if plan.is_empty() { return :begin_with(plan.yard.letter_of_part(chosen)) }
  if plan.spots.size == plan.yard.dog_length() { return :all_planned }
  next = plan.next_at(end) else return :reached(end)
  :growing(end, plan.yard.letter_of_part(next))
}
