// Chooses what to tell the player about how things stand. ../remarks.stet has the wording.
import ./hint { Hint }
import ./solver { can_win_on }
import ./spelling { can_win, is_won, spelling, unknown_word }
import ./walk { Obstacle, Walk, stuck_is_the_end }
import ./words { is_built_in }

pub type Remark =
  | won
  | dead_end(steps_to_undo: Int)
  | off_plan(steps_to_undo: Int)
  | boxed_in
  | blocked(Obstacle)
  | follow_prints
  | hinted_words(List<Text>)
  | unknown_word(Text)

// Returns none if there's nothing to remark on.
pub fn remark_on(walk: Walk, obstacle: Obstacle?, hint: Hint?) -> Remark? {
  // Someone who has won is told so, and is given no advice.
  claim (result is :won) == is_won(walk)

  // Nobody is told to undo a walk that could still win, given a hint that's for this yard.
  claim if result is :boxed_in { not can_win(walk.yard, walk.trail) }
  claim if result is :dead_end(_) {
    hint is some(given) and not can_win(given.goal.yard, walk.trail)
  }

  // The steps that it asks to have undone for a plan are needed, and are enough.
  claim if result is :off_plan(steps) {
    hint is some(given)
      and 1 <= steps <= walk.trail.size
      and given.goal.trail.starts_with(walk.trail[..walk.trail.size - steps])
      and not can_win_on(given.plan, given.goal.yard, walk.trail[..walk.trail.size - steps + 1])
  }

  // A hint is never passed over in silence. Only a win, or her being stopped, comes before it.
  claim if hint is not none and obstacle is none and not is_won(walk) and not walk.is_stuck() {
    result is :dead_end(_) | :off_plan(_) | :follow_prints | :hinted_words(_)
  }

  // It names the words of the hint's win, in the yard's order, and they're all in her book.
  claim if result is :hinted_words(named) {
    hint is some(given)
      and named.size == given.goal.yard.lines.size
      and (every i, line in given.goal.yard.lines {
        named[i] == spelling(:walked(given.goal), line) and is_built_in(named[i])
      })
  }

  if is_won(walk) { return :won }
  if hint is some(given) {
    steps = given.steps_to_undo(walk)
    if steps > 0 {
      return if given.plan.is_empty() { :dead_end(steps) } else { :off_plan(steps) }
    }
  }

  if walk.is_stuck() {
    prove every other: Walk {
      if other.goes_on_from(walk) { other.trail == walk.trail }
    } by {
      stuck_is_the_end(walk, other)
    }

    return :boxed_in
  }

  if obstacle is some(thing) { return :blocked(thing) }
  if hint is some(given) {
    if not given.prints(walk).is_empty() { return :follow_prints }
    return :hinted_words(given.goal.yard.lines.map(line => spelling(:walked(given.goal), line)))
  }

  :unknown_word(try unknown_word(:walked(walk)))
}
