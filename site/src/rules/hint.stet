// Help for a player who's stuck. A hint first shows which letters go in the gaps, and then the way.
import ./grid { Spot }
import ./plan { Plan, lies_on }
import ./reach { can_get_to, cut_short, is_within_reach, steps_worth_keeping }
import ./solver { can_win_on, solve_onto, wins_on }
import ./spelling { can_win, is_finished, is_won }
import ./walk { Walk }

const prints_shown = 4

pub type Hint {
  // A winning walk that keeps as much of the player's own as it can.
  pub readonly goal: Walk,
  // The plan that it leads to, which is empty if any win will do.
  pub readonly plan: Plan,
  // Where in the goal's trail the paw prints begin, if the way is shown.
  first_print: Int?,
  // The player's trail up to its first step from which she couldn't win on the plan, if it has one.
  dead_end: List<Spot>?,
}
  claim is_won(@goal) and lies_on(@plan, @goal.body())
  // She's never told that she can't win when she can, nor to undo a step more than she must.
  claim if @dead_end is some(dead_end) {
    not can_win_on(@plan, @goal.yard, dead_end)
      and dead_end.size > @goal.yard.start.size
      and @goal.trail.starts_with(dead_end[..dead_end.size - 1])
  }

// Returns none only for a yard that can't be won even from its start.
pub fn Hint.of(walk: Walk, plan: Plan, shows_way: Bool) -> Hint? {
  claim (result is not none) == can_win(walk.yard, walk.yard.start)
  claim if result is some(hint) {
    hint.keeps_steps_of(walk, shows_way) and hint.is_shortest(walk)
  }

  claim if result is some(hint) {
    (hint.dead_end is none) == can_win_on(hint.plan, walk.yard, walk.trail)
  }

  // It leads to a plan that completes every word if she can get there, and ignores any other.
  claim if result is some(hint) and identical(walk.yard, plan.yard) {
    if is_finished(plan) and can_get_to(plan, walk.yard.start) {
      identical(hint.plan, plan)
    } else {
      hint.plan.is_empty() and (hint.dead_end is none) == can_win(walk.yard, walk.trail)
    }
  }

  aim = if is_within_reach(walk.yard, plan) { plan } else { Plan(walk.yard) }
  kept = steps_worth_keeping(walk, aim)
  fork = cut_short(walk, kept)
  Hint {
    goal: try solve_onto(fork, aim),
    plan: aim,
    first_print: if shows_way { fork.trail.size } else { none },
    dead_end: if kept < walk.steps() { cut_short(walk, kept + 1).trail } else { none },
  }
}

// From the steps that it keeps, there's no shorter way.
spec fn Hint.is_shortest(self, walk: Walk) -> Bool {
  kept = if @dead_end is some(dead_end) {
    dead_end.first_items(dead_end.size - 1)
  } else {
    walk.trail[..]
  }

  every other: Walk {
    if wins_on(@plan, other, walk.yard, kept) { @goal.trail.size <= other.trail.size }
  }
}

// The hint's route is in the player's yard. It goes on from all of her steps, or else from those
// before the dead end, which is a part of her own trail. Any prints begin just there.
spec fn Hint.keeps_steps_of(self, walk: Walk, shows_way: Bool) -> Bool {
  kept = if @dead_end is some(dead_end) { dead_end.size - 1 } else { walk.trail.size }
  identical(@goal.yard, walk.yard)
    and (if @dead_end is some(dead_end) { walk.trail.starts_with(dead_end) })
    and walk.yard.start.size <= kept <= walk.trail.size
    and @goal.trail.starts_with(walk.trail[..kept])
    and (if shows_way { @first_print == kept } else { @first_print is none })
}

// The squares to go to next. There are none once she has left the way, or has passed them all.
pub fn Hint.prints(self, walk: Walk) -> List<Spot> {
  // The prints carry her own trail on along the winning route.
  claim result.is_empty() or @goal.trail.starts_with(walk.trail + result)
  claim if @first_print == walk.trail.size and @goal.trail.starts_with(walk.trail) {
    result.size == min(@goal.trail.size - walk.trail.size, 4)
  }

  first = @first_print else return []
  way = @goal.trail.first_items(first + prints_shown)
  if walk.trail.size >= first and way.starts_with(walk.trail) { way[walk.trail.size..] } else { [] }
}

// How many steps have to be undone before she can win on the hint's plan. It's 0 if no dead end is
// known.
pub fn Hint.steps_to_undo(self, walk: Walk) -> Int {
  claim if result > 0 { not can_win_on(@plan, @goal.yard, walk.trail) }
  claim if result > 0 and @plan.is_empty() { not can_win(@goal.yard, walk.trail) }
  claim if @dead_end is some(dead_end) and walk.trail.starts_with(dead_end) {
    walk.trail.size - result == dead_end.size - 1
  } else {
    result == 0
  }

  dead_end = @dead_end else return 0
  if walk.trail.starts_with(dead_end) { walk.trail.size - dead_end.size + 1 } else { 0 }
}
