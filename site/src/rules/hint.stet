// Help for a player who's stuck. A hint first shows which letters go in the gaps, and then the way.
import ./grid { Spot }
import ./solver { solve }
import ./spelling { is_won }
import ./walk { Walk }

const prints_shown = 4

pub type Hint {
  // A winning walk that keeps as much of the player's own as it can.
  pub readonly goal: Walk,
  // Where in the goal's trail the paw prints begin, if the way is shown.
  first_print: Int?,
  // The player's trail up to its first step from which she couldn't win, if it has one.
  dead_end: List<Spot>?,
}
  claim is_won(@goal)

// Returns none only for a yard that can't be won even from its start.
pub fn Hint.of(walk: Walk, shows_way: Bool) -> Hint? {
  kept = steps_worth_keeping(walk)
  fork = cut_short(walk, kept)
  Hint {
    goal: try solve(fork),
    first_print: if shows_way { fork.trail.size } else { none },
    dead_end: if kept < walk.steps() { cut_short(walk, kept + 1).trail } else { none },
  }
}

// If she can win after some step then she could before it, so this can search by halves.
fn steps_worth_keeping(walk: Walk) -> Int {
  if solve(walk) is not none { return walk.steps() }
  counts = List.filled_by(walk.steps(), i => i + 1)
  counts.partition_point(count => solve(cut_short(walk, count)) is not none)
}

fn cut_short(walk: Walk, steps: Int) -> Walk {
  var shorter = copy walk
  for _ in steps..walk.steps() { shorter.undo() }
  shorter
}

// The squares to go to next. There are none once she has left the way, or has passed them all.
pub fn Hint.prints(self, walk: Walk) -> List<Spot> {
  first = @first_print else return []
  way = @goal.trail.first_items(first + prints_shown)
  if walk.trail.size >= first and way.starts_with(walk.trail) { way[walk.trail.size..] } else { [] }
}

// How many steps have to be undone before she can win. It's 0 if no dead end is known.
pub fn Hint.steps_to_undo(self, walk: Walk) -> Int {
  dead_end = @dead_end else return 0
  if walk.trail.starts_with(dead_end) { walk.trail.size - dead_end.size + 1 } else { 0 }
}
