// The sentence beside the yard that says how things stand.
import ./rules/hint { Hint }
import ./rules/spelling { spelling, verdict }
import ./rules/walk { Obstacle, Walk }

// Returns none if there's nothing to remark on.
pub fn remark_on(walk: Walk, obstacle: Obstacle?, hint: Hint?) -> Text? {
  steps_to_undo = hint?.steps_to_undo(walk) else 0
  if steps_to_undo > 0 {
    return "She can’t win from here. Undo {steps_to_undo.with_noun("step", "steps")}."
  }

  if walk.is_stuck() { return "She’s boxed in! Undo a step, or start over." }
  if obstacle is some(thing) { return complaint_about(thing) }
  if hint is some(given) and not given.prints(walk).is_empty() { return "Follow the paw prints." }
  if nonsense_remark(walk) is some(remark) { return remark }
  hint.map(_ => "The faint letters would do. Take another hint to see the way.")
}

// Until every gap is full she's still on her way, and the letters sliding by aren't worth a remark.
fn nonsense_remark(walk: Walk) -> Text? {
  lines = walk.yard.lines
  if lines.any(line => verdict(walk, line) == :unfinished) { return none }
  wrong = try lines.first_where(line => verdict(walk, line) == :nonsense)
  "Every gap is full, but {spelling(walk, wrong)} isn’t a word that she knows."
}

table complaint_about(obstacle: Obstacle) -> Str {
  :neck             => "Dachshunds don’t do reverse. Undo takes back a step."
  :body             => "She can’t cross herself."
  :thing(:tree)     => "There’s a tree in the way."
  :thing(:snowman)  => "The snowman won’t budge."
  :thing(:block(_)) => "The blocks are frozen to the ground."
  :thing(_)         => "That’s the fence."
}
