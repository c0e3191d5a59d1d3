// The sentence beside the yard that says how things stand.
import ./rules/spelling { spelling, verdict }
import ./rules/walk { Obstacle, Walk }

// Returns none if there's nothing to remark on.
pub fn remark_on(walk: Walk, obstacle: Obstacle?) -> Text? {
  if walk.is_stuck() { return "She’s boxed in! Undo a step, or start over." }
  if obstacle is some(thing) { return complaint_about(thing) }
  lines = walk.yard.lines
  if lines.any(line => verdict(walk, line) == :unfinished) { return none }
  wrong = try lines.first_where(line => verdict(walk, line) == :nonsense)
  "Every gap is full, but {spelling(walk, wrong)} isn’t a word that she knows."
}

table complaint_about(obstacle: Obstacle) -> Str {
  :neck             => "Dachshunds don’t do reverse. Undo takes a step back."
  :body             => "She can’t cross herself."
  :thing(:tree)     => "There’s a tree in the way."
  :thing(:snowman)  => "The snowman won’t budge."
  :thing(:block(_)) => "The blocks are frozen to the ground."
  :thing(_)         => "That’s the fence."
}
