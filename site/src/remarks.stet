// The sentence beside the yard that says how things stand.
import ./rules/remark { Remark }
import ./rules/walk { Obstacle }

pub fn wording_of(remark: Remark) -> Text {
  match remark {
    :won => "Every word is complete!"
    :dead_end(steps) => "She can’t win from here. Undo {steps.with_noun("step", "steps")}."
    :boxed_in => "She’s boxed in! Undo a step, or start over."
    :blocked(obstacle) => complaint_about(obstacle)
    :follow_prints => "Follow the paw prints."
    :unknown_word(letters) => "Every gap is full, but {letters} isn’t a word that she knows."
    :faint_letters => "The faint letters would do. Take another hint to see the way."
  }
}

table complaint_about(obstacle: Obstacle) -> Str {
  :neck             => "Dachshunds don’t do reverse. Undo takes back a step."
  :body             => "She can’t cross herself."
  :thing(:tree)     => "There’s a tree in the way."
  :thing(:snowman)  => "The snowman won’t budge."
  :thing(:block(_)) => "The blocks are frozen to the ground."
  :thing(_)         => "That’s the fence."
}
