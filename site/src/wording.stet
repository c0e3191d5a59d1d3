// Puts the remark beside the yard into words. rules/remark.stet chooses it.
import ./rules/plan { Refusal }
import ./rules/reach { Reach }
import ./rules/remark { PlanRemark, WalkRemark }
import ./rules/walk { Obstacle }

pub fn of_walk(remark: WalkRemark) -> Text {
  match remark {
    :won => "Every word is complete!"
    :dead_end(steps) => "She can’t win from here. Undo {steps.with_noun("step", "steps")}."
    :off_plan(steps) => "To get to the plan, undo {steps.with_noun("step", "steps")}."
    :boxed_in => "She’s boxed in! Undo a step, or start over."
    :blocked(obstacle) => complaint_about(obstacle)
    :follow_prints => "Follow the paw prints."
    :hinted_words(words) => "Hint: {words.join(", ")}. Take another hint to see the way."
    :unknown_word(letters) => not_in_her_book(letters)
  }
}

pub fn of_plan(remark: PlanRemark) -> Text {
  match remark {
    :refused(refusal, none) => reason_for(refusal)
    :refused(refusal, some(reach)) => "{reason_for(refusal)} {news_of(reach)}"
    :finished(reach) => news_of(reach)
    :unknown_word(letters) => not_in_her_book(letters)
    :begin_with(part) => "Begin with her {name_of(part)}, or choose another part. Then click a square, or use the arrows and Place."
    :all_planned => "All of her is planned, but a gap has no letter."
    :reached(end) => "The plan has reached her {end.name}. Switch ends to add more."
    :growing(end, next) => "The plan grows toward her {end.name}. Her {name_of(next)} is next."
  }
}

fn not_in_her_book(letters: Str) -> Text {
  "Every gap is full, but {letters} isn’t a word that she knows."
}

fn name_of(part: Char?) -> Text {
  if part is some(letter) { "{letter}" } else { "head" }
}

table complaint_about(obstacle: Obstacle) -> Str {
  :neck             => "Dachshunds don’t do reverse. Undo takes back a step."
  :body             => "She can’t cross herself."
  :thing(:tree)     => "There’s a tree in the way."
  :thing(:snowman)  => "The snowman won’t budge."
  :thing(:block(_)) => "The blocks are frozen to the ground."
  :thing(_)         => "That’s the fence."
}

fn reason_for(refusal: Refusal) -> Text {
  match refusal {
    :no_part_left => "No part is left at this end."
    :planned => "The plan can’t cross itself."
    :blocked(square) => complaint_about(:thing(square))
  }
}

fn news_of(reach: Reach) -> Text {
  match reach {
    :from_here => "The plan spells every word. She can get there from where she is."
    :after_undoing(steps) => "The plan spells every word. She can get there after undoing {steps.with_noun("step", "steps")}."
    :out_of_reach => "The plan spells every word, but she can never get there, even from the start."
  }
}
