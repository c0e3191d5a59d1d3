// The sentence beside the yard that says how things stand.
import ./rules/plan { End, Plan, Refusal }
import ./rules/reach { Reach }
import ./rules/remark { Remark }
import ./rules/spelling { unknown_word }
import ./rules/walk { Obstacle }

pub fn wording_of(remark: Remark) -> Text {
  match remark {
    :won => "Every word is complete!"
    :dead_end(steps) => "She can’t win from here. Undo {steps.with_noun("step", "steps")}."
    :off_plan(steps) => "To get to the plan, undo {steps.with_noun("step", "steps")}."
    :boxed_in => "She’s boxed in! Undo a step, or start over."
    :blocked(obstacle) => complaint_about(obstacle)
    :follow_prints => "Follow the paw prints."
    :hinted_words(words) => "Hint: {words.join(", ")}. Take another hint to see the way."
    :unknown_word(letters) => "Every gap is full, but {letters} isn’t a word that she knows."
  }
}

table complaint_about(obstacle: Obstacle) -> Str {
  :neck             => "Dachshunds don’t do reverse. Undo takes back a step."
  :body             => "She can’t cross herself."
  :thing(:tree)     => "There’s a tree in the way."
  :thing(:snowman)  => "The snowman won’t budge."
  :thing(:block(_)) => "The blocks are frozen to the ground."
  :thing(_)         => "That’s the fence."
}

// A refusal doesn't hide whether she can get there, since a finished plan often ends with one.
pub fn plan_wording(plan: Plan, end: End, chosen: Int, refusal: Refusal?, reach: Reach?) -> Text {
  news = [refusal.map(reason_for), reach.map(news_of)].filter_map(it => it)
  if not news.is_empty() { return news.join(" ") }
  if unknown_word(:planned(plan)) is some(word) { return wording_of(:unknown_word(word)) }
  if plan.is_empty() {
    return "Begin with her {name_of_part(plan, chosen)}, or choose another part. Then click a square, or use the arrows and Place."
  }

  if plan.spots.size == plan.yard.dog_length() {
    return "All of her is planned, but a gap has no letter."
  }

  next = plan.number_at(end) + (if end == :head { -1 } else { 1 })
  if not (0 <= next < plan.yard.dog_length()) {
    return "The plan has reached her {end.name}. Switch ends to add more."
  }

  "The plan grows toward her {end.name}. Her {name_of_part(plan, next)} is next."
}

fn name_of_part(plan: Plan, number: Int) -> Text {
  if number == 0 { "head" } else { "{plan.yard.sweater[number - 1]}" }
}

fn reason_for(refusal: Refusal) -> Text {
  match refusal {
    :no_part_left => "No part is left at this end."
    :planned => "The plan can’t cross itself."
    :blocked(square) => complaint_about(:thing(square))
  }
}

fn news_of(reach: Reach) -> Text {
  match reach {
    :from_here => "The plan spells every word. She can get there from where she is."
    :after_undoing(steps) => "The plan spells every word. She can get there after undoing {steps.with_noun("step", "steps")}."
    :out_of_reach => "The plan spells every word, but she can never get there, even from the start."
  }
}
