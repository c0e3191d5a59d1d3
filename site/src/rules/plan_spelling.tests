import ./grid { Direction }
import ./helpers { planned, route_of, start_of }

fn words_of(plan: Plan) -> List<Text> { plan.yard.lines.map(line => letters_of(plan, line)) }
fn verdicts(plan: Plan) -> List<Verdict> { plan.yard.lines.map(line => verdict(plan, line)) }

test "a plan completes the words as it grows" {
  var plan = planned(start_of(12).yard, 3, 3, 1, "RDDDR")
  expect words_of(plan) == ["FIR", "SNACK", "_IRE", "CIDER"]
  expect verdicts(plan) == [:word, :word, :unfinished, :word] and not completes_every_word(plan)
  for direction in route_of("DD") { expect plan.grow(:head, direction) is none }
  expect words_of(plan) == ["FIR", "SNACK", "FIRE", "CIDER"] and completes_every_word(plan)
}

test "a full word has to be in her book, and her head fills no gap" {
  plan = planned(start_of(2).yard, 3, 4, 3, "")
  expect words_of(plan) == ["SNNW", "SL_D"] and verdicts(plan) == [:nonsense, :unfinished]
  expect words_of(planned(start_of(2).yard, 0, 4, 3, "DD")) == ["SN_W", "SLOD"]
}

test "a plan of her own pose reads as she does" (wandering: List<Direction>) {
  var walk = start_of(2)
  for direction in route_of("URRU") + wandering { _ = walk.step(direction) }
  var plan = Plan(walk.yard)
  expect plan.begin(0, walk.nose()) is none
  for i in 1..walk.yard.dog_length() {
    direction = walk.part(i - 1).direction_to(walk.part(i)) else panic("the dog is in pieces")
    expect plan.grow(:tail, direction) is none
  }

  expect words_of(plan) == walk.yard.lines.map(line => spelling.spelling(walk, line))
  expect verdicts(plan) == walk.yard.lines.map(line => spelling.verdict(walk, line))
}
