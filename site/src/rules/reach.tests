import ./grid { Direction }
import ./helpers { after, every_pose, planned, sketched, start_of }

test "nothing is said of a plan until it completes every word" {
  expect reach_of(start_of(12), planned(start_of(12).yard, 3, 3, 1, "RDDDR")) is none
  expect reach_of(start_of(12), Plan(start_of(12).yard)) is none
}

test "she can get to a plan now, or after undoing the fewest steps, or never" {
  fireside = planned(start_of(12).yard, 1, 3, 3, "UURDDDR")
  expect reach_of(start_of(12), fireside) == :from_here
  expect reach_of(after(start_of(12), "UULDD"), fireside) == :after_undoing(2)

  (bedtime, late) = (start_of(5), after(start_of(5), "URRUULDLDRRDL"))
  expect reach_of(bedtime, planned(bedtime.yard, 1, 3, 5, "ULDLU")) == :out_of_reach
  expect reach_of(late, planned(bedtime.yard, 1, 3, 5, "ULDLU")) == :out_of_reach
  expect reach_of(late, planned(bedtime.yard, 1, 3, 5, "LDLUU")) == :after_undoing(1)
}

test "another win on the way to a plan doesn't put it out of reach" {
  expect reach_of(start_of(4), planned(start_of(4).yard, 4, 2, 2, "")) == :from_here
}

// Undoes one step at a time, and looks through every pose that she could then reach.
fn plain_reach(from: Walk, plan: Plan) -> Reach {
  var walk = copy from
  for undone in 0..=from.steps() {
    if every_pose(walk).any(it => it.pose()[plan.first..].starts_with(plan.spots)) {
      return if undone == 0 { :from_here } else { :after_undoing(undone) }
    }

    walk.undo()
  }

  :out_of_reach
}

test "whether she can get to a plan agrees with the obvious search, wherever she has wandered" (
  wandering: List<Direction>,
  growth: List<(Bool, Direction)>,
  has_second_vowel: Bool,
) {
  var walk = sketched("AXOX", "...#. C_T.. ...#. .#... @<<<<")
  for direction in wandering { _ = walk.step(direction) }
  var plan = planned(walk.yard, if has_second_vowel { 3 } else { 1 }, 2, 2, "")
  for (is_head, direction) in growth {
    _ = plan.grow(if is_head { :head } else { :tail }, direction)
  }

  expect reach_of(walk, plan) == plain_reach(walk, plan)
}
