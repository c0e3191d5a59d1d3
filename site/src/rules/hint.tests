import random
import ./grid { Direction }
import ./helpers {
  after, choice_of, every_pose, hint_for, numbered_ids, planned, route_of, sketched, start_of,
}
import ./leash
import ./levels
import ./puzzle { Puzzle }

// The lane on the right is a dead end, three squares deep.
const lanes = """
  ....#.
  D_G.#.
  ....#.
  @<<<..
  """

fn start() -> Walk { sketched("WOF", lanes) }

fn prints(hint: Hint, route: Str) -> List<(Int, Int)> {
  hint.prints(after(start(), route)).map(spot => (spot.x, spot.y))
}

test "the prints are her next four squares, and go as she follows them or strays" {
  hint = hint_for(start())
  expect prints(hint, "") == [(0, 2), (1, 2), (1, 1), (1, 0)]
  expect prints(hint, "UR") == [(1, 1), (1, 0)]
  expect prints(hint, "URUU") == []
  expect prints(hint, "URR") == []
  expect prints(hint_for(start(), shows_way: false), "") == []
}

test "after Start over, the prints don't lead her back along her own wandering" {
  expect prints(hint_for(after(start(), "URR")), "") == []
}

test "in a dead end, a hint counts down the steps to undo" {
  var walk = after(start(), "URRRDRRU")
  hint = hint_for(walk)
  for expected in [3, 2, 1] {
    expect hint.steps_to_undo(walk) == expected and hint.prints(walk) == []
    walk.undo()
  }

  expect hint.steps_to_undo(walk) == 0 and hint.prints(walk)[0] == Spot { x: 2, y: 3 }
}

// Undoes what each hint says to and follows its prints, until she has won on the plan, if any.
fn follow_hints(edit walk: Walk, plan: Plan? = none) {
  aim = plan else Plan(walk.yard)
  for _ in 0..20 {
    hint = hint_for(walk, plan: aim)
    for _ in 0..hint.steps_to_undo(walk) { walk.undo() }
    for spot in hint.prints(walk) {
      expect walk.step(walk.nose().direction_to(spot) else panic("the prints have a hole"))
    }

    if is_won(walk) and aim.is_under(walk) { break }
  }

  expect is_won(walk) and aim.is_under(walk)
}

type EarlyLevel = Int where 0 <= it < 6

test "doing as the hints say wins from anywhere" (level: EarlyLevel, wandering: List<Direction>) {
  var walk = levels.levels[level].puzzle().start()
  for direction in wandering { _ = walk.step(direction) }
  follow_hints(edit walk)
}

fn hinted_yard() -> Puzzle {
  id = each(numbered_ids() + ["2027-01-09", "long-1", "longer-1", "longest-1"])
  choice_of(id).open().puzzle
}

test "in every numbered yard, and each kind of built one, the hints win at par from the start" {
  set_time_limit(120s)
  puzzle = hinted_yard()
  var walk = puzzle.start()
  follow_hints(edit walk)
  expect walk.steps() == puzzle.par()
}

test "in every numbered yard, and each kind of built one, the hints win after she has got stuck" {
  set_time_limit(120s)
  var walk = hinted_yard().start(), rng = random.new(1)
  while not walk.is_stuck() and not is_won(walk) { _ = walk.step(Direction.all[rng.below(4)]) }
  follow_hints(edit walk)
}

test "however long she has walked, a hint keeps every step that it can" {
  laps = each(0, 20, 200)
  wandering = "URR" + "RDLLUR".repeat(laps)
  walk = after(start(), wandering)
  hint = hint_for(walk)
  expect hint.steps_to_undo(walk) == 0 and not hint.prints(walk).is_empty()

  cornered = after(start(), wandering + "RDRRU")
  expect hint_for(cornered).steps_to_undo(cornered) == 3
}

test "hints lead to a plan of any win, from anywhere" (
  level: EarlyLevel,
  wandering: List<Direction>,
  pick: u8,
) {
  set_time_limit(120s)
  var walk = start_of(level + 1)
  wins = every_pose(walk).filter(it => is_won(it))
  pose = wins[Int(pick) % wins.size].pose()
  var plan = planned(walk.yard, 0, pose[0].x + 1, pose[0].y + 1, "")
  for spot in pose[1..] { expect leash.draw_toward(edit plan, :tail, spot) is none }
  for direction in wandering { _ = walk.step(direction) }
  follow_hints(edit walk, plan: plan)
  expect walk.pose() == pose
}

test "a plan that's unfinished, or that she can't get to, makes no difference to a hint" {
  var walk = start_of(5)
  for direction in route_of(each("", "URRUULDLDRRDL", "URRRRRUU")) { _ = walk.step(direction) }
  plan = planned(walk.yard, 1, 3, 5, each("ULDLU", "LDL"))
  expect hint_for(walk, plan: plan) == hint_for(walk)
}
