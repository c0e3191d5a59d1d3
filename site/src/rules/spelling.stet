// Reads the words that the blocks make with her letters, as she's lying or as a plan has them, and
// decides whether she has won.
import ./grid { Spot }
import ./lines { Line, is_whole_run }
import ./plan { Plan, lies_on }
import ./pose { Pose }
import ./walk { Walk }
import ./words { is_built_in, is_word }
import ./yard { Yard }

pub type Verdict = unfinished | nonsense | word

// The letter on a block, or on the segment that's in a gap. Her head fills no gap.
pub fn letter_at(pose: Pose, spot: Spot) -> Char? {
  spec square = pose.yard().ground.at(spot)
  claim if square is :block(letter) { result == letter }
  claim every letter: Char {
    if square == :gap { (result == letter) == pose.has_letter_on(spot, letter) }
  }

  claim if result is not none { square is :block(_) | :gap }

  match pose.yard().ground.at(spot) {
    :block(letter) => letter
    :gap => pose.letter_on(spot)
    else => none
  }
}

// Reads left to right or top to bottom.
fn letters_along(pose: Pose, line: Line) -> List<Char?> {
  claim result == letters_in(pose.yard(), squares_of(pose), line)

  spots = line.spots()
  prove every i, spot in spots {
    letter_at(pose, spot) == letter_in(pose.yard(), squares_of(pose), line, i)
  }

  spots.map(spot => letter_at(pose, spot))
}

// Gives a '_' for each empty gap.
pub fn spelling(pose: Pose, line: Line) -> Text {
  claim result == reading(pose.yard(), squares_of(pose), line)

  letters_along(pose, line).map(letter => "{letter else '_'}").join("")
}

pub fn verdict(pose: Pose, line: Line) -> Verdict {
  claim (result == :unfinished) == not is_filled(pose.yard(), squares_of(pose), line)
  claim (result == :word) == is_complete(pose.yard(), squares_of(pose), line)

  if letters_along(pose, line).has(none) { return :unfinished }
  if is_word(spelling(pose, line)) { :word } else { :nonsense }
}

// One for each of the yard's words, in order.
pub fn verdicts_of(pose: Pose) -> List<Verdict> {
  pose.yard().lines.map(line => verdict(pose, line))
}

pub fn completes_every_word(pose: Pose) -> Bool {
  claim result == all_are_complete(pose.yard(), squares_of(pose))

  pose.yard().lines.all(line => verdict(pose, line) == :word)
}

// The first word that isn't in her book. Until every gap is full, the letters are only passing
// through, so there's none.
pub fn unknown_word(pose: Pose) -> Text? {
  lines = pose.yard().lines
  if lines.any(line => verdict(pose, line) == :unfinished) { return none }
  spelling(pose, try lines.first_where(line => verdict(pose, line) == :nonsense))
}

// This looks only at how she's lying now, so no one answer is favored over another.
pub fn is_won(walk: Walk) -> Bool {
  spec ground = walk.yard.ground
  claim result == is_winning_pose(walk.yard, walk.body())

  // Nobody wins while a gap is empty, or has only her head in it.
  claim if result {
    every spot: Spot {
      if ground.at(spot) == :gap { walk.pose()[1..].has(spot) }
    }
  }

  prove every spot: Spot {
    if is_winning_pose(walk.yard, walk.body()) and ground.at(spot) == :gap {
      walk.pose()[1..].has(spot)
    }
  } by {
    a_win_fills_the_gap(walk.yard, walk.body(), spot)
  }

  completes_every_word(:walked(walk))
}

// Whether the walk wins this yard, by way of this trail.
pub spec fn wins_by(walk: Walk, yard: Yard, trail: [Spot]) -> Bool {
  identical(walk.yard, yard)
    and walk.trail.starts_with(trail)
    and is_winning_pose(yard, walk.body())
}

// Whether any legal steps at all, taken after this trail, would win.
pub spec fn can_win(yard: Yard, trail: [Spot]) -> Bool {
  any walk: Walk { wins_by(walk, yard, trail) }
}

// The rule as the brief gives it. It's written from the yard's rows and the squares of her body, so
// it shares no slip with the code above, and can't depend on how she got there.
pub spec fn is_winning_pose(yard: Yard, body: [Spot]) -> Bool {
  all_are_complete(yard, squares_in(yard, body))
}

pub spec fn is_finished(plan: Plan) -> Bool { all_are_complete(plan.yard, squares_planned(plan)) }

// These three give the square of each of her letters. The first is one square behind her nose.
spec fn squares_in(yard: Yard, body: [Spot]) -> [Spot?] {
  range_list(0, yard.sweater.size).map(i => body.get(body.size - 2 - i))
}

spec fn squares_planned(plan: Plan) -> [Spot?] {
  range_list(0, plan.yard.sweater.size).map(i => plan.spots.get(i + 1 - plan.first))
}

spec fn squares_of(pose: Pose) -> [Spot?] {
  match pose {
    :walked(walk) => squares_in(walk.yard, walk.body())
    :planned(plan) => squares_planned(plan)
  }
}

spec fn all_are_complete(yard: Yard, squares: [Spot?]) -> Bool {
  every line: Line {
    if is_whole_run(yard.ground, line) { is_complete(yard, squares, line) }
  }
}

spec fn is_complete(yard: Yard, squares: [Spot?], line: Line) -> Bool {
  is_filled(yard, squares, line) and is_built_in(reading(yard, squares, line))
}

spec fn is_filled(yard: Yard, squares: [Spot?], line: Line) -> Bool {
  every index in 0..line.size { letter_in(yard, squares, line, index) is not none }
}

spec fn reading(yard: Yard, squares: [Spot?], line: Line) -> [u8] {
  letters_in(yard, squares, line).map(letter => "{letter else '_'}").join("")
}

spec fn letters_in(yard: Yard, squares: [Spot?], line: Line) -> [Char?] {
  range_list(0, line.size).map(index => letter_in(yard, squares, line, index))
}

spec fn letter_in(yard: Yard, squares: [Spot?], line: Line, index: Int) -> Char? {
  x = if line.heading == :across { line.start.x + index } else { line.start.x }
  y = if line.heading == :down { line.start.y + index } else { line.start.y }
  rows = yard.ground.rows
  if not (0 <= y < rows.size and 0 <= x < rows[y].size) { return none }
  if rows[y][x] is :block(letter) { return letter }
  if rows[y][x] != :gap { return none }
  yard.sweater.get(try squares.find_where(square => square == Spot { x, y }))
}

pub proof fn a_win_fills_the_gap(yard: Yard, body: [Spot], gap: Spot) {
  require body.size == yard.start.size and is_winning_pose(yard, body)
  require yard.ground.at(gap) == :gap
  claim any back in 1..body.size { body[body.size - 1 - back] == gap }
}

// A word that the plan fills is read and judged just as it will be when she gets there.
pub proof fn is_judged_as_hers(plan: Plan, walk: Walk, line: Line) {
  spec (hers, planned) = (squares_in(walk.yard, walk.body()), squares_planned(plan))

  require identical(walk.yard, plan.yard) and lies_on(plan, walk.body())
  require is_filled(plan.yard, planned, line)

  claim reading(walk.yard, hers, line) == reading(plan.yard, planned, line)
  claim is_complete(walk.yard, hers, line) == is_complete(plan.yard, planned, line)

  prove every i in 0..line.size {
    letter_in(walk.yard, hers, line, i) == letter_in(plan.yard, planned, line, i)
  } by {
    has_her_letter(plan, walk, line, i)
  }

  prove letters_in(walk.yard, hers, line) == letters_in(plan.yard, planned, line)
}

// This holds because no other segment of hers can be on a planned one's square.
proof fn has_her_letter(plan: Plan, walk: Walk, line: Line, index: Int) {
  require identical(walk.yard, plan.yard) and lies_on(plan, walk.body())
  claim if letter_in(plan.yard, squares_planned(plan), line, index) is some(letter) {
    letter_in(walk.yard, squares_in(walk.yard, walk.body()), line, index) == letter
  }
}

// So getting to a plan that completes every word is a win.
pub proof fn getting_there_wins(plan: Plan) {
  claim every walk: Walk {
    if is_finished(plan) and identical(walk.yard, plan.yard) and lies_on(plan, walk.body()) {
      is_winning_pose(plan.yard, walk.body())
    }
  } by {
    prove every line: Line {
      if is_whole_run(plan.yard.ground, line) {
        is_complete(walk.yard, squares_in(walk.yard, walk.body()), line)
      }
    } by {
      is_judged_as_hers(plan, walk, line)
    }
  }
}
