// Reads the words that the blocks and a plan make together, just as spelling.stet reads hers.
import ./grid { Spot }
import ./lines { Line, is_whole_run }
import ./plan { Plan, lies_on }
import ./spelling { Verdict }
import ./walk { Walk }
import ./words { is_built_in, is_word }

// The letter on a block, or on the segment that's planned for a gap. Her head fills no gap.
pub fn letter_at(plan: Plan, spot: Spot) -> Char? {
  spec square = plan.yard.ground.at(spot)
  claim if square is :block(letter) { result == letter }
  claim every i, letter in plan.yard.sweater {
    if square == :gap and plan.part(i + 1) == spot { result == letter }
  }

  claim if result is not none {
    square is :block(_)
      or (square == :gap and (any i in 0..plan.yard.sweater.size { plan.part(i + 1) == spot }))
  }

  match plan.yard.ground.at(spot) {
    :block(letter) => letter
    :gap => plan.yard.sweater.get(plan.first + (try plan.spots.find(spot)) - 1)
    else => none
  }
}

pub fn letters_of(plan: Plan, line: Line) -> Text {
  claim result == reading(plan, line)

  spots = line.spots()
  prove every i, spot in spots { letter_at(plan, spot) == letter_in(plan, line, i) }
  spots.map(spot => "{letter_at(plan, spot) else '_'}").join("")
}

pub fn verdict(plan: Plan, line: Line) -> Verdict {
  claim (result == :unfinished) == not is_filled(plan, line)
  claim (result == :word) == is_complete(plan, line)

  spots = line.spots()
  prove every i, spot in spots { letter_at(plan, spot) == letter_in(plan, line, i) }
  if spots.any(spot => letter_at(plan, spot) is none) { return :unfinished }
  if is_word(letters_of(plan, line)) { :word } else { :nonsense }
}

pub fn completes_every_word(plan: Plan) -> Bool {
  claim result == is_finished(plan)

  plan.yard.lines.all(line => verdict(plan, line) == :word)
}

// As with her, this waits until every gap is full.
pub fn unknown_word(plan: Plan) -> Text? {
  lines = plan.yard.lines
  if lines.any(line => verdict(plan, line) == :unfinished) { return none }
  letters_of(plan, try lines.first_where(line => verdict(plan, line) == :nonsense))
}

// The same rules again, written from the yard's rows, for the claims.
pub spec fn is_finished(plan: Plan) -> Bool {
  every line: Line {
    if is_whole_run(plan.yard.ground, line) { is_complete(plan, line) }
  }
}

spec fn is_complete(plan: Plan, line: Line) -> Bool {
  is_filled(plan, line) and is_built_in(reading(plan, line))
}

spec fn is_filled(plan: Plan, line: Line) -> Bool {
  every index in 0..line.size { letter_in(plan, line, index) is not none }
}

spec fn reading(plan: Plan, line: Line) -> [u8] {
  range_list(0, line.size).map(index => "{letter_in(plan, line, index) else '_'}").join("")
}

spec fn letter_in(plan: Plan, line: Line, index: Int) -> Char? {
  x = if line.heading == :across { line.start.x + index } else { line.start.x }
  y = if line.heading == :down { line.start.y + index } else { line.start.y }
  rows = plan.yard.ground.rows
  if not (0 <= y < rows.size and 0 <= x < rows[y].size) { return none }
  if rows[y][x] is :block(letter) { return letter }
  if rows[y][x] != :gap { return none }
  segments = range_list(0, plan.yard.sweater.size)
  plan.yard.sweater[
    try segments.find_where(i => plan.spots.get(i + 1 - plan.first) == Spot { x, y })
  ]
}

// A word that the plan fills is read and judged just as it will be when she gets there.
pub proof fn is_judged_as_hers(plan: Plan, walk: Walk, line: Line) {
  require identical(walk.yard, plan.yard) and lies_on(plan, walk.body()) and is_filled(plan, line)
  claim spelling.reading(walk.yard, walk.body(), line) == reading(plan, line)
  claim spelling.is_complete(walk.yard, walk.body(), line) == is_complete(plan, line)

  prove every i in 0..line.size {
    spelling.letter_in(walk.yard, walk.body(), line, i) == letter_in(plan, line, i)
  } by {
    has_her_letter(plan, walk, line, i)
  }
}

// This holds because no other segment of hers can be on a planned one's square.
proof fn has_her_letter(plan: Plan, walk: Walk, line: Line, index: Int) {
  require identical(walk.yard, plan.yard) and lies_on(plan, walk.body())
  claim if letter_in(plan, line, index) is some(letter) {
    spelling.letter_in(walk.yard, walk.body(), line, index) == letter
  }
}

// So getting to a plan that completes every word is a win.
pub proof fn getting_there_wins(plan: Plan) {
  claim every walk: Walk {
    if is_finished(plan) and identical(walk.yard, plan.yard) and lies_on(plan, walk.body()) {
      spelling.is_winning_pose(plan.yard, walk.body())
    }
  } by {
    prove every line: Line {
      if is_whole_run(plan.yard.ground, line) { spelling.is_complete(walk.yard, walk.body(), line) }
    } by {
      is_judged_as_hers(plan, walk, line)
    }
  }
}
