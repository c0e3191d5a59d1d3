// Reads the words that the blocks and a plan make together, just as spelling.stet reads hers.
import ./grid { Spot }
import ./lines { Line }
import ./plan { Plan, lies_on }
import ./spelling { Verdict }
import ./walk { Walk }
import ./words { is_word }

// The letter on a block, or on the segment that's planned for a gap. Her head fills no gap.
pub fn letter_at(plan: Plan, spot: Spot) -> Char? {
  spec square = plan.yard.ground.at(spot)
  claim if square is :block(letter) { result == letter }
  claim every i, letter in plan.yard.sweater {
    if square == :gap and plan.part(i + 1) == spot { result == letter }
  }

  claim if result is not none {
    square is :block(_)
      or (square == :gap and (any i in 0..plan.yard.sweater.size { plan.part(i + 1) == spot }))
  }

  match plan.yard.ground.at(spot) {
    :block(letter) => letter
    :gap => plan.yard.sweater.get(plan.first + (try plan.spots.find(spot)) - 1)
    else => none
  }
}

pub fn letters_of(plan: Plan, line: Line) -> Text {
  line.spots().map(spot => "{letter_at(plan, spot) else '_'}").join("")
}

pub fn verdict(plan: Plan, line: Line) -> Verdict {
  claim (result == :unfinished) == any spot in line.spots() { letter_at(plan, spot) is none }

  if line.spots().any(spot => letter_at(plan, spot) is none) { return :unfinished }
  if is_word(letters_of(plan, line)) { :word } else { :nonsense }
}

pub fn completes_every_word(plan: Plan) -> Bool {
  plan.yard.lines.all(line => verdict(plan, line) == :word)
}

// As with her, this waits until every gap is full.
pub fn unknown_word(plan: Plan) -> Text? {
  lines = plan.yard.lines
  if lines.any(line => verdict(plan, line) == :unfinished) { return none }
  letters_of(plan, try lines.first_where(line => verdict(plan, line) == :nonsense))
}

// A word that the plan fills is read and judged just as it will be when she gets there.
pub proof fn is_judged_as_hers(plan: Plan, walk: Walk, line: Line) {
  require identical(walk.yard, plan.yard) and lies_on(plan, walk.body())
  claim if verdict(plan, line) != :unfinished {
    spelling.spelling(walk, line) == letters_of(plan, line)
      and spelling.verdict(walk, line) == verdict(plan, line)
  }
}

// So getting to a plan that completes every word is a win.
pub proof fn getting_there_wins(plan: Plan, walk: Walk) {
  require identical(walk.yard, plan.yard) and lies_on(plan, walk.body())
  require completes_every_word(plan)
  claim spelling.is_won(walk)

  prove every line in plan.yard.lines { spelling.verdict(walk, line) == :word } by {
    is_judged_as_hers(plan, walk, line)
  }
}
