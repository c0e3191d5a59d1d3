// Reads the words that the blocks and the sweater make together, and decides whether she has won.
import ./grid { Spot }
import ./lines { Line, is_whole_run }
import ./walk { Walk }
import ./words { is_built_in, is_word }

pub type Verdict = unfinished | nonsense | word

// The letter on a block, or on the segment that's lying in a gap. Her head fills no gap.
pub fn letter_at(walk: Walk, spot: Spot) -> Char? {
  spec square = walk.yard.ground.at(spot)
  claim if square is :block(letter) { result == letter }
  claim every i, letter in walk.yard.sweater {
    if square == :gap and walk.part(i + 1) == spot { result == letter }
  }

  claim if result is not none {
    square is :block(_) or (square == :gap and walk.pose()[1..].has(spot))
  }

  match walk.yard.ground.at(spot) {
    :block(letter) => letter
    :gap => walk.yard.sweater[try walk.pose()[1..].find(spot)]
    else => none
  }
}

// Reads left to right or top to bottom, with a '_' for each empty gap.
pub fn spelling(walk: Walk, line: Line) -> Text {
  claim result == reading(walk, line)

  spots = line.spots()
  prove every i, spot in spots { letter_at(walk, spot) == letter_in(walk, line, i) }
  spots.map(spot => "{letter_at(walk, spot) else '_'}").join("")
}

pub fn verdict(walk: Walk, line: Line) -> Verdict {
  claim (result == :unfinished) == not is_filled(walk, line)
  claim (result == :word) == is_complete(walk, line)

  if line.spots().any(spot => letter_at(walk, spot) is none) { return :unfinished }
  if is_word(spelling(walk, line)) { :word } else { :nonsense }
}

// This looks only at how she's lying now, so no one answer is favored over another.
pub fn is_won(walk: Walk) -> Bool {
  spec ground = walk.yard.ground
  claim result == (every line: Line {
    if is_whole_run(ground, line) { is_complete(walk, line) }
  })

  // Nobody wins while a gap is empty, or has only her head in it.
  claim if result {
    every spot: Spot {
      if ground.at(spot) == :gap { walk.pose()[1..].has(spot) }
    }
  }

  walk.yard.lines.all(line => verdict(walk, line) == :word)
}

// The rule as the brief gives it. It's written from the yard's rows and her trail alone, so that it
// shares no slip with the code above.
spec fn is_complete(walk: Walk, line: Line) -> Bool {
  is_filled(walk, line) and is_built_in(reading(walk, line))
}

spec fn is_filled(walk: Walk, line: Line) -> Bool {
  every index in 0..line.size { letter_in(walk, line, index) is not none }
}

spec fn reading(walk: Walk, line: Line) -> [u8] {
  range_list(0, line.size).map(index => "{letter_in(walk, line, index) else '_'}").join("")
}

spec fn letter_in(walk: Walk, line: Line, index: Int) -> Char? {
  x = if line.heading == :across { line.start.x + index } else { line.start.x }
  y = if line.heading == :down { line.start.y + index } else { line.start.y }
  (rows, sweater, trail) = (walk.yard.ground.rows, walk.yard.sweater, walk.trail)
  if not (0 <= y < rows.size and 0 <= x < rows[y].size) { return none }
  if rows[y][x] is :block(letter) { return letter }
  if rows[y][x] != :gap { return none }

  // Her first letter is one square behind her nose.
  segments = range_list(0, sweater.size)
  sweater[try segments.find_where(i => trail[trail.size - 2 - i] == Spot { x, y })]
}
