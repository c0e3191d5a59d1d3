// Reads the words that the blocks and the sweater make together, and decides whether she has won.
import ./grid { Spot }
import ./lines { Line, is_whole_run }
import ./walk { Walk }
import ./words { is_word }

pub type Verdict = unfinished | nonsense | word

// The letter on a block, or on the segment that's lying in a gap. Her head fills no gap.
pub fn letter_at(walk: Walk, spot: Spot) -> Char? {
  spec square = walk.yard.ground.at(spot)
  claim if square is :block(letter) { result == letter }
  claim every i, letter in walk.yard.sweater {
    if square == :gap and walk.part(i + 1) == spot { result == letter }
  }

  claim if result is not none {
    square is :block(_) or (square == :gap and walk.pose()[1..].has(spot))
  }

  match walk.yard.ground.at(spot) {
    :block(letter) => letter
    :gap => walk.yard.sweater[try walk.pose()[1..].find(spot)]
    else => none
  }
}

// Reads left to right or top to bottom, with a '_' for each empty gap.
pub fn spelling(walk: Walk, line: Line) -> Text {
  line.spots().map(spot => "{letter_at(walk, spot) else '_'}").join("")
}

pub fn verdict(walk: Walk, line: Line) -> Verdict {
  if line.spots().any(spot => letter_at(walk, spot) is none) { return :unfinished }
  if is_word(spelling(walk, line)) { :word } else { :nonsense }
}

// This looks only at how she's lying now, so no one answer is favored over another.
pub fn is_won(walk: Walk) -> Bool {
  spec ground = walk.yard.ground
  claim result == (every line: Line {
    if is_whole_run(ground, line) { verdict(walk, line) == :word }
  })

  // Nobody wins while a gap is empty, or has only her head in it.
  claim if result {
    every spot: Spot {
      if ground.at(spot) == :gap { walk.pose()[1..].has(spot) }
    }
  }

  walk.yard.lines.all(line => verdict(walk, line) == :word)
}
