// Reads the words that the blocks and the sweater make together, and decides whether she has won.
import ./grid { Spot }
import ./lines { Line, is_whole_run }
import ./walk { Walk }
import ./words { is_built_in, is_word }
import ./yard { Yard }

pub type Verdict = unfinished | nonsense | word

// The letter on a block, or on the segment that's lying in a gap. Her head fills no gap.
pub fn letter_at(walk: Walk, spot: Spot) -> Char? {
  spec square = walk.yard.ground.at(spot)
  claim if square is :block(letter) { result == letter }
  claim every i, letter in walk.yard.sweater {
    if square == :gap and walk.part(i + 1) == spot { result == letter }
  }

  claim if result is not none {
    square is :block(_) or (square == :gap and walk.pose()[1..].has(spot))
  }

  match walk.yard.ground.at(spot) {
    :block(letter) => letter
    :gap => walk.yard.sweater[try walk.pose()[1..].find(spot)]
    else => none
  }
}

// Reads left to right or top to bottom, with a '_' for each empty gap.
pub fn spelling(walk: Walk, line: Line) -> Text {
  claim result == reading(walk.yard, walk.body(), line)

  spots = line.spots()
  prove every i, spot in spots {
    letter_at(walk, spot) == letter_in(walk.yard, walk.body(), line, i)
  }

  spots.map(spot => "{letter_at(walk, spot) else '_'}").join("")
}

pub fn verdict(walk: Walk, line: Line) -> Verdict {
  claim (result == :unfinished) == not is_filled(walk.yard, walk.body(), line)
  claim (result == :word) == is_complete(walk.yard, walk.body(), line)

  if line.spots().any(spot => letter_at(walk, spot) is none) { return :unfinished }
  if is_word(spelling(walk, line)) { :word } else { :nonsense }
}

// This looks only at how she's lying now, so no one answer is favored over another.
pub fn is_won(walk: Walk) -> Bool {
  spec ground = walk.yard.ground
  claim result == is_winning_pose(walk.yard, walk.body())

  // Nobody wins while a gap is empty, or has only her head in it.
  claim if result {
    every spot: Spot {
      if ground.at(spot) == :gap { walk.pose()[1..].has(spot) }
    }
  }

  walk.yard.lines.all(line => verdict(walk, line) == :word)
}

// Whether the walk wins this yard, by way of this trail.
pub spec fn wins_by(walk: Walk, yard: Yard, trail: [Spot]) -> Bool {
  identical(walk.yard, yard)
    and walk.trail.starts_with(trail)
    and is_winning_pose(yard, walk.body())
}

// Whether any legal steps at all, taken after this trail, would win.
pub spec fn can_win(yard: Yard, trail: [Spot]) -> Bool {
  any walk: Walk { wins_by(walk, yard, trail) }
}

// The rule as the brief gives it. It's written from the yard's rows and the squares of her body, so
// it shares no slip with the code above, and can't depend on how she got there.
pub spec fn is_winning_pose(yard: Yard, body: [Spot]) -> Bool {
  every line: Line {
    if is_whole_run(yard.ground, line) { is_complete(yard, body, line) }
  }
}

pub spec fn is_complete(yard: Yard, body: [Spot], line: Line) -> Bool {
  is_filled(yard, body, line) and is_built_in(reading(yard, body, line))
}

spec fn is_filled(yard: Yard, body: [Spot], line: Line) -> Bool {
  every index in 0..line.size { letter_in(yard, body, line, index) is not none }
}

pub spec fn reading(yard: Yard, body: [Spot], line: Line) -> [u8] {
  range_list(0, line.size).map(index => "{letter_in(yard, body, line, index) else '_'}").join("")
}

pub spec fn letter_in(yard: Yard, body: [Spot], line: Line, index: Int) -> Char? {
  x = if line.heading == :across { line.start.x + index } else { line.start.x }
  y = if line.heading == :down { line.start.y + index } else { line.start.y }
  rows = yard.ground.rows
  if not (0 <= y < rows.size and 0 <= x < rows[y].size) { return none }
  if rows[y][x] is :block(letter) { return letter }
  if rows[y][x] != :gap { return none }

  // Her first letter is one square behind her nose.
  segments = range_list(0, yard.sweater.size)
  yard.sweater[try segments.find_where(i => body.get(body.size - 2 - i) == Spot { x, y })]
}

pub proof fn a_win_fills_the_gap(yard: Yard, body: [Spot], gap: Spot) {
  require body.size == yard.start.size and is_winning_pose(yard, body)
  require yard.ground.at(gap) == :gap
  claim any back in 1..body.size { body[body.size - 1 - back] == gap }
}
