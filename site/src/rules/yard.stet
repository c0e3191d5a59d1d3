// A yard as the player finds it: the ground, the sweater, and where the dog is lying.
import ./grid { Spot }
import ./ground { Ground }
import ./lines { Line, find_lines, is_whole_run }

pub type Flaw = ragged | no_words | stray_gap | wrong_length | impossible_pose

pub type Yard {
  pub readonly ground: Ground,
  pub readonly lines: List<Line>,
  // Her letters, from the one behind her head to the one by her tail. Her head has none.
  pub readonly sweater: List<Char>,
  // The squares that she starts on, from her tail to her nose.
  pub readonly start: List<Spot>,
}
  claim every line: Line { @lines.has(line) == is_whole_run(@ground, line) }
  claim every spot: Spot {
    if @ground.at(spot) == :gap { is_in_a_line(@lines, spot) }
  }
  claim every row in @ground.rows { row.size == @ground.width() }
  claim @sweater.size >= 1 and @start.size == @sweater.size + 1
  claim is_trail(@ground, @start.size, @start)

pub fn Yard.new(take ground: Ground, take sweater: List<Char>, take start: List<Spot>) -> Yard {
  claim if succeeds {
    result.ground == ground and result.sweater == sweater and result.start == start
  }

  if ground.rows.any(row => row.size != ground.width()) { fail Flaw.ragged }
  lines = find_lines(ground)
  if lines.is_empty() { fail Flaw.no_words }
  if ground.spots().any(spot => ground.at(spot) == :gap and not is_in_a_line(lines, spot)) {
    fail Flaw.stray_gap
  }

  if sweater.is_empty() or start.size != sweater.size + 1 { fail Flaw.wrong_length }
  if not is_trail(ground, start.size, start) { fail Flaw.impossible_pose }
  Yard { ground, lines, sweater, start }
}

// How many squares she covers, counting her head.
pub fn Yard.dog_length(self) -> Int { @start.size }

// Part 0 is her head, which has no letter.
pub fn Yard.letter_of_part(self, number: Int) -> Char? { @sweater.get(number - 1) }

pub fn is_in_a_line(lines: [Line], spot: Spot) -> Bool { lines.any(line => line.spots().has(spot)) }

// Whether the nose of a dog who covers `length` squares could visit these in turn. It keeps to open
// ground, goes a square at a time, and returns to a square only after her tail has left it.
pub fn is_trail(ground: Ground, length: Int, trail: [Spot]) -> Bool {
  trail.all(spot => ground.is_open(spot))
    and (every i in 1..trail.size { trail[i].touches(trail[i - 1]) })
    and (every later in 0..trail.size {
      every earlier in 0..later { later - earlier > length or trail[earlier] != trail[later] }
    })
}
