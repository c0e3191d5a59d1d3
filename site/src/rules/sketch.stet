// Reads a yard from a sketch, which has one mark for each square:
//
//     .  snow      A  a block     #  a tree       @  her head
//     _  a gap                    8  a snowman    <  a segment, pointing to the one ahead (or > ^ v)
import ./grid { Direction, Spot }
import ./ground { Ground, Square }
import ./yard { Yard }

pub type Misdrawn = unknown_mark(Char) | ragged | no_head

pub fn read_yard(sweater: Str, sketch: Str) -> Yard {
  marks = sketch.words().list().map(row => row.chars.list())
  if marks.any(row => row.size != marks[0].size) { fail Misdrawn.ragged }
  ground = Ground { rows: marks.map(row => row.map(square_for)) }
  start = trace_dog(ground, marks)
  Yard(ground, sweater.chars.list(), start)
}

fn square_for(mark: Char) -> Square {
  match mark {
    '.' | '@' | '<' | '>' | '^' | 'v' => :snow
    '_' => :gap
    '#' => :tree
    '8' => :snowman
    'A'..='Z' => :block(mark)
    else => fail Misdrawn.unknown_mark(mark)
  }
}

// Returns her squares from tail to nose.
fn trace_dog(ground: Ground, marks: [List<Char>]) -> List<Spot> {
  spots = ground.spots()
  head = spots.first_where(spot => marks[spot.y][spot.x] == '@') else fail Misdrawn.no_head
  var body: List<Spot> = [head]
  while spots.first_where(spot => pointed_at(marks, spot) == body[0]) is some(behind) {
    body.insert(0, behind)
  }

  body
}

fn pointed_at(marks: [List<Char>], spot: Spot) -> Spot? {
  direction: Direction = match marks[spot.y][spot.x] {
    '^' => :up
    'v' => :down
    '<' => :left
    '>' => :right
    else => return none
  }

  spot.toward(direction)
}
