import ./choice { Choice }
import ./grid { Direction, Spot }
import ./hint { Hint }
import ./levels { levels }
import ./plan { Plan }
import ./sketch { read_yard }
import ./spelling { spelling }
import ./walk { Walk }
import ./yard { Yard }

pub fn choice_of(id: Str) -> Choice { Choice.parse(id) else panic("there's no yard {id}") }

pub fn numbered_ids() -> List<Text> { List.filled_by(levels.size, i => "{i + 1}") }

// Each of these wins its yard at par.
pub table winning_route(id: Str) -> Str {
  "18"          => "LUUURRRDRDDRRRUUUUULUULLLLDDLLLDDRRURDRD"
  "2027-01-09"  => "UUUURRRDRRULUURD"
  "longer-4821" => "LURRRRDRRUUULLDDLLUUU"
  "longest-1"   => "ULUURRRRURRDDLU"
  "longest-7"   => "LUURURURRDDDRDL"
  else          => panic("no route is listed for yard {id}")
}

// The next three give her as she starts out: in a sketch, in a numbered yard, and in any yard.
pub fn sketched(sweater: Str, sketch: Str) -> Walk { Walk(read_yard(sweater, sketch)) }

pub fn start_of(number: Int) -> Walk {
  sketched(levels[number - 1].sweater, levels[number - 1].sketch)
}

pub fn start_in(id: Str) -> Walk { choice_of(id).open().puzzle.start() }

// Takes each step of the route, none of which may be blocked.
pub fn after(take walk: Walk, route: Str) -> Walk {
  for direction in route_of(route) { expect walk.step(direction) }
  walk
}

pub fn hint_for(walk: Walk, plan: Plan? = none, shows_way: Bool = true) -> Hint {
  Hint.of(walk, plan else Plan(walk.yard), shows_way: shows_way) else panic("the yard can't be won")
}

// Puts a part on a square, which is counted from 1, and grows the plan toward her tail.
pub fn planned(yard: Yard, part: Int, column: Int, row: Int, route: Str) -> Plan {
  var plan = Plan(yard)
  expect plan.begin(part, Spot { x: column - 1, y: row - 1 }) is none
  for direction in route_of(route) { expect plan.grow(:tail, direction) is none }
  plan
}

// Gives a step for each of U, D, L and R.
pub fn route_of(initials: Str) -> List<Direction> {
  initials.chars.list().map(initial => match initial {
    'U' => Direction.up
    'D' => Direction.down
    'L' => Direction.left
    'R' => Direction.right
    else => panic("{initial} isn't a direction")
  })
}

// Gives a walk to each pose that she can reach.
pub fn every_pose(start: Walk) -> List<Walk> {
  var found = List<Walk>(), seen = Set<List<Spot>>(), to_try: List<Walk> = [start]
  while to_try.pop() is some(walk) {
    for direction in Direction.all {
      var next = copy walk
      if next.step(direction) and seen.add(next.pose()) { to_try.push(next) }
    }

    found.push(walk)
  }

  found
}

// Tries every pose that she can reach, and gives each way that a word of the yard can read.
pub fn every_spelling(start: Walk) -> Set<Text> {
  Set.of(
    every_pose(start).flat_map(walk => walk.yard.lines.map(line => spelling(:walked(walk), line)))
  )
}

// Gives the sweater, the par, and the yard in the marks of sketch.stet.
pub fn portrait(id: Str) -> Text {
  puzzle = choice_of(id).open().puzzle
  yard = puzzle.start().yard
  rows = List.filled_by(yard.ground.height(), y => {
    List.filled_by(yard.ground.width(), x => mark_at(yard, Spot { x, y })).join("")
  })

  "{yard.sweater.map(letter => "{letter}").join("")} in {puzzle.par()}\n{rows.join("\n")}"
}

fn mark_at(yard: Yard, spot: Spot) -> Text {
  if yard.start.find(spot) is some(i) {
    ahead = yard.start.get(i + 1) else return "@"
    return "{Char("^v<>"[Int(spot.direction_to(ahead) else panic("she's in pieces"))])}"
  }

  match yard.ground.at(spot) {
    :snow => "."
    :gap => "_"
    :block(letter) => "{letter}"
    :tree => "#"
    :snowman => "8"
    :fence => "|"
  }
}
