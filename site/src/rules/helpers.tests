import ./grid { Direction, Spot }
import ./levels { levels }
import ./plan { Plan }
import ./sketch { read_yard }
import ./spelling { spelling }
import ./walk { Walk }
import ./yard { Yard }

pub fn walked(sweater: Str, sketch: Str, route: [Direction]) -> Walk {
  var walk = Walk(read_yard(sweater, sketch))
  for direction in route { expect walk.step(direction) }
  walk
}

pub fn start_of(number: Int) -> Walk {
  walked(levels[number - 1].sweater, levels[number - 1].sketch, [])
}

// Puts a part on a square, which is counted from 1, and grows the plan toward her tail.
pub fn planned(yard: Yard, part: Int, column: Int, row: Int, route: Str) -> Plan {
  var plan = Plan(yard)
  expect plan.begin(part, Spot { x: column - 1, y: row - 1 }) is none
  for direction in route_of(route) { expect plan.grow(:tail, direction) is none }
  plan
}

// Gives a step for each of U, D, L and R.
pub fn route_of(initials: Str) -> List<Direction> {
  initials.chars.list().map(initial => match initial {
    'U' => Direction.up
    'D' => Direction.down
    'L' => Direction.left
    'R' => Direction.right
    else => panic("{initial} isn't a direction")
  })
}

// Gives a walk to each pose that she can reach.
pub fn every_pose(start: Walk) -> List<Walk> {
  var found = List<Walk>(), seen = Set<List<Spot>>(), to_try: List<Walk> = [start]
  while to_try.pop() is some(walk) {
    for direction in Direction.all {
      var next = copy walk
      if next.step(direction) and seen.add(next.pose()) { to_try.push(next) }
    }

    found.push(walk)
  }

  found
}

// Tries every pose that she can reach, and gives each way that a word of the yard can read.
pub fn every_spelling(start: Walk) -> Set<Text> {
  Set.of(every_pose(start).flat_map(walk => walk.yard.lines.map(line => spelling(walk, line))))
}
