import ./helpers { sketched }
import ./sketch { read_yard }
import ./yard { Yard }

// The obvious search, which keeps whole Walks and knows nothing of footprints.
fn plain_steps_to_win(from: Walk) -> Int? {
  var queue: List<Walk> = [from], seen = Set<List<Spot>>(), next = 0
  while queue.get(next) is not none {
    if is_won(queue[next]) { return queue[next].steps() }
    for direction in Direction.all {
      var walk = copy queue[next]
      if walk.step(direction) and seen.add(walk.pose()) { queue.push(walk) }
    }

    next += 1
  }

  none
}

fn steps_to_win(sweater: Str, sketch: Str) -> Int? {
  solve(sketched(sweater, sketch)).map(finished => finished.steps())
}

expect steps_to_win("WAG", "..... D_M.. .@<<<") == 3

test "there's no route if she lacks the letter" {
  expect steps_to_win("WXG", "..... D_M.. .@<<<") is none
}

test "a winning pose is no use if she can't get into it" {
  // She'd win lying nose down through the gap, but there's no way round to the top of it.
  expect steps_to_win("AXX", "#.## #.## C_T# #.## @<<<") is none
  expect steps_to_win("AXX", "#... #.#. C_T. #.#. @<<<") is none
  expect steps_to_win("AXX", "#... #.#. C_T. #.#. >>>@") == 9
}

test "the search finds a route however long that is" {
  (wall, lane) = ("#".repeat(300), ".".repeat(300))
  expect steps_to_win("A", "##{wall}C# >@{lane}_. ##{wall}T#") == 302
}

type Column = Int where 0 <= it < 6
type Row = Int where 0 <= it < 4

test "the search takes as many steps as the obvious one, from wherever she has wandered" (
  trees: List<(Column, Row)>,
  wandering: List<Direction>,
  has_hard_sweater: Bool,
) {
  sweater = if has_hard_sweater { "XOXXA" } else { "AXOX" }
  dog = if has_hard_sweater { "@<<<<<" } else { ".@<<<<" }
  plain = read_yard(sweater, "...... .C_T.. ...... .D_G.. {dog}")
  var ground = copy plain.ground
  for (x, y) in trees.first_items(3) {
    if ground.rows[y][x] == :snow { ground.rows[y][x] = :tree }
  }

  var walk = Walk(Yard(ground, plain.sweater, plain.start))
  for direction in wandering { _ = walk.step(direction) }
  found = solve(walk)
  expect found.map(finished => finished.steps()) == plain_steps_to_win(walk)
  if found is some(finished) { expect finished.trail.starts_with(walk.trail) }
}
