import ./helpers { planned, sketched }

fn steps_to(x: Int, y: Int) -> List<Direction> {
  steps_toward(sketched("WAG", "..C_T ..... .#... .@<<<"), Spot { x, y })
}

expect steps_to(0, 3) == [:left]
expect steps_to(0, 1) == [:left, :up, :up]

test "she takes the other way round a corner if the first is blocked" {
  walk = sketched("WAG", "..C_T ..... @<<<.")
  expect steps_toward(walk, Spot { x: 2, y: 1 }) == [:up, :right, :right]
}

test "she stays put for a click on her nose, her back, a block, the woods or a square behind a tree" {
  for (x, y) in [(1, 3), (3, 3), (2, 0), (-1, 3), (900, 900), (1, 1)] {
    expect steps_to(x, y) == []
  }
}

// Heads for the target along the row and then the column, or the other way about.
fn plain_route(from: Walk, target: Spot, goes_across_first: Bool) -> List<Direction>? {
  var walk = copy from, route = List<Direction>()
  while walk.nose() != target {
    nose = walk.nose()
    goes_across = nose.x != target.x and (goes_across_first or nose.y == target.y)
    across: Direction = if target.x < nose.x { :left } else { :right }
    down: Direction = if target.y < nose.y { :up } else { :down }
    direction = if goes_across { across } else { down }
    if not walk.step(direction) { return none }
    route.push(direction)
  }

  route
}

test "a click gets her to any square that's one turn away, and to no other" (
  wandering: List<Direction>,
) {
  var walk = sketched("WAG", "...... .C_T.. ...... .#..8. ...... .@<<<.")
  for direction in wandering { _ = walk.step(direction) }
  for y in -1..=6 {
    for x in -1..=6 {
      target = Spot { x, y }
      expected = plain_route(walk, target, true) else plain_route(walk, target, false) else []
      expect steps_toward(walk, target) == expected
    }
  }
}

// Clicks with a plan that has her W in the second row, and gives its squares and any refusal.
fn drawn_to(end: End, x: Int, y: Int) -> (List<(Int, Int)>, Refusal?) {
  var plan = planned(sketched("WAGS", "..C_T ..... .#... @<<<<").yard, 1, 2, 2, "")
  refusal = draw_toward(edit plan, end, Spot { x, y })
  (plan.spots.map(spot => (spot.x, spot.y)), refusal)
}

test "a click grows a plan straight there or with one turn, whichever way is clear" {
  expect drawn_to(:tail, 3, 0) == ([(1, 1), (2, 1), (3, 1), (3, 0)], none)
  expect drawn_to(:head, 0, 1) == ([(0, 1), (1, 1)], none)

  var plan = planned(sketched("WAGS", "..C_T ..... .#... @<<<<").yard, 0, 1, 3, "")
  expect draw_toward(edit plan, :tail, Spot { x: 2, y: 1 }) is none
  expect plan.part(1) == Spot { x: 0, y: 1 } and plan.part(3) == Spot { x: 2, y: 1 }
}

test "a click on or behind something adds nothing, and one on the growing end is no mistake" {
  expect drawn_to(:tail, 2, 0) == ([(1, 1)], some(Refusal.blocked(:block('C'))))
  expect drawn_to(:tail, 1, 3) == ([(1, 1)], some(Refusal.blocked(:tree)))
  expect drawn_to(:tail, 1, 1) == ([(1, 1)], none)
}

test "a click that's too far off adds the parts that are left" {
  expect drawn_to(:tail, 4, 3) == ([(1, 1), (2, 1), (3, 1), (4, 1)], some(Refusal.no_part_left))
}
