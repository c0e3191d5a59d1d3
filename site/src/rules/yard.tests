import ./sketch { read_yard }

fn yard_with_dog_on(places: [(Int, Int)]) -> Yard {
  ground = read_yard("AT", "C_T @<< ...").ground
  Yard(ground, ['A', 'T'], places.map(((x, y)) => Spot { x, y }))
}

expect yard_with_dog_on([(0, 1), (1, 1), (1, 0)]).dog_length() == 3

test "she can't start in pieces, folded on herself, on a block or outside the fence" {
  expect yard_with_dog_on([(0, 1), (1, 2), (2, 2)]) fails Flaw.impossible_pose
  expect yard_with_dog_on([(0, 1), (1, 1), (0, 1)]) fails Flaw.impossible_pose
  expect yard_with_dog_on([(0, 0), (0, 1), (0, 2)]) fails Flaw.impossible_pose
  expect yard_with_dog_on([(-1, 1), (0, 1), (1, 1)]) fails Flaw.impossible_pose
}

test "a yard is a rectangle, and she has a letter at least, as the search takes for granted" {
  yard = read_yard("AT", "C_T @<<")
  var ragged = copy yard.ground
  ragged.rows[1].push(:snow)
  expect Yard(ragged, yard.sweater, yard.start) fails Flaw.ragged
  expect Yard(yard.ground, [], yard.start[..1]) fails Flaw.wrong_length
}
