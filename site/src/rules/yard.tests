import ./sketch { read_yard }

fn yard_with_dog_on(places: [(Int, Int)]) -> Yard {
  ground = read_yard("AT", "C_T @<< ...").ground
  Yard(ground, ['A', 'T'], places.map(((x, y)) => Spot { x, y }))
}

expect yard_with_dog_on([(0, 1), (1, 1), (1, 0)]).dog_length() == 3

test "she can't start in pieces, folded on herself, on a block or outside the fence" {
  expect yard_with_dog_on([(0, 1), (1, 2), (2, 2)]) fails Flaw.impossible_pose
  expect yard_with_dog_on([(0, 1), (1, 1), (0, 1)]) fails Flaw.impossible_pose
  expect yard_with_dog_on([(0, 0), (0, 1), (0, 2)]) fails Flaw.impossible_pose
  expect yard_with_dog_on([(-1, 1), (0, 1), (1, 1)]) fails Flaw.impossible_pose
}
