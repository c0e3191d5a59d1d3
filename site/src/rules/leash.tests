import ./helpers { walked }

fn steps_to(x: Int, y: Int) -> List<Direction> {
  steps_toward(walked("WAG", "..C_T ..... .#... .@<<<", []), Spot { x, y })
}

expect steps_to(0, 3) == [:left]
expect steps_to(0, 1) == [:left, :up, :up]

test "she takes the other way round a corner if the first is blocked" {
  walk = walked("WAG", "..C_T ..... @<<<.", [])
  expect steps_toward(walk, Spot { x: 2, y: 1 }) == [:up, :right, :right]
}

test "she stays put for her own nose, her back, a block, the woods or a square behind a tree" {
  for (x, y) in [(1, 3), (3, 3), (2, 0), (-1, 3), (900, 900), (1, 1)] {
    expect steps_to(x, y) == []
  }
}
