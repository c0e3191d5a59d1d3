import ./sketch { read_yard }

fn par_by(route: [Direction]) -> Int? {
  Puzzle.checked(read_yard("WAG", "..... D_M.. .@<<<"), route).map(puzzle => puzzle.par())
}

test "a yard is accepted only with a route that can be walked and that wins" {
  expect par_by([:up, :up, :left]) == 3
  expect par_by([]) is none
  expect par_by([:up, :up]) is none
  expect par_by([:up, :up, :right, :right]) is none
  expect par_by([:up, :up, :up]) is none
}
