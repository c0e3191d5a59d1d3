import ./sketch { read_yard }

test "a yard is accepted only if it can be won" {
  puzzle = Puzzle.of(read_yard("WAG", "..... D_M.. .@<<<")) else panic("it was refused")
  expect puzzle.par() == 3 and puzzle.start().steps() == 0
  expect Puzzle.of(read_yard("WXG", "..... D_M.. .@<<<")) is none
}
