import ./spelling { is_won, spelling }
import ./words

test "each yard's par is what a separate search found" {
  expect levels.map(level => level.puzzle().par())
    == [5, 8, 19, 8, 14, 14, 19, 15, 17, 25, 25, 28, 30, 35, 29, 27, 41, 40]
}

test "no yard starts out won, and matching its par takes only everyday words" {
  for level in levels {
    puzzle = level.puzzle()
    expect not is_won(puzzle.start())
    for line in puzzle.solution.yard.lines {
      expect words.everyday.has(spelling(:walked(puzzle.solution), line))
    }
  }
}

test "the last yard has a long sweater, five words and a par of 30 or more" {
  puzzle = levels[17].puzzle()
  yard = puzzle.solution.yard
  expect yard.sweater.size >= 10 and puzzle.par() >= 30
  expect yard.lines.map(line => spelling(:walked(puzzle.solution), line))
    == ["HARE", "TOY", "SNOW", "NORTH", "ELF"]
}
