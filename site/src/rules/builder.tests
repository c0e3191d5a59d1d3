import ./spelling { is_won }

test "a built yard has the promised size, and takes some work" {
  for size in DogSize.all {
    for seed in 0..12 {
      puzzle = build(size, seed).puzzle
      yard = puzzle.start().yard
      expect (yard.ground.width(), yard.ground.height()) == (size.width, size.height)
      expect yard.lines.size == size.words
      expect yard.start.all(spot => yard.ground.at(spot) == :snow)
      expect not is_won(puzzle.start()) and puzzle.par() >= yard.dog_length() + 3
    }
  }
}

test "every word has two blocks or more, one or two gaps, and an everyday answer" (seed: u32) {
  puzzle = build(:long, seed).puzzle
  yard = puzzle.start().yard
  for line in yard.lines {
    gaps = line.spots().count(spot => yard.ground.at(spot) == :gap)
    expect 1 <= gaps <= 2 and line.size - gaps >= 2
    expect words.everyday.has(spelling(:walked(puzzle.solution), line))
  }
}

test "a seed always gives the same yard, and another seed gives another" {
  expect build(:longer, 5) == build(:longer, 5)
  expect build(:longer, 5).puzzle != build(:longer, 6).puzzle
}
