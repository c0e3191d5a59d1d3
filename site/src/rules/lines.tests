import ./ground { Square }

// A '#' is a block and a '_' is a gap.
fn lines_in(picture: [Str]) -> List<(Int, Int, Heading, Int)> {
  rows = picture.map(row => row.bytes.map(mark => match mark {
    '#' => Square.block('A')
    '_' => Square.gap
    else => Square.snow
  }))

  find_lines(Ground { rows }).map(line => (line.start.x, line.start.y, line.heading, line.size))
}

test "a row and a column can share a gap" {
  expect lines_in(["_##", "#..", "#..", "#.."]) == [(0, 0, :across, 3), (0, 0, :down, 4)]
}

test "snow parts two words in one row, and a block by itself is no word" {
  expect lines_in(["#_#.##_#.#"]) == [(0, 0, :across, 3), (4, 0, :across, 4)]
}

test "words that lie side by side make columns too" {
  expect lines_in(["#_.", ".#_"]) == [(0, 0, :across, 2), (1, 0, :down, 2), (1, 1, :across, 2)]
}

expect lines_in([]) == []
