import ./yard { Flaw }

test "a sketch gives the ground, the lines and a bent dog" {
  yard = read_yard("WAG", "C_T.#  .8.v<  ..@<.")
  expect (yard.ground.width(), yard.ground.height()) == (5, 3)
  expect yard.ground.rows[0] == [:block('C'), :gap, :block('T'), :snow, :tree]
  expect yard.ground.rows[1] == [:snow, :snowman, :snow, :snow, :snow]
  expect yard.lines.map(line => line.size) == [3]
  expect yard.start.map(spot => (spot.x, spot.y)) == [(4, 1), (3, 1), (3, 2), (2, 2)]
  expect yard.sweater == ['W', 'A', 'G']
}

expect read_yard("WAG", "C_T? @<<<") fails Misdrawn.unknown_mark('?')
expect read_yard("WAG", "C_T @<<<") fails Misdrawn.ragged
expect read_yard("WAG", "C_T. .<<<") fails Misdrawn.no_head
expect read_yard("WAG", "") fails Misdrawn.no_head
expect read_yard("WAG", ".... @<<<") fails Flaw.no_words
expect read_yard("WAG", "C_T._ @<<<.") fails Flaw.stray_gap
expect read_yard("WAGS", "C_T. @<<<") fails Flaw.wrong_length
