test "par earns three bones, and up to half as many steps again earns two" {
  expect [5, 6, 8, 9, 500].map(steps => Score { steps, par: 5 }.bones()) == [3, 2, 2, 1, 1]
  expect [8, 12, 13].map(steps => Score { steps, par: 8 }.bones()) == [3, 2, 1]
}

test "only a yard's best walk counts" {
  var scores = Scores {}
  for steps in [20, 7, 9] { scores.record("1", Score { steps, par: 5 }) }
  expect scores.best["1"].steps == 7 and scores.bones_in("1") == 2 and scores.bones_in("2") == 0
}
