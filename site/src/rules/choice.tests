import ./helpers { choice_of }

test "a yard's id names that same yard" (choice: Choice) {
  expect Choice.parse(choice.id()) == choice
}

test "an id that names no yard is refused" {
  for id in [
    "", "0", "19", "-1", "long", "long-", "long--1", "long-1000000", "wide-1", "2027-02-30",
  ] {
    expect Choice.parse(id) is none
  }
}

fn day(id: Str) -> Puzzle { choice_of(id).open().puzzle }

test "each day has its own yard" {
  expect day("2027-01-09") == day("2027-01-09") and day("2027-01-09") != day("2027-01-10")
  expect day("0001-01-01").par() > 0 and day("9999-12-31").par() > 0
}

test "a yard's scores are looked up under the edition that it opens with" {
  for id in ["1", "18", "2027-01-09", "2027-12-03", "longest-738832"] {
    choice = choice_of(id)
    expect choice.edition() == choice.open().edition
  }
}
