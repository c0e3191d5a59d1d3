// Looks for listed words in the yards that really open, by plain searches that share nothing with
// the check in rudeness.stet.
import ./builder { DogSize }
import ./choice { Choice, Seed }
import ./helpers { every_spelling, numbered_ids, portrait, route_of, start_in }
import ./pinned_yards { replaced_ids }
import ./spelling { spelling }
import ./words

fn rude_words_in(id: Str) -> List<Text> {
  every_spelling(start_in(id)).keys().filter(it => words.rude.has(it.chars.list()))
}

test "no pose shows a rude word in a numbered yard, or in a replaced one" {
  set_time_limit(120s)
  expect rude_words_in(each(numbered_ids() + replaced_ids())) == []
}

test "no pose shows a rude word in a run of fresh yards" {
  set_time_limit(120s)
  for seed in 0..200 { expect (seed, rude_words_in("long-{seed}")) == (seed, []) }
}

test "a route that spelled a rude word in a yard doesn't in its replacement" {
  (id, route, word) = each(
    ("2027-01-05", "URUUURUU", "RAPE"),
    ("2027-03-19", "UUUURRRRUULDLU", "DICK"),
    ("2027-04-02", "UUUURUU", "TURD"),
    ("2027-05-25", "LUUURURD", "JAP"),
    ("2027-12-03", "UURRRURRDLDDLUUUUUU", "WHORE"),
    ("2027-12-05", "UUUU", "CRAP"),
    ("2027-12-05", "UUUULDDDD", "ASS"),
    ("longest-738832", "UUURRRRUUURDDRUU", "SHIT"),
  )

  var walk = start_in(id)
  for direction in route_of(route) { _ = walk.step(direction) }
  expect not walk.yard.lines.map(line => spelling(:walked(walk), line)).has(word)
}

// Reads the sweater both ways, and each row and column of the yard, as plain text.
fn listed_words_on(id: Str) -> List<Text> {
  lines = portrait(id).lines()
  (sweater, rows) = (lines[0].cut(' ').0.chars.list(), lines[1..].map(row => row.chars.list()))
  columns = List.filled_by(rows[0].size, x => rows.map(row => row[x]))
  printed = ([sweater, sweater.reversed()] + rows + columns).map(text_of).join(" ")
  words.rude.map(text_of).filter(word => printed.contains(word))
}

fn text_of(letters: [Char]) -> Text { letters.map(letter => "{letter}").join("") }

test "no numbered yard has a listed word on its sweater or its blocks" {
  expect listed_words_on("{each(1..=18)}") == []
}

test "no fresh yard of any size has a listed word on its sweater or its blocks" (
  size: DogSize,
  seed: Seed,
) {
  set_time_limit(120s)
  expect listed_words_on(Choice.fresh(size, seed).id()) == []
}

test "letters that were rude on a yard's sweater or blocks aren't on its replacement's" {
  (id, letters) =
    each(("18", "GINGER"), ("long-17", "GINGER"), ("longest-7", "GINGER"), ("longest-377", "_RAPE"))

  expect not portrait(id).contains(letters)
}
