import codec
import sha256
import ./grid { Spot }
import ./helpers { choice_of, every_spelling, numbered_ids, route_of, start_in }
import ./spelling { spelling }
import ./words
import ./yard { Yard }

test "a yard's id names that same yard" (choice: Choice) {
  expect Choice.parse(choice.id()) == choice
}

test "an id that names no yard is refused" {
  for id in [
    "", "0", "19", "-1", "long", "long-", "long--1", "long-1000000", "wide-1", "2027-02-30",
  ] {
    expect Choice.parse(id) is none
  }
}

fn day(text: Str) -> Puzzle { choice_of(text).open().puzzle }

test "each day has its own yard" {
  expect day("2027-01-09") == day("2027-01-09") and day("2027-01-09") != day("2027-01-10")
  expect day("0001-01-01").par() > 0 and day("9999-12-31").par() > 0
}

// Links get shared, and best scores are saved under a yard's id, so an id has to go on opening the
// same yard. If a test below fails, the change would leave old scores on new yards. Give the new
// yards new ids, and don't just paste in the new answers.

test "ids are spelled as they were when scores were first saved" {
  date = Date.parse("2027-01-09") else panic("not a date")
  choices: List<Choice> = [:numbered(7), :daily(date), :fresh(:longer, 4821)]
  expect choices.map(choice => choice.id()) == ["7", "2027-01-09", "longer-4821"]
}

// Gives the sweater, the par, and the yard in the marks of sketch.stet.
fn portrait(id: Str) -> Text {
  puzzle = choice_of(id).open().puzzle
  yard = puzzle.start().yard
  rows = List.filled_by(yard.ground.height(), y => {
    List.filled_by(yard.ground.width(), x => mark_at(yard, Spot { x, y })).join("")
  })

  "{yard.sweater.map(letter => "{letter}").join("")} in {puzzle.par()}\n{rows.join("\n")}"
}

fn mark_at(yard: Yard, spot: Spot) -> Text {
  if yard.start.find(spot) is some(i) {
    ahead = yard.start.get(i + 1) else return "@"
    return "{Char("^v<>"[Int(spot.direction_to(ahead) else panic("she's in pieces"))])}"
  }

  match yard.ground.at(spot) {
    :snow => "."
    :gap => "_"
    :block(letter) => "{letter}"
    :tree => "#"
    :snowman => "8"
    :fence => "|"
  }
}

test "a date and a link open the yards that they always have" {
  expect portrait("longer-4821").starts_with("PULLOVER in 21\n")
  expect portrait("2027-01-09") == """
    DOGHOUSE in 16
    ..#B__Y.
    ...#....
    ........
    .GO__..8
    ...W....
    ...E..8v
    @<<<<<<<
    """

  expect portrait("long-999999") == """
    NOODLE in 22
    .......
    ..E....
    ..C..#.
    #.H....
    .._AR8v
    .@<<<<<
    """
}

fn fingerprint(ids: [Text]) -> Text {
  codec.hex(sha256.sha256(ids.map(id => portrait(id)).join("\n"))[..6])
}

// These of the sample were replaced, and their new yards are pinned further down.
const were_rude: List<Text> = [
  "2027-08-24", "longer-65536", "long-500000", "longest-0", "longest-3", "longest-4821",
]

test "so do the numbered yards, and a spread of dates and seeds" {
  set_time_limit(120s)
  expect fingerprint(List.filled_by(17, i => "{i + 1}")) == "b7694e891ea3"
  expect portrait("long-7").starts_with("PICKLE in 11\n")
  expect portrait("2027-07-21").starts_with("CHESTNUT in 20\n")

  new_year = Date.parse("2027-01-01") else panic("not a date")
  dates = List.filled_by(24, i => "{new_year.plus_days(i * 47) else panic("out of range")}")
  kept = dates.filter(date => not were_rude.has(date))
  expect fingerprint(kept + ["0001-01-01", "1969-12-31", "2028-02-29", "9999-12-31"])
    == "50e30c5876b3"

  seeds = [0, 1, 2, 3, 255, 4821, 65_536, 123_456, 500_000, 999_999]
  links = DogSize.all.map(size => seeds.map(seed => "{size.name}-{seed}"))
  expect links.map(ids => fingerprint(ids.filter(id => not were_rude.has(id))))
    == ["6a5a044b309d", "1644e5550f63", "67cfe4cd7245"]
}

// Each of these routes once showed its word.
const rude_routes: List<(Text, Text, Text)> = [
  ("2027-01-05", "URUUURUU", "RAPE"),
  ("2027-03-19", "UUUURRRRUULDLU", "DICK"),
  ("2027-04-02", "UUUURUU", "TURD"),
  ("2027-05-25", "LUUURURD", "JAP"),
  ("2027-12-03", "UURRRURRDLDDLUUUUUU", "WHORE"),
  ("2027-12-05", "UUUU", "CRAP"),
  ("2027-12-05", "UUUULDDDD", "ASS"),
  ("longest-738832", "UUURRRRUUURDDRUU", "SHIT"),
]

test "the routes that showed rude words no longer do" {
  (id, route, word) = each(rude_routes)
  var walk = start_in(id)
  for direction in route_of(route) { _ = walk.step(direction) }
  expect not walk.yard.lines.map(line => spelling(walk, line)).has(word)
}

// These had a listed word on the sweater or the blocks. Each has the edition that it opens now.
const printed_on: List<(Text, Int)> = [
  ("18", 1), ("2027-08-24", 2), ("2027-09-06", 1), ("long-17", 1), ("long-500000", 1),
  ("longest-0", 3), ("longest-3", 1), ("longest-7", 1), ("longest-377", 1), ("longest-4821", 2),
]

fn key_of(id: Str) -> Text { choice_of(id).edition().key() }

test "a replaced yard has the same size, and is the same for everyone" {
  set_time_limit(120s)
  for_a_pose = rude_routes.map(((id, _, _)) => id) + ["longer-65536"]
  expect fingerprint(for_a_pose) == "d1af78c2a2cd"
  expect printed_on.map(((id, _)) => key_of(id)) == printed_on.map(((id, count)) => "{id}/{count}")
  expect fingerprint(printed_on.map(((id, _)) => id)) == "7d0a6009b28b"
  for id in for_a_pose + printed_on.map(((id, _)) => id) {
    yard = start_in(id).yard
    size = (yard.ground.width(), yard.ground.height(), yard.lines.size)
    expect size == match id.cut('-').0 {
      "18" => (9, 8, 5)
      "longest" => (9, 8, 4)
      "long" => (7, 6, 2)
      else => (8, 7, 3)
    }
  }
}

fn rude_words_in(choice: Choice) -> List<Text> {
  every_spelling(choice.open().puzzle.start()).keys().filter(it => words.rude.has(it.chars.list()))
}

test "no pose shows a rude word in those yards, or in a numbered one" {
  set_time_limit(120s)
  id = each(rude_routes.map(((id, _, _)) => id) + numbered_ids())
  expect rude_words_in(choice_of(id)) == []
}

test "nor does any pose in a run of fresh yards" {
  set_time_limit(120s)
  for seed in 0..200 {
    expect (seed, rude_words_in(:fresh(:long, Seed(seed)))) == (seed, [])
  }
}

test "the yards that had a listed word on the sweater or the blocks no longer do" {
  (id, letters) =
    each(("18", "GINGER"), ("long-17", "GINGER"), ("longest-7", "GINGER"), ("longest-377", "_RAPE"))

  expect not portrait(id).contains(letters)
}

// Reads the sweater both ways, and each row and column of the yard, as plain text.
fn listed_words_on(id: Str) -> List<Text> {
  lines = portrait(id).lines()
  (sweater, rows) = (lines[0].cut(' ').0.chars.list(), lines[1..].map(row => row.chars.list()))
  columns = List.filled_by(rows[0].size, x => rows.map(row => row[x]))
  printed = ([sweater, sweater.reversed()] + rows + columns).map(text_of).join(" ")
  words.rude.map(text_of).filter(word => printed.contains(word))
}

fn text_of(letters: [Char]) -> Text { letters.map(letter => "{letter}").join("") }

test "no numbered yard has a listed word on its sweater or its blocks" {
  expect listed_words_on("{each(1..=18)}") == []
}

test "nor has a fresh yard of any size" (size: DogSize, seed: Seed) {
  set_time_limit(120s)
  expect listed_words_on(Choice.fresh(size, seed).id()) == []
}

// These are the days on which a search of the first yard's every pose found a listed word, and
// September 6, whose blocks had one.
test "in 2027, only the days that could show a rude word have new yards and new keys" {
  set_time_limit(120s)
  new_year = Date.parse("2027-01-01") else panic("not a date")
  days = List.filled_by(365, i => Choice.daily(new_year.plus_days(i) else panic("out of range")))
  replaced = days.filter(day => day.edition().key() != day.id())
  expect replaced.map(day => day.id().replace("2027-", "")).join(" ")
    == "01-05 03-13 03-19 03-21 03-30 04-02 05-17 05-25 07-05 07-23 08-11 08-24 09-06 10-06 10-08 "
      + "10-25 11-12 12-03 12-05"
}

test "checking the sweaters and the blocks changed just two of 2027's days" {
  set_time_limit(120s)
  new_year = Date.parse("2027-01-01") else panic("not a date")
  days = List.filled_by(365, i => "{new_year.plus_days(i) else panic("out of range")}")
  expect fingerprint(days.filter(day => day != "2027-08-24" and day != "2027-09-06"))
    == "c7488166417c"
}

test "a yard's scores are looked up under the edition that it opens with" {
  for id in ["1", "18", "2027-01-09", "2027-12-03", "longest-738832"] {
    choice = choice_of(id)
    expect choice.edition() == choice.open().edition
  }
}
