// Links get shared, and best scores are saved under a yard's id, so an id has to go on opening the
// same yard. If a test here fails, the change would leave old scores on new yards. Give the new
// yards new ids, and don't just paste in the new answers.
import codec
import sha256
import time { Date }
import ./builder { DogSize }
import ./choice { Choice }
import ./helpers { choice_of, numbered_ids, portrait, start_in }

// A sample of the ids whose first yard was rude. Each has the number of yards that it replaces, and
// the fingerprint of the one that it opens now.
const replaced: List<(Text, Int, Text)> = [
  ("18", 1, "624063790716"),
  ("2027-01-05", 1, "c6c5bf288405"),
  ("2027-03-19", 1, "b96d97bfd467"),
  ("2027-04-02", 1, "28268e8890c6"),
  ("2027-05-25", 1, "eb9c76ced5a8"),
  ("2027-08-24", 2, "869945624ae3"),
  ("2027-09-06", 1, "64b64c71a361"),
  ("2027-12-03", 1, "8b6b19902bc7"),
  ("2027-12-05", 2, "5ea361ebdeb5"),
  ("long-17", 1, "e17ec0e22d81"),
  ("long-500000", 1, "caf92f885774"),
  ("longer-65536", 1, "8f93e9fabf82"),
  ("longest-0", 3, "633656dabe45"),
  ("longest-3", 1, "54f60309a6ad"),
  ("longest-7", 1, "65451b7d129e"),
  ("longest-377", 1, "1ed21ea018be"),
  ("longest-4821", 2, "83bbe8d3a0e9"),
  ("longest-738832", 1, "00c1e61e4bfb"),
]

pub fn replaced_ids() -> List<Text> { replaced.map(((id, _, _)) => id) }

fn never_replaced(ids: [Text]) -> List<Text> { ids.filter(id => not replaced_ids().has(id)) }

fn key_of(id: Str) -> Text { Text(choice_of(id).edition().key()) }

fn fingerprint(ids: [Text]) -> Text {
  codec.hex(sha256.sha256(ids.map(id => portrait(id)).join("\n"))[..6])
}

// The ids of this many days, from January 1, 2027.
fn days(count: Size, apart: Int) -> List<Text> {
  new_year = Date.parse("2027-01-01") else panic("not a date")
  List.filled_by(count, i => "{new_year.plus_days(i * apart) else panic("out of range")}")
}

test "ids are spelled as they were when scores were first saved" {
  date = Date.parse("2027-01-09") else panic("not a date")
  choices: List<Choice> = [:numbered(7), :daily(date), :fresh(:longer, 4821)]
  expect choices.map(choice => choice.id()) == ["7", "2027-01-09", "longer-4821"]
}

test "a date and a link open the yards that they always have" {
  expect portrait("long-7").starts_with("PICKLE in 11\n")
  expect portrait("2027-07-21").starts_with("CHESTNUT in 20\n")
  expect portrait("longer-4821").starts_with("PULLOVER in 21\n")
  expect portrait("2027-01-09") == """
    DOGHOUSE in 16
    ..#B__Y.
    ...#....
    ........
    .GO__..8
    ...W....
    ...E..8v
    @<<<<<<<
    """

  expect portrait("long-999999") == """
    NOODLE in 22
    .......
    ..E....
    ..C..#.
    #.H....
    .._AR8v
    .@<<<<<
    """
}

test "the numbered yards, and a spread of dates and links, open the yards that they always have" {
  set_time_limit(120s)
  expect fingerprint(never_replaced(numbered_ids())) == "b7694e891ea3"

  dates = days(24, 47) + ["0001-01-01", "1969-12-31", "2028-02-29", "9999-12-31"]
  expect fingerprint(never_replaced(dates)) == "50e30c5876b3"

  seeds = [0, 1, 2, 3, 255, 4821, 65_536, 123_456, 500_000, 999_999]
  links = DogSize.all.map(size => seeds.map(seed => "{size.name}-{seed}"))
  expect links.map(ids => fingerprint(never_replaced(ids)))
    == ["6a5a044b309d", "1644e5550f63", "67cfe4cd7245"]
}

test "a replaced yard has the same size and a key of its own, and is the same for everyone" {
  set_time_limit(120s)
  for (id, count, pinned) in replaced {
    expect (key_of(id), fingerprint([id])) == ("{id}/{count}", pinned)
    yard = start_in(id).yard
    size = (yard.ground.width(), yard.ground.height(), yard.lines.size)
    expect size == match id.cut('-').0 {
      "18" => (9, 8, 5)
      "longest" => (9, 8, 4)
      "long" => (7, 6, 2)
      else => (8, 7, 3)
    }
  }
}

test "every day of 2027 opens the yard that's pinned for it" {
  set_time_limit(120s)
  expect fingerprint(days(365, 1)) == "105d5e579a7a"
}

// A separate search found a listed word in the first yard of each of these days.
test "in 2027, only the days that could show a rude word have new yards and new keys" {
  set_time_limit(120s)
  rekeyed = days(365, 1).filter(id => key_of(id) != id)
  expect rekeyed.map(id => id.replace("2027-", "")).join(" ")
    == "01-05 03-13 03-19 03-21 03-30 04-02 05-17 05-25 07-05 07-23 08-11 08-24 09-06 10-06 10-08 "
      + "10-25 11-12 12-03 12-05"
}
