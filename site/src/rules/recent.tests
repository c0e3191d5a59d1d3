fn long(seed: Int) -> EditionKey { EditionKey("long-{seed}") }

test "the fifty yards that were changed most recently keep their entries" {
  var recent = Recent {}
  for seed in 1..=50 { recent.keep(long(seed), "U") }
  recent.keep(long(1), "UR")
  expect recent.text_for(long(2)) == "U"
  recent.keep(long(51), "L")
  expect [1, 2, 3, 50, 51].map(seed => recent.text_for(long(seed)) else "lost")
    == ["UR", "lost", "U", "U", "L"]
}

test "entries are read back as they were saved" (recent: Recent) {
  expect from_lines(to_lines(recent)) == recent
}

test "an entry that's cut short or damaged is left out, and the others stay" {
  whole = `{"yard":"3","route":"URRRUU"}`
  damaged = List.filled_by(whole.size, size => Text(whole[..size])) + [`{"yard":"3","route":7}`]
  for line in damaged {
    text = [`{"yard":"1","route":"U"}`, line, `{"yard":"2","route":"L"}`].join("\n")
    expect from_lines(text)?.entries.map(entry => entry.key) == ["1", "2"]
  }
}
