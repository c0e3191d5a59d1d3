test "the fifty yards that she most recently moved in keep their walks" {
  var walks = Walks {}
  for number in 1..=50 { walks.keep("long-{number}", "U") }
  walks.keep("long-1", "UR")
  expect walks.route_in("long-2") == "U"
  walks.keep("long-51", "L")
  expect [1, 2, 3, 50, 51].map(number => walks.route_in("long-{number}") else "lost")
    == ["UR", "lost", "U", "U", "L"]
}

test "walks are read back as they were saved" (walks: Walks) {
  expect from_lines(to_lines(walks)) == walks
}

test "a walk that's cut short or damaged is left out, and the others stay" {
  whole = `{"yard":"3","route":"URRRUU"}`
  damaged = List.filled_by(whole.size, size => Text(whole[..size])) + [`{"yard":"3","route":7}`]
  for line in damaged {
    text = [`{"yard":"1","route":"U"}`, line, `{"yard":"2","route":"L"}`].join("\n")
    expect from_lines(text)?.left.map(walk => walk.yard) == ["1", "2"]
  }
}
