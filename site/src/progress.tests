import test_tabs { BrowserTab, css, open_blank_tab, wait }
import ./helpers { Board, choose, heading, nose, open_page, steer, steps, store_scores, tile, win }
import ./rules/edition_key { EditionKey }
import ./rules/helpers as rules_helpers { winning_route }

with test_tabs

// These win the first yard, whose par is 5.
const in_five = "URUUU"
const in_seven = "LURRUUU"

fn award(tab: BrowserTab) -> (Text, List<Text>) {
  (tab.name_of(css(".victory .bones")), tab.texts(css(".victory p")))
}

test "shorter walks earn more bones, and a longer one doesn't replace the best" {
  tab = open_page("/")
  expect tab.count(css("#best")) == 0
  win(tab, "URRRUULLDDL")
  expect award(tab) == ("1 of 3 bones", ["11 steps. Do it in 8 for a second bone."])
  tab.click("Start over")
  win(tab, in_five)
  expect award(tab) == ("3 of 3 bones", ["5 steps. There’s no shorter way."])
  tab.click("Start over")
  win(tab, in_seven)
  expect award(tab) == ("2 of 3 bones", ["7 steps. Do it in 5 for a third bone."])
  expect tab.texts(css("#best")) == ["5"] and tab.count(css(".victory .earned")) == 2
}

test "hints, bumps and undone steps cost nothing" {
  tab = open_page("/")
  for _ in 0..2 { tab.click("Hint") }
  steer(tab, "RDLU")
  for _ in 0..2 { tab.click("Undo") }
  win(tab, in_five)
  expect award(tab) == ("3 of 3 bones", ["5 steps. There’s no shorter way."])
  tab.visit("/?yard=1")
  expect tab.texts(css("#best")) == ["5"]
}

test "a reload keeps the bones, and starts at the first unfinished yard" {
  tab = open_page("/")
  steer(tab, in_seven)
  choose(tab, tile("Round the Corner"))
  steer(tab, "ULUUURUL")
  tab.visit("/")
  expect heading(tab) == "Yard 2 of 18 Two at Once"
  tab.click("Yards")
  expect tab.texts(css("#total")) == ["5 of 54 bones"]
  expect tab.texts(css(".done .title")) == ["First Snow", "Round the Corner"]
  expect tab.name_of(css(".tile:first-child.done .bones")) == "2 of 3 bones"
}

test "the bare address opens yard 18 if only its old yard was won, and yard 1 once all are won" {
  (last_key, opened) = each(("18", "/?yard=18"), ("18/1", "/?yard=1"))
  keys = List.filled_by(17, i => "{i + 1}") + [last_key]
  tab = open_blank_tab()
  store_scores(tab, keys.map(key => EditionKey(key)), Score { steps: 50, par: 5 })
  tab.visit("/")
  expect tab.address() == opened
}

test "a win in a daily or fresh yard is saved, for that yard and no other" {
  set_time_limit(120s)
  (id, neighbors) = each(
    ("2027-01-09", ["2027-01-10", "2028-01-09"]),
    ("longer-4821", ["longer-4822", "long-4821"]),
  )

  (tab, route) = (open_page("/?yard={id}"), winning_route(id))
  steer(tab, route)
  tab.reload()
  expect steps(tab) == "0" and tab.texts(css("#best")) == ["{route.size}"]
  for other in neighbors {
    tab.visit("/?yard={other}")
    expect steps(tab) == "0" and tab.count(css("#best")) == 0
  }

  // The total counts only the numbered yards.
  tab.click("Yards")
  expect tab.texts(css("#total")) == ["0 of 54 bones"]
}

test "the day's bones show on its tile" {
  tab = open_page("/")
  choose(tab, tile("Yard of the Day"))
  expect tab.address() == "/?yard=2027-03-01"
  steer(tab, "UUUURRURDRDDLDD")
  tab.reload()
  tab.click("Yards")
  expect tab.name_of(css(".endless .tile .bones")) == "3 of 3 bones"
}

test "nothing is saved short of a win, and a win by a click is saved like any other" {
  tab = open_page("/")
  steer(tab, "URUU")
  expect tab.stored(:local, "scores") is none
  Board(tab, 7, 5).click(5, 1)
  expect tab.stored(:local, "scores") == `{"best":{"1":{"steps":5,"par":5}}}`
}

test "scores that the first release saved are still read" {
  tab = open_blank_tab()
  tab.store(
    :local,
    "scores",
    `{"best":{"1":{"steps":7,"par":5},"2027-03-01":{"steps":40,"par":15},"long-3":{"steps":33,"par":12}}}`,
  )

  for (id, best) in [("1", "7"), ("2027-03-01", "40"), ("long-3", "33")] {
    tab.visit("/?yard={id}")
    expect tab.texts(css("#best")) == [best]
  }
}

test "two tabs that are open together keep each other's wins" {
  (first, second) = (open_page("/?yard=1"), open_page("/?yard=2"))
  steer(first, "URU")
  steer(second, "URRUUUUU")
  steer(first, "UU")
  second.click("Yards")
  expect second.texts(css("#total")) == ["6 of 54 bones"]
}

test "opening the list of yards, or choosing the yard that's open, leaves her where she is" {
  tab = open_page("/")
  steer(tab, "UR")
  tab.click("Yards")
  steer(tab, "U")
  tab.press("escape")
  choose(tab, tile("First Snow"))
  expect steps(tab) == "2" and tab.count(css("dialog")) == 0
  steer(tab, "U")
  expect steps(tab) == "3"
}

test "the day's yard goes by the player's own date" {
  tab = open_blank_tab()

  // The tests' clock says 9:00 on March 1 in UTC.
  tab.set_time_zone("Pacific/Honolulu")
  tab.visit("/")
  choose(tab, tile("Yard of the Day"))
  expect tab.address() == "/?yard=2027-02-28" and tab.count(css(".words li")) == 3
}

test "fresh snow comes in the size that was asked for, and is new each time" {
  tab = open_page("/")
  choose(tab, "Long")
  first = tab.address()
  expect tab.count(css(".sweater li")) == 6 and tab.count(css(".words li")) == 2
  choose(tab, "Long")
  expect tab.address() != first
}

test "the game goes on if the saved scores are damaged, or can't be saved" {
  tab = open_blank_tab()
  tab.store(:local, "scores", "\{\"best\": 7")
  tab.visit("/")
  tab.set_storage_full(true)
  win(tab, in_five)
}

test "a saved score with absurd numbers doesn't stop the page from choosing a yard" {
  tab = open_blank_tab()
  tab.store(
    :local,
    "scores",
    `{"best":{"1":{"steps":9223372036854775807,"par":9223372036854775806}}}`,
  )
  tab.visit("/")
  expect heading(tab) == "Yard 2 of 18 Two at Once"
}

test "a score from a replaced yard doesn't count in its replacement, and the others stay" {
  tab = open_blank_tab()
  tab.store(
    :local,
    "scores",
    `{"best":{"2027-01-09":{"steps":16,"par":16},"2027-12-03":{"steps":17,"par":17}}}`,
  )

  tab.visit("/?yard=2027-12-03")
  expect tab.count(css("#best")) == 0
  steer(tab, "URRRURRRUULLLULULDL")
  tab.reload()
  expect tab.texts(css("#best")) == ["19"]
  tab.visit("/?yard=2027-01-09")
  expect tab.texts(css("#best")) == ["16"]
}

test "a score from a replaced day's yard puts no bones on the day's tile" {
  (key, bones) = each(("2027-03-13", "0 of 3 bones"), ("2027-03-13/1", "3 of 3 bones"))
  tab = open_blank_tab()
  store_scores(tab, [EditionKey(key)], Score { steps: 17, par: 17 })
  wait(24h * 12)
  tab.visit("/")
  tab.click("Yards")
  expect tab.name_of(css(".endless .tile .bones")) == bones
}

test "nothing from the old yard 18 shows in the new one, and yard 17 keeps its score" {
  set_time_limit(120s)
  tab = open_blank_tab()
  tab.store(:local, "scores", `{"best":{"17":{"steps":41,"par":41},"18":{"steps":41,"par":41}}}`)

  // This walk and this plan would be legal in either yard.
  tab.store(:local, "walks", `{"yard":"18","route":"LU"}`)
  tab.store(:local, "plans", `{"yard":"18","route":"1,4,7,R"}`)
  tab.visit("/?yard=18")
  expect steps(tab) == "0" and nose(tab) == "column 3, row 8." and tab.count(css("#best")) == 0
  tab.click("Yards")
  expect tab.texts(css(".done .title")) == ["Nearly Home"]
  expect tab.texts(css("#total")) == ["3 of 54 bones"]
  tab.visit("/?yard=17")
  expect tab.texts(css("#best")) == ["41"]

  tab.visit("/?yard=18")
  steer(tab, winning_route("18"))
  tab.reload()
  tab.click("Yards")
  expect tab.texts(css("#best")) == ["40"] and tab.texts(css("#total")) == ["6 of 54 bones"]
}
