import test_tabs { css, wait }
import ./helpers { heading, open_page, steer, steps, win }

with test_tabs

test "Enter goes on from a win to the next yard, and Back returns" {
  set_time_limit(120s)
  tab = open_page("/")
  win(tab, "URUUU")
  tab.press("enter")
  expect tab.address() == "/?yard=2" and heading(tab) == "Yard 2 of 18 Two at Once"
  expect not tab.is_visible("Good girl!") and steps(tab) == "0"
  win(tab, "URRUUUUU")
  expect tab.texts(css(".words li")) == ["S N O W", "S L E D"]
  tab.click("Next yard")
  tab.back()
  expect heading(tab) == "Yard 2 of 18 Two at Once" and steps(tab) == "0"
  tab.back()
  expect heading(tab) == "Yard 1 of 18 First Snow"
}

test "different words can win the same yard" {
  set_time_limit(120s)
  for (route, words) in [
    ("LLUURRRDRURRUU", "TEA SLEEP CAT"),
    ("LLUURUURRURRRDDDLDLLU", "TEN SLEET CAP"),
  ] {
    tab = open_page("/?yard=6")
    win(tab, route)
    made = tab.texts(css(".words li")).map(word => word.replace(" ", ""))
    expect made.join(" ") == words
  }
}

test "words from outside the everyday list win too" {
  set_time_limit(120s)
  tab = open_page("/?yard=9")
  win(tab, "UURRRRRRDDLLLLLULLURURU")
  expect tab.texts(css(".words li")) == ["M I T E", "M O C K", "S O U S E"]
}

test "fresh snow follows the last yard, and its link opens the same yard for a friend" {
  set_time_limit(120s)
  tab = open_page("/?yard=18")
  win(tab, "UULUURUURRRDRRDDDLLLDLDRRRRRULUUUULUULLDL")
  tab.click("Next yard")
  expect tab.address().starts_with("/?yard=longest-") and tab.count(css(".words li")) == 4
  friend = open_page(tab.address())
  expect friend.screen() == tab.screen()
}

test "in a browser too, a date and a link open the yards that they always have" {
  set_time_limit(120s)
  for (id, sweater, par, route) in [
    ("2027-01-09", "DOGHOUSE", "16", "UUUURRRDRRULUURD"),
    ("longest-7", "GINGERSNAP", "24", "UURRRDRRURUUULLLDDDDRDLL"),
  ] {
    tab = open_page("/?yard={id}")
    expect tab.texts(css(".sweater li")).join("") == sweater and tab.texts(css("#par")) == [par]
    win(tab, route)
  }
}

test "after a daily or a fresh yard comes another of the same size" {
  set_time_limit(120s)
  for (id, route) in [
    ("2027-01-09", "UUUURRRDRRULUURD"), ("longer-4821", "LURRRRDRRUUULLDDLLUUU"),
  ] {
    tab = open_page("/?yard={id}")
    win(tab, route)
    tab.click("Next yard")
    expect tab.address().starts_with("/?yard=longer-") and steps(tab) == "0"
  }
}

test "a link to no yard says so, and opens a real one" {
  tab = open_page("/?yard=99")
  expect tab.is_visible("There’s no such yard, so here’s another.")
  expect heading(tab) == "Yard 1 of 18 First Snow"
}

test "a player who came back by the bare address can share the yard that it opened" {
  tab = open_page("/?yard=1")
  steer(tab, "URUUU")
  tab.visit("/")
  expect heading(tab) == "Yard 2 of 18 Two at Once"
  expect heading(open_page(tab.address(), browser: "friend")) == "Yard 2 of 18 Two at Once"
}
