import random { Rng }
import test_tabs { BrowserTab, css }
import ./helpers { choose, heading, open_page, remark, steer, steps, win }
import ./rules/helpers as rules_helpers { winning_route }

with test_tabs

test "Enter goes on from a win to the next yard, and Back returns" {
  set_time_limit(120s)
  tab = open_page("/")
  win(tab, "URUUU")
  tab.press("enter")
  expect tab.address() == "/?yard=2" and heading(tab) == "Yard 2 of 18 Two at Once"
  expect not tab.is_visible("Good girl!") and steps(tab) == "0"
  win(tab, "URRUUUUU")
  expect tab.texts(css(".words li")) == ["S N O W", "S L E D"]
  tab.click("Next yard")
  tab.back()
  expect heading(tab) == "Yard 2 of 18 Two at Once" and steps(tab) == "0"
  tab.back()
  expect heading(tab) == "Yard 1 of 18 First Snow"
}

test "different words can win the same yard" {
  set_time_limit(120s)
  for (route, words) in [
    ("LLUURRRDRURRUU", "TEA SLEEP CAT"),
    ("LLUURUURRURRRDDDLDLLU", "TEN SLEET CAP"),
  ] {
    tab = open_page("/?yard=6")
    win(tab, route)
    made = tab.texts(css(".words li")).map(word => word.replace(" ", ""))
    expect made.join(" ") == words
  }
}

test "words from outside the everyday list can win" {
  set_time_limit(120s)
  tab = open_page("/?yard=9")
  win(tab, "UURRRRRRDDLLLLLULLURURU")
  expect tab.texts(css(".words li")) == ["M I T E", "M O C K", "S O U S E"]
}

test "fresh snow follows the last yard, and its link opens the same yard for a friend" {
  set_time_limit(120s)
  tab = open_page("/?yard=18")
  win(tab, winning_route("18"))
  tab.click("Next yard")
  expect tab.address().starts_with("/?yard=longest-") and tab.count(css(".words li")) == 4
  friend = open_page(tab.address())
  expect friend.screen() == tab.screen()
}

test "the page opens the pinned yard for a date or a link" {
  set_time_limit(120s)
  for (id, sweater, par) in [
    ("2027-01-09", "DOGHOUSE", "16"),
    ("longest-1", "WONDERLAND", "15"),
    ("longest-7", "PEPPERMINT", "15"),
  ] {
    tab = open_page("/?yard={id}")
    expect tab.texts(css(".sweater li")).join("") == sweater and tab.texts(css("#par")) == [par]
    win(tab, winning_route(id))
  }
}

test "after a daily or a fresh yard comes another of the same size" {
  set_time_limit(120s)
  for id in ["2027-01-09", "longer-4821"] {
    tab = open_page("/?yard={id}")
    win(tab, winning_route(id))
    tab.click("Next yard")
    expect tab.address().starts_with("/?yard=longer-") and steps(tab) == "0"
  }
}

test "a fresh yard has its own heading and tip, and leads on to another of its size" {
  tab = open_page("/?yard=long-7")
  expect heading(tab) == "Long dog, no. 7 Fresh Snow"
  expect remark(tab) == "Bend her so that her letters complete all the words at once."
  win(tab, "ULUULUURRRD")
  expect tab.texts(css(".victory p")) == ["11 steps. There’s no shorter way."]
  tab.click("Next yard")
  expect tab.address().starts_with("/?yard=long-") and steps(tab) == "0"
}

test "a link to no yard says so, and opens a real one" {
  tab = open_page("/?yard=99")
  expect tab.is_visible("There’s no such yard, so here’s another.")
  expect heading(tab) == "Yard 1 of 18 First Snow"
}

test "a player who came back by the bare address can share the yard that it opened" {
  tab = open_page("/?yard=1")
  steer(tab, "URUUU")
  tab.visit("/")
  expect heading(tab) == "Yard 2 of 18 Two at Once"
  expect heading(open_page(tab.address(), browser: "friend")) == "Yard 2 of 18 Two at Once"
}

type Move = bare_address | bad_link | reload | numbered | daily | fresh | there_and_back

fn make_move(tab: BrowserTab, move: Move, edit rng: Rng) {
  match move {
    :bare_address => tab.visit("/")
    :bad_link => tab.visit("/?yard={["", "19", "long-"][rng.below(3)]}")
    :reload => tab.reload()
    :numbered => choose(tab, css(".numbered .tile:nth-child({rng.between(1, 18)})"))
    :daily => choose(tab, css(".endless .tile"))
    :fresh => choose(tab, "Long")
    :there_and_back => {
      choose(tab, "Longer")
      tab.back()
    }
  }
}

test "however a player got to a yard, the address opens that yard for a stranger" {
  set_time_limit(120s)
  (tab, stranger) = (open_page("/?yard=1"), open_page("/", browser: "stranger"))
  steer(tab, "URUUU")
  var rng = random.new(1), moves = Move.all.flat_map(move => List.filled(3, move))
  rng.shuffle(edit moves)
  for move in moves {
    make_move(tab, move, edit rng)
    stranger.visit(tab.address())
    expect (move, heading(stranger)) == (move, heading(tab))
  }
}
