import test_tabs { BrowserTab, css, role, wait }
import ./helpers { Board, hold, open_page, remark, steer, steps, win }

with test_tabs

fn word(tab: BrowserTab) -> Text { tab.name_of(css(".words li")) }

test "the word changes as her letters slide through its gap" {
  tab = open_page("/")
  expect tab.texts(css(".sweater li")) == ["W", "O", "O", "F"] and tab.texts(css("#par")) == ["5"]
  steer(tab, "URU")
  expect word(tab) == "D_G, across, unfinished" and tab.count(css(".in-gap")) == 0
  steer(tab, "U")
  expect word(tab) == "DWG, across, not in her book" and tab.texts(css(".in-gap")) == ["W"]
  expect tab.texts(css(".words b")) == ["D", "W", "G"]
  expect remark(tab) == "Every gap is full, but DWG isn’t a word that she knows."
  steer(tab, "U")
  expect word(tab) == "DOG, across, complete" and steps(tab) == "5"
}

test "a blocked step isn't counted, and the page says what's in the way" {
  tab = open_page("/")
  steer(tab, "R")
  expect remark(tab).starts_with("Dachshunds don’t do reverse") and steps(tab) == "0"
  steer(tab, "D")
  expect remark(tab) == "That’s the fence."
  steer(tab, "UU")
  expect remark(tab) == "The blocks are frozen to the ground."
  steer(tab, "RD")
  expect remark(tab) == "She can’t cross herself." and steps(tab) == "2"
  steer(tab, "RRRRU")
  expect remark(tab) == "The snowman won’t budge."
  tab.click("Undo")
  expect remark(tab).starts_with("Lead her nose")
}

test "Undo gets her out of a corner, and Start over goes all the way back" {
  tab = open_page("/")
  expect tab.is_disabled("Undo") and tab.is_disabled("Start over")
  steer(tab, "LU")
  tab.click("Start over")
  steer(tab, "URRRDRURD")
  expect remark(tab).starts_with("She’s boxed in") and steps(tab) == "9"
  tab.press("z")
  expect steps(tab) == "8" and not remark(tab).starts_with("She’s boxed in")
  tab.press("r")
  expect steps(tab) == "0"
  tab.press("z")
  expect steps(tab) == "8"
}

test "a held key keeps her walking, but doesn't carry her past a win" {
  tab = open_page("/")
  for key in ["w", "d"] { tab.press(key) }
  tab.key_down("up")
  for _ in 0..2 { tab.key_repeat("up") }
  tab.key_up("up")
  steer(tab, "RR")
  expect steps(tab) == "5" and word(tab) == "DOG, across, complete"
}

test "the first hint shows the letters, and the second shows the way" {
  tab = open_page("/?yard=2")
  board = Board(tab, 7, 7)
  tab.click("Hint")
  wait(200ms)
  expect tab.texts(css(".hinted")) == ["O", "E"] and remark(tab).starts_with("The faint letters")
  expect board.color_at(1.5, 5.7).a == 0
  tab.press("h")
  wait(200ms)
  expect remark(tab) == "Follow the paw prints." and board.color_at(1.5, 5.7).a == 255
  steer(tab, "URRU")
  expect remark(tab).starts_with("The faint letters")
  win(tab, "UUUU")
  tab.click("Next yard")
  expect tab.count(css(".hinted")) == 0
    and remark(tab).starts_with("Her letters never change order")
}

test "each gap shows its own hinted letter, even after starting over" {
  set_time_limit(120s)
  tab = open_page("/?yard=18")
  steer(tab, "U")
  tab.click("Hint")
  tab.click("Start over")

  // ROB-IN, IG-LOO, E-LF, POLA-R and BE-D
  expect tab.texts(css(".hinted")).join("") == "INIGERD"
}

test "once she has won, the hint key gives nothing away" {
  tab = open_page("/")
  steer(tab, "URUUU")
  tab.press("h")
  tab.click("Start over")
  expect tab.count(css(".hinted")) == 0
}

test "Undo takes back one step at a time, however long the walk" {
  set_time_limit(120s)
  tab = open_page("/")
  steer(tab, "U" + "RRRDLLLU".repeat(6))
  for expected in reverse 0..49 {
    tab.press("z")
    expect steps(tab) == "{expected}"
  }
}

test "a hint in a dead end says how far to undo" {
  tab = open_page("/")
  steer(tab, "URRRDRURD")
  tab.click("Hint")

  // One step back, the snowman still leaves her nowhere to go but the corner.
  expect remark(tab) == "She can’t win from here. Undo 2 steps."
  tab.click("Undo")
  expect remark(tab) == "She can’t win from here. Undo 1 step."
  tab.click("Undo")
  expect remark(tab).starts_with("The faint letters")
}

test "one tap too many does nothing, and undoing a win at once brings no victory card" {
  tab = open_page("/")
  steer(tab, "URUUU")
  tab.click("Step up")
  expect steps(tab) == "5"
  tab.click("Undo")
  wait(1s)
  expect not tab.is_visible("Good girl!")
  win(tab, "U")
}

test "a shared gap's letter shows in both its row and its column" {
  tab = open_page("/?yard=4")
  steer(tab, "ULUUURU")
  expect tab.name_of(css(".words li:first-child")) == "SAP, across, complete"
  expect tab.name_of(css(".words li:last-child")) == "SUT, down, not in her book"
  expect remark(tab) == "Every gap is full, but SUT isn’t a word that she knows."
}

test "a winning step brings no advice, even if it boxes her in or follows a hint" {
  cornered = open_page("/?yard=4")
  steer(cornered, "ULUUURUL")
  expect remark(cornered) == "Every word is complete!"

  hinted = open_page("/?yard=1")
  hinted.click("Hint")
  steer(hinted, "URUUU")
  expect remark(hinted) == "Every word is complete!"
}

test "a faint letter doesn't make a rude word with the letters that she has put in" {
  tab = open_page("/?yard=2028-08-09")
  tab.click("Hint")
  expect tab.texts(css(".words li")).has("C H A T")
  steer(tab, "URRRRUUURUURD")
  expect tab.texts(css(".words li")).has("S A T")
  tab.click("Undo")
  expect tab.texts(css(".words li")).any(word => word.ends_with("H A T"))
}

test "holding H gives one hint, and pressing it again gives the next" {
  tab = open_page("/?yard=1")
  board = Board(tab, 7, 5)
  hold(tab, "h", 3)
  wait(200ms)
  expect tab.texts(css(".hinted")) == ["O"] and remark(tab).starts_with("The faint letters")
  expect board.color_at(1.5, 3.7).a == 0
  tab.press("h")
  wait(200ms)
  expect remark(tab) == "Follow the paw prints." and board.color_at(1.5, 3.7).a == 255
}

test "a screen reader is told the hinted word" {
  tab = open_page("/?yard=1")
  hold(tab, "h", 3)
  expect word(tab) == "D_G, across, unfinished, hint: DOG"
}

test "all along a walk, a word's name gives its hint exactly when it shows a faint letter" {
  set_time_limit(120s)
  tab = open_page("/?yard=2027-01-09")
  tab.press("h")
  for initial in "UUUURRRDRRULUURD".chars {
    steer(tab, "{initial}")
    for i, hinted in ["BODY", "GOES", "EWE"] {
      item = ".words li:nth-child({i + 1})"
      is_faint = tab.count(css("{item} .hinted")) > 0
      expect tab.name_of(css(item)).cut_text(", hint: ").1 == if is_faint { hinted } else { none }
    }
  }
}
