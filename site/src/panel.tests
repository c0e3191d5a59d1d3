import test_tabs { BrowserTab, css, wait }
import ./helpers { Board, hold, open_page, open_with_plan, remark, steer, steps, win }
import ./rules/helpers as rules_helpers { winning_route }

with test_tabs

fn word(tab: BrowserTab) -> Text { tab.name_of(css(".words li")) }

test "the word changes as her letters slide through its gap" {
  tab = open_page("/")
  expect tab.texts(css(".sweater li")) == ["W", "O", "O", "F"] and tab.texts(css("#par")) == ["5"]
  steer(tab, "URU")
  expect word(tab) == "D_G, across, unfinished" and tab.count(css(".in-gap")) == 0
  steer(tab, "U")
  expect word(tab) == "DWG, across, not in her book" and tab.texts(css(".in-gap")) == ["W"]
  expect tab.texts(css(".words b")) == ["D", "W", "G"]
  expect remark(tab) == "Every gap is full, but DWG isn’t a word that she knows."
  steer(tab, "U")
  expect word(tab) == "DOG, across, complete" and steps(tab) == "5"
}

test "a blocked step isn't counted, and the page says what's in the way" {
  tab = open_page("/")
  steer(tab, "R")
  expect remark(tab).starts_with("Dachshunds don’t do reverse") and steps(tab) == "0"
  steer(tab, "D")
  expect remark(tab) == "That’s the fence."
  steer(tab, "UU")
  expect remark(tab) == "The blocks are frozen to the ground."
  steer(tab, "RD")
  expect remark(tab) == "She can’t cross herself." and steps(tab) == "2"
  steer(tab, "RRRRU")
  expect remark(tab) == "The snowman won’t budge."
  tab.click("Undo")
  expect remark(tab).starts_with("Lead her nose")
}

test "Undo gets her out of a corner, and Start over goes all the way back" {
  tab = open_page("/")
  expect tab.is_disabled("Undo") and tab.is_disabled("Start over")
  steer(tab, "LU")
  tab.click("Start over")
  steer(tab, "URRRDRURD")
  expect remark(tab).starts_with("She’s boxed in") and steps(tab) == "9"
  tab.press("z")
  expect steps(tab) == "8" and not remark(tab).starts_with("She’s boxed in")
  tab.press("r")
  expect steps(tab) == "0"
  tab.press("z")
  expect steps(tab) == "8"
}

test "a held key keeps her walking, but doesn't carry her past a win" {
  tab = open_page("/")
  for key in ["w", "d"] { tab.press(key) }
  tab.key_down("up")
  for _ in 0..2 { tab.key_repeat("up") }
  tab.key_up("up")
  steer(tab, "RR")
  expect steps(tab) == "5" and word(tab) == "DOG, across, complete"
}

test "the first hint shows the letters, and the second shows the way" {
  tab = open_page("/?yard=2")
  board = Board(tab, 7, 7)
  tab.click("Hint")
  wait(200ms)
  expect tab.texts(css(".hinted")) == ["O", "E"] and remark(tab).starts_with("Hint: SNOW, SLED.")
  expect board.color_at(1.5, 5.7).a == 0
  tab.press("h")
  wait(200ms)
  expect remark(tab) == "Follow the paw prints." and board.color_at(1.5, 5.7).a == 255
  steer(tab, "URRU")
  expect remark(tab).starts_with("Hint: SNOW, SLED.")
  win(tab, "UUUU")
  tab.click("Next yard")
  expect tab.count(css(".hinted")) == 0
    and remark(tab).starts_with("Her letters never change order")
}

test "each gap shows its own hinted letter, even after starting over" {
  set_time_limit(120s)
  tab = open_page("/?yard=18")
  steer(tab, "L")
  tab.click("Hint")
  tab.click("Start over")

  // HA-RE, TO-Y, SNO-W, N-ORTH and E-LF
  expect tab.texts(css(".hinted")).join("") == "REYWNE"
}

test "once she has won, the hint key gives nothing away" {
  tab = open_page("/")
  steer(tab, "URUUU")
  tab.press("h")
  tab.click("Start over")
  expect tab.count(css(".hinted")) == 0
}

test "Undo takes back one step at a time, however long the walk" {
  set_time_limit(120s)
  tab = open_page("/")
  steer(tab, "U" + "RRRDLLLU".repeat(6))
  for expected in reverse 0..49 {
    tab.press("z")
    expect steps(tab) == "{expected}"
  }
}

test "a hint in a dead end says how far to undo" {
  tab = open_page("/")
  steer(tab, "URRRDRURD")
  tab.click("Hint")

  // One step back, the snowman still leaves her nowhere to go but the corner.
  expect remark(tab) == "She can’t win from here. Undo 2 steps."
  tab.click("Undo")
  expect remark(tab) == "She can’t win from here. Undo 1 step."
  tab.click("Undo")
  expect remark(tab).starts_with("Hint: DOG.")
}

test "one tap too many does nothing, and undoing a win at once brings no victory card" {
  tab = open_page("/")
  steer(tab, "URUUU")
  tab.click("Step up")
  expect steps(tab) == "5"
  tab.click("Undo")
  wait(1s)
  expect not tab.is_visible("Good girl!")
  win(tab, "U")
}

test "a shared gap's letter shows in both its row and its column" {
  tab = open_page("/?yard=4")
  steer(tab, "ULUUURU")
  expect tab.name_of(css(".words li:first-child")) == "SAP, across, complete"
  expect tab.name_of(css(".words li:last-child")) == "SUT, down, not in her book"
  expect remark(tab) == "Every gap is full, but SUT isn’t a word that she knows."
}

test "a winning step brings no advice, even if it boxes her in or follows a hint" {
  cornered = open_page("/?yard=4")
  steer(cornered, "ULUUURUL")
  expect remark(cornered) == "Every word is complete!"

  hinted = open_page("/?yard=1")
  hinted.click("Hint")
  steer(hinted, "URUUU")
  expect remark(hinted) == "Every word is complete!"
}

test "a faint letter doesn't make a rude word with the letters that she has put in" {
  tab = open_page("/?yard=2028-08-09")
  tab.click("Hint")
  expect tab.texts(css(".words li")).has("C H A T")
  steer(tab, "URRRRUUURUURD")
  expect tab.texts(css(".words li")).has("S A T")
  tab.click("Undo")
  expect tab.texts(css(".words li")).any(word => word.ends_with("H A T"))
}

test "holding H gives one hint, and pressing it again gives the next" {
  tab = open_page("/?yard=1")
  board = Board(tab, 7, 5)
  hold(tab, "h", 3)
  wait(200ms)
  expect tab.texts(css(".hinted")) == ["O"] and remark(tab).starts_with("Hint: DOG.")
  expect board.color_at(1.5, 3.7).a == 0
  tab.press("h")
  wait(200ms)
  expect remark(tab) == "Follow the paw prints." and board.color_at(1.5, 3.7).a == 255
}

test "a screen reader is told the hinted word" {
  tab = open_page("/?yard=1")
  hold(tab, "h", 3)
  expect word(tab) == "D_G, across, unfinished, hint: DOG"
}

test "all along a walk, a word's name gives its hint exactly when it shows a faint letter" {
  set_time_limit(120s)
  tab = open_page("/?yard=2027-01-09")
  tab.press("h")
  for initial in winning_route("2027-01-09").chars {
    steer(tab, "{initial}")
    for i, hinted in ["BODY", "GOES", "EWE"] {
      item = ".words li:nth-child({i + 1})"
      is_faint = tab.count(css("{item} .hinted")) > 0
      expect tab.name_of(css(item)).cut_text(", hint: ").1 == if is_faint { hinted } else { none }
    }
  }
}

fn spoken(tab: BrowserTab, number: Int) -> Text {
  tab.name_of(css(".words li:nth-child({number})"))
}

fn planned_letters(tab: BrowserTab) -> Text { tab.texts(css(".words .planned")).join("") }

test "the list shows and speaks the plan's letters, which tick no word, even after a reload" {
  set_time_limit(120s)
  tab = open_with_plan("12", 3, 3, 1, "RDDDR")
  for _ in 0..2 {
    expect planned_letters(tab) == "RSDE" and tab.count(css(".is-word, .words svg, .in-gap")) == 0
    expect [1, 2, 3, 4].map(number => spoken(tab, number)) == [
      "FI_, across, unfinished, plan: FIR", "_NACK, across, unfinished, plan: SNACK",
      "_IRE, down, unfinished", "CI__R, across, unfinished, plan: CIDER",
    ]
    tab.reload()
  }

  for key in ["p", "z"] { tab.press(key) }
  expect planned_letters(tab) == "" and spoken(tab, 4) == "CID_R, across, unfinished"
  tab.press("p")
  expect planned_letters(tab) == "RSD"
    and spoken(tab, 4) == "CI__R, across, unfinished, plan: CID_R"
}

test "in the list, a plan's letter gives way to a letter of hers, but not to her head" {
  tab = open_with_plan("2", 2, 4, 3, "DD")
  steer(tab, "URRU")
  expect planned_letters(tab) == "OE" and spoken(tab, 2) == "SL_D, across, unfinished, plan: SLED"

  // The plan fills every gap rightly, but she has won nothing.
  expect tab.count(css(".is-word, #best")) == 0 and tab.stored(:local, "scores") is none
  steer(tab, "U")
  expect planned_letters(tab) == "O" and spoken(tab, 2) == "SLBD, across, not in her book"
}

test "a word can mix her letters with the plan's, and is still unfinished" {
  tab = open_with_plan("5", 1, 3, 5, "ULDLU")
  steer(tab, "UU")
  expect tab.texts(css(".words li:first-child b")) == ["S", "N", "O", "R", "W"]
  expect tab.texts(css(".words li:first-child .planned")) == ["R"]
  expect spoken(tab, 1) == "SNO_W, down, unfinished, plan: SNORE"
}

test "in the list, a hint's letter takes the place of the plan's" {
  tab = open_with_plan("6", 1, 4, 5, "R")
  expect planned_letters(tab) == "P" and spoken(tab, 3) == "CA_, across, unfinished, plan: CAP"
  tab.press("h")
  expect planned_letters(tab) == "" and tab.texts(css(".words li:last-child .hinted")) == ["T"]
  expect spoken(tab, 3) == "CA_, across, unfinished, hint: CAT"
}

test "in the list, a plan's letter doesn't make a rude word with hers" {
  set_time_limit(120s)
  tab = open_with_plan("2028-08-09", 2, 6, 4, "")
  steer(tab, "URRRRUUURUURD")
  expect planned_letters(tab) == "" and spoken(tab, 3) == "S_AT, down, unfinished"
  tab.press("z")
  expect planned_letters(tab) == "H" and spoken(tab, 3).ends_with(", plan: _HAT")
}

test "the first hint names its words, even when her wrong letters fill the gaps" {
  tab = open_page("/?yard=1")
  steer(tab, "URUU")
  expect remark(tab) == "Every gap is full, but DWG isn’t a word that she knows."
  tab.press("h")
  expect remark(tab) == "Hint: DOG. Take another hint to see the way."
  tab.press("h")
  expect remark(tab) == "Follow the paw prints."

  tab.visit("/?yard=2")
  steer(tab, "URRUUUU")
  tab.press("h")
  expect remark(tab) == "Hint: SNOW, SLED. Take another hint to see the way."
}

test "a hint names its words in a dead end that it hasn't found, and beside a plan that's out of reach" {
  set_time_limit(120s)
  tab = open_page("/?yard=1")
  tab.press("h")
  steer(tab, "URRRDRUR")
  expect remark(tab) == "Hint: DOG. Take another hint to see the way."
  tab.press("h")
  expect remark(tab) == "She can’t win from here. Undo 1 step."

  planned = open_with_plan("5", 1, 3, 5, "ULDLU")
  steer(planned, "UU")
  planned.press("h")
  expect remark(planned) == "Hint: SNORE, WAG. Take another hint to see the way."
}

test "a bump comes before a hint in the remark, until her next step" {
  tab = open_page("/?yard=1")
  tab.press("h")
  steer(tab, "LUUUU")
  expect steps(tab) == "4" and remark(tab) == "There’s a tree in the way."
  steer(tab, "R")
  expect remark(tab) == "Hint: DOG. Take another hint to see the way."
}
