import test_tabs { BrowserTab, css, wait }
import ./helpers {
  choose, hold, is_planning, nose, open_page, put, remark, steer, steps, win, words,
}

with test_tabs

const from_here = "The plan spells every word. She can get there from where she is."

fn planning_in(id: Str) -> BrowserTab {
  tab = open_page("/?yard={id}")
  tab.press("p")
  tab
}

test "a plan completes the words and says whether she can get there, but wins nothing" {
  set_time_limit(120s)
  tab = planning_in("12")
  put(tab, 3, 3, 1)
  steer(tab, "RDDDR")
  expect words(tab) == ["FIR", "SNACK", "_IRE", "CIDER"]
  expect remark(tab) == "The plan has reached her tail. Switch ends to add more."
  tab.press("e")
  steer(tab, "DD")
  wait(1s)
  expect tab.count(css(".words .is-word")) == 4 and remark(tab) == from_here
  expect steps(tab) == "0" and tab.count(css(".victory, #best")) == 0
  expect tab.stored(:local, "walks") is none and tab.stored(:local, "scores") is none

  tab.press("p")
  expect words(tab) == ["FI_", "_NACK", "_IRE", "CI__R"]
  steer(tab, "UULDD")
  tab.press("p")
  expect remark(tab) == "The plan spells every word. She can get there after undoing 2 steps."
}

test "a block, the plan itself and a step past her tail are each refused, with the reason" {
  set_time_limit(120s)
  tab = planning_in("2")
  put(tab, 3, 3, 3)
  expect remark(tab) == "The blocks are frozen to the ground." and tab.is_disabled("Undo")
  put(tab, 3, 4, 3)
  expect tab.name_of(css(".words li:first-child")) == "SNNW, across, not in her book"
  tab.press("z")
  put(tab, 2, 4, 3)
  steer(tab, "R")
  expect remark(tab) == "The blocks are frozen to the ground."
  steer(tab, "DU")
  expect remark(tab) == "The plan can’t cross itself."
  steer(tab, "DDL")
  expect remark(tab) == "No part is left at this end. {from_here}"
  expect words(tab) == ["SNOW", "SLED"] and tab.count(css(".words .is-word")) == 2
  expect tab.texts(css(".parts li:not(.unplanned)")) == ["O", "N", "E", "S"]
  expect tab.texts(css(".in-gap")) == ["O", "E"]
  expect nose(tab) == "column 2, row 7. The plan’s tail end is in column 4, row 6."
}

test "Undo and Start over work on the plan, and leave her dropped walk for a fresh press" {
  set_time_limit(120s)
  tab = open_page("/?yard=3")
  steer(tab, "URRRUU")
  for key in ["r", "p"] { tab.press(key) }
  expect tab.is_disabled("Undo") and tab.is_disabled("Start over")
  put(tab, 4, 4, 4)
  steer(tab, "UU")
  expect words(tab) == ["WET", "SOCK"]
  tab.press("z")
  expect words(tab) == ["W_T", "SOCK"]
  tab.click("Start over")
  expect words(tab) == ["W_T", "SOC_"]
  tab.press("z")
  expect tab.texts(css(".parts li:not(.unplanned)")) == ["K", "L"]

  tab.press("p")
  steer(tab, "U")
  hold(tab, "z", 5)
  expect steps(tab) == "0"
  tab.press("z")
  expect steps(tab) == "6" and nose(tab).starts_with("column 4, row 3.")
}

test "a held Z stops at an empty plan, and what was rubbed out comes back only once" {
  set_time_limit(120s)
  tab = open_page("/?yard=3")
  steer(tab, "UR")
  tab.press("p")
  put(tab, 4, 4, 4)
  for key in ["e", "r", "r"] { tab.press(key) }
  put(tab, 0, 1, 2)
  steer(tab, "D")
  hold(tab, "z", 5)
  expect tab.is_visible("Place") and tab.is_enabled("Undo")
  tab.press("z")
  expect remark(tab) == "The plan grows toward her head. Her C is next."
  for _ in 0..3 { tab.press("z") }
  expect tab.is_visible("Place") and tab.is_disabled("Undo") and steps(tab) == "2"
}

test "a plan begins with her head, and grows toward her tail, whatever the last one did" {
  tab = planning_in("1")
  put(tab, 2, 3, 3)
  for key in ["e", "r", "e", "space"] { tab.press(key) }
  expect remark(tab) == "The plan grows toward her tail. Her W is next."
}

test "the buttons alone can draw a plan" {
  set_time_limit(120s)
  tab = open_page("/?yard=1")
  for name in [
    "Plan", "Her W, letter 1", "Step down", "Step right", "Step up", "Step up", "Place",
  ] {
    tab.click(name)
  }

  expect remark(tab) == "Every gap is full, but DWG isn’t a word that she knows."
  wait(600ms)
  for name in ["Switch ends", "Step up"] { tab.click(name) }
  expect nose(tab) == "column 2, row 5. The plan’s head end is in column 3, row 2."
}

test "Enter places a part even if planning was turned on from its button" {
  tab = open_page("/?yard=1")
  tab.press_in("Plan", "enter")
  steer(tab, "U")
  tab.press("enter")
  expect is_planning(tab) and nose(tab).ends_with("tail end is in column 2, row 4.")
}

test "while planning, the words show neither her letters nor a hint's" {
  tab = open_page("/?yard=2")
  steer(tab, "URRUUU")
  tab.press("h")
  expect tab.texts(css(".words b")).join("") == "SNOWSLOD"
  tab.press("p")
  expect tab.texts(css(".words b")).join("") == "SNWSLD" and tab.count(css(".in-gap")) == 0
  expect tab.name_of(css(".words li:first-child")) == "SN_W, across, unfinished"
  tab.press("p")
  expect tab.name_of(css(".words li:first-child")) == "SN_W, across, unfinished, hint: SNOW"
}

test "planning is off when a yard opens, and unavailable while she has won" {
  set_time_limit(120s)
  tab = planning_in("2")
  put(tab, 0, 1, 2)
  tab.press("r")
  choose(tab, "First Snow")
  expect not is_planning(tab)
  steer(tab, "URUUU")
  tab.press("p")
  expect tab.is_disabled("Plan") and not is_planning(tab)
  win(tab, "")
  for key in ["p", "z"] { tab.press(key) }
  expect steps(tab) == "4"
  tab.press("p")
  expect is_planning(tab) and tab.is_disabled("Undo")
}
