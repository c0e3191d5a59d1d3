import test_tabs { BrowserTab, css, open_blank_tab, wait }
import ./helpers {
  Board, choose, hold, is_planning, nose, open_page, put, remark, steer, steps, tile, win, words,
}
import ./picture/point { point }

with test_tabs

const from_here = "The plan spells every word. She can get there from where she is."

fn planning_in(id: Str) -> BrowserTab {
  tab = open_page("/?yard={id}")
  tab.press("p")
  tab
}

fn tail_end(tab: BrowserTab) -> Text { nose(tab).cut_text("tail end is in ").1 else "no plan" }

test "a plan completes the words and says whether she can get there, but wins nothing" {
  set_time_limit(120s)
  tab = planning_in("12")
  put(tab, 3, 3, 1)
  steer(tab, "RDDDR")
  expect words(tab) == ["FIR", "SNACK", "_IRE", "CIDER"]
  expect remark(tab) == "The plan has reached her tail. Switch ends to add more."
  tab.press("e")
  steer(tab, "DD")
  wait(1s)
  expect tab.count(css(".words .is-word")) == 4 and remark(tab) == from_here
  expect steps(tab) == "0" and tab.count(css(".victory, #best")) == 0
  expect tab.stored(:local, "walks") is none and tab.stored(:local, "scores") is none

  tab.press("p")
  expect words(tab) == ["FI_", "_NACK", "_IRE", "CI__R"]
  steer(tab, "UULDD")
  tab.press("p")
  expect remark(tab) == "The plan spells every word. She can get there after undoing 2 steps."

  tab.reload()
  wait(200ms)
  expect not is_planning(tab) and steps(tab) == "5" and tail_end(tab) == "column 5, row 4."
  expect Board(tab, 8, 7).color_at(4.83, 3.05).a == 255
  tab.click("Start over")
  win(tab, "UULUURRRRRRDDDDLLUUULUUULDDL")
  expect tab.name_of(css(".victory .bones")) == "3 of 3 bones"
  tab.reload()
  expect tail_end(tab) == "column 5, row 4."
  tab.press("p")
  expect words(tab) == ["FIR", "SNACK", "FIRE", "CIDER"] and remark(tab) == from_here
}

test "a block, the plan itself and a step past her tail are each refused, with the reason" {
  set_time_limit(120s)
  tab = planning_in("2")
  put(tab, 3, 3, 3)
  expect remark(tab) == "The blocks are frozen to the ground." and tab.is_disabled("Undo")
  put(tab, 3, 4, 3)
  expect tab.name_of(css(".words li:first-child")) == "SNNW, across, not in her book"
  tab.press("z")
  put(tab, 2, 4, 3)
  steer(tab, "R")
  expect remark(tab) == "The blocks are frozen to the ground."
  steer(tab, "DU")
  expect remark(tab) == "The plan can’t cross itself."
  steer(tab, "DDL")
  expect remark(tab) == "No part is left at this end. {from_here}"
  expect words(tab) == ["SNOW", "SLED"] and tab.count(css(".words .is-word")) == 2
  expect tab.texts(css(".parts li:not(.unplanned)")) == ["O", "N", "E", "S"]
  expect tab.texts(css(".in-gap")) == ["O", "E"]
  expect nose(tab) == "column 2, row 7. The plan’s tail end is in column 4, row 6."
}

test "Undo and Start over work on the plan, and leave her dropped walk for a fresh press" {
  set_time_limit(120s)
  tab = open_page("/?yard=3")
  steer(tab, "URRRUU")
  for key in ["r", "p"] { tab.press(key) }
  expect tab.is_disabled("Undo") and tab.is_disabled("Start over")
  put(tab, 4, 4, 4)
  steer(tab, "UU")
  expect words(tab) == ["WET", "SOCK"]
  tab.press("z")
  expect words(tab) == ["W_T", "SOCK"]
  tab.click("Start over")
  expect words(tab) == ["W_T", "SOC_"]
  tab.press("z")
  expect tab.texts(css(".parts li:not(.unplanned)")) == ["K", "L"]

  tab.press("p")
  steer(tab, "U")
  hold(tab, "z", 5)
  expect steps(tab) == "0"
  tab.press("z")
  expect steps(tab) == "6" and nose(tab).starts_with("column 4, row 3.")
}

test "a held Z stops at an empty plan, and what was rubbed out comes back only once" {
  set_time_limit(120s)
  tab = open_page("/?yard=3")
  steer(tab, "UR")
  tab.press("p")
  put(tab, 4, 4, 4)
  for key in ["e", "r", "r"] { tab.press(key) }
  put(tab, 0, 1, 2)
  steer(tab, "D")
  hold(tab, "z", 5)
  expect tab.is_visible("Place") and tab.is_enabled("Undo")
  tab.press("z")
  expect remark(tab) == "The plan grows toward her head. Her C is next."
  for _ in 0..3 { tab.press("z") }
  expect tab.is_visible("Place") and tab.is_disabled("Undo") and steps(tab) == "2"
}

test "a plan begins with her head, and grows toward her tail, whatever the last one did" {
  tab = planning_in("1")
  put(tab, 2, 3, 3)
  for key in ["e", "r", "e", "space"] { tab.press(key) }
  expect remark(tab) == "The plan grows toward her tail. Her W is next."
}

test "an empty plan's remark names the chosen part, and N goes round all of them" {
  tab = planning_in("1")
  for part in ["head", "W", "O", "O", "F", "head"] {
    expect remark(tab)
      == "Begin with her {part}, or choose another part. Then click a square, or use the arrows and Place."
    tab.press("n")
  }
}

test "the marker passes over blocks and stops at the fence, and places nothing on a tree" {
  tab = planning_in("1")
  steer(tab, "UUUUU")
  expect nose(tab).ends_with("The marker is in column 2, row 1.")
  steer(tab, "L")
  tab.press("enter")
  expect remark(tab) == "There’s a tree in the way." and tail_end(tab) == "no plan"
}

test "the remark says when all of her is planned, or when the growing end has no part left" {
  tab = planning_in("1")
  tab.press("enter")
  steer(tab, "URRR")
  expect remark(tab) == "All of her is planned, but a gap has no letter."
  for key in ["z", "e"] { tab.press(key) }
  expect remark(tab) == "The plan has reached her head. Switch ends to add more."
}

test "undoing a plan's only part leaves it chosen, and Start over goes back to her head" {
  tab = planning_in("1")
  tab.press("n")
  steer(tab, "RUU")
  tab.press("enter")
  expect words(tab) == ["DWG"]
  tab.press("z")
  expect remark(tab).starts_with("Begin with her W")
  expect nose(tab).ends_with("The marker is in column 3, row 3.")
  tab.press("r")
  expect remark(tab).starts_with("Begin with her head")
}

test "the buttons alone can draw a plan" {
  set_time_limit(120s)
  tab = open_page("/?yard=1")
  for name in [
    "Plan", "Her W, letter 1", "Step down", "Step right", "Step up", "Step up", "Place",
  ] {
    tab.click(name)
  }

  expect remark(tab) == "Every gap is full, but DWG isn’t a word that she knows."
  wait(600ms)
  for name in ["Switch ends", "Step up"] { tab.click(name) }
  expect nose(tab) == "column 2, row 5. The plan’s head end is in column 3, row 2."
}

test "Enter places a part even if planning was turned on from its button" {
  tab = open_page("/?yard=1")
  tab.press_in("Plan", "enter")
  steer(tab, "U")
  tab.press("enter")
  expect is_planning(tab) and nose(tab).ends_with("tail end is in column 2, row 4.")
}

test "while planning, the words show neither her letters nor a hint's" {
  tab = open_page("/?yard=2")
  steer(tab, "URRUUU")
  tab.press("h")
  expect tab.texts(css(".words b")).join("") == "SNOWSLOD"
  tab.press("p")
  expect tab.texts(css(".words b")).join("") == "SNWSLD" and tab.count(css(".in-gap")) == 0
  expect tab.name_of(css(".words li:first-child")) == "SN_W, across, unfinished"
  tab.press("p")
  expect tab.name_of(css(".words li:first-child")) == "SN_W, across, unfinished, hint: SNOW"
}

test "planning is off when a yard opens, and unavailable while she has won" {
  set_time_limit(120s)
  tab = planning_in("2")
  put(tab, 0, 1, 2)
  tab.press("r")
  choose(tab, tile("First Snow"))
  expect not is_planning(tab)
  steer(tab, "URUUU")
  tab.press("p")
  expect tab.is_disabled("Plan") and not is_planning(tab)
  win(tab, "")
  for key in ["p", "z"] { tab.press(key) }
  expect steps(tab) == "4"
  tab.press("p")
  expect is_planning(tab) and tab.is_disabled("Undo")
}

fn hinted_words(tab: BrowserTab) -> List<Text> {
  tab.texts(css(".words li")).map(word => word.replace(" ", ""))
}

// Finds the first paw print on the canvas, and gives the step that it points out.
fn printed_step(board: Board) -> Text? {
  place = nose(board.tab)
  middle = point(F64(place[7] - '0'), F64(place[14] - '0')) - point(0.5, 0.5)
  for (initial, x, y) in [("U", 0.0, -1.0), ("D", 0.0, 1.0), ("L", -1.0, 0.0), ("R", 1.0, 0.0)] {
    color = board.color_at(middle.x + x * 0.8, middle.y + y * 0.8)
    if (color.r, color.g, color.b) == (0xc9, 0x82, 0x0e) { return initial }
  }

  none
}

fn follow_hints(board: Board) {
  for _ in 0..30 {
    if board.tab.count(css("#best")) > 0 { break }
    board.tab.press("h")
    wait(200ms)
    if printed_step(board) is some(initial) { steer(board.tab, initial) }
  }

  win(board.tab, "")
}

test "hints ignore a plan that she can never get to" {
  set_time_limit(120s)
  tab = planning_in("5")
  put(tab, 1, 3, 5)
  steer(tab, "ULDLU")
  expect words(tab) == ["SNORE", "WAG"]
  expect remark(tab)
    == "The plan spells every word, but she can never get there, even from the start."
  follow_hints(Board(tab, 7, 6))
  expect steps(tab) == "14"
}

test "a hint asks for the steps that the plan needs undone, though she could still win" {
  set_time_limit(120s)
  tab = open_page("/?yard=5")
  steer(tab, "URRUULDLDRRDL")
  tab.press("p")
  put(tab, 1, 3, 5)
  steer(tab, "LDLUU")
  expect remark(tab) == "The plan spells every word. She can get there after undoing 1 step."
  tab.click("Hint")
  expect not is_planning(tab) and remark(tab) == "To get to the plan, undo 1 step."
  win(tab, "L")
  expect steps(tab) == "14"
}

test "a new plan drops the hint, and the next ones show its letters and then the way" {
  set_time_limit(120s)
  tab = open_page("/?yard=6")
  board = Board(tab, 7, 6)
  tab.press("h")
  expect hinted_words(tab) == ["TEA", "SLEEP", "CAT"]
  tab.press("p")
  put(tab, 1, 4, 5)
  steer(tab, "RRURU")
  tab.press("p")
  expect tab.count(css(".hinted")) == 0

  tab.press("h")
  wait(200ms)
  expect hinted_words(tab) == ["TEN", "SLEET", "CAP"] and printed_step(board) is none
  follow_hints(board)
  expect words(tab) == ["TEN", "SLEET", "CAP"] and steps(tab) == "21"
  expect tab.name_of(css(".victory .bones")) == "2 of 3 bones"
}

test "on her way to a plan, she stops at another win" {
  set_time_limit(120s)
  tab = planning_in("4")
  put(tab, 4, 2, 2)
  expect words(tab) == ["CAP", "CUT"] and remark(tab) == from_here
  follow_hints(Board(tab, 7, 6))
  expect words(tab) == ["NAP", "NUT"]
}

test "every change to the plan drops the hint, and nothing else in planning does" {
  set_time_limit(120s)
  tab = planning_in("1")
  put(tab, 1, 1, 4)
  keys = [
    ("left", true), ("e", true), ("right", false), ("z", false), ("r", false), ("n", true),
    ("up", true), ("r", true), ("z", false),
  ]
  for (key, is_kept) in keys {
    for each in ["h", "p", key, "p"] { tab.press(each) }
    expect (key, tab.count(css(".hinted")) > 0) == (key, is_kept)
  }
}

test "a saved plan that's damaged or illegal is ignored whole, and costs no walk or score" {
  set_time_limit(120s)
  tab = open_page("/?yard=1")
  steer(tab, "URUUU")
  for key in ["z", "p"] { tab.press(key) }
  (walks, scores) = (tab.stored(:local, "walks"), tab.stored(:local, "scores"))
  put(tab, 1, 3, 2)
  steer(tab, "RR")
  saved = tab.stored(:local, "plans") else panic("nothing was saved")
  expect saved == `{"yard":"1","route":"1,2,1,RR"}`
  for edited in [saved.replace("RR", "RD"), saved.replace("RR", "R?"), saved[..28], "[7]"] {
    tab.store(:local, "plans", edited)
    tab.reload()
    expect tail_end(tab) == "no plan" and steps(tab) == "4"
    expect tab.stored(:local, "walks") == walks and tab.stored(:local, "scores") == scores
  }
}

test "the fifty yards where a plan was last changed keep theirs" {
  set_time_limit(120s)
  ids = ["1", "2"] + List.filled_by(48, i => "long-{i}")
  tab = open_blank_tab()
  tab.store(
    :local,
    "plans",
    ids.map(id => `{"yard":"ID","route":"1,1,1,"}`.replace("ID", id)).join("\n"),
  )

  // Walking, switching ends and being refused don't change a plan.
  tab.visit("/?yard=1")
  for key in ["up", "p", "e", "down"] { tab.press(key) }
  expect remark(tab) == "The blocks are frozen to the ground."
  tab.visit("/?yard=3")
  for key in ["p", "enter"] { tab.press(key) }
  for (id, end) in [("1", "no plan"), ("2", "column 2, row 2."), ("3", "column 1, row 6.")] {
    tab.visit("/?yard={id}")
    expect tail_end(tab) == end
  }
}

test "a plan that's rubbed out stays so after a reload, and a replaced yard's isn't taken over" {
  set_time_limit(120s)
  tab = open_blank_tab()
  tab.store(:local, "plans", `{"yard":"2027-12-03","route":"0,2,6,"}`)
  tab.visit("/?yard=2027-12-03")
  expect tail_end(tab) == "no plan"
  tab.press("p")
  put(tab, 0, 3, 7)
  tab.reload()
  expect tail_end(tab) == "column 3, row 7."
  for key in ["p", "r"] { tab.press(key) }
  tab.reload()
  for key in ["p", "z"] { tab.press(key) }
  expect tail_end(tab) == "no plan"
}

test "tabs that are open together keep each other's plans, and drawing goes on if none can be saved" {
  set_time_limit(120s)
  (first, second) = (planning_in("1"), planning_in("2"))
  for key in ["enter", "up", "right"] {
    first.press(key)
    second.press(key)
  }

  choose(first, tile("Two at Once"))
  expect tail_end(first) == "column 3, row 6."
  first.back()
  expect tail_end(first) == "column 3, row 4."
  second.set_storage_full(true)
  steer(second, "R")
  expect tail_end(second) == "column 4, row 6." and not second.screen().contains("save")
}
