import test_tabs { BrowserTab, css, wait }
import ./helpers { Board, open_page, put, remark, steer, steps, store_scores, win }
import ./rules/helpers as rules_helpers { choice_of, numbered_ids }
import ./rules/scores { Score }

with test_tabs

test "the sound stays off after a reload" {
  tab = open_page("/")
  expect tab.attribute("Sound", "aria-pressed") == "true"
  tab.click("Sound")
  tab.reload()
  expect tab.attribute("Sound", "aria-pressed") == "false"
}

test "the keys that the help lists do what it says, once it's closed" {
  tab = open_page("/")
  tab.click("How to play")
  expect tab.has_text(css("dialog"), "Start over")
  steer(tab, "U")
  tab.click("Close")
  for key in ["a", "w", "d", "d", "d", "s"] { tab.press(key) }
  expect steps(tab) == "6"
  for key in ["z", "ctrl+z", "backspace"] { tab.press(key) }
  expect steps(tab) == "3"
}

test "on a phone, either way up, the yard and the controls are all on the screen" {
  (width, height) = each((320, 600), (360, 640), (390, 844), (844, 390))
  tab = open_page("/?yard=18")
  tab.resize(width, height)
  yard = tab.bounding_box(css("#yard"))
  expect not tab.overflows_horizontally(css("html")) and yard.height >= 280.0
  for control in ["Sound", "Step down", "Undo", "Hint"] {
    box = tab.bounding_box(control)
    expect box.x + box.width <= F64(width) and box.y + box.height <= F64(height)
  }

  // A longer remark mustn't resize the yard in the middle of a drag.
  steer(tab, "R")
  expect tab.bounding_box(css("#yard")) == yard
}

fn store_best_scores(tab: BrowserTab, ids: [Text]) {
  store_scores(tab, ids.map(id => choice_of(id).edition().key()), Score { steps: 100, par: 5 })
}

test "on any phone, every yard's panel fits, even with a best score beside its title" {
  set_time_limit(120s)
  (width, height) = each((320, 568), (344, 700), (360, 640), (568, 320))
  ids = numbered_ids() + ["2027-01-09", "longest-999999"]
  tab = open_page("/")
  store_best_scores(tab, ids)
  tab.resize(width, height)
  for id in ids {
    tab.visit("/?yard={id}")
    expect tab.count(css("#best")) == 1 and not tab.overflows_horizontally(css("html, .panel"))
    for box in tab.bounding_boxes(css("button")) {
      expect box.x + box.width <= F64(width) and box.y + box.height <= F64(height)
    }
  }
}

test "nothing that's clicked or pressed at random breaks the page" {
  set_time_limit(120s)
  tab = open_page("/?yard=5", is_calm: false)
  tab.run_random_steps(80)
}

test "on a desktop, a best score makes no title wrap, and the panel needs no scrolling" {
  set_time_limit(120s)
  (width, height) = each((1280, 800), (1366, 660))
  ids = numbered_ids() + ["2027-01-09", "longest-999999"]
  tab = open_page("/")
  store_best_scores(tab, ids)
  tab.resize(width, height)
  one_line = tab.bounding_box(css(".panel h2")).height
  for id in ids {
    tab.visit("/?yard={id}")
    expect tab.count(css("#best")) == 1 and tab.bounding_box(css(".panel h2")).height == one_line
    undo = tab.bounding_box("Undo")
    expect undo.y + undo.height <= F64(height)
  }
}

test "on a phone, Next yard's focus ring is clear of the sentence above it" {
  (width, height) = each((320, 568), (390, 844), (568, 320))
  tab = open_page("/?yard=1")
  tab.resize(width, height)
  win(tab, "LURRUUU")
  (sentence, button) = (tab.bounding_box(css(".victory p")), tab.bounding_box("Next yard"))

  // The ring reaches four pixels out.
  expect button.y - 4.0 >= sentence.y + sentence.height + 2.0
  undo = tab.bounding_box("Undo")
  expect undo.y + undo.height <= F64(height)
}

test "the help explains planning, and lists its keys" {
  tab = open_page("/")
  tab.click("How to play")
  for text in [
    "Press Plan to draw her pose",
    "Switch ends",
    "Plan, or stop planning",
    "The plan’s letters stay in view",
  ] {
    expect tab.has_text(css("dialog"), text)
  }
}

test "planning's longest remark and all its buttons fit, and the yard keeps its size" {
  set_time_limit(120s)
  (width, height) = each((320, 568), (344, 700), (568, 320), (1366, 660), (1536, 730))
  tab = open_page("/?yard=5")
  tab.resize(width, height)
  yard = tab.bounding_box(css("#yard"))
  tab.press("p")
  put(tab, 1, 3, 5)
  steer(tab, "ULDLU")
  for key in ["e", "right"] { tab.press(key) }
  expect remark(tab).starts_with("The blocks are frozen")
    and remark(tab).ends_with("from the start.")
  expect tab.bounding_box(css("#yard")) == yard
  expect not tab.bounding_box(css(".remark")).overlaps(tab.bounding_box(css(".controls")))
  expect_buttons_to_fit(tab, width, height)

  // She has the most parts here.
  tab.visit("/?yard=18")
  tab.press("p")
  expect_buttons_to_fit(tab, width, height)
}

fn expect_buttons_to_fit(tab: BrowserTab, width: Int, height: Int) {
  expect not tab.overflows_horizontally(css("html, .panel, .panel button"))
  for box in tab.bounding_boxes(css(".panel button")) {
    expect box.x + box.width <= F64(width) and box.y + box.height <= F64(height)
    expect box.width >= 24.0 and box.height >= 24.0
  }
}

test "on the narrowest phone, the hint with the most words fits above the buttons" {
  (width, height) = each((320, 568), (568, 320))
  tab = open_page("/?yard=18")
  tab.resize(width, height)
  tab.press("h")
  expect remark(tab) == "Hint: HARE, TOY, SNOW, NORTH, ELF. Take another hint to see the way."
  expect not tab.bounding_box(css(".remark")).overlaps(tab.bounding_box(css(".controls")))
  expect_buttons_to_fit(tab, width, height)
}

test "in a small, wide window, the yard can be seen, and won with the arrows" {
  set_time_limit(120s)
  (width, height) = each((360, 330), (412, 380), (480, 320), (320, 200))
  tab = open_page("/")
  tab.resize(width, height)
  for (id, columns, rows) in [("18", 9, 8), ("1", 7, 5)] {
    tab.visit("/?yard={id}")
    board = Board(tab, columns, rows)
    expect board.pixel(1.0, 0.0).x - board.pixel(0.0, 0.0).x >= 18.0
    expect not tab.overflows_horizontally(css("html, .panel"))
  }

  for direction in ["up", "right", "up", "up", "up"] {
    tab.click("Step {direction}")
    wait(700ms)
  }

  tab.click("Next yard")
  expect tab.address() == "/?yard=2"
}
