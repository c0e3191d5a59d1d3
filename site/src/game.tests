import test_tabs { BrowserTab, css, open_blank_tab }
import ./helpers { Board, choose, nose, open_page, steer, steps, tile, win }

with test_tabs

fn place(tab: BrowserTab) -> Text { "{steps(tab)} steps, {nose(tab)}" }

// Six steps into the third yard.
const six_steps = "URRRUU"
const after_six = "6 steps, column 4, row 3."

test "a walk outlasts a reload and another yard, and can be undone, but a won yard starts afresh" {
  set_time_limit(120s)
  tab = open_page("/?yard=3")
  steer(tab, six_steps)
  tab.press("h")
  tab.reload()
  expect place(tab) == after_six and tab.count(css(".hinted")) == 0
  choose(tab, tile("Two at Once"))
  expect steps(tab) == "0"
  tab.back()
  expect place(tab) == after_six
  tab.click("Undo")
  expect place(tab) == "5 steps, column 4, row 4."
  tab.reload()
  expect place(tab) == "5 steps, column 4, row 4."

  choose(tab, tile("First Snow"))
  steer(tab, "URUUU")
  tab.reload()
  expect steps(tab) == "0" and tab.texts(css("#best")) == ["5"]
}

test "a walk comes back by the bare address, the list and Next yard, however it was steered" {
  set_time_limit(120s)
  tab = open_page("/?yard=2")
  Board(tab, 7, 7).click(3, 5)
  tab.visit("/?yard=1")
  tab.click("Step up")
  tab.visit("/")
  expect place(tab) == "1 steps, column 2, row 4."
  choose(tab, tile("Two at Once"))
  expect place(tab) == "3 steps, column 4, row 6."
  tab.back()
  win(tab, "RUUU")
  tab.click("Next yard")
  expect place(tab) == "3 steps, column 4, row 6."
}

test "a yard that's left after Start over opens at its start, and one whose win was undone doesn't" {
  tab = open_page("/?yard=1")
  steer(tab, "URUUU")
  tab.press("z")
  tab.reload()
  expect steps(tab) == "4"
  tab.press("r")
  tab.reload()
  expect steps(tab) == "0"
}

test "a saved walk that's damaged or illegal is ignored whole, and costs no score" {
  set_time_limit(120s)
  tab = open_page("/?yard=1")
  steer(tab, "URUUU")
  scores = tab.stored(:local, "scores")
  tab.visit("/?yard=3")
  steer(tab, six_steps)
  saved = tab.stored(:local, "walks") else panic("nothing was saved")
  expect saved == `{"yard":"3","route":"URRRUU"}`
  for edited in [saved.replace(six_steps, "UL"), saved.replace("RU", "R?"), saved[..24], "[7]"] {
    tab.store(:local, "walks", edited)
    tab.reload()
    expect place(tab) == "0 steps, column 1, row 6." and tab.stored(:local, "scores") == scores
  }

  steer(tab, six_steps)
  tab.reload()
  expect place(tab) == after_six and tab.stored(:local, "scores") == scores
}

test "a saved walk that has been edited to win earns nothing" {
  tab = open_blank_tab()
  tab.store(:local, "walks", `{"yard":"1","route":"URUUU"}`)
  tab.visit("/?yard=1")
  expect steps(tab) == "0" and tab.count(css("#best")) == 0
}

test "a replaced yard keeps its own walk, and takes none from the yard before it" {
  tab = open_blank_tab()
  tab.store(:local, "walks", `{"yard":"2027-12-03","route":"U"}`)
  tab.visit("/?yard=2027-12-03")
  expect steps(tab) == "0"
  steer(tab, "UR")
  tab.reload()
  expect steps(tab) == "2"
}

test "only moving in a yard makes its walk a recent one" {
  set_time_limit(120s)
  ids = ["1", "2"] + List.filled_by(48, i => "long-{i}")
  tab = open_blank_tab()
  tab.store(
    :local,
    "walks",
    ids.map(id => `{"yard":"ID","route":"U"}`.replace("ID", id)).join("\n"),
  )
  tab.visit("/?yard=1")
  steer(tab, "D")  // She only bumps into her own neck.
  expect steps(tab) == "1"
  tab.visit("/?yard=3")
  steer(tab, "U")
  for (id, count) in [("1", "0"), ("2", "1"), ("3", "1")] {
    tab.visit("/?yard={id}")
    expect steps(tab) == count
  }
}

test "tabs that are open together keep each other's walks" {
  set_time_limit(120s)
  (first, second, idle) = (open_page("/?yard=1"), open_page("/?yard=2"), open_page("/?yard=2"))
  for initial in ["U", "R", "R"] {
    steer(first, initial)
    steer(second, initial)
  }

  for key in ["r", "z", "down"] { idle.press(key) }
  for id in ["1", "2"] {
    idle.visit("/?yard={id}")
    expect steps(idle) == "3"
  }
}

test "if the browser can't save, she walks on with no complaint" {
  tab = open_page("/?yard=3")
  tab.set_storage_full(true)
  steer(tab, six_steps + "U")
  tab.press("z")
  expect place(tab) == after_six and tab.stored(:local, "walks") is none
  expect not tab.screen().contains("save")
}

test "Undo at the start brings back the walk that Start over dropped, once" {
  set_time_limit(120s)
  tab = open_page("/?yard=3")
  steer(tab, six_steps)
  for key in ["r", "r", "up", "z"] { tab.press(key) }
  expect steps(tab) == "0" and tab.is_enabled("Undo") and tab.is_disabled("Start over")
  tab.press("z")
  expect place(tab) == after_six
  for _ in 0..6 { tab.press("z") }
  expect steps(tab) == "0" and tab.is_disabled("Undo")
  tab.press("z")
  expect steps(tab) == "0"
}

test "Undo brings back the last Start over's walk, which is then saved again" {
  tab = open_page("/?yard=3")
  for route in ["UR", six_steps] {
    steer(tab, route)
    tab.click("Start over")
  }

  tab.click("Undo")
  expect place(tab) == after_six
  tab.reload()
  expect place(tab) == after_six
}

test "a dropped win comes back as a win" {
  tab = open_page("/?yard=1")
  win(tab, "URUUU")
  for key in ["r", "z"] { tab.press(key) }
  win(tab, "")
  tab.reload()
  expect steps(tab) == "0"
}

test "a reload or another yard forgets the dropped walk" {
  is_reload = each(true, false)
  tab = open_page("/?yard=3")
  steer(tab, six_steps)
  tab.press("r")
  if is_reload {
    tab.reload()
  } else {
    choose(tab, tile("Two at Once"))
    expect tab.is_disabled("Undo")
    tab.back()
  }

  expect tab.is_disabled("Undo")
  tab.press("z")
  expect steps(tab) == "0"
}

test "Back within one page brings up what was last saved, even if this page never heard of it" {
  set_time_limit(120s)
  is_heard = each(true, false)
  tab = open_page("/?yard=3")
  steer(tab, "UR")
  choose(tab, tile("Two at Once"))

  // A page that's frozen doesn't hear what another saves.
  tab.store(:local, "walks", `{"yard":"3","route":"URRRUU"}`, is_heard: is_heard)
  tab.store(:local, "plans", `{"yard":"3","route":"0,2,2,LL"}`, is_heard: is_heard)
  tab.back()
  expect place(tab) == "{after_six} The plan’s tail end is in column 1, row 3."
}

test "if the browser can't save, Back still brings up the walk that this page had" {
  tab = open_page("/?yard=3")
  steer(tab, "UR")
  tab.set_storage_full(true)
  steer(tab, "RRUU")
  choose(tab, tile("Two at Once"))
  tab.back()
  expect place(tab) == after_six
}
