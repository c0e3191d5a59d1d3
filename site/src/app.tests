import test_tabs { css }
import ./helpers { open_page, steer, steps }

with test_tabs

test "the sound stays off after a reload" {
  tab = open_page("/")
  expect tab.attribute("Sound", "aria-pressed") == "true"
  tab.click("Sound")
  tab.reload()
  expect tab.attribute("Sound", "aria-pressed") == "false"
}

test "the keys that the help lists do what it says, once it's closed" {
  tab = open_page("/")
  tab.click("How to play")
  expect tab.has_text(css("dialog"), "Start over")
  steer(tab, "U")
  tab.click("Close")
  for key in ["a", "w", "d", "d", "d", "s"] { tab.press(key) }
  expect steps(tab) == "6"
  for key in ["z", "ctrl+z", "backspace"] { tab.press(key) }
  expect steps(tab) == "3"
}
