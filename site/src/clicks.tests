import test_tabs { BrowserTab, css, wait }
import ./helpers { open_page, steps, win }

with test_tabs

// If the mouse slips a little between two clicks, the browser doesn't count them as a double one.
type Hand = steady | slipping

// Double clicks at this fraction of the target's width.
fn click_twice(tab: BrowserTab, target: Str, across: F64, hand: Hand) {
  (box, page) = (tab.bounding_box(target), css(".page"))
  (x, y) = (box.width * across, box.height / 2.0)
  tab.point_at(target, x, y)
  if hand == :steady { return tab.double_click(target) }
  tab.pointer_down()
  tab.pointer_up()
  wait(150ms)
  tab.point_at(page, box.x + x + 6.0, box.y + y)
  tab.pointer_down()
  tab.pointer_up()
}

fn won_first_yard(width: Int, height: Int) -> BrowserTab {
  tab = open_page("/?yard=1")
  tab.resize(width, height)
  win(tab, "URUUU")
  tab
}

test "a double click on Next yard, at its left, middle or right, opens that yard untouched" {
  set_time_limit(120s)
  hand = each(Hand.all)
  across = each(0.3, 0.5, 0.7)
  tab = won_first_yard(1280, 800)
  click_twice(tab, "Next yard", across, hand)
  expect tab.address() == "/?yard=2" and steps(tab) == "0"
  expect tab.texts(css(".remark")) == ["Both words have to be complete at the same moment."]
}

test "wherever a win's buttons are, a double click on one presses nothing that takes its place" {
  set_time_limit(120s)
  (width, height) = each((1280, 800), (390, 844))
  button = each("Next yard", "Start over")
  across = each(0.1, 0.9)
  tab = won_first_yard(width, height)
  click_twice(tab, button, across, :slipping)
  expect steps(tab) == "0" and tab.count(css(".hinted")) == 0
  expect tab.texts(css(".remark"))[0]
    .starts_with(if button == "Next yard" { "Both" } else { "Lead" })
}

test "a double click in the list of yards doesn't lead her to the square beneath it" {
  set_time_limit(120s)
  hand = each(Hand.all)
  tab = open_page("/?yard=18")
  tab.resize(390, 844)
  for number in 1..=9 {
    tab.click("Yards")
    wait(600ms)
    click_twice(tab, css(".numbered .tile:nth-child({number})"), 0.5, hand)
    expect (tab.address(), steps(tab)) == ("/?yard={number}", "0")
  }
}

test "quick clicks on a button that stays put all count, and so does a later one in its place" {
  hand = each(Hand.all)
  tab = won_first_yard(1280, 800)
  click_twice(tab, "Next yard", 0.3, hand)
  wait(500ms)
  tab.pointer_down()
  tab.pointer_up()
  click_twice(tab, "Step up", 0.5, hand)
  expect steps(tab) == "3"
}
