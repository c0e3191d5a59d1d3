import test_tabs { BrowserTab, css, wait }
import ./helpers { open_page, steps, win }

with test_tabs

// If the mouse slips a little between two clicks, the browser doesn't count them as a double one.
type Hand = steady | slipping

// Double clicks at this fraction of the target's width.
fn click_twice(tab: BrowserTab, target: Str, across: F64, hand: Hand) {
  (box, page) = (tab.bounding_box(target), css(".page"))
  (x, y) = (box.width * across, box.height / 2.0)
  tab.point_at(target, x, y)
  if hand == :steady { return tab.double_click(target) }
  tab.pointer_down()
  tab.pointer_up()
  wait(150ms)
  tab.point_at(page, box.x + x + 6.0, box.y + y)
  tab.pointer_down()
  tab.pointer_up()
}

fn won_first_yard(width: Int, height: Int) -> BrowserTab {
  tab = open_page("/?yard=1")
  tab.resize(width, height)
  win(tab, "URUUU")
  tab
}

test "a double click on Next yard, at its left, middle or right, opens that yard untouched" {
  set_time_limit(120s)
  hand = each(Hand.all)
  across = each(0.3, 0.5, 0.7)
  tab = won_first_yard(1280, 800)
  click_twice(tab, "Next yard", across, hand)
  expect tab.address() == "/?yard=2" and steps(tab) == "0"
  expect tab.texts(css(".remark")) == ["Both words have to be complete at the same moment."]
}
