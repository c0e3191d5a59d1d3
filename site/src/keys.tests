import test_tabs
import ./helpers { hold, is_planning, open_page, put, remark, steer, steps }

with test_tabs

// A route in the first yard, after which the order could be obeyed twice.
table lead_in(order: Order) -> Str {
  :step(:up)    => "L"
  :step(:right) => "U"
  :step(:left)  => "URRRUU"
  else          => "URRRUUR"
}

test "a held key repeats if it steers or undoes, and otherwise acts once" {
  set_time_limit(120s)
  tab = open_page("/?yard=1")
  for command in other_keys + listed_keys {
    route = lead_in(command.id)
    tab.press("r")
    steer(tab, route)
    (key, has_mod) = (command.keys.replace("mod+", ""), command.keys.starts_with("mod+"))
    if has_mod { tab.key_down("ctrl") }
    hold(tab, key, 1)
    if has_mod { tab.key_up("ctrl") }
    expected = match command.id {
      :step(_) => route.size + 2
      :undo => route.size - 2
      :start_over => 0
      :hint | :plan | :next_part | :switch_ends => route.size
    }

    expect (command.keys, steps(tab)) == (command.keys, "{expected}")
    expect not tab.is_visible("Follow the paw prints.")
    expect is_planning(tab) == (command.id == :plan)
    if command.id == :plan { tab.press("p") }
  }

  tab.press("h")
  expect tab.is_visible("Follow the paw prints.")
}

test "holding Enter or Space on the Hint button gives one hint" {
  tab = open_page("/?yard=1")
  tab.focus("Hint")
  hold(tab, each("enter", "space"), 3)
  expect tab.is_visible("Hint: DOG. Take another hint to see the way.")
}

test "a held undo key stops at step 0, and a fresh press brings back the dropped walk" {
  key = each("z", "backspace", "enter")
  tab = open_page("/?yard=3")
  steer(tab, "URRRUU")
  tab.press("r")
  steer(tab, "U")
  tab.focus("Undo")
  hold(tab, key, 5)
  expect steps(tab) == "0"
  tab.press(key)
  expect steps(tab) == "6"
}

test "a held key chooses one part or switches ends once, but goes on drawing" {
  tab = open_page("/?yard=1")
  tab.press("p")
  hold(tab, "n", 2)
  expect tab.attribute("Her W, letter 1", "aria-pressed") == "true"
  put(tab, 3, 1, 4)
  hold(tab, "e", 1)
  hold(tab, "d", 1)
  expect remark(tab) == "The plan grows toward her head. Her head is next."
}

test "holding Enter on a part chooses it, and doesn't go on to place it" {
  tab = open_page("/?yard=1")
  tab.press("p")
  tab.focus("Her F, letter 4")
  hold(tab, "enter", 2)
  expect tab.attribute("Her F, letter 4", "aria-pressed") == "true" and tab.is_visible("Place")
  tab.press("enter")
  expect tab.is_visible("Switch ends")
}
