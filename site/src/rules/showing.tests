import ./helpers { after, every_pose, hint_for, planned, sketched, start_in, start_of }

// Each of the plan's letters in the yard, with its column and row, in reading order.
fn in_view(plan: Plan, walk: Walk, hint: Hint? = none) -> Text {
  shown = walk.yard.ground.spots().filter_map(spot => {
    some(:planned(letter)) = in_yard(plan, walk, hint, spot) else return none
    "{letter}{spot.x + 1}{spot.y + 1}"
  })

  shown.join(" ")
}

// The words as the list has them, with the plan's letters in lower case.
fn listed(plan: Plan, walk: Walk, hint: Hint? = none) -> List<Text> {
  walk.yard.lines.map(
    line => line.spots()
      .map(spot => {
        match in_words(plan, walk, hint, spot) {
          some(:planned(letter)) => "{letter}".lower_ascii()
          some(:own(letter) | :hinted(letter)) => "{letter}"
          none => "_"
        }
      })
      .join("")
  )
}

test "an unfinished plan's letters show on their squares, in snow and gaps alike" {
  walk = start_of(12)
  plan = planned(walk.yard, 3, 3, 1, "RDDDR")
  expect in_view(plan, walk) == "R31 E41 S42 I43 D44 E54"
  expect listed(plan, walk) == ["FIr", "sNACK", "_IRE", "CIdeR"]
  expect in_view(Plan(walk.yard), walk) == ""
}

test "any part of her hides a letter in the yard, but only her letters do in the words" {
  plan = planned(start_of(2).yard, 2, 4, 3, "DD")
  expect in_view(plan, after(start_of(2), "URR")) == "O43 N44 E45"
  head_in_gap = after(start_of(2), "URRU")
  expect in_view(plan, head_in_gap) == "O43 N44" and listed(plan, head_in_gap) == ["SNoW", "SLeD"]
  further = after(head_in_gap, "U")
  expect in_view(plan, further) == "O43" and listed(plan, further) == ["SNoW", "SLBD"]
}

test "a plan that she can never get to still shows its letters" {
  plan = planned(start_of(5).yard, 1, 3, 5, "ULDLU")
  expect in_view(plan, start_of(5)) == "R14 N24 I34 E15 T25 W35"
  expect listed(plan, after(start_of(5), "UU")) == ["SNOrW", "wAG"]
}

test "a hint's letter takes the place of the plan's" {
  walk = start_of(6)
  plan = planned(walk.yard, 1, 4, 5, "R")
  expect in_view(plan, walk) == "P45 E55"
    and in_view(plan, walk, hint: hint_for(walk, shows_way: false)) == "E55"
}

test "a planned head has no letter, and a win hides the rest" {
  plan = planned(start_of(1).yard, 0, 5, 2, "RD")
  expect in_view(plan, after(start_of(1), "URUU")) == "W62 O63"
  expect in_view(plan, after(start_of(1), "URUUU")) == ""
}

fn chestnut_yard() -> Walk { start_in("2028-08-09") }

test "a plan's letter is held back just while it would be rude with hers, with a hint or without" {
  near = after(chestnut_yard(), "URRRRUUURUUR")
  hint = if each(false, true) { hint_for(near, shows_way: false) } else { none }
  plan = planned(near.yard, 2, 6, 4, "R")
  expect listed(plan, near, hint: hint)[2].upper_ascii() == "EHAT"
  there = after(near, "D")
  expect listed(plan, there, hint: hint)[2] == "S_AT" and in_view(plan, there, hint: hint) == "E74"
}

test "where a hint's letter is held back, a polite one of the plan's shows" {
  walk = after(chestnut_yard(), "URRRRUUURUURD")
  expect listed(planned(walk.yard, 3, 6, 4, ""), walk, hint: hint_for(walk, shows_way: false))[2]
    == "SeAT"
}

test "in no pose does a planned letter make a rude word, wherever it's put" {
  start = sketched("CHXS", "....... .__AT.. ....... @<<<<..")
  plan = planned(start.yard, each(1..=4), each(2, 3), 2, "")
  for walk in every_pose(start) { expect listed(plan, walk)[0].upper_ascii() != "SHAT" }
}
