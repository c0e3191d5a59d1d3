import ./helpers { after, planned, sketched, start_of }

// URUUU wins it.
const first_snow = "....... ....... .D_G... ....... .@<<<<."

fn retraced(route: Str) -> Walk? { retrace(sketched("WOOF", first_snow).yard, route) }

test "a route has an initial for each step" {
  for route in ["", "U", "LURRRRUULLLLDD"] {
    walk = after(sketched("WOOF", first_snow), route)
    expect write_route(walk) == route and retraced(route) == walk
  }
}

test "a route is refused whole if any part is damaged, or is blocked" {
  for route in ["U?", "u", "U R", "URé", "R", "UD", "LL", "UU", "URD", "LLUR"] {
    expect retraced(route) is none
  }
}

test "a route is refused if it wins, or carries on past a win" {
  expect retraced("URUU") is not none
  expect retraced("URUUU") is none and retraced("URUUURR") is none
}

test "any walk that she hasn't won comes back" (wandering: List<Direction>) {
  var walk = sketched("WOOF", first_snow)
  for direction in wandering {
    _ = walk.step(direction)
    if is_won(walk) { walk.undo() }
  }

  expect retraced(write_route(walk)) == walk
}

expect write_plan(planned(start_of(12).yard, 3, 3, 1, "RDDDR")) == "3,2,0,RDDDR"

type Part = Int where 0 <= it <= 8

test "a plan is read back as it was drawn" (part: Part, growth: List<(Bool, Direction)>) {
  var plan = planned(start_of(12).yard, part, 4, 3, "")
  for (is_head, direction) in growth {
    _ = plan.grow(if is_head { :head } else { :tail }, direction)
  }

  expect read_plan(plan.yard, write_plan(plan)) == plan
}

test "a plan that's damaged, or isn't legal in its yard, is ignored whole" {
  damaged = [
    "", "3,2,0", "3,2,0,R,D", "3,2,x,R", "3,2,0,R?", "3,2,0,rd", "3,2,99999999999999999999,",
  ]
  illegal = ["-1,2,0,", "9,2,0,", "3,1,0,", "3,2,-1,D", "3,2,0,RU", "3,2,0,RL", "4,2,0,RDDDR"]
  huge = ["9223372036854775807,2,0,R", "3,9223372036854775807,0,R", "3,0,-9223372036854775808,U"]
  for text in damaged[..] + illegal + huge { expect read_plan(start_of(12).yard, text) is none }
}
