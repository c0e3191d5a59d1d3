import ./helpers { route_of, walked }

// URUUU wins it.
const first_snow = "....... ....... .D_G... ....... .@<<<<."

fn retraced(route: Str) -> Walk? { retrace(walked("WOOF", first_snow, []).yard, route) }

test "a route has an initial for each step" {
  for route in ["", "U", "LURRRRUULLLLDD"] {
    walk = walked("WOOF", first_snow, route_of(route))
    expect write_route(walk) == route and retraced(route) == walk
  }
}

test "a route is refused whole if any part is damaged, or is blocked" {
  for route in ["U?", "u", "U R", "URé", "R", "UD", "LL", "UU", "URD", "LLUR"] {
    expect retraced(route) is none
  }
}

test "so is one that wins, or that carries on past a win" {
  expect retraced("URUU") is not none
  expect retraced("URUUU") is none and retraced("URUUURR") is none
}

test "any walk that she hasn't won comes back" (wandering: List<Direction>) {
  var walk = walked("WOOF", first_snow, [])
  for direction in wandering {
    _ = walk.step(direction)
    if is_won(walk) { walk.undo() }
  }

  expect retraced(write_route(walk)) == walk
}
