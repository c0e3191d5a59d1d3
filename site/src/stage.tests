import test_tabs { css, wait }
import ./helpers { Board, nose, open_page, put, steer, steps }

with test_tabs

test "the backdrop has dusk outside the fence, and bright snow inside it" {
  tab = open_page("/")
  box = tab.bounding_box(css("#backdrop"))
  expect tab.color_at(css("#backdrop"), 2.0, 2.0).r < 180
  expect tab.color_at(css("#backdrop"), box.width / 2.0, box.height / 2.0).r > 210
}

// Names what's drawn at a place, going by its color.
fn seen_at(board: Board, x: F64, y: F64) -> Text {
  color = board.color_at(x, y)
  if color.a < 200 { return "snow" }
  if color.r > 170 and color.g < 80 { return "red" }
  if color.r < 70 and color.g > 110 and color.b < 130 { return "green" }
  if color.r > color.g > color.b and color.b < 110 { return "fur" }
  "other"
}

test "she's drawn where the arrow keys have taken her, stripe by stripe" {
  tab = open_page("/")
  board = Board(tab, 7, 5)
  expect [1.5, 2.5, 3.5, 4.5].map(x => seen_at(board, x + 0.1, 4.72))
    == ["fur", "red", "green", "red"]

  steer(tab, "URRR")
  wait(1s)
  steer(tab, "U")
  expect seen_at(board, 4.5, 2.3) == "snow"  // She glides, so she isn't there yet.
  wait(1s)
  expect seen_at(board, 4.5, 2.5) == "fur"
  expect [3.5, 2.5].map(x => seen_at(board, x + 0.1, 3.72)) == ["green", "red"]
  expect [1.5, 2.5, 3.5, 4.5].all(x => seen_at(board, x, 4.72) == "snow")
}

test "everything that's in her way is drawn on its square, and open snow is left clear" {
  board = Board(open_page("/"), 7, 5)
  rows = List.filled_by(4, y => {
    List.filled_by(7, x => if board.color_at(F64(x) + 0.5, F64(y) + 0.6).a > 200 {
      "X"
    } else {
      "."
    })
  })

  // These are a tree, the word with its gap, and a snowman.
  expect rows.map(row => row.join("")) == ["X......", ".......", ".XXX..X", "......."]
}

test "a hint's paw prints mark her next four steps, and no more" {
  tab = open_page("/?yard=2")
  board = Board(tab, 7, 7)
  for _ in 0..2 { tab.press("h") }
  wait(200ms)

  // Her way is up, right twice and then up, and each print lies just past the edge of a square.
  places = [(1.5, 5.7), (2.05, 5.5), (3.05, 5.5), (3.5, 4.95), (3.5, 3.95)]
  expect places.map(((x, y)) => seen_at(board, x, y) == "fur") == [true, true, true, true, false]
}

test "the arrow buttons steer her" {
  tab = open_page("/")
  for direction in ["left", "up", "right", "right", "right", "down"] {
    tab.click("Step {direction}")
  }

  expect nose(tab) == "column 4, row 5." and steps(tab) == "6"
}

// Whether the corner of a block's face is the warm yellow of a complete word.
fn is_lit(board: Board, x: F64, y: F64) -> Bool { board.color_at(x + 0.24, y + 0.66).b < 190 }

test "only a complete word's blocks are lit, and they go out when she moves on" {
  tab = open_page("/?yard=2")
  board = Board(tab, 7, 7)
  steer(tab, "LUUURRRUU")
  wait(1s)
  expect not is_lit(board, 1.0, 2.0) and not is_lit(board, 1.0, 4.0)
  steer(tab, "U")
  wait(1s)
  expect is_lit(board, 1.0, 2.0) and not is_lit(board, 1.0, 4.0)
  steer(tab, "R")
  wait(1s)
  expect not is_lit(board, 1.0, 2.0)
}

// Samples the first yard's top row, where nothing is drawn but what falls on it.
fn is_anything_falling(board: Board) -> Bool {
  any i in 0..60 {
    board.color_at(3.5 + F64(i % 20) * 0.12, 0.2 + F64(i / 20) * 0.3).a > 0
  }
}

test "a win throws confetti, unless the player has asked for less motion" {
  wants_calm = each(false, true)
  tab = open_page("/", is_calm: wants_calm)
  steer(tab, "URUUU")
  wait(1500ms)
  expect is_anything_falling(Board(tab, 7, 5)) == not wants_calm
}

test "the letters are drawn in their places, as the holes in O and C show" {
  sweater = Board(open_page("/?yard=2"), 7, 7)

  // The last letter lies in a bend, since her tail curls away from the fence.
  middles = [(2.5, 6.49), (3.5, 6.49), (4.5, 6.49), (5.5, 6.49), (6.375, 6.365)]
  is_inked = middles.map(((x, y)) => sweater.color_at(x, y).g > 200)
  expect is_inked == [true, false, true, true, true]  // She wears BONES.

  blocks = Board(open_page("/?yard=3"), 7, 6)
  expect [0.5, 1.5, 2.5].map(x => blocks.color_at(x, 3.43).g < 150) == [true, false, false]  // SOC
}

test "a hint's letter is drawn in its gap" {
  tab = open_page("/?yard=2")
  board = Board(tab, 7, 7)
  expect board.color_at(3.5, 4.49).r > 240 and board.color_at(3.5, 4.49).b > 230
  tab.click("Hint")
  wait(200ms)

  // The lower gap gets the middle bar of an E, and the upper one the hole in an O.
  expect board.color_at(3.5, 4.49).b < 180 and board.color_at(3.5, 2.49).r > 230
}

// Where there's fur on a line across her tail, at the start of the first yard.
fn across_her_tail(board: Board) -> List<Bool> {
  List.filled_by(13, i => {
    color = board.color_at(6.4, 4.32 + F64(i) * 0.03)
    color.r > color.b + 20
  })
}

test "while planning she's faded and still, and a plan that spells every word throws no confetti" {
  tab = open_page("/", is_calm: false)
  board = Board(tab, 7, 5)
  tab.press("p")
  put(tab, 2, 3, 3)
  wait(1500ms)
  expect is_lit(board, 1.0, 2.0) and not is_anything_falling(board)
  expect 30 < board.color_at(2.6, 4.72).a < 170 and tab.is_visible(css(".planning-frame"))
  before = across_her_tail(board)
  wait(300ms)
  expect before.has(true) and across_her_tail(board) == before
}

test "with planning off, a plan is a faint outline with no filling, and a flag at its tail end" {
  tab = open_page("/")
  board = Board(tab, 7, 5)
  tab.press("p")
  put(tab, 1, 3, 2)
  steer(tab, "RR")
  tab.press("e")
  wait(200ms)
  expect board.color_at(3.5, 1.5).a > 200
  tab.press("p")
  wait(200ms)
  expect [2.5, 3.5, 4.5].all(x => board.color_at(x, 1.77).a == 0)
  expect 60 < board.color_at(3.5, 1.15).a < 170 and 60 < board.color_at(3.5, 1.85).a < 170
  expect [2.5, 3.5, 4.5].map(x => board.color_at(x + 0.33, 1.05).a == 255) == [false, false, true]
}
