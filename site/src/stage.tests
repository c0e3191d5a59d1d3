import test_tabs { css, wait }
import ./helpers { Board, open_page, steer }

with test_tabs

test "the backdrop has dusk outside the fence, and bright snow inside it" {
  tab = open_page("/")
  box = tab.bounding_box(css("#backdrop"))
  expect tab.color_at(css("#backdrop"), 2.0, 2.0).r < 180
  expect tab.color_at(css("#backdrop"), box.width / 2.0, box.height / 2.0).r > 210
}

// Names what's drawn at a place, going by its color.
fn seen_at(board: Board, x: F64, y: F64) -> Text {
  color = board.color_at(x, y)
  if color.a < 200 { return "snow" }
  if color.r > 170 and color.g < 80 { return "red" }
  if color.r < 70 and color.g > 110 and color.b < 130 { return "green" }
  if color.r > color.g > color.b and color.b < 110 { return "fur" }
  "other"
}

test "she's drawn where the arrow keys have taken her, stripe by stripe" {
  tab = open_page("/")
  board = Board(tab, 6, 5)
  expect [1.5, 2.5, 3.5, 4.5].map(x => seen_at(board, x + 0.1, 4.72))
    == ["fur", "red", "green", "red"]

  steer(tab, "URRRU")
  wait(1s)
  expect seen_at(board, 4.5, 2.5) == "fur"
  expect [3.5, 2.5].map(x => seen_at(board, x + 0.1, 3.72)) == ["green", "red"]
  expect [1.5, 2.5, 3.5, 4.5].all(x => seen_at(board, x, 4.72) == "snow")
}
