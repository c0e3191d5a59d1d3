import test_tabs { css, open_blank_tab, wait }
import ./helpers { Board, choose, nose, open_page, remark, steer, steps, tile, win, words }

with test_tabs

test "resting the mouse on a square shows her way there, and a click takes it" {
  tab = open_page("/")
  board = Board(tab, 7, 5)
  expect board.color_at(3.5, 3.5).a == 0
  board.point_at(4, 3)
  wait(200ms)
  expect board.color_at(3.5, 3.5).a > 0 and steps(tab) == "0"
  board.click(4, 3)
  expect nose(tab) == "column 5, row 4." and steps(tab) == "4"
}

test "she follows a drag, ignores it over blocks and her own back, and stops when it's let go" {
  tab = open_page("/")
  board = Board(tab, 7, 5)
  board.point_at(1, 4)
  tab.pointer_down()
  for (x, y) in [(1, 3), (1, 2), (2, 3), (1, 3), (2, 3), (3, 3)] { board.point_at(x, y) }
  expect nose(tab) == "column 4, row 4." and steps(tab) == "3"
  tab.pointer_up()
  board.point_at(4, 3)
  expect steps(tab) == "3"
}

test "a click beyond the winning square stops her on it" {
  tab = open_page("/")
  steer(tab, "URUU")
  Board(tab, 7, 5).click(5, 1)
  expect nose(tab) == "column 4, row 2." and steps(tab) == "5"
}

test "a second finger doesn't steer her, and an interrupted touch doesn't block the next" {
  tab = open_page("/")
  board = Board(tab, 7, 5)
  (above, beside, beyond) = (board.pixel(1.5, 3.5), board.pixel(0.5, 3.5), board.pixel(2.5, 3.5))
  tab.finger_down(css("#yard"), above.x, above.y)
  tab.finger_down(css("#yard"), beside.x, beside.y, finger: 2)
  tab.finger_move(css("#yard"), beyond.x, beyond.y, finger: 2)
  expect nose(tab) == "column 2, row 4."
  tab.cancel_touch()
  tab.finger_down(css("#yard"), beyond.x, beyond.y, finger: 3)
  expect nose(tab) == "column 3, row 4."
}

test "in the next yard, a resting mouse shows the way to the square that it's now over" {
  tab = open_page("/?yard=1")
  Board(tab, 7, 5).point_at(0, 3)
  win(tab, "URUUU")
  tab.press("enter")
  wait(200ms)

  // The second yard's squares are smaller, so the mouse is now outside its fence.
  expect tab.count(css(".can-go")) == 0 and Board(tab, 7, 7).color_at(0.5, 3.5).a == 0
}

// Which of the second yard's squares have anything drawn in their middles.
fn marked_squares(board: Board) -> List<Bool> {
  List.filled_by(49, i => board.color_at(F64(i % 7) + 0.5, F64(i / 7) + 0.5).a > 0)
}

type Shift = another_yard | resize

test "however the squares shift under a resting mouse, it shows what it would if it had just come" {
  set_time_limit(120s)
  shift = each(Shift.all)
  mouse = each(point(250.0, 400.0), point(320.0, 440.0), point(560.0, 440.0))
  tab = open_page("/?yard=2")
  if shift == :another_yard { choose(tab, tile("First Snow")) } else { tab.resize(1280, 600) }

  wait(200ms)
  tab.point_at(css("#yard"), mouse.x, mouse.y)
  if shift == :another_yard { tab.back() } else { tab.resize(1280, 800) }
  wait(300ms)
  board = Board(tab, 7, 7)
  resting = marked_squares(board)

  tab.hover("Hint")
  tab.point_at(css("#yard"), mouse.x, mouse.y)
  wait(200ms)
  expect resting == marked_squares(board)
}

test "a finger that trembles in one square doesn't repeat a step that was just undone" {
  tab = open_page("/")
  above = Board(tab, 7, 5).pixel(1.5, 3.5)
  tab.finger_down(css("#yard"), above.x, above.y)
  expect steps(tab) == "1"
  tab.press("z")
  tab.finger_move(css("#yard"), above.x + 9.0, above.y + 9.0)
  expect steps(tab) == "0"
}

test "clicks and drags draw a plan, and leave her where she is" {
  tab = open_page("/?yard=12")
  board = Board(tab, 8, 7)
  for name in ["Plan", "Her R, letter 3"] { tab.click(name) }
  board.click(1, 0)
  expect remark(tab) == "The blocks are frozen to the ground."
  board.point_at(2, 0)
  tab.pointer_down()
  for (x, y) in [(3, 0), (3, 1), (3, 0), (4, 1), (3, 1)] { board.point_at(x, y) }
  tab.pointer_up()
  expect words(tab) == ["FIR", "SNACK", "_IRE", "CI__R"]

  // A resting mouse shows the squares that a click would add.
  expect board.color_at(3.5, 2.5).a == 0
  board.point_at(3, 3)
  wait(200ms)
  expect board.color_at(3.5, 2.5).a > 0
  board.click(3, 3)
  board.click(4, 3)
  tab.click("Switch ends")
  board.click(2, 2)
  expect words(tab) == ["FIR", "SNACK", "FIRE", "CIDER"] and steps(tab) == "0"
}

test "a finger can draw a whole plan on the narrowest phone" {
  tab = open_blank_tab()
  tab.add_touch_screen()
  tab.set_frame_rate(10)
  tab.resize(320, 568)
  tab.visit("/?yard=12")
  for name in ["Plan", "Her R, letter 3"] { tab.tap(name) }
  board = Board(tab, 8, 7)
  for route in [
    [(2.5, 0.5), (3.5, 0.5), (3.5, 3.5), (4.5, 3.5)][..],
    [(2.5, 1.5), (2.5, 2.5)][..],
  ] {
    pixels = route.map(((x, y)) => board.pixel(x, y))
    tab.finger_down(css("#yard"), pixels[0].x, pixels[0].y)
    for pixel in pixels { tab.finger_move(css("#yard"), pixel.x, pixel.y) }
    tab.finger_up()
    tab.tap("Switch ends")
  }

  expect words(tab) == ["FIR", "SNACK", "FIRE", "CIDER"] and steps(tab) == "0"
}

test "a drag that was drawing doesn't go on to move her once planning is off" {
  tab = open_page("/")
  board = Board(tab, 7, 5)
  tab.press("p")
  board.point_at(1, 3)
  tab.pointer_down()
  tab.press("p")
  board.point_at(0, 3)
  expect steps(tab) == "0"
}
