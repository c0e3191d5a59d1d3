import json
import test_tabs { BrowserTab, TestColor, css, open_blank_tab, wait }
import ./picture/camera { Camera }
import ./picture/point { Point, point }
import ./rules/edition_key { EditionKey }
import ./rules/ground { Ground }
import ./rules/scores { Score, Scores }

// Opens the page with few frames a second, which makes waiting quick. It's calm unless a test asks,
// so that no snowflake lands on a pixel that's being read.
pub fn open_page(address: Str, is_calm: Bool = true, browser: Str = "tab") -> BrowserTab {
  tab = open_blank_tab(browser: browser)
  tab.set_reduced_motion(is_calm)
  tab.set_frame_rate(10)
  tab.visit(address)
  wait(300ms)
  tab
}

// Presses an arrow key for each of U, D, L and R.
pub fn steer(tab: BrowserTab, route: Str) {
  for initial in route.chars {
    tab.press(match initial {
      'U' => "up"
      'D' => "down"
      'L' => "left"
      else => "right"
    })
  }
}

// Holds a key down until it has repeated this often.
pub fn hold(tab: BrowserTab, key: Str, repeats: Int) {
  tab.key_down(key)
  for _ in 0..repeats { tab.key_repeat(key) }
  tab.key_up(key)
}

// Takes a winning route, and waits for the victory card.
pub fn win(tab: BrowserTab, route: Str) {
  steer(tab, route)
  wait(700ms)
  expect tab.is_visible("Good girl!")
}

// The yard as it lies on the screen. Places are in squares, so (0.5, 0.5) is the first one's
// middle.
pub data Board { tab: BrowserTab, camera: Camera }

pub fn Board.new(tab: BrowserTab, width: Size, height: Size) -> Board {
  box = tab.bounding_box(css("#yard"))
  Board { tab, camera: Camera(Ground.of_snow(width, height), point(box.width, box.height)) }
}

pub fn Board.pixel(self, x: F64, y: F64) -> Point {
  @camera.origin + point(x, y) * (100.0 * @camera.scale)
}

pub fn Board.color_at(self, x: F64, y: F64) -> TestColor {
  pixel = @pixel(x, y)
  @tab.color_at(css("#yard"), pixel.x, pixel.y)
}

// Moves the mouse to the middle of a square.
pub fn Board.point_at(self, x: Int, y: Int) {
  pixel = @pixel(F64(x) + 0.5, F64(y) + 0.5)
  @tab.point_at(css("#yard"), pixel.x, pixel.y)
}

pub fn Board.click(self, x: Int, y: Int) {
  @point_at(x, y)
  @tab.pointer_down()
  @tab.pointer_up()
}

pub fn steps(tab: BrowserTab) -> Text { tab.texts(css("#steps"))[0] }

pub fn remark(tab: BrowserTab) -> Text { tab.texts(css(".remark"))[0] }

// The words as a screen reader is told them, up to the first comma.
pub fn words(tab: BrowserTab) -> List<Text> {
  List.filled_by(tab.count(css(".words li")), i => {
    Text(tab.name_of(css(".words li:nth-child({i + 1})")).cut(',').0)
  })
}

pub fn is_planning(tab: BrowserTab) -> Bool { tab.attribute("Plan", "aria-pressed") == "true" }

// Begins a plan by the keyboard alone. Part 0 is her head, and squares are counted from 1.
pub fn put(tab: BrowserTab, part: Int, column: Int, row: Int) {
  while tab.attribute(css(".parts li:nth-child({part + 1}) button"), "aria-pressed") != "true" {
    tab.press("n")
  }

  place = tab.name_of(css("#yard")).cut_text("marker is in column ").1 else panic("no marker")
  (x, y) = (Int(place[0] - '0'), Int(place[place.size - 2] - '0'))
  steer(tab, (if x < column { "R" } else { "L" }).repeat((x - column).abs()))
  steer(tab, (if y < row { "D" } else { "U" }).repeat((y - row).abs()))
  tab.press("enter")
}

// Opens a yard, draws a plan toward her tail, and turns planning off again.
pub fn open_with_plan(id: Str, part: Int, column: Int, row: Int, route: Str) -> BrowserTab {
  tab = open_page("/?yard={id}")
  tab.press("p")
  put(tab, part, column, row)
  steer(tab, route)
  tab.press("p")
  tab
}

pub fn heading(tab: BrowserTab) -> Text { tab.texts(css(".panel hgroup"))[0] }

pub fn nose(tab: BrowserTab) -> Text {
  tab.name_of(css("#yard")).replace("The yard. Her nose is in ", "")
}

// Opens the list of yards, and clicks one of its buttons.
pub fn choose(tab: BrowserTab, target: Str) {
  tab.click("Yards")
  tab.click(target)
}

pub fn tile(title: Str) -> Text { css(".tile", showing: title) }

pub fn store_scores(tab: BrowserTab, keys: [EditionKey], score: Score) {
  tab.store(:local, "scores", json.encode(Scores { best: Map.of(keys, key => (key, score)) }))
}
