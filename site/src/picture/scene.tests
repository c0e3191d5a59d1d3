// Reads the letters back from the canvas. Fonts differ from one machine to the next, so the tests
// first learn each letter's shape from a toy block, and then look for those shapes elsewhere.
import test_tabs { BrowserTab, css, wait }
import ../helpers { Board, open_page, open_with_plan, put, steer }
import ../rules/ground { Ground }
import ../rules/helpers as rules_helpers { after, start_in, start_of, winning_route }
import ./point { Point }

with test_tabs

// How light a letter is at a grid of points, scaled so that its color and its ground don't matter.
data Shape { lightness: List<F64> }

const grid_side = 12

fn shape_at(board: Board, middle: Point, font_size: F64) -> Shape {
  samples = List.filled_by(grid_side * grid_side, i => {
    offset = point(F64(i % grid_side), F64(i / grid_side)) / F64(grid_side - 1) - point(0.5, 0.5)
    place = (middle + offset * (font_size * 0.6)) / 100.0

    // Where this canvas is clear, the backdrop's snow shows through.
    color = board.color_at(place.x, place.y)
    255.0 - F64((255 - color.g) * color.a) / 255.0
  })

  mean = samples.sum() / F64(samples.size)
  spread = samples.sum(sample => (sample - mean) * (sample - mean)).sqrt()
  Shape { lightness: samples.map(sample => (sample - mean) / max(spread, 1.0)) }
}

// This is 1 for the same shape, whether it's light on dark or dark on light.
fn Shape.likeness(self, other: Shape) -> F64 {
  List.filled_by(@lightness.size, i => @lightness[i] * other.lightness[i]).sum().abs()
}

data Alphabet { shapes: List<(Char, Shape)> }

// Gives "?" if what's there is like no letter.
fn Alphabet.read(self, board: Board, middle: Point, font_size: F64) -> Text {
  seen = shape_at(board, middle, font_size)
  var best = ('?', 0.75)
  for (letter, shape) in @shapes {
    if shape.likeness(seen) > best.1 { best = (letter, shape.likeness(seen)) }
  }

  "{best.0}"
}

fn ground_of(id: Str) -> Ground { start_in(id).yard.ground }

fn open_yard(id: Str) -> Board {
  (ground, tab) = (ground_of(id), open_page("/?yard={id}"))

  // Letters are placed by whole pixels, so small pixels keep the shapes lined up.
  tab.resize(1280, 800, pixel_ratio: 2.5)
  wait(200ms)
  Board(tab, ground.width(), ground.height())
}

fn block_face(spot: Spot) -> Point { center_of(spot) - point(0.0, 6.0) }

// The blocks of these three yards have all the letters of the last yard, and a few more.
fn learn_alphabet() -> Alphabet {
  var shapes = List<(Char, Shape)>()
  for id in ["8", "18", "2027-01-09"] {
    (board, ground) = (open_yard(id), ground_of(id))
    for spot in ground.spots() {
      if ground.at(spot) is :block(letter) and not shapes.any(known => known.0 == letter) {
        shapes.push((letter, shape_at(board, block_face(spot), 52.0)))
      }
    }

    board.tab.close()
  }

  Alphabet { shapes }
}

fn Alphabet.read_sweater(self, board: Board, walk: Walk) -> Text {
  spine = Spine(walk, F64(walk.trail.size - 1))
  middles = List.filled_by(walk.yard.sweater.size, i => spine.at(spine.nose - F64(i + 1)))
  middles.map(middle => @read(board, middle, 48.0)).join("")
}

test "the canvas shows the right letter on each segment, in each hinted gap and on each block" {
  set_time_limit(120s)
  alphabet = learn_alphabet()
  board = open_yard("18")
  start = start_of(18)
  expect alphabet.read_sweater(board, start) == "WINTERBERRY"

  ground = start.yard.ground
  blocks = ground.spots().filter(spot => ground.at(spot) is :block(_))
  expect blocks.map(spot => alphabet.read(board, block_face(spot), 52.0)).join("") == "HTAOSNORTHLF"

  gaps = ground.spots().filter(spot => ground.at(spot) == :gap)
  board.tab.click("Hint")
  wait(200ms)
  expect gaps.map(gap => alphabet.read(board, center_of(gap), 52.0)).join("") == "RYENEW"

  // Six of her letters are now lying in gaps, where they're drawn in another way.
  route = winning_route("18")
  steer(board.tab, route)
  wait(3s)
  expect alphabet.read_sweater(board, after(start, route)) == "WINTERBERRY"

  // While planning, the gaps lose her letters and the hint's, and show only the plan's.
  for key in ["z", "p"] { board.tab.press(key) }
  put(board.tab, 6, 3, 3)
  steer(board.tab, "DDR")
  wait(200ms)
  expect gaps.map(gap => alphabet.read(board, center_of(gap), 48.0)).join("") == "?R??E?"
  on_snow = [Spot { x: 2, y: 3 }, Spot { x: 3, y: 4 }]
  expect on_snow.map(spot => alphabet.read(board, center_of(spot), 48.0)) == ["B", "R"]
}

// The squares that have a plan's gray ink across their middles, each as its column and row.
fn penciled_squares(board: Board, width: Size, height: Size) -> Text {
  inked = Ground.of_snow(width, height).spots().filter(spot => {
    any i in 0..15 {
      color = board.color_at(F64(spot.x) + 0.29 + F64(i) * 0.03, F64(spot.y) + 0.5)
      (color.r - 0x5f).abs() + (color.g - 0x66).abs() + (color.b - 0x73).abs() < 30
    }
  })

  inked.map(spot => "{spot.x + 1}{spot.y + 1}").join(" ")
}

// Waits for her to come to rest.
fn seen_in(tab: BrowserTab, width: Size, height: Size) -> Text {
  wait(1s)
  penciled_squares(Board(tab, width, height), width, height)
}

fn middle_of(column: Int, row: Int) -> Point { center_of(Spot { x: column - 1, y: row - 1 }) }

fn on_a_phone(tab: BrowserTab, width: Size, height: Size) -> Board {
  tab.resize(320, 568, pixel_ratio: 2.5)
  wait(200ms)
  Board(tab, width, height)
}

// A plan's letters have shapes of their own, so these are learned from plans in two other yards.
fn learn_penciled_alphabet() -> Alphabet {
  var shapes = List<(Char, Shape)>()
  for (id, part, row, letters) in [("10", 3, 2, "RDI"), ("9", 5, 5, "ENS")] {
    board = on_a_phone(open_with_plan(id, part, 4, row, "RR"), 8, 7)
    for i, letter in letters.chars.list() {
      shapes.push((letter, shape_at(board, middle_of(4 + i, row), 48.0)))
    }

    board.tab.close()
  }

  Alphabet { shapes }
}

test "on the narrowest phone, a plan's letters can be read on their squares, even in the tail mark" {
  set_time_limit(120s)
  alphabet = learn_penciled_alphabet()
  tab = open_with_plan("12", 3, 3, 1, "RDDDR")
  board = on_a_phone(tab, 8, 7)
  places = [(3, 1), (4, 1), (4, 2), (4, 3), (4, 4), (5, 4)].map(((x, y)) => middle_of(x, y))
  expect places.map(place => alphabet.read(board, place, 48.0)).join("") == "RESIDE"

  for key in ["p", "z", "p"] { tab.press(key) }
  wait(200ms)
  expect places[4..].map(place => alphabet.read(board, place, 48.0)) == ["D", "?"]
}

test "a plan's letters are on its squares alone, light no word, and are there after a reload" {
  set_time_limit(120s)
  tab = open_with_plan("12", 3, 3, 1, "RDDDR")
  for _ in 0..2 {
    expect seen_in(tab, 8, 7) == "31 41 42 43 44 54"

    // This is the face of the F in FIR, which would be yellow if it were lit.
    expect Board(tab, 8, 7).color_at(0.24, 0.66).b > 190
    tab.reload()
  }
}

test "she hides the plan's letters that she's lying on, until she leaves" {
  set_time_limit(120s)
  tab = open_with_plan("2", 2, 4, 3, "DD")
  steer(tab, "URRU")
  expect seen_in(tab, 7, 7) == "43 44"
  steer(tab, "U")
  expect seen_in(tab, 7, 7) == "43"
  for _ in 0..2 { tab.press("z") }
  expect seen_in(tab, 7, 7) == "43 44 45"
}

test "a plan's letter comes back once she has slid off its square, and shows over her tail" {
  set_time_limit(120s)
  tab = open_with_plan("1", 1, 6, 5, "")
  board = Board(tab, 7, 5)
  tab.set_frame_rate(60)
  wait(200ms)
  steer(tab, "U")
  wait(50ms)
  expect penciled_squares(board, 7, 5) == ""
  expect seen_in(tab, 7, 5) == "65"
}

test "a plan that she can never get to has all its letters on the canvas" {
  set_time_limit(120s)
  expect seen_in(open_with_plan("5", 1, 3, 5, "ULDLU"), 7, 6) == "14 24 34 15 25 35"
}

test "on the canvas, a hint's letter takes the place of the plan's, and looks different" {
  set_time_limit(120s)
  tab = open_with_plan("6", 1, 4, 5, "R")
  expect seen_in(tab, 7, 6) == "45 55"
  tab.press("h")
  expect seen_in(tab, 7, 6) == "55"

  // This is the stem of the hint's T.
  expect Board(tab, 7, 6).color_at(3.5, 4.55).g < 190
}

test "a planned head has no letter, and while she has won there's only the outline" {
  set_time_limit(120s)
  tab = open_with_plan("1", 0, 5, 2, "RD")
  expect seen_in(tab, 7, 5) == "62 63"
  steer(tab, "URUUU")
  expect seen_in(tab, 7, 5) == "" and tab.name_of(css(".victory .bones")) == "3 of 3 bones"
  expect Board(tab, 7, 5).color_at(5.0, 1.15).a > 60
  tab.press("z")
  expect seen_in(tab, 7, 5) == "62 63"
}

test "on the canvas, a plan's letter doesn't make a rude word with hers" {
  set_time_limit(120s)
  tab = open_with_plan("2028-08-09", 2, 6, 4, "R")
  steer(tab, "URRRRUUURUURD")
  expect seen_in(tab, 8, 7) == "74"
  tab.press("z")
  expect seen_in(tab, 8, 7) == "64 74"
}
