// Reads the letters back from the canvas. Fonts differ from one machine to the next, so the tests
// first learn each letter's shape from a toy block, and then look for those shapes elsewhere.
import test_tabs { wait }
import ../helpers { Board, open_page, put, steer }
import ../rules/helpers as rules_helpers { route_of, walked }
import ../rules/levels { levels }
import ./point { Point }

with test_tabs

// How light a letter is at a grid of points, scaled so that its color and its ground don't matter.
data Shape { lightness: List<F64> }

const grid_side = 12

fn shape_at(board: Board, middle: Point, font_size: F64) -> Shape {
  samples = List.filled_by(grid_side * grid_side, i => {
    offset = point(F64(i % grid_side), F64(i / grid_side)) / F64(grid_side - 1) - point(0.5, 0.5)
    place = (middle + offset * (font_size * 0.6)) / 100.0
    F64(board.color_at(place.x, place.y).g)
  })

  mean = samples.sum() / F64(samples.size)
  spread = samples.sum(sample => (sample - mean) * (sample - mean)).sqrt()
  Shape { lightness: samples.map(sample => (sample - mean) / max(spread, 1.0)) }
}

// This is 1 for the same shape, whether it's light on dark or dark on light.
fn Shape.likeness(self, other: Shape) -> F64 {
  List.filled_by(@lightness.size, i => @lightness[i] * other.lightness[i]).sum().abs()
}

data Alphabet { shapes: List<(Char, Shape)> }

// Gives "?" if what's there is like no letter.
fn Alphabet.read(self, board: Board, middle: Point, font_size: F64) -> Text {
  seen = shape_at(board, middle, font_size)
  var best = ('?', 0.75)
  for (letter, shape) in @shapes {
    if shape.likeness(seen) > best.1 { best = (letter, shape.likeness(seen)) }
  }

  "{best.0}"
}

fn walk_in(number: Int, route: Str) -> Walk {
  walked(levels[number - 1].sweater, levels[number - 1].sketch, route_of(route))
}

fn open_yard(number: Int) -> Board {
  ground = walk_in(number, "").yard.ground
  tab = open_page("/?yard={number}")

  // Letters are placed by whole pixels, so small pixels keep the shapes lined up.
  tab.resize(1280, 800, pixel_ratio: 2.5)
  wait(200ms)
  Board(tab, ground.width(), ground.height())
}

fn block_face(spot: Spot) -> Point { center_of(spot) - point(0.0, 6.0) }

// The blocks of these three yards have all the letters of the last yard, and a few more.
fn learn_alphabet() -> Alphabet {
  var shapes = List<(Char, Shape)>()
  for number in [5, 8, 18] {
    (board, ground) = (open_yard(number), walk_in(number, "").yard.ground)
    for spot in ground.spots() {
      if ground.at(spot) is :block(letter) and not shapes.any(known => known.0 == letter) {
        shapes.push((letter, shape_at(board, block_face(spot), 52.0)))
      }
    }

    board.tab.close()
  }

  Alphabet { shapes }
}

fn Alphabet.read_sweater(self, board: Board, walk: Walk) -> Text {
  spine = Spine(walk, F64(walk.trail.size - 1))
  middles = List.filled_by(walk.yard.sweater.size, i => spine.at(spine.nose - F64(i + 1)))
  middles.map(middle => @read(board, middle, 48.0)).join("")
}

test "the canvas shows the right letter on each segment, in each hinted gap and on each block" {
  set_time_limit(120s)
  alphabet = learn_alphabet()
  board = open_yard(18)
  start = walk_in(18, "")
  expect alphabet.read_sweater(board, start) == "GINGERBREAD"

  ground = start.yard.ground
  blocks = ground.spots().filter(spot => ground.at(spot) is :block(_))
  expect blocks.map(spot => alphabet.read(board, block_face(spot), 52.0)).join("")
    == "ROBLFLPOLAOBE"

  gaps = ground.spots().filter(spot => ground.at(spot) == :gap)
  board.tab.click("Hint")
  wait(200ms)
  expect gaps.map(gap => alphabet.read(board, center_of(gap), 52.0)).join("") == "INGERD"

  // Six of her letters are now lying in gaps, where they're drawn in another way.
  route = "UULUURUURRRDRRDDDLLLDLDRRRRRULUUUULUULLDL"
  steer(board.tab, route)
  wait(3s)
  expect alphabet.read_sweater(board, walk_in(18, route)) == "GINGERBREAD"

  // While planning, the gaps lose her letters and the hint's, and show only the plan's.
  for key in ["z", "p"] { board.tab.press(key) }
  put(board.tab, 6, 5, 1)
  steer(board.tab, "RDD")
  wait(200ms)
  expect gaps.map(gap => alphabet.read(board, center_of(gap), 48.0)).join("") == "RB????"
  on_snow = [Spot { x: 5, y: 1 }, Spot { x: 5, y: 2 }]
  expect on_snow.map(spot => alphabet.read(board, center_of(spot), 48.0)) == ["R", "E"]
}
