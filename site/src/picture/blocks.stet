// The toy blocks, and the trays that show which of them make one word.
import browser
import ../rules/grid { Spot }
import ../rules/lines { Line }
import ../rules/yard { Yard }
import ./brush { Brush, cream, shadow, snow_white }
import ./point { center_of, scatter }

pub const plain_face = cream
pub const lit_face = "#ffe9a3"

// Each word has its own paint, here and in the list beside the yard.
pub table Paint | color: Literal | shade: Literal | tint: Literal {
  blue          | "#2a69bd"      | "#1d4b8a"      | "#c2d8f7"
  orange        | "#c85f0c"      | "#934408"      | "#f9d9b4"
  purple        | "#7d4bb3"      | "#593383"      | "#ddccf3"
  green         | "#25804c"      | "#195c36"      | "#bfe5cd"
  pink          | "#c23a77"      | "#8e2856"      | "#f7cbde"
}

pub fn paint_of_line(number: Int) -> Paint { Paint.all[number % Paint.all.size] }

// Where two words cross, the earlier one's paint is used.
pub fn paint_at(yard: Yard, spot: Spot) -> Paint {
  paint_of_line(yard.lines.find_where(line => line.spots().has(spot)) else 0)
}

pub fn draw_tray(brush: Brush, line: Line, color: Str) {
  first = center_of(line.start)
  span = center_of(line.spot(line.size - 1)) - first
  brush.box(color, first.x - 49.0, first.y - 49.0, span.x + 98.0, span.y + 98.0, 18.0)
}

pub fn draw_gap(brush: Brush, paint: Paint, hinted: Char?) {
  claim before Brush.letter(_, _, drawn, _) { hinted == drawn }

  brush.box("rgb(255 255 255 / 0.75)", -41.0, -41.0, 82.0, 82.0, 13.0)
  brush.pen.set_line_dash([9.0, 10.3])
  brush.frame(paint.color, 83.0, 13.0, 4.5)
  brush.pen.set_line_dash(List<F64>())
  if hinted is some(letter) {
    brush.faded(0.45, () => brush.letter(paint.color, letter, 52.0))
  }
}

pub fn draw_block(brush: Brush, spot: Spot, letter: Char, paint: Paint, face: Str) {
  claim before Brush.letter(_, _, drawn, _) { drawn == letter }

  brush.pen.rotate((scatter(spot.x, spot.y) - 0.5) * 0.07)
  brush.box(shadow, -39.0, -30.0, 84.0, 78.0, 13.0)
  brush.box(paint.shade, -41.0, -30.0, 82.0, 73.0, 12.0)
  brush.pen.translate(0, -6)
  brush.box(paint.color, -41.0, -39.0, 82.0, 78.0, 12.0)
  brush.box(face, -33.0, -31.0, 66.0, 62.0, 7.0)
  brush.letter(paint.color, letter, 52.0)
  if scatter(spot.y, spot.x) < 0.5 { brush.pen.scale(-1, 1) }
  brush.shape(
    snow_white,
    "M-43-26Q-46-43-28-43L2-42Q8-35-3-33Q-12-28-20-32Q-27-22-34-26Q-40-18-43-26Z",
  )
}
