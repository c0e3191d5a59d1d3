// The plan in the snow. It's bold while it's being drawn, and is otherwise a faint outline, in
// which scene.stet pencils its letters.
import browser
import ../rules/grid { Spot }
import ../rules/plan { Plan }
import ./blocks { paint_at }
import ./brush { Brush, cream, gold }
import ./head { Face, draw_head }
import ./point { Point, center_of, point, square }

const chalk = "#2456b3"
const half_width = 35.0

pub fn draw_plan(brush: Brush, plan: Plan) {
  if plan.is_empty() { return }
  trace_edge(brush, plan.spots)
  brush.pen.fill_style = "#d3e3ff"
  brush.faded(0.93, () => brush.pen.fill())
  brush.pen.stroke_style = chalk
  brush.pen.line_width = 6.0
  brush.pen.stroke()
  for i, spot in plan.spots {
    if plan.first + i == 0 {
      facing = (heading_into(plan.spots, 0) * -1.0).angle()
      face = Face { clock: 0.0, stride: 0.0, is_happy: false, is_wincing: false }
      brush.at(center_of(spot), () => draw_head(brush, face), angle: facing, size: 0.62)
    } else {
      draw_letter(brush, plan, plan.first + i, spot)
    }
  }
}

// As on her sweater, a letter in a gap looks like a block.
fn draw_letter(brush: Brush, plan: Plan, number: Int, spot: Spot) {
  claim before Brush.letter(_, _, drawn, _) { drawn == plan.yard.sweater[number - 1] }

  is_in_gap = plan.yard.ground.at(spot) == :gap
  color = if is_in_gap { paint_at(plan.yard, spot).color } else { chalk }
  brush.at(center_of(spot), () => {
    if is_in_gap { brush.box(cream, -29.0, -29.0, 58.0, 58.0, 11.0) }
    brush.letter(color, plan.yard.sweater[number - 1], 48.0)
  })
}

// A ring and a flag mark its tail end. They keep clear of the middle, which may have a letter.
pub fn draw_outline(brush: Brush, plan: Plan) {
  claim Brush.letter never called

  tail = plan.tip(:tail) else return
  trace_edge(brush, plan.spots)
  brush.pen.stroke_style = chalk
  brush.pen.line_width = 4.0
  brush.faded(0.45, () => brush.pen.stroke())
  brush.at(center_of(tail), () => {
    brush.faded(0.7, () => brush.frame(chalk, 76.0, 38.0, 6.0))
    brush.stroke(chalk, 5.0, "M24-30V-55")
    brush.shape(chalk, "M24-57L54-45L24-33Z")
  })
}

// Shows the square that the controls will draw from.
pub fn draw_cursor(brush: Brush, spot: Spot) {
  corners = "M-46-22V-46H-22M22-46H46V-22M46 22V46H22M-22 46H-46V22"
  brush.at(center_of(spot), () => {
    brush.stroke(chalk, 14.0, corners)
    brush.stroke(gold, 7.0, corners)
  })
}

// Makes a path that goes round the squares, down one side and back up the other.
fn trace_edge(brush: Brush, spots: [Spot]) {
  corners = side_of(spots, 1.0) + side_of(spots, -1.0).reversed()
  middles = List.filled_by(corners.size, i => (corners[i] + corners[(i + 1) % corners.size]) / 2.0)
  brush.pen.begin_path()
  brush.pen.move_to(middles[middles.size - 1].x, middles[middles.size - 1].y)
  for i, corner in corners {
    brush.pen.arc_to(corner.x, corner.y, middles[i].x, middles[i].y, 15.0)
  }

  brush.pen.close_path()
}

// Gives a corner at each end, and at each bend.
fn side_of(spots: [Spot], side: F64) -> List<Point> {
  var corners = List<Point>()
  for i, spot in spots {
    (arriving, leaving) = (heading_into(spots, i), heading_into(spots, i + 1))
    across = point(-arriving.y, arriving.x) * side
    if i == 0 {
      corners.push(center_of(spot) + (across - arriving) * half_width)
    }

    if i == spots.size - 1 {
      corners.push(center_of(spot) + (across + arriving) * half_width)
    }

    if (leaving - arriving).length() > 0.5 {
      corners.push(center_of(spot) + (across + point(-leaving.y, leaving.x) * side) * half_width)
    }
  }

  corners
}

// Beyond its ends the plan carries straight on, and a lone part faces left.
fn heading_into(spots: [Spot], index: Int) -> Point {
  if spots.size < 2 { return point(1.0, 0.0) }
  at = index.clamp(1, spots.size - 1)
  (center_of(spots[at]) - center_of(spots[at - 1])) / square
}
