// What's drawn on the snow: her tracks, the way that a click would take her, and a hint's prints.
import ../rules/grid { Spot }
import ./brush { Brush }
import ./point { center_of, point }
import ./spine { Spine }

// Snow fills in her tracks once they're this many squares behind her nose.
const track_length = 40.0

const print_color = "#c9820e"

// Her legs are so short that she plows a furrow.
pub fn draw_tracks(brush: Brush, spine: Spine) {
  furrow = spine.points(max(spine.nose - track_length, 0.0), spine.nose)
  brush.line("rgb(120 150 210 / 0.16)", 60.0, furrow)
  brush.line("rgb(255 255 255 / 0.35)", 40.0, furrow)
}

pub fn draw_preview(brush: Brush, route: [Spot]) {
  for i, spot in route {
    radius = if i == route.size - 1 { 15.0 } else { 7.0 }
    brush.at(center_of(spot), () => brush.dot("rgb(70 105 175 / 0.4)", 0.0, 0.0, radius))
  }
}

// Each print lies on the edge between two squares, clear of any letter, and points the way.
pub fn draw_prints(brush: Brush, nose: Spot, prints: [Spot], clock: F64) {
  for i, spot in prints {
    (from, to) = (center_of(if i == 0 { nose } else { prints[i - 1] }), center_of(spot))
    pulse = 1.0 + 0.12 * (clock * 5.0 - F64(i) * 1.2).sin()
    place = from + (to - from) * (if i == 0 { 0.85 } else { 0.6 })
    brush.at(place, () => draw_paw(brush), angle: (to - from).angle(), size: pulse)
  }
}

fn draw_paw(brush: Brush) {
  brush.oval(print_color, -5.0, 0.0, 9.0, 11.0)
  for toe in [point(5.0, -14.0), point(12.0, -5.5), point(12.0, 5.5), point(5.0, 14.0)] {
    brush.oval(print_color, toe.x, toe.y, 5.5, 4.2, tilt: toe.y * 0.04)
  }
}
