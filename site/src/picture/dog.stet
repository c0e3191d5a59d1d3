// The dog in her sweater, laid along her spine.
import browser
import math { tau }
import ../rules/yard { Yard }
import ./blocks { paint_at }
import ./brush { Brush, cream, shadow }
import ./head { Face, coat, dark_coat, draw_head, tan }
import ./motion { Motion }
import ./point { point }
import ./spine { Spine }

const girth = 68.0

// The stripes alternate, which makes her segments easy to count.
const stripes = ["#c42f3e", "#1f7a65"]

// How far the sweater reaches beyond the middles of her first and last segments.
const collar = 0.5
const hem = 0.48

pub fn draw_dog(brush: Brush, yard: Yard, spine: Spine, motion: Motion, fills_gaps: Bool = true) {
  claim draw_letter.calls.size == yard.sweater.size
  claim before draw_letter(_, whose, _, index, _) {
    identical(whose, yard) and index == draw_letter.calls.size
  }

  rump = spine.nose - F64(yard.sweater.size)
  stride = (spine.nose * tau).sin()
  is_happy = motion.won_for() > 0.0
  wag = if is_happy { (motion.clock * 24.0).sin() * 0.65 } else { (motion.clock * 5.0).sin() * 0.3 }
  body = spine.points(rump - 0.42, spine.nose - 0.2)
  brush.at(point(4.0, 9.0), () => brush.line(shadow, girth + 2.0, body))
  on_spine(brush, spine, spine.nose - 0.92, () => draw_legs(brush, stride))
  on_spine(brush, spine, rump - 0.4, () => draw_legs(brush, -stride))
  on_spine(brush, spine, rump - 0.68, () => draw_tail(brush, wag))
  brush.line(coat, girth - 6.0, spine.points(rump - 0.46, spine.nose - 0.5))
  draw_sweater(brush, spine, yard.sweater.size)
  for i in 0..yard.sweater.size { draw_letter(brush, yard, spine, i, fills_gaps) }
  nose = spine.at(spine.nose)
  face = Face { clock: motion.clock, stride, is_happy, is_wincing: motion.lean.length() > 3.0 }
  facing = (nose - spine.at(spine.nose - 0.6)).angle()
  brush.at(nose + motion.lean, () => draw_head(brush, face), angle: facing, size: 1.12)
}

fn on_spine(brush: Brush, spine: Spine, place: F64, draw: fn()) {
  brush.at(spine.at(place), draw, angle: spine.angle_at(place))
}

fn draw_legs(brush: Brush, stride: F64) {
  for side in [-1.0, 1.0] {
    paw = point(6.0 + stride * side * 15.0, side * 42.0)
    brush.line(coat, 18.0, [point(-2.0, side * 20.0), paw])
    brush.oval(tan, paw.x + 4.0, paw.y + side, 12.0, 8.5, tilt: side * 0.3)
  }
}

fn draw_tail(brush: Brush, wag: F64) {
  brush.pen.rotate(wag)
  tip = wag * -22.0
  brush.shape(dark_coat, "M4-9Q-22-9-42 {tip}Q-22 8 4 9Z")
}

fn draw_sweater(brush: Brush, spine: Spine, segments: Int) {
  brush.pen.line_cap = :butt
  for i in reverse 0..segments {
    middle = spine.nose - F64(i + 1)
    back = middle - (if i == segments - 1 { hem } else { 0.5 })

    // Each stripe runs a little under the next, so that no snow shows between them.
    brush.line(stripes[i % 2], girth, spine.points(back, middle + 0.53))
  }

  rump = spine.nose - F64(segments)
  brush.line("rgb(255 255 255 / 0.09)", girth * 0.6, spine.points(rump - hem, spine.nose - 0.5))
  brush.pen.line_cap = :round
  for i in 0..segments {
    draw_knitting(brush, spine, spine.nose - F64(i + 1), has_seam: i > 0)
  }

  on_spine(brush, spine, spine.nose - 1.0 + collar, () => draw_ribbing(brush, 20.0))
  on_spine(brush, spine, rump - hem, () => draw_ribbing(brush, 12.0))
}

fn draw_knitting(brush: Brush, spine: Spine, middle: F64, has_seam: Bool = false) {
  for offset in [-0.3, -0.1, 0.1, 0.3] {
    on_spine(brush, spine, middle + offset, () => {
      brush.stroke("rgb(255 240 215 / 0.4)", 2.0, "M-2-31L3-28L-2-25M-2 31L3 28L-2 25")
    })
  }

  if has_seam {
    on_spine(brush, spine, middle + 0.5, () => {
      brush.stroke(cream, 4.5, "M-4-32L4-24L-4-16L4-8L-4 0L4 8L-4 16L4 24L-4 32")
    })
  }
}

fn draw_ribbing(brush: Brush, width: F64) {
  brush.box("#c98d1b", -width / 2.0 - 1.5, -37.5, width + 3.0, 75.0, 8.0)
  for rib in 0..7 {
    brush.box("#f2bd45", -width / 2.0, F64(rib) * 10.4 - 35.6, width, 8.8, 4.0)
  }
}

// Her letters stay upright, however she bends. One that slides into a gap comes to look like a
// block, unless the gaps are kept for a plan's letters.
fn draw_letter(brush: Brush, yard: Yard, spine: Spine, index: Int, fills_gaps: Bool) {
  claim before Brush.letter(_, _, drawn, _) { drawn == yard.sweater[index] }

  letter = yard.sweater[index]
  place = spine.nose - F64(index + 1)
  spot = spine.trail[place.round().to_int_clamped(0, spine.trail.size - 1)]
  if not fills_gaps and yard.ground.at(spot) == :gap { return }
  brush.at(spine.at(place), () => {
    brush.at(point(0.0, 2.5), () => brush.letter("rgb(0 0 0 / 0.25)", letter, 48.0))
    brush.letter(cream, letter, 48.0)
    if yard.ground.at(spot) != :gap { return }
    brush.faded(1.5 - (place - place.round()).abs() * 3.0, () => {
      brush.box(cream, -29.0, -29.0, 58.0, 58.0, 19.0)
      brush.letter(paint_at(yard, spot).color, letter, 48.0)
    })
  })
}
