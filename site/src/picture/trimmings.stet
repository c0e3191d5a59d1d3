// The lights, the falling snow and the celebration. Each is worked out from the time alone.
import math { pi, tau }
import ./brush { Brush, snow_white }
import ./camera { Camera }
import ./point { Point, point, scatter }

const bulb_colors = ["255 205 80", "255 110 110", "120 225 170", "130 190 255"]
const confetti_colors = ["#c42f3e", "#1f7a65", "#f2bd45", "#2a69bd", "#c23a77"]

const flake_count = 90
const confetti_count = 110
const confetti_seconds = 3.2

// They hang along the back fence in swags of about two squares, and race once she has won.
pub fn draw_lights(brush: Brush, width: F64, clock: F64, is_racing: Bool) {
  bulbs = (width / 200.0).round().to_int_clamped(1, 20) * 4
  wire = List.filled_by(bulbs * 2 + 1, i => {
    point(width * F64(i) / F64(bulbs * 2), -68.0 + (F64(i) * pi / 8.0).sin().abs() * 24.0)
  })

  brush.line("#2b3a35", 2.5, wire)
  for i in 0..bulbs {
    place = wire[i * 2 + 1] + point(0.0, 10.0)
    twinkle = (if is_racing { clock * 9.0 - F64(i) } else { clock * 1.5 + F64(i) * 2.4 }).sin()
    color = bulb_colors[i % bulb_colors.size]
    brush.glow(color, 0.6 + twinkle * 0.25, place, 34.0)
    brush.box("#2b3a35", place.x - 4.0, place.y - 12.0, 8.0, 7.0, 2.0)
    brush.oval("rgb({color})", place.x, place.y + 2.0, 6.5, 9.0)
    brush.oval("rgb(255 255 255 / {0.65 + twinkle * 0.3})", place.x, place.y + 2.0, 3.0, 5.0)
  }
}

pub fn draw_snowfall(brush: Brush, camera: Camera, clock: F64) {
  (corner, span) = (camera.top_left(), camera.span())
  for i in 0..flake_count {
    nearness = scatter(i, 11)
    sway = (clock * 0.8 + F64(i)).sin() * 18.0
    x = corner.x + (scatter(i, 12) * span.x + clock * 9.0 + sway).floor_mod(span.x)
    y = corner.y + (scatter(i, 13) * span.y + clock * (22.0 + nearness * 40.0)).floor_mod(span.y)
    radius = 1.6 + nearness * 2.6

    // The blue rim lets a flake show against the lawn.
    brush.dot("rgb(130 160 215 / 0.25)", x, y + 0.8, radius + 1.0)
    brush.dot(snow_white, x, y, radius)
  }
}

// It bursts from the middle of the yard and drifts down.
pub fn draw_confetti(brush: Brush, from: Point, seconds: F64) {
  if not (0.0 < seconds < confetti_seconds) { return }
  spread = 1.0 - (-seconds * 3.5).exp()
  brush.faded((confetti_seconds - seconds) * 1.2, () => {
    for i in 0..confetti_count {
      (angle, reach) = (scatter(i, 21) * tau, scatter(i, 22).sqrt() * 520.0 * spread)
      place = from + point(angle.cos(), angle.sin()) * reach + point(0.0, seconds * seconds * 28.0)
      color = confetti_colors[i % confetti_colors.size]
      spin = angle + seconds * (scatter(i, 23) - 0.5) * 9.0
      flutter = 2.0 + (seconds * 7.0 + F64(i)).sin().abs() * 8.0
      brush.at(place, () => brush.box(color, -8.0, -flutter / 2.0, 16.0, flutter, 2.0), angle: spin)
    }
  })
}

pub fn draw_hearts(brush: Brush, head: Point, seconds: F64) {
  for i in 0..3 {
    age = seconds * 0.55 - F64(i) / 3.0
    if age <= 0.0 { continue }
    rise = age.floor_mod(1.0)
    place = head + point((F64(i) - 1.0) * 42.0 + (rise * 6.0).sin() * 7.0, -35.0 - rise * 70.0)
    brush.faded((rise * pi).sin() * 1.6, () => {
      brush.at(place, () => brush.shape("#ec4f6b", "M0 13C-26-5-9-21 0-8C9-21 26-5 0 13Z"))
    })
  }
}
