// The part of the picture that never moves: the woods at dusk, the fence and the lawn inside it.
import browser
import ../rules/ground { Ground }
import ./brush { Brush, shadow, snow_white }
import ./camera { Camera, extent_of }
import ./point { Point, center_of, point, scatter, square }
import ./scenery

const wood = "#a9744b"
const dark_wood = "#7d5136"
const picket_spacing = 100.0 / 3.0

pub fn draw_backdrop(brush: Brush, camera: Camera, ground: Ground) {
  extent = extent_of(ground)
  draw_dusk(brush, camera, extent)
  draw_woods(brush, camera, extent)
  draw_lawn(brush, ground, extent)
  draw_pickets(brush, extent.x, top: -82.0, height: 76.0)
  for x in [-20.0, extent.x + 20.0] { draw_side_fence(brush, x, ground.height()) }
  draw_pickets(brush, extent.x, top: extent.y + 8.0, height: 44.0)
}

fn draw_dusk(brush: Brush, camera: Camera, extent: Point) {
  (corner, span) = (camera.top_left(), camera.span())
  dusk = brush.pen.create_linear_gradient(0, corner.y, 0, corner.y + span.y)
  dusk.add_color_stop(0, "#2c3f74")
  dusk.add_color_stop(1, "#6480ba")
  brush.pen.fill_style = dusk
  brush.pen.fill_rect(corner.x, corner.y, span.x, span.y)
  brush.glow("215 228 255", 0.95, extent / 2.0, extent.length() * 0.72)
}

// The trees are planted by the yard's own measure, so they keep their places as the window changes.
fn draw_woods(brush: Brush, camera: Camera, extent: Point) {
  spacing = 125.0
  first = camera.top_left() / spacing - point(2.0, 2.0)
  last = first + camera.span() / spacing + point(4.0, 4.0)
  for row in first.y.to_int_clamped(-40, 0)..last.y.to_int_clamped(0, 40) {
    for column in first.x.to_int_clamped(-40, 0)..last.x.to_int_clamped(0, 40) {
      stray = point(scatter(column, row), scatter(row, column)) * 0.5
      place = (point(F64(column), F64(row)) + stray) * spacing
      is_clear = -80.0 < place.x < extent.x + 80.0 and -75.0 < place.y < extent.y + 165.0
      if is_clear or scatter(column + 50, row) < 0.15 { continue }
      size = 1.1 + scatter(column, row + 50) * 0.6
      brush.at(place, () => scenery.draw_tree(brush, scenery.moonlit), size: size)
    }
  }
}

fn draw_lawn(brush: Brush, ground: Ground, extent: Point) {
  brush.box("#f6f9ff", -22.0, -22.0, extent.x + 44.0, extent.y + 72.0, 14.0)
  for i, spot in ground.spots() {
    brush.at(center_of(spot), () => {
      // The checks make it easy to count squares.
      if (spot.x + spot.y) % 2 == 0 { brush.box("#e8effb", -49.0, -49.0, 98.0, 98.0, 16.0) }
      if scatter(i, 1) < 0.3 {
        drift = point(scatter(i, 2) - 0.5, scatter(i, 3) - 0.5) * 50.0
        brush.at(drift, () => brush.stroke("#d6e1f4", 2.5, "M-12 0Q-4-6 4 0M4 5Q9 1 14 5"))
      }
    })
  }

  brush.box("rgb(50 75 140 / 0.09)", -20.0, -22.0, extent.x + 40.0, 28.0, 6.0)
}

fn draw_pickets(brush: Brush, width: F64, top: F64, height: F64) {
  for part in [0.32, 0.7] {
    brush.box(dark_wood, -22.0, top + height * part, width + 44.0, height * 0.13, 2.0)
  }

  for i in 0..(width / picket_spacing).round().to_int_clamped(0, 99) + 2 {
    x = (F64(i) - 0.5) * picket_spacing
    y = top + scatter(i, 4) * 5.0
    brush.box(if i % 2 == 0 { wood } else { "#b58057" }, x - 12.0, y, 24.0, top + height - y, 8.0)
    brush.at(
      point(x, y),
      () => brush.shape(snow_white, "M-14 8Q-15-7 0-7Q15-7 14 8Q7 4 2 9Q-6 3-14 8Z"),
    )
    brush.oval(snow_white, x, top + height, 18.0, 4.0 + scatter(i, 5) * 4.0)
  }
}

fn draw_side_fence(brush: Brush, x: F64, squares: Int) {
  length = F64(squares) * square
  brush.box(shadow, x - 2.0, -10.0, 14.0, length + 20.0, 4.0)
  brush.box(dark_wood, x - 7.0, -20.0, 14.0, length + 40.0, 4.0)
  brush.box(snow_white, x - 4.0, -20.0, 6.0, length + 40.0, 3.0)
  for post in 1..squares {
    y = F64(post) * square
    brush.box(wood, x - 12.0, y - 16.0, 24.0, 34.0, 6.0)
    brush.oval(snow_white, x, y - 13.0, 14.0, 9.0)
  }
}
