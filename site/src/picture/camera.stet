// Fits a yard into the canvas, and converts between the screen's pixels and the picture's units.
import ../rules/grid { Spot }
import ../rules/ground { Ground }
import ./point { Point, point, square }

// The room that the fence needs. The back fence stands tall, and carries the lights.
const side_margin = 38.0
const top_margin = 105.0
const bottom_margin = 62.0

// `origin` is the pixel at the yard's top left corner, and `scale` is in pixels for each unit.
pub data Camera { screen: Point, origin: Point, scale: F64 }

pub fn extent_of(ground: Ground) -> Point {
  point(F64(ground.width()), F64(ground.height())) * square
}

pub fn Camera.new(ground: Ground, screen: Point) -> Camera {
  needed = extent_of(ground) + point(side_margin * 2.0, top_margin + bottom_margin)
  scale = min(screen.x / needed.x, screen.y / needed.y).clamp(0.01, 1.15)
  origin = (screen - needed * scale) / 2.0 + point(side_margin, top_margin) * scale
  Camera { screen, origin, scale }
}

pub fn Camera.point_at(self, pixel: Point) -> Point { (pixel - @origin) / @scale }
pub fn Camera.top_left(self) -> Point { @point_at(Point {}) }
pub fn Camera.span(self) -> Point { @screen / @scale }

pub fn Camera.spot_at(self, pixel: Point) -> Spot {
  at = @point_at(pixel) / square
  Spot { x: at.x.floor().to_int_clamped(-999, 999), y: at.y.floor().to_int_clamped(-999, 999) }
}
