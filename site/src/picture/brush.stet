// The few shapes that the whole picture is made of.
import browser
import math { tau }
import ../rules/grid { Spot }
import ./camera { Camera }
import ./point { Point, center_of }

pub const shadow = "rgb(50 75 140 / 0.2)"
pub const snow_white = "#fdfeff"
pub const gold = "#ffd45e"
pub const cream = "#fff6e3"

const typeface = "ui-rounded, 'Trebuchet MS', Verdana, 'DejaVu Sans', sans-serif"

pub data Brush { pen: CanvasRenderingContext2D }

// Wipes the canvas, and returns a brush that draws on it in the picture's units.
pub fn Brush.on(canvas: HTMLCanvasElement, camera: Camera) -> Brush? {
  pen = try canvas.get_context("2d")
  density = min(window.device_pixel_ratio, 2.5)
  width = (camera.screen.x * density).round().to_int_clamped(1, 8192)
  height = (camera.screen.y * density).round().to_int_clamped(1, 8192)
  if canvas.width != width or canvas.height != height {
    canvas.width = width
    canvas.height = height
  }

  pen.reset_transform()
  pen.clear_rect(0, 0, width, height)
  pen.scale(density, density)
  pen.translate(camera.origin.x, camera.origin.y)
  pen.scale(camera.scale, camera.scale)
  pen.line_cap = :round
  pen.line_join = :round
  pen.text_align = :center
  Brush { pen }
}

// Draws something that's described around (0, 0).
pub fn Brush.at(self, place: Point, draw: fn(), angle: F64 = 0.0, size: F64 = 1.0) {
  @pen.save()
  @pen.translate(place.x, place.y)
  @pen.rotate(angle)
  @pen.scale(size, size)
  draw()
  @pen.restore()
}

pub fn Brush.faded(self, opacity: F64, draw: fn()) {
  if opacity <= 0.0 { return }
  before = @pen.global_alpha
  @pen.global_alpha = before * min(opacity, 1.0)
  draw()
  @pen.global_alpha = before
}

pub fn Brush.oval(self, color: Str, x: F64, y: F64, across: F64, down: F64, tilt: F64 = 0.0) {
  @pen.fill_style = color
  @pen.begin_path()
  @pen.ellipse(x, y, across, down, tilt, 0, tau)
  @pen.fill()
}

pub fn Brush.dot(self, color: Str, x: F64, y: F64, radius: F64) {
  @oval(color, x, y, radius, radius)
}

pub fn Brush.box(self, color: Str, x: F64, y: F64, width: F64, height: F64, rounding: F64) {
  @pen.fill_style = color
  @pen.begin_path()
  @pen.round_rect(x, y, width, height, rounding)
  @pen.fill()
}

// Outlines a square that's centered on (0, 0).
pub fn Brush.frame(self, color: Str, side: F64, rounding: F64, width: F64) {
  @pen.stroke_style = color
  @pen.line_width = width
  @pen.begin_path()
  @pen.round_rect(-side / 2.0, -side / 2.0, side, side, rounding)
  @pen.stroke()
}

// These two take an outline in the notation of an SVG path.
pub fn Brush.shape(self, color: Str, outline: Str) {
  @pen.fill_style = color
  @pen.fill(Path2D(outline), :nonzero)
}

pub fn Brush.stroke(self, color: Str, width: F64, outline: Str) {
  @pen.stroke_style = color
  @pen.line_width = width
  @pen.stroke(Path2D(outline))
}

pub fn Brush.line(self, color: Str, width: F64, points: [Point]) {
  @pen.stroke_style = color
  @pen.line_width = width
  @pen.begin_path()
  for each in points { @pen.line_to(each.x, each.y) }
  @pen.stroke()
}

// A soft round light. `rgb` is three numbers, as in "255 220 150".
pub fn Brush.glow(self, rgb: Str, strength: F64, place: Point, radius: F64) {
  light = @pen.create_radial_gradient(place.x, place.y, 0, place.x, place.y, radius)
  light.add_color_stop(0, "rgb({rgb} / {strength})")
  light.add_color_stop(1, "rgb({rgb} / 0)")
  @pen.fill_style = light
  @pen.fill_rect(place.x - radius, place.y - radius, radius * 2.0, radius * 2.0)
}

// Draws a capital that's centered on (0, 0).
pub fn Brush.letter(self, color: Str, letter: Char, size: F64) {
  @pen.font = "800 {size}px {typeface}"
  @pen.fill_style = color
  @pen.fill_text("{letter}", 0, size * 0.36)
}

// Draws a thin, slanted, gray capital, which is like no other letter in the yard. Its rim of snow
// lets it be read even where her tail is lying.
pub fn Brush.penciled(self, letter: Char, spot: Spot) {
  size = 48.0
  @at(center_of(spot), () => {
    @pen.transform(1, 0, -0.2, 1, 0, 0)
    @pen.font = "400 {size}px {typeface}"
    @pen.stroke_style = snow_white
    @pen.line_width = 9.0
    @faded(0.85, () => @pen.stroke_text("{letter}", 0, size * 0.36))
    @pen.fill_style = "#5f6673"
    @pen.fill_text("{letter}", 0, size * 0.36)
  })
}
