// The trees and snowmen. Each is drawn round the middle of the square that it stands on.
import ./brush { Brush, shadow, snow_white }
import ./point { point }

pub data Foliage { needles: Text, shade: Text, snow: Text }

pub const lit = Foliage { needles: "#2f8466", shade: "#226b55", snow: "#fdfeff" }
pub const moonlit = Foliage { needles: "#1f4f5c", shade: "#193f50", snow: "#a9bfe6" }

pub fn draw_tree(brush: Brush, foliage: Foliage) {
  brush.oval(shadow, 4.0, 35.0, 40.0, 12.0)
  brush.box("#5d3f30", -7.0, 18.0, 14.0, 21.0, 4.0)
  for (height, size) in [(2.0, 1.0), (-19.0, 0.8), (-37.0, 0.58)] {
    brush.at(point(0.0, height), () => draw_bough(brush, foliage), size: size)
  }
}

fn draw_bough(brush: Brush, foliage: Foliage) {
  brush.shape(foliage.needles, "M0-32Q18-2 44 20Q24 31 0 29Q-24 31-44 20Q-18-2 0-32Z")
  brush.shape(foliage.shade, "M0-32Q18-2 44 20Q28 29 10 29Q12 0 0-32Z")
  brush.shape(foliage.snow, "M0-25Q12-7 25 5Q20 14 12 7Q4 18-6 8Q-17 15-25 5Q-12-7 0-25Z")
}

pub fn draw_snowman(brush: Brush) {
  brush.oval(shadow, 4.0, 37.0, 37.0, 11.0)
  brush.stroke("#6b4631", 3.5, "M-24 4L-44-12M-37-6L-46-3M24 4L44-14M37-8L46-6")
  draw_snowball(brush, 14.0, 30.0)
  draw_snowball(brush, -22.0, 21.0)
  brush.stroke("#e9a825", 8.0, "M-17-6Q0 3 17-6M10-2L14 15")
  for y in [12.0, 24.0] { brush.dot("#39405a", -2.0, y, 2.8) }
  for x in [-8.0, 7.0] { brush.dot("#39405a", x, -26.0, 2.6) }
  brush.shape("#f07b22", "M0-23L-19-17L0-16Z")
  brush.box("#39405a", -14.0, -60.0, 28.0, 22.0, 4.0)
  brush.box("#c8323f", -14.0, -46.0, 28.0, 6.0, 0.0)
  brush.box("#39405a", -22.0, -41.0, 44.0, 6.0, 3.0)
}

fn draw_snowball(brush: Brush, y: F64, radius: F64) {
  brush.dot("#a9bddf", 0.0, y, radius + 1.5)
  brush.dot("#d5e1f5", 0.0, y, radius)
  brush.dot(snow_white, -radius * 0.12, y - radius * 0.12, radius * 0.83)
}
