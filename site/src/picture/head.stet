// The dog's head, seen from above with her nose to the right.
import browser
import ./brush { Brush }
import ./point { point }

pub const coat = "#a3562a"
pub const dark_coat = "#63301a"
pub const tan = "#dda066"

const black = "#271a17"

// `stride` swings from -1 to 1 as she walks.
pub data Face { clock: F64, stride: F64, is_happy: Bool, is_wincing: Bool }

pub fn draw_head(brush: Brush, face: Face) {
  if face.is_happy { draw_tongue(brush, face.clock) }
  brush.shape(coat, "M-44 0C-44-34-6-35 10-20Q22-13 38-11Q47 0 38 11Q22 13 10 20C-6 35-44 34-44 0Z")
  brush.shape(tan, "M8-17Q22-13 38-11Q47 0 38 11Q22 13 8 17Q17 9 30 5V-5Q17-9 8-17Z")
  brush.oval("rgb(255 210 160 / 0.16)", -18.0, 0.0, 20.0, 9.0)
  sniff = max((face.clock * 1.7).sin() - 0.8, 0.0) * (face.clock * 30.0).sin() * 6.0
  brush.oval(black, 42.0 + sniff, 0.0, 8.0, 10.0)
  brush.oval("#8b7a78", 42.0 + sniff, -3.5, 2.2, 3.2)
  for side in [-1.0, 1.0] {
    brush.pen.save()
    brush.pen.scale(1, side)
    draw_eye(brush, face)
    draw_ear(brush, face.stride * side * 0.16 + (face.clock * 1.3 + side).sin() * 0.03)
    brush.pen.restore()
  }
}

fn draw_tongue(brush: Brush, clock: F64) {
  brush.at(point(27.0, 8.0), () => {
    brush.box("#f27c93", -7.0, 0.0, 14.0, 21.0 + (clock * 14.0).sin() * 2.0, 7.0)
    brush.stroke("#d4506d", 1.5, "M0 4V13")
  }, angle: -0.35)
}

fn draw_eye(brush: Brush, face: Face) {
  brush.oval(tan, -16.0, 11.0, 3.0, 4.5)
  is_blinking = face.clock.floor_mod(4.3) > 4.15
  if is_blinking or face.is_happy or face.is_wincing {
    brush.stroke(black, 3.0, "M-2 7Q-11 13-2 19")
    return
  }

  brush.dot("#fffaf0", -4.0, 13.0, 7.6)
  brush.dot(black, -3.0, 12.6, 6.5)
  brush.dot("#ffffff", -5.0, 11.0, 2.2)
}

fn draw_ear(brush: Brush, flap: F64) {
  brush.at(point(-19.0, 21.0), () => {
    brush.shape(dark_coat, "M7 0C12 16 0 32-20 32C-40 31-40 12-24 2Q-8-6 7 0Z")
    brush.stroke("#7c4023", 2.5, "M-2 6Q-5 19-19 24")
  }, angle: flap)
}
