// Puts the moving part of the picture together, from the ground upward.
import ../rules/grid { Direction, Spot }
import ../rules/walk { Walk }
import ../rules/yard { Yard }
import ./blocks { paint_at }
import ./brush { Brush }
import ./dog { draw_dog }
import ./motion { Motion }
import ./point { center_of }
import ./scenery
import ./spine { Spine }

// Snow fills in her tracks once they're this many squares behind her nose.
const track_length = 40.0

pub fn draw_scene(brush: Brush, walk: Walk, motion: Motion, preview: [Direction]) {
  spine = Spine { trail: walk.trail, nose: motion.nose }
  draw_tracks(brush, spine)
  draw_trays(brush, walk.yard)
  draw_preview(brush, walk.nose(), preview)
  draw_dog(brush, walk.yard, spine, motion)
  draw_standing_things(brush, walk.yard)
}

// Her legs are so short that she plows a furrow.
fn draw_tracks(brush: Brush, spine: Spine) {
  furrow = spine.points(max(spine.nose - track_length, 0.0), spine.nose)
  brush.line("rgb(120 150 210 / 0.16)", 60.0, furrow)
  brush.line("rgb(255 255 255 / 0.35)", 40.0, furrow)
}

fn draw_preview(brush: Brush, nose: Spot, route: [Direction]) {
  var spot = nose
  for i, direction in route {
    spot = spot.toward(direction)
    place = center_of(spot)
    brush.dot(
      "rgb(70 105 175 / 0.4)",
      place.x,
      place.y,
      if i == route.size - 1 { 15.0 } else { 7.0 },
    )
  }
}

fn draw_trays(brush: Brush, yard: Yard) {
  for i, line in yard.lines { blocks.draw_tray(brush, line, blocks.paint_of_line(i).tint) }
  for spot in yard.ground.spots() {
    if yard.ground.at(spot) == :gap {
      brush.at(center_of(spot), () => blocks.draw_gap(brush, paint_at(yard, spot)))
    }
  }
}

fn draw_standing_things(brush: Brush, yard: Yard) {
  for spot in yard.ground.spots() {
    if yard.ground.is_open(spot) { continue }
    brush.at(center_of(spot), () => match yard.ground.at(spot) {
      :block(letter) => blocks.draw_block(brush, spot, letter, paint_at(yard, spot))
      :tree => scenery.draw_tree(brush, scenery.lit)
      :snowman => scenery.draw_snowman(brush)
      :snow | :gap | :fence => {}
    })
  }
}
