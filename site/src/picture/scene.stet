// Puts the moving part of the picture together, from the ground upward.
import ../rules/walk { Walk }
import ../rules/yard { Yard }
import ./blocks { paint_at }
import ./brush { Brush }
import ./point { center_of }
import ./scenery

pub fn draw_scene(brush: Brush, walk: Walk) {
  draw_trays(brush, walk.yard)
  draw_standing_things(brush, walk.yard)
}

fn draw_trays(brush: Brush, yard: Yard) {
  for i, line in yard.lines { blocks.draw_tray(brush, line, blocks.paint_of_line(i).tint) }
  for spot in yard.ground.spots() {
    if yard.ground.at(spot) == :gap {
      brush.at(center_of(spot), () => blocks.draw_gap(brush, paint_at(yard, spot)))
    }
  }
}

fn draw_standing_things(brush: Brush, yard: Yard) {
  for spot in yard.ground.spots() {
    if yard.ground.is_open(spot) { continue }
    brush.at(center_of(spot), () => match yard.ground.at(spot) {
      :block(letter) => blocks.draw_block(brush, spot, letter, paint_at(yard, spot))
      :tree => scenery.draw_tree(brush, scenery.lit)
      :snowman => scenery.draw_snowman(brush)
      :snow | :gap | :fence => {}
    })
  }
}
