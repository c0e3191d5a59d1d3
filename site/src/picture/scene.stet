// Puts the moving part of the picture together, from the ground upward.
import ../rules/grid { Direction }
import ../rules/hint { Hint }
import ../rules/spelling { letter_at }
import ../rules/walk { Walk }
import ../rules/yard { Yard }
import ./blocks { paint_at }
import ./brush { Brush }
import ./dog { draw_dog }
import ./marks
import ./motion { Motion }
import ./point { center_of }
import ./scenery
import ./spine { Spine }

// All that the picture is told about the game.
pub data Scene { walk: Walk, hint: Hint?, preview: List<Direction> }

pub fn Scene.draw(self, brush: Brush, motion: Motion) {
  spine = Spine { trail: @walk.trail, nose: motion.nose }
  marks.draw_tracks(brush, spine)
  @draw_trays(brush)
  marks.draw_preview(brush, @walk.nose(), @preview)
  draw_dog(brush, @walk.yard, spine, motion)
  draw_standing_things(brush, @walk.yard)

  // These lie on top, since the way may lead through squares that she hasn't left yet.
  if @hint is some(hint) {
    marks.draw_prints(brush, @walk.nose(), hint.prints(@walk), motion.clock)
  }
}

fn Scene.draw_trays(self, brush: Brush) {
  yard = @walk.yard
  for i, line in yard.lines { blocks.draw_tray(brush, line, blocks.paint_of_line(i).tint) }
  for spot in yard.ground.spots() {
    if yard.ground.at(spot) != :gap { continue }
    hinted = if @hint is some(hint) { letter_at(hint.goal, spot) } else { none }
    brush.at(center_of(spot), () => blocks.draw_gap(brush, paint_at(yard, spot), hinted))
  }
}

fn draw_standing_things(brush: Brush, yard: Yard) {
  for spot in yard.ground.spots() {
    if yard.ground.is_open(spot) { continue }
    brush.at(center_of(spot), () => match yard.ground.at(spot) {
      :block(letter) => blocks.draw_block(brush, spot, letter, paint_at(yard, spot))
      :tree => scenery.draw_tree(brush, scenery.lit)
      :snowman => scenery.draw_snowman(brush)
      :snow | :gap | :fence => {}
    })
  }
}
