// Puts the moving part of the picture together, from the ground upward.
import math { pi }
import ../rules/grid { Direction, Spot }
import ../rules/hint { Hint }
import ../rules/plan { Plan }
import ../rules/pose { Pose }
import ../rules/reach { cut_short }
import ../rules/showing
import ../rules/spelling { Verdict }
import ../rules/walk { Walk }
import ./blocks { paint_at }
import ./brush { Brush, gold }
import ./camera { Camera, extent_of }
import ./dog { draw_dog }
import ./marks
import ./motion { Motion }
import ./outline
import ./point { center_of, point }
import ./scenery
import ./spine { Spine }
import ./trimmings

// A hint waits out of sight while planning. `cursor` is the square that the plan is being drawn
// from.
pub type Mode = walking(hint: Hint?) | planning(cursor: Spot)

// All that the picture is told about the game.
pub data Scene {
  mode: Mode,
  walk: Walk,
  plan: Plan,
  verdicts: List<Verdict>,
  preview: List<Spot>,
  pushing: Direction?,
  // Whether the player has asked their device for less motion.
  is_calm: Bool,
}

pub fn Scene.advance(self, edit motion: Motion, seconds: F64) {
  if not @is_calm { motion.clock += seconds }
  match @mode {
    :walking(_) => motion.follow(@walk, seconds)
    :planning(_) => motion.nose = Motion(@walk).nose
  }

  motion.light_words(@walk, @verdicts, seconds)
  motion.push(@pushing, seconds)
}

pub fn Scene.draw(self, brush: Brush, camera: Camera, motion: Motion) {
  match @mode {
    :walking(hint) => @draw_walking(brush, motion, hint)
    :planning(cursor) => @draw_planning(brush, motion, cursor)
  }

  if not @is_calm { trimmings.draw_snowfall(brush, camera, motion.clock) }
}

fn Scene.draw_walking(self, brush: Brush, motion: Motion, hint: Hint?) {
  (extent, spine) = (extent_of(@walk.yard.ground), Spine(@walk, motion.nose))
  won_for = motion.won_for()
  trimmings.draw_lights(brush, extent.x, motion.clock, is_racing: won_for > 0.0)
  @draw_ground(brush, spine, motion, hint)
  marks.draw_preview(brush, @preview)
  draw_dog(brush, @walk.yard, spine, motion)
  outline.draw_outline(brush, @plan)
  @draw_plan_letters(brush, motion, hint)
  @draw_standing_things(brush, motion)

  // These lie on top, since the way may lead through squares that she hasn't left yet.
  if hint is some(given) {
    marks.draw_prints(brush, @walk.nose(), given.prints(@walk), motion.clock)
  }

  if @is_calm { return }
  trimmings.draw_hearts(brush, spine.at(spine.nose), won_for)
  trimmings.draw_confetti(brush, extent / 2.0, won_for)
}

// She lies still and faded. A plan lights up the words, but it's no win, so nothing celebrates.
fn Scene.draw_planning(self, brush: Brush, motion: Motion, cursor: Spot) {
  (extent, spine) = (extent_of(@walk.yard.ground), Spine(@walk, motion.nose))
  trimmings.draw_lights(brush, extent.x, motion.clock, is_racing: false)
  @draw_ground(brush, spine, motion, none)
  brush.faded(0.2, () => draw_dog(brush, @walk.yard, spine, Motion(@walk), fills_gaps: false))
  marks.draw_preview(brush, @preview)
  outline.draw_plan(brush, @plan)
  @draw_standing_things(brush, motion)
  outline.draw_cursor(brush, cursor)
}

fn Scene.draw_ground(self, brush: Brush, spine: Spine, motion: Motion, hint: Hint?) {
  marks.draw_tracks(brush, spine)
  @draw_trays(brush, motion)
  @draw_gaps(brush, hint)
}

fn Scene.draw_trays(self, brush: Brush, motion: Motion) {
  lines = @walk.yard.lines
  for i, line in lines { blocks.draw_tray(brush, line, blocks.paint_of_line(i).tint) }
  for i, line in lines {
    brush.faded(motion.complete_for[i] * 6.0, () => {
      for spot in line.spots() { brush.glow("255 205 70", 0.6, center_of(spot), 95.0) }
      blocks.draw_tray(brush, line, gold)
    })
  }
}

fn Scene.draw_gaps(self, brush: Brush, hint: Hint?) {
  for spot in @walk.yard.ground.spots() {
    if @walk.yard.ground.at(spot) != :gap { continue }
    shown = if hint is none { none } else { showing.in_yard(@plan, @walk, hint, spot) }
    hinted = if shown is some(:hinted(letter)) { letter } else { none }
    brush.at(center_of(spot), () => blocks.draw_gap(brush, paint_at(@walk.yard, spot), hinted))
  }
}

// She's drawn a little behind the game, so a letter also keeps clear of the two poses that she's
// gliding between.
fn Scene.draw_plan_letters(self, brush: Brush, motion: Motion, hint: Hint?) {
  claim before Brush.penciled(_, drawn, square) {
    Pose.planned(@plan).has_letter_on(square, drawn)
      and showing.in_yard(@plan, @walk, hint, square) == :planned(drawn)
  }

  if @plan.is_empty() { return }
  steps = motion.nose - F64(@walk.yard.sweater.size)
  as_drawn =
    [steps.floor(), steps.ceil()].map(it => cut_short(@walk, it.to_int_clamped(0, @walk.steps())))
  for spot in @plan.spots {
    some(:planned(letter)) = showing.in_yard(@plan, @walk, hint, spot) else continue
    if as_drawn.all(walk => showing.in_yard(@plan, walk, hint, spot) == :planned(letter)) {
      brush.penciled(letter, spot)
    }
  }
}

fn Scene.draw_standing_things(self, brush: Brush, motion: Motion) {
  for spot in @walk.yard.ground.spots() { @draw_standing_thing(brush, spot, motion) }
}

fn Scene.draw_standing_thing(self, brush: Brush, spot: Spot, motion: Motion) {
  claim before Brush.letter(_, _, drawn, _) { @walk.yard.ground.at(spot) == :block(drawn) }

  place = center_of(spot)
  match @walk.yard.ground.at(spot) {
    :tree => brush.at(place, () => scenery.draw_tree(brush, scenery.lit))
    :snowman => brush.at(place, () => scenery.draw_snowman(brush))
    :block(letter) => {
      (paint, lit_for) = (paint_at(@walk.yard, spot), @lit_for(spot, motion))
      face = if lit_for > 0.0 { blocks.lit_face } else { blocks.plain_face }
      hop = if @is_calm { 0.0 } else { ((lit_for * 3.2).clamp(0.0, 1.0) * pi).sin() * 18.0 }
      brush.at(place - point(0.0, hop), () => blocks.draw_block(brush, spot, letter, paint, face))
    }
    :snow | :gap | :fence => {}
  }
}

// The light runs along a word from its first letter, so each block's time starts a little later.
fn Scene.lit_for(self, spot: Spot, motion: Motion) -> F64 {
  var longest = 0.0
  for i, line in @walk.yard.lines {
    index = line.spots().find(spot) else continue
    longest = max(longest, motion.complete_for[i] - F64(index) * 0.06)
  }

  longest
}
