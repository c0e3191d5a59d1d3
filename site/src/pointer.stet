// What a mouse or a finger does on the yard.
import ./controls
import ./game
import ./picture/point { Point, point }
import ./planning
import ./rules/grid { Spot }
import ./viewport

// The pointer that's dragging her, and the pixel that it or a resting mouse was last over.
var dragging: Int? = none
var pixel: Point? = none

live pointed_at = @pixel.map(it => viewport.camera.spot_at(it))

// The squares that a click would take her through, or add to the plan.
pub live preview = match @pointed_at {
  some(spot) if @dragging is none and not game.is_won => controls.squares_toward(spot)
  else => List<Spot>()
}

pub fn press(event: PointerEvent) {
  if event.button != 0 or @dragging is not none { return }
  @dragging = event.id
  @pixel = none
  move(event)
}

pub fn move(event: PointerEvent) {
  if @dragging is some(id) and id != event.id { return }
  before = @pointed_at
  @pixel = point(event.x, event.y)

  // Only a new square leads her on, or a trembling finger would repeat a step that was just undone.
  if @dragging is not none and @pointed_at is some(spot) and spot != before {
    controls.lead_to(spot)
  }
}

pub fn release(event: PointerEvent) {
  if @dragging is some(id) and id != event.id { return }
  @dragging = none
  @pixel = none
}

// A button that's let go in another window may never be reported.
task release_on_blur {
  loop {
    await Window.wait_for(["blur"])
    @dragging = none
  }
}

// A drag that was drawing mustn't go on to move her, nor the other way about.
task release_on_switch {
  restart on planning.is_on

  @dragging = none
}
