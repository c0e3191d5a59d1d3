// The yard on the screen. It's two canvases, so that the backdrop needn't be painted in every
// frame.
import browser
import ./controls
import ./game
import ./picture/backdrop { draw_backdrop }
import ./picture/brush { Brush }
import ./picture/camera { Camera }
import ./picture/motion { Motion }
import ./picture/point { Point, point }
import ./picture/scene { Scene }
import ./planning
import ./rules/grid { Spot }
import ./rules/leash
import ./rules/plan { End }
import ./word_list

var screen = Point {}
var is_calm = Window.matches_media("(prefers-reduced-motion: reduce)")

// The pointer that's dragging her, and the pixel that it or a resting mouse was last over.
var dragging: Int? = none
var pointer: Point? = none

live yard = game.walk.yard
live camera = Camera(@yard.ground, @screen)
live pointed_at = @pointer.map(pixel => @camera.spot_at(pixel))

// The squares that a click would take her through, or add to the plan.
live preview = match @pointed_at {
  some(spot) if @dragging is none and not game.is_won => squares_toward(spot)
  else => List<Spot>()
}

fn squares_toward(target: Spot) -> List<Spot> {
  if planning.is_on {
    added = planning.after_click(target).0.spots.filter(spot => not planning.plan.spots.has(spot))
    return if planning.growing_end == :head { added.reversed() } else { added }
  }

  var spot = game.walk.nose(), squares = List<Spot>()
  for direction in leash.steps_toward(game.walk, target) {
    spot = spot.toward(direction)
    squares.push(spot)
  }

  squares
}

live scene = Scene {
  mode: if planning.is_on { :planning(planning.cursor) } else { :walking(game.hint) },
  walk: game.walk,
  plan: planning.plan,
  verdicts: word_list.verdicts,
  preview: @preview,
  pushing: game.pushing,
  is_calm: @is_calm,
}

live description = "The yard. Her nose is in {name_of(game.walk.nose())}.{@plan_description}"

live plan_description = {
  end = if planning.is_on { planning.growing_end } else { End.tail }
  match planning.plan.tip(end) {
    some(tip) => " The plan’s {end.name} end is in {name_of(tip)}."
    none if planning.is_on => " The marker is in {name_of(planning.marker)}."
    none => ""
  }
}

fn name_of(spot: Spot) -> Text { "column {spot.x + 1}, row {spot.y + 1}" }

fn press(event: PointerEvent) {
  if event.button != 0 or @dragging is not none { return }
  @dragging = event.id
  @pointer = none
  move(event)
}

fn move(event: PointerEvent) {
  if @dragging is some(id) and id != event.id { return }
  before = @pointed_at
  @pointer = point(event.x, event.y)

  // Only a new square leads her on, or a trembling finger would repeat a step that was just undone.
  if @dragging is not none and @pointed_at is some(spot) and spot != before {
    controls.lead_to(spot)
  }
}

fn release(event: PointerEvent) {
  if @dragging is some(id) and id != event.id { return }
  @dragging = none
  @pointer = none
}

// A button that's let go in another window may never be reported.
task release_on_blur {
  loop {
    await Window.wait_for(["blur"])
    @dragging = none
  }
}

// A drag that was drawing mustn't go on to move her, nor the other way about.
task release_on_switch {
  restart on planning.is_on

  @dragging = none
}

fn follow_size(stage: HTMLElement) {
  ResizeObserver(_ => {
    box = stage.get_bounding_client_rect()
    @screen = point(box.width, box.height)
  }).observe(stage)
}

task paint_backdrop {
  restart on @yard, @screen

  await next_draw()
  canvas = document.element("canvas#backdrop")
  loop {
    if Brush.on(canvas, @camera) is some(brush) { draw_backdrop(brush, @camera, @yard.ground) }

    // When the browser's graphics restart, it hands the canvas back blank.
    _ = await canvas.next_contextrestored()
  }
}

task animate {
  restart on @yard

  await next_draw()
  canvas = document.element("canvas#yard")
  var motion = Motion(game.walk)
  var last_frame = await Window.next_frame()
  loop {
    now = await Window.next_frame()

    // A hidden tab gets no frames, so a long gap counts as a short one.
    @scene.advance(edit motion, min(now - last_frame, 100.0) / 1000.0)
    last_frame = now
    if Brush.on(canvas, @camera) is some(brush) { @scene.draw(brush, @camera, motion) }
  }
}

pub view Stage() {
  <div class="stage" on.mount={follow_size(element)}>
    <canvas id="backdrop" aria-hidden="true"></canvas>
    <canvas
      id="yard"
      role="img"
      aria-label={@description}
      tabindex={if planning.is_on { "0" }}
      on.keydown.enter={if not event.repeat { planning.place() }}
      on.keydown.space={if not event.repeat { planning.place() }}
      class.can-go={not @preview.is_empty()}
      on.pointerdown={press(event)}
      on.pointermove={move(event)}
      on.pointerup={release(event)}
      on.pointercancel={release(event)}
      on.pointerleave={release(event)}
    ></canvas>
    if planning.is_on {
      <div class="planning-frame" aria-hidden="true"><b>"Planning"</b></div>
    }
  </div>
}
