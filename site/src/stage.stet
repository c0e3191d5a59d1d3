// The yard on the screen. It's two canvases, so that the backdrop needn't be painted in every
// frame.
import browser
import ./description
import ./game
import ./picture/backdrop { draw_backdrop }
import ./picture/brush { Brush }
import ./picture/motion { Motion }
import ./picture/scene { Scene }
import ./planning
import ./pointer
import ./viewport
import ./word_list

var is_calm = Window.matches_media("(prefers-reduced-motion: reduce)")

live yard = game.walk.yard

live scene = Scene {
  mode: if planning.is_on { :planning(planning.cursor) } else { :walking(game.hint) },
  walk: game.walk,
  plan: planning.plan,
  verdicts: word_list.verdicts,
  preview: pointer.preview,
  pushing: game.pushing,
  is_calm: @is_calm,
}

task paint_backdrop {
  restart on @yard, viewport.screen

  await next_draw()
  canvas = document.element("canvas#backdrop")
  loop {
    if Brush.on(canvas, viewport.camera) is some(brush) {
      draw_backdrop(brush, viewport.camera, @yard.ground)
    }

    // When the browser's graphics restart, it hands the canvas back blank.
    _ = await canvas.next_contextrestored()
  }
}

task animate {
  restart on @yard

  await next_draw()
  canvas = document.element("canvas#yard")
  var motion = Motion(game.walk)
  var last_frame = await Window.next_frame()
  loop {
    now = await Window.next_frame()

    // A hidden tab gets no frames, so a long gap counts as a short one.
    @scene.advance(edit motion, min(now - last_frame, 100.0) / 1000.0)
    last_frame = now
    if Brush.on(canvas, viewport.camera) is some(brush) {
      @scene.draw(brush, viewport.camera, motion)
    }
  }
}

pub view Stage() {
  <div class="stage" on.mount={viewport.follow_size(element)}>
    <canvas id="backdrop" aria-hidden="true"></canvas>
    <canvas
      id="yard"
      role="img"
      aria-label={description.of_yard}
      tabindex={if planning.is_on { "0" }}
      on.keydown.enter={if not event.repeat { planning.place() }}
      on.keydown.space={if not event.repeat { planning.place() }}
      class.can-go={not pointer.preview.is_empty()}
      on.pointerdown={pointer.press(event)}
      on.pointermove={pointer.move(event)}
      on.pointerup={pointer.release(event)}
      on.pointercancel={pointer.release(event)}
      on.pointerleave={pointer.release(event)}
    ></canvas>
    if planning.is_on {
      <div class="planning-frame" aria-hidden="true"><b>"Planning"</b></div>
    }
  </div>
}
