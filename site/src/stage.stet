// The yard on the screen. It's two canvases, so that the backdrop needn't be painted in every
// frame.
import browser
import ./game
import ./picture/backdrop { draw_backdrop }
import ./picture/brush { Brush }
import ./picture/camera { Camera }
import ./picture/motion { Motion }
import ./picture/point { Point, point }
import ./picture/scene { draw_scene }

var screen = Point {}

live yard = game.walk.yard
live camera = Camera(@yard.ground, @screen)

fn follow_size(stage: HTMLElement) {
  ResizeObserver(_ => {
    box = stage.get_bounding_client_rect()
    @screen = point(box.width, box.height)
  }).observe(stage)
}

task paint_backdrop {
  restart on @yard, @screen

  await next_draw()
  canvas = document.element("canvas#backdrop")
  if Brush.on(canvas, @camera) is some(brush) { draw_backdrop(brush, @camera, @yard.ground) }
}

task animate {
  restart on @yard

  await next_draw()
  canvas = document.element("canvas#yard")
  var motion = Motion(game.walk)
  var last_frame = await Window.next_frame()
  loop {
    now = await Window.next_frame()

    // A hidden tab gets no frames, so a long gap counts as a short one.
    motion.advance(game.walk, min(now - last_frame, 100.0) / 1000.0)
    last_frame = now
    if Brush.on(canvas, @camera) is some(brush) { draw_scene(brush, game.walk, motion) }
  }
}

pub view Stage() {
  <div class="stage" on.mount={follow_size(element)}>
    <canvas id="backdrop" aria-hidden="true"></canvas>
    <canvas id="yard" role="img" aria-label="The yard"></canvas>
  </div>
}
