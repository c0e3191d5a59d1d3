// The yard on the screen. It's two canvases, so that the backdrop needn't be painted in every
// frame.
import browser
import ./game
import ./picture/backdrop { draw_backdrop }
import ./picture/brush { Brush }
import ./picture/camera { Camera }
import ./picture/point { Point, point }
import ./picture/scene { draw_scene }

var screen = Point {}

live ground = game.walk.yard.ground
live camera = Camera(@ground, @screen)

fn follow_size(stage: HTMLElement) {
  ResizeObserver(_ => {
    box = stage.get_bounding_client_rect()
    @screen = point(box.width, box.height)
  }).observe(stage)
}

task paint_backdrop {
  restart on @ground, @screen

  await next_draw()
  canvas = document.element("canvas#backdrop")
  if Brush.on(canvas, @camera) is some(brush) { draw_backdrop(brush, @camera, @ground) }
}

fn animate(canvas: HTMLCanvasElement) {
  loop {
    _ = await Window.next_frame()
    if Brush.on(canvas, @camera) is some(brush) { draw_scene(brush, game.walk) }
  }
}

pub view Stage() {
  <div class="stage" on.mount={follow_size(element)}>
    <canvas id="backdrop" aria-hidden="true"></canvas>
    <canvas id="yard" role="img" aria-label="The yard" on.mount={await animate(element)}></canvas>
  </div>
}
