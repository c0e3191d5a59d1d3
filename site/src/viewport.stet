// Where the yard lies on its canvas, which the pointer and the painting both go by.
import browser
import ./game
import ./picture/camera { Camera }
import ./picture/point { Point, point }

pub var screen = Point {}
pub live camera = Camera(game.walk.yard.ground, @screen)

pub fn follow_size(stage: HTMLElement) {
  ResizeObserver(_ => {
    box = stage.get_bounding_client_rect()
    @screen = point(box.width, box.height)
  }).observe(stage)
}
