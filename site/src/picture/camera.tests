type Pixels = Int where 100 <= it <= 4000

test "the whole yard is on the screen, whatever its shape" (width: Pixels, height: Pixels) {
  camera = Camera(Ground.of_snow(9, 6), point(F64(width), F64(height)))
  far_corner = camera.origin + point(900.0, 600.0) * camera.scale
  expect camera.origin.x > 0.0 and camera.origin.y > 0.0
  expect far_corner.x < F64(width) and far_corner.y < F64(height)
}

test "a pixel belongs to the square that's drawn there" {
  // At half scale, this yard and its fence just fill the width, and the yard starts at (19, 52.5).
  camera = Camera(Ground.of_snow(5, 4), point(288.0, 283.5))
  expect camera.spot_at(point(20.0, 53.0)) == Spot { x: 0, y: 0 }
  expect camera.spot_at(point(18.0, 52.0)) == Spot { x: -1, y: -1 }
  expect camera.spot_at(point(268.0, 153.0)) == Spot { x: 4, y: 2 }
}
