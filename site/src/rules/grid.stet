// A square's place in the yard, counted from the top left corner.
pub data Spot { x: Int, y: Int }

pub table Direction | dx: Int | dy: Int {
  up                | 0       | -1
  down              | 0       | 1
  left              | -1      | 0
  right             | 1       | 0
}

pub fn Spot.toward(self, direction: Direction) -> Spot {
  claim result.touches(self)

  Spot { x: @x + direction.dx, y: @y + direction.dy }
}

pub fn Spot.distance_to(self, other: Spot) -> Int { (@x - other.x).abs() + (@y - other.y).abs() }

// Squares touch along a side, and not at a corner.
pub fn Spot.touches(self, other: Spot) -> Bool { @distance_to(other) == 1 }

// Returns none unless the two squares touch.
pub fn Spot.direction_to(self, other: Spot) -> Direction? {
  Direction.all.first_where(direction => @toward(direction) == other)
}
