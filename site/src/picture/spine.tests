import ../rules/helpers { sketched }
import ./point { point }

// Two steps to the right, and then two down.
const corner: List<Spot> = [
  Spot { x: 0, y: 0 },
  Spot { x: 1, y: 0 },
  Spot { x: 2, y: 0 },
  Spot { x: 2, y: 1 },
  Spot { x: 2, y: 2 },
]

const behind = Spot { x: -1, y: 0 }

test "her spine runs through the middles of straight squares, and cuts a corner a little" {
  spine = Spine { trail: corner, nose: 4.0, behind }
  expect spine.at(1.0) == point(150.0, 50.0) and spine.at(4.0) == point(250.0, 250.0)
  expect spine.at(2.0) == point(237.5, 62.5)
  expect spine.at(-0.5) == point(0.0, 50.0)
}

test "her body doesn't jump when the game takes a step that she hasn't been drawn taking" {
  before = Spine { trail: corner[..3], nose: 2.0, behind }
  after = Spine { trail: corner, nose: 2.0, behind }
  expect before.points(0.0, 2.0) == after.points(0.0, 2.0)
}

test "her tail starts straight out behind her, or to the side if something's there" {
  expect Spine(sketched("AT", "C_T. @<<."), 2.0).behind == Spot { x: 3, y: 1 }
  expect Spine(sketched("AT", "C_T. @<<# ...."), 2.0).behind == Spot { x: 2, y: 2 }
}
