import ./helpers { after, sketched }

const garden = """
  C_T.#
  ....8
  .@<<<
  """

fn start() -> Walk { sketched("WAG", garden) }

fn places(walk: Walk) -> List<(Int, Int)> { walk.pose().map(spot => (spot.x, spot.y)) }

test "the rest of her follows her nose round a corner and through a gap" {
  expect places(start()) == [(1, 2), (2, 2), (3, 2), (4, 2)]
  expect places(after(start(), "U")) == [(1, 1), (1, 2), (2, 2), (3, 2)]
  expect places(after(start(), "UU")) == [(1, 0), (1, 1), (1, 2), (2, 2)]
  expect after(start(), "UU").steps() == 2
}

test "she's told what's in the way" {
  expect start().obstacle(:up) is none
  expect start().obstacle(:right) == :neck
  expect start().obstacle(:down) == :thing(:fence)
  expect after(start(), "UR").obstacle(:up) == :thing(:block('T'))
  expect after(start(), "URR").obstacle(:right) == :thing(:snowman)
  expect after(start(), "URRU").obstacle(:right) == :thing(:tree)
}

test "she can't step onto her own last segment, but can once it has gone" {
  expect after(start(), "UR").obstacle(:down) == :body
  expect after(start(), "URR").obstacle(:down) is none
}

test "a dead end leaves her stuck until the step is undone" {
  var walk = after(start(), "UU")
  expect walk.is_stuck()
  walk.undo()
  expect not walk.is_stuck() and places(walk) == places(after(start(), "U"))
}

type Move = step(Direction) | undo

test "she moves like a row of beads, and Undo brings back each earlier pose" (moves: List<Move>) {
  var walk = start()
  var poses: List<List<Spot>> = [walk.pose()]
  for move in moves {
    beads = copy poses[poses.size - 1]
    match move {
      :undo => {
        walk.undo()
        if poses.size > 1 { _ = poses.pop() }
      }
      :step(direction) => {
        target = beads[0].toward(direction)
        mark = garden.lines().get(target.y)?.bytes.get(target.x) else '#'
        is_free = "._@<".has(mark) and not beads.has(target)
        expect walk.step(direction) == is_free
        if is_free { poses.push([target] + beads[..3]) }
      }
    }

    expect walk.pose() == poses[poses.size - 1] and walk.steps() == poses.size - 1
  }
}
