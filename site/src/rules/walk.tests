import ./helpers { walked }

const garden = """
  C_T.#
  ....8
  .@<<<
  """

fn after(route: [Direction]) -> Walk { walked("WAG", garden, route) }

fn places(walk: Walk) -> List<(Int, Int)> { walk.pose().map(spot => (spot.x, spot.y)) }

test "the rest of her follows her nose round a corner and through a gap" {
  expect places(after([])) == [(1, 2), (2, 2), (3, 2), (4, 2)]
  expect places(after([:up])) == [(1, 1), (1, 2), (2, 2), (3, 2)]
  expect places(after([:up, :up])) == [(1, 0), (1, 1), (1, 2), (2, 2)]
  expect after([:up, :up]).steps() == 2
}

test "she's told what's in the way" {
  expect after([]).obstacle(:up) is none
  expect after([]).obstacle(:right) == :neck
  expect after([]).obstacle(:down) == :thing(:fence)
  expect after([:up, :right]).obstacle(:up) == :thing(:block('T'))
  expect after([:up, :right, :right]).obstacle(:right) == :thing(:snowman)
  expect after([:up, :right, :right, :up]).obstacle(:right) == :thing(:tree)
}

test "she can't step onto her own last segment, but can once it has gone" {
  expect after([:up, :right]).obstacle(:down) == :body
  expect after([:up, :right, :right]).obstacle(:down) is none
}

test "a dead end leaves her stuck until the step is undone" {
  var walk = after([:up, :up])
  expect walk.is_stuck()
  walk.undo()
  expect not walk.is_stuck() and places(walk) == places(after([:up]))
}

type Move = step(Direction) | undo

test "she moves like a row of beads, and Undo brings back each earlier pose" (moves: List<Move>) {
  var walk = after([])
  var poses: List<List<Spot>> = [walk.pose()]
  for move in moves {
    beads = copy poses[poses.size - 1]
    match move {
      :undo => {
        walk.undo()
        if poses.size > 1 { _ = poses.pop() }
      }
      :step(direction) => {
        target = beads[0].toward(direction)
        mark = garden.lines().get(target.y)?.bytes.get(target.x) else '#'
        is_free = "._@<".has(mark) and not beads.has(target)
        expect walk.step(direction) == is_free
        if is_free { poses.push([target] + beads[..3]) }
      }
    }

    expect walk.pose() == poses[poses.size - 1] and walk.steps() == poses.size - 1
  }
}
