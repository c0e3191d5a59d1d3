import ./helpers { planned, sketched }

fn yard() -> Yard { sketched("WAG", "..C_T ..... .#... .@<<<").yard }
fn squares(plan: Plan) -> List<(Int, Int)> { plan.spots.map(spot => (spot.x, spot.y)) }

test "a plan begins with any part, on any snow or gap, even under her" {
  var plan = Plan(yard())
  expect plan.begin(2, Spot { x: 2, y: 0 }) == :blocked(:block('C'))
  expect plan.begin(2, Spot { x: -1, y: 0 }) == :blocked(:fence) and plan.is_empty()
  expect plan.begin(2, Spot { x: 2, y: 3 }) is none
  expect plan.part(2) == Spot { x: 2, y: 3 } and plan.part(1) is none and plan.part(3) is none
}

test "a plan grows at either end, until no part is left there" {
  var plan = planned(yard(), 2, 4, 1, "D")
  expect plan.grow(:tail, :down) == :no_part_left
  expect plan.grow(:head, :down) == :planned
  expect plan.grow(:head, :left) == :blocked(:block('C'))
  expect plan.first == 2 and squares(plan) == [(3, 0), (3, 1)]

  plan = planned(yard(), 2, 3, 2, "D")
  expect plan.grow(:head, :right) is none and plan.grow(:head, :up) is none
  expect plan.grow(:head, :down) == :no_part_left
  expect plan.first == 0 and squares(plan) == [(3, 0), (3, 1), (2, 1), (2, 2)]
}

test "the next part at an end is the one beyond it, until none is left" {
  (front, back) = (planned(yard(), 0, 1, 1, "D"), planned(yard(), 2, 4, 1, "D"))
  expect front.next_at(:head) is none and front.next_at(:tail) == 2
  expect back.next_at(:head) == 1 and back.next_at(:tail) is none
}

test "rubbing out takes the part at the chosen end of a plan" {
  var plan = planned(yard(), 0, 1, 1, "DRR")
  plan.rub_out(:head)
  plan.rub_out(:tail)
  expect plan.first == 1 and squares(plan) == [(0, 1), (1, 1)]
  for _ in 0..2 { plan.rub_out(:head) }
  expect plan.is_empty()
}
