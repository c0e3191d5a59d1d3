// What a screen reader is told of the yard.
import ./game
import ./planning
import ./rules/grid { Spot }
import ./rules/plan { End }

pub live of_yard = "The yard. Her nose is in {name_of(game.walk.nose())}.{@of_plan}"

live of_plan = {
  end = if planning.is_on { planning.growing_end } else { End.tail }
  match planning.plan.tip(end) {
    some(tip) => " The plan’s {end.name} end is in {name_of(tip)}."
    none if planning.is_on => " The marker is in {name_of(planning.marker)}."
    none => ""
  }
}

fn name_of(spot: Spot) -> Text { "column {spot.x + 1}, row {spot.y + 1}" }
