// The controls steer her, or while planning they draw instead.
import ./game
import ./planning
import ./rules/grid { Direction, Spot }

// Whether there's no step, or no part of a plan, to take back.
pub live is_at_start = if planning.is_on {
  planning.plan.is_empty()
} else {
  game.walk.steps() == 0
}

pub live can_undo = if planning.is_on { planning.can_undo } else { game.can_undo }

pub fn step(direction: Direction) {
  if planning.is_on { planning.step(direction) } else { game.step(direction) }
}

pub fn lead_to(target: Spot) {
  if planning.is_on { planning.lead_to(target) } else { game.lead_to(target) }
}

// The squares that `lead_to` would take her through, or add to the plan.
pub fn squares_toward(target: Spot) -> List<Spot> {
  if planning.is_on { planning.squares_toward(target) } else { game.squares_toward(target) }
}

pub fn undo() {
  if planning.is_on { planning.undo() } else { game.undo() }
}

pub fn start_over() {
  if planning.is_on { planning.start_over() } else { game.start_over() }
}

pub fn ask_for_hint() {
  if planning.is_on { planning.toggle() }
  game.ask_for_hint(planning.plan)
}

// Enter places the first part only while the yard has the focus, since it also presses buttons.
pub fn offer_marker() {
  if planning.is_choosing { Window.focus("yard") }
}
