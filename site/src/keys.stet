// What the keyboard does.
import widgets/shortcuts { Command }
import ./controls
import ./planning
import ./rules/grid { Direction }

pub type Order = step(Direction) | undo | start_over | hint | plan | next_part | switch_ends

// The help lists these, and explains steering in words.
pub const listed_keys: List<Command<Order>> = [
  Command { id: :undo, label: "Undo", keys: "z" },
  Command { id: :start_over, label: "Start over", keys: "r" },
  Command { id: :hint, label: "Hint", keys: "h" },
  Command { id: :plan, label: "Plan, or stop planning", keys: "p" },
  Command { id: :next_part, label: "Begin a plan with her next part", keys: "n" },
  Command { id: :switch_ends, label: "Switch the plan’s ends", keys: "e" },
]

const other_keys: List<Command<Order>> = [
  Command { id: :step(:up), label: "Up", keys: "up" },
  Command { id: :step(:down), label: "Down", keys: "down" },
  Command { id: :step(:left), label: "Left", keys: "left" },
  Command { id: :step(:right), label: "Right", keys: "right" },
  Command { id: :step(:up), label: "Up", keys: "w" },
  Command { id: :step(:down), label: "Down", keys: "s" },
  Command { id: :step(:left), label: "Left", keys: "a" },
  Command { id: :step(:right), label: "Right", keys: "d" },
  Command { id: :undo, label: "Undo", keys: "mod+z" },
  Command { id: :undo, label: "Undo", keys: "backspace" },
]

var listener = shortcuts.Listener()

fn order_for(event: KeyEvent) -> Order? { @listener.press(event, listed_keys + other_keys) }

pub fn press(event: KeyEvent) {
  order = order_for(event) else return
  match order {
    :step(direction) => controls.step(direction)
    // A held key stops at the start, so that it can't run on into what Start over dropped.
    :undo => if not event.repeat or not controls.is_at_start { controls.undo() }
    :start_over => controls.start_over()
    // A held key would go straight on to the second hint, which gives away the way.
    :hint => if not event.repeat { controls.ask_for_hint() }
    :plan => if not event.repeat { planning.toggle() }
    :next_part => if not event.repeat { planning.choose_next() }
    :switch_ends => if not event.repeat { planning.switch_ends() }
  }

  controls.offer_marker()
}
