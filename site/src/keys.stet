// What the keyboard does.
import widgets/shortcuts { Command }
import ./game
import ./rules/grid { Direction }

pub type Order = step(Direction) | undo | start_over | hint

// The help lists these, and explains steering in words.
pub const listed_keys: List<Command<Order>> = [
  Command { id: :undo, label: "Undo", keys: "z" },
  Command { id: :start_over, label: "Start over", keys: "r" },
  Command { id: :hint, label: "Hint", keys: "h" },
]

const other_keys: List<Command<Order>> = [
  Command { id: :step(:up), label: "Up", keys: "up" },
  Command { id: :step(:down), label: "Down", keys: "down" },
  Command { id: :step(:left), label: "Left", keys: "left" },
  Command { id: :step(:right), label: "Right", keys: "right" },
  Command { id: :step(:up), label: "Up", keys: "w" },
  Command { id: :step(:down), label: "Down", keys: "s" },
  Command { id: :step(:left), label: "Left", keys: "a" },
  Command { id: :step(:right), label: "Right", keys: "d" },
  Command { id: :undo, label: "Undo", keys: "mod+z" },
  Command { id: :undo, label: "Undo", keys: "backspace" },
]

var listener = shortcuts.Listener()

pub fn press(event: KeyEvent) {
  order = @listener.press(event, listed_keys + other_keys) else return
  match order {
    :step(direction) => game.step(direction)
    // A held key stops at the start, so that it can't run on into what Start over dropped.
    :undo => if not event.repeat or game.walk.steps() > 0 { game.undo() }
    :start_over => game.start_over()
    // A held key would go straight on to the second hint, which gives away the way.
    :hint => if not event.repeat { game.ask_for_hint() }
  }
}
