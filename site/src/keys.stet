// What the keyboard does.
import ./game
import ./rules/grid { Direction }

table direction_of(key: Str) -> Direction? {
  "arrowup" or "w"    => :up
  "arrowdown" or "s"  => :down
  "arrowleft" or "a"  => :left
  "arrowright" or "d" => :right
  else                => none
}

pub fn press(event: KeyEvent) {
  if event.ctrl or event.meta or event.alt { return }
  direction = direction_of(event.key.lower_ascii()) else return
  event.prevent_default()
  game.step(direction)
}
