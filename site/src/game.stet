// The game that's being played.
import ./rules/grid { Direction }
import ./rules/levels
import ./rules/spelling

pub var walk = levels.puzzles[0].start()

pub live is_won = spelling.is_won(@walk)

// She settles down as soon as she has won, so that a held key can't carry her past the answer.
pub fn step(direction: Direction) {
  if not @is_won { _ = @walk.step(direction) }
}
