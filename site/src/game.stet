// The game that's being played.
import ./rules/levels

pub var walk = levels.puzzles[0].start()
