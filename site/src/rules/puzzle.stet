// The page plays only Puzzles, and a Puzzle can't be made without a route that wins its yard.
import ./solver { solve }
import ./spelling { is_won }
import ./walk { Walk }
import ./yard { Yard }

pub type Puzzle { pub readonly solution: Walk }
  claim is_won(@solution)

// Returns none if there's no route to a winning pose.
pub fn Puzzle.of(take yard: Yard) -> Puzzle? {
  claim if result is some(puzzle) { identical(puzzle.solution.yard, yard) }

  Puzzle { solution: try solve(Walk(yard)) }
}

pub fn Puzzle.start(self) -> Walk {
  // The route was checked in the very yard that the player is given, from the same start.
  claim identical(result.yard, @solution.yard) and @solution.trail.starts_with(result.trail)
  claim result.trail == @solution.yard.start

  Walk(@solution.yard)
}

// The fewest steps that win.
pub fn Puzzle.par(self) -> Int { @solution.steps() }
