// The page plays only Puzzles, and a Puzzle can't be made without a route that wins its yard.
import ./solver { solve }
import ./spelling { can_win, is_won, wins_by }
import ./walk { Walk }
import ./yard { Yard }

pub type Puzzle { pub readonly solution: Walk }
  claim is_won(@solution)
  // Nobody can beat par.
  claim every other: Walk {
    if wins_by(other, @solution.yard, @solution.yard.start) {
      @solution.trail.size <= other.trail.size
    }
  }

// Returns none if there's no route to a winning pose.
pub fn Puzzle.of(take yard: Yard) -> Puzzle? {
  claim (result is not none) == can_win(yard, yard.start)
  claim if result is some(puzzle) { identical(puzzle.solution.yard, yard) }

  Puzzle { solution: try solve(Walk(yard)) }
}

pub fn Puzzle.start(self) -> Walk {
  // The route was checked in the very yard that the player is given, from the same start.
  claim identical(result.yard, @solution.yard) and @solution.trail.starts_with(result.trail)
  claim result.trail == @solution.yard.start

  Walk(@solution.yard)
}

// The fewest steps that win.
pub fn Puzzle.par(self) -> Int {
  claim result == @solution.trail.size - @solution.yard.start.size

  @solution.steps()
}
