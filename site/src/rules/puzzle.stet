// The page plays only Puzzles, and a Puzzle can't be made without a route that wins its yard.
import ./grid { Direction }
import ./spelling { is_won }
import ./walk { Walk, walk_along }
import ./yard { Yard }

pub type Puzzle { pub readonly solution: Walk }
  claim is_won(@solution)

// Returns none unless she can walk this route, and it leaves her in a winning pose.
pub fn Puzzle.checked(take yard: Yard, route: [Direction]) -> Puzzle? {
  solution = try walk_along(yard, route)
  if is_won(solution) { Puzzle { solution } } else { none }
}

pub fn Puzzle.start(self) -> Walk {
  // The route was checked in the very yard that the player is given, from the same start.
  claim identical(result.yard, @solution.yard) and @solution.trail.starts_with(result.trail)

  Walk(@solution.yard)
}

// The number of steps to match.
pub fn Puzzle.par(self) -> Int { @solution.steps() }
