// Keeps rude words out of the yards, since her letters can spell anything as they slide by.
import ./lines { Line, is_whole_run }
import ./spelling { letter_at }
import ./walk { Walk }
import ./words
import ./yard { Yard }

// Whether no pose that she can reach makes any of the yard's words a rude one.
pub spec fn is_polite(yard: Yard) -> Bool {
  every walk: Walk {
    every line: Line {
      if identical(walk.yard, yard) and is_whole_run(yard.ground, line) {
        every word in words.rude { not shows(walk, line, word) }
      }
    }
  }
}

spec fn shows(walk: Walk, line: Line, word: [Char]) -> Bool {
  word.size == line.size and (every i, letter in word { letter_at(walk, line.spot(i)) == letter })
}
