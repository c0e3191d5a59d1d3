// Keeps rude words out of the yards, since her letters can spell anything as they slide by.
import ./grid { Spot }
import ./ground { Ground }
import ./lines { Heading, Line, is_whole_run }
import ./plan { Plan }
import ./pose { Pose }
import ./spelling { letter_at }
import ./walk { Walk }
import ./words
import ./yard { Yard }

// Whether there's no rude word on the sweater or the blocks, and no pose that she can reach, and no
// plan at all, makes any of the yard's words a rude one.
pub spec fn is_polite(yard: Yard) -> Bool {
  sweater_is_polite(yard.sweater) and blocks_are_polite(yard.ground) and poses_are_polite(yard)
}

// She can lie facing either way, so her letters are read from both ends.
spec fn sweater_is_polite(sweater: [Char]) -> Bool {
  every word in words.rude {
    every at in 0..=sweater.size - word.size {
      (any i, letter in word { sweater[at + i] != letter })
        and (any i, letter in word { sweater[at + word.size - 1 - i] != letter })
    }
  }
}

// A word may begin on any square, even in the middle of a longer one.
spec fn blocks_are_polite(ground: Ground) -> Bool {
  every y, row in ground.rows {
    every x in 0..row.size {
      every word in words.rude {
        (any i, letter in word { not has_block(ground, x + i, y, letter) })
          and (any i, letter in word { not has_block(ground, x, y + i, letter) })
      }
    }
  }
}

spec fn has_block(ground: Ground, x: Int, y: Int, letter: Char) -> Bool {
  0 <= y < ground.rows.size and 0 <= x < ground.rows[y].size and ground.rows[y][x] == :block(letter)
}

spec fn poses_are_polite(yard: Yard) -> Bool {
  every pose: Pose {
    every line: Line {
      every word in words.rude {
        not (identical(pose.yard(), yard) and shows(pose, line, word))
      }
    }
  }
}

pub spec fn shows(pose: Pose, line: Line, word: [Char]) -> Bool {
  is_whole_run(pose.yard().ground, line)
    and word.size == line.size
    and (every i, letter in word { letter_at(pose, line.spot(i)) == letter })
}

// This goes by her letters and doesn't search, so it covers plans that she couldn't get into.
pub fn might_be_rude(yard: Yard) -> Bool {
  claim result or is_polite(yard)

  prove every pose: Pose {
    every line: Line {
      every word in words.rude {
        if identical(pose.yard(), yard) and shows(pose, line, word) {
          could_spell(yard, line, word)
        }
      }
    }
  } by {
    if pose is :walked(walk) { could_spell_what_shows(walk, line, word) }
    if pose is :planned(plan) { could_spell_what_is_planned(plan, line, word) }
  }

  is_rude_sweater(yard.sweater)
    or has_rude_blocks(yard.ground)
    or yard.lines.any(line => words.rude.any(word => could_spell(yard, line, word)))
}

fn is_rude_sweater(sweater: [Char]) -> Bool {
  claim result == not sweater_is_polite(sweater)

  words.rude.any(word => {
    any at in 0..=sweater.size - word.size {
      letters = sweater[at..at + word.size]
      letters == word or letters.reversed() == word
    }
  })
}

fn has_rude_blocks(ground: Ground) -> Bool {
  claim result == not blocks_are_polite(ground)

  any y, row in ground.rows {
    any x in 0..row.size {
      words.rude.any(word => {
        blocks_spell(ground, Spot { x, y }, :across, word)
          or blocks_spell(ground, Spot { x, y }, :down, word)
      })
    }
  }
}

fn blocks_spell(ground: Ground, start: Spot, heading: Heading, word: [Char]) -> Bool {
  line = Line { start, heading, size: word.size }
  every i, letter in word { ground.at(line.spot(i)) == :block(letter) }
}

// The blocks have to match, and each two gaps need segments that could lie in them together.
fn could_spell(yard: Yard, line: Line, word: [Char]) -> Bool {
  word.size == line.size
    and (every i, letter in word {
      yard.ground.at(line.spot(i)) == :block(letter)
        or (every j, other in word {
          yard.ground.at(line.spot(i)) == :gap
            and (yard.ground.at(line.spot(j)) != :gap
              or could_lie_apart(yard.sweater, letter, other, (i - j).abs()))
        })
    })
}

fn could_lie_apart(sweater: [Char], one: Char, other: Char, squares: Int) -> Bool {
  any i in 0..sweater.size {
    any j in 0..sweater.size {
      sweater[i] == one and sweater[j] == other and could_span((i - j).abs(), squares)
    }
  }
}

// She can take up slack in a bend, but only two segments at a time.
fn could_span(segments: Int, squares: Int) -> Bool {
  segments >= squares and (segments - squares) % 2 == 0
}

proof fn could_spell_what_shows(walk: Walk, line: Line, word: [Char]) {
  claim if shows(:walked(walk), line, word) { could_spell(walk.yard, line, word) }

  prove every i in 0..walk.yard.dog_length() {
    every j in 0..=i { could_span(i - j, walk.part(i).distance_to(walk.part(j))) }
  } by {
    her_parts_span(walk, j, i)
  }
}

proof fn her_parts_span(walk: Walk, front: Int, back: Int) {
  require 0 <= front <= back < walk.yard.dog_length()
  decreases back
  claim could_span(back - front, walk.part(back).distance_to(walk.part(front)))

  if back > front { her_parts_span(walk, front, back - 1) }
}

proof fn could_spell_what_is_planned(plan: Plan, line: Line, word: [Char]) {
  claim if shows(:planned(plan), line, word) { could_spell(plan.yard, line, word) }

  prove every i in 0..plan.spots.size {
    every j in 0..=i { could_span(i - j, plan.spots[i].distance_to(plan.spots[j])) }
  } by {
    planned_parts_span(plan, j, i)
  }
}

proof fn planned_parts_span(plan: Plan, front: Int, back: Int) {
  require 0 <= front <= back < plan.spots.size
  decreases back
  claim could_span(back - front, plan.spots[back].distance_to(plan.spots[front]))

  if back > front { planned_parts_span(plan, front, back - 1) }
}
