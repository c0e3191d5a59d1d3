// The plan's letters, as they show while she walks. They're only a reminder, so spelling.stet,
// which judges her words, knows nothing of them.
import ./grid { Spot }
import ./hint { Hint, hints_are_polite }
import ./lines { Line }
import ./plan { Plan }
import ./pose { Pose }
import ./rudeness { is_polite }
import ./spelling { is_won, letter_at }
import ./walk { Walk }
import ./words

// The plan's letter for a square that has no letter of hers or a hint's. It's held back while it
// would make a rude word with theirs, as the H of CHAT would with her S before it.
pub fn in_words(plan: Plan, walk: Walk, hint: Hint?, spot: Spot) -> Char? {
  claim if result is some(letter) { Pose.planned(plan).has_letter_on(spot, letter) }
  claim if letter_at(:walked(walk), spot) is not none
      or hint?.faint_letter(walk, spot) is not none {
    result is none
  }

  // It's held back from any rude word.
  claim every line in walk.yard.lines {
    every word in words.rude {
      if line.spots().has(spot) and would_spell(plan, walk, hint, line, word) { result is none }
    }
  }

  // Nothing but a rude word keeps it from any other square.
  claim every i, letter in plan.yard.sweater {
    if plan.part(i + 1) == spot and shown_first(walk, hint, spot) is none and result != letter {
      any line in walk.yard.lines {
        line.spots().has(spot)
          and (any word in words.rude { would_spell(plan, walk, hint, line, word) })
      }
    }
  }

  letter = try Pose.planned(plan).letter_on(spot)
  if shown_first(walk, hint, spot) is not none { return none }
  lines = walk.yard.lines.filter(line => line.spots().has(spot))
  if lines.any(line => would_be_rude(plan, walk, hint, line)) { none } else { letter }
}

// In the yard, any part of her hides the letter, even her head, and a win hides them all.
pub fn in_yard(plan: Plan, walk: Walk, hint: Hint?, spot: Spot) -> Char? {
  claim if is_won(walk) or (any number in 0..walk.yard.dog_length() { walk.part(number) == spot }) {
    result is none
  } else {
    result == in_words(plan, walk, hint, spot)
  }

  if walk.pose().has(spot) or is_won(walk) { none } else { in_words(plan, walk, hint, spot) }
}

fn shown_first(walk: Walk, hint: Hint?, spot: Spot) -> Char? {
  letter_at(:walked(walk), spot) else hint?.faint_letter(walk, spot)
}

fn would_be_rude(plan: Plan, walk: Walk, hint: Hint?, line: Line) -> Bool {
  claim result == any word in words.rude { would_spell(plan, walk, hint, line, word) }

  letters = List.filled_by(line.size, i => would_show(plan, walk, hint, line.spot(i)))
  prove every word in words.rude {
    spells(letters, word) == would_spell(plan, walk, hint, line, word)
  }

  words.rude.any(word => spells(letters, word))
}

fn spells(letters: [Char?], word: [Char]) -> Bool {
  word.size == letters.size and (every i, letter in word { letters[i] == letter })
}

fn would_show(plan: Plan, walk: Walk, hint: Hint?, spot: Spot) -> Char? {
  shown_first(walk, hint, spot) else Pose.planned(plan).letter_on(spot)
}

spec fn would_spell(plan: Plan, walk: Walk, hint: Hint?, line: Line, word: [Char]) -> Bool {
  word.size == line.size
    and (every i, letter in word { would_show(plan, walk, hint, line.spot(i)) == letter })
}

// No mix of her letters, a hint's and a plan's makes a rude word.
pub proof fn plan_letters_are_polite(plan: Plan, walk: Walk, hint: Hint?, line: Line) {
  require is_polite(walk.yard) and walk.yard.lines.has(line)
  claim every word in words.rude { not is_in_view(plan, walk, hint, line, word) } by {
    // Without the plan's letters it can't be spelled, so one of them would have to show.
    a_letter_is_missing(walk, hint, line, word)
    if is_in_view(plan, walk, hint, line, word) { all_are_held_back(plan, walk, hint, line, word) }
  }
}

spec fn is_in_view(plan: Plan, walk: Walk, hint: Hint?, line: Line, word: [Char]) -> Bool {
  word.size == line.size
    and (every i, letter in word {
      letter_at(:walked(walk), line.spot(i)) == letter
        or hint?.faint_letter(walk, line.spot(i)) == letter
        or in_words(plan, walk, hint, line.spot(i)) == letter
    })
}

proof fn a_letter_is_missing(walk: Walk, hint: Hint?, line: Line, word: [Char]) {
  require is_polite(walk.yard) and walk.yard.lines.has(line)
  require any listed in words.rude { listed == word }
  claim word.size != line.size
    or (any i, letter in word {
      letter_at(:walked(walk), line.spot(i)) != letter
        and hint?.faint_letter(walk, line.spot(i)) != letter
    })

  if hint is some(given) { hints_are_polite(given, walk, line) }
}

proof fn all_are_held_back(plan: Plan, walk: Walk, hint: Hint?, line: Line, word: [Char]) {
  require walk.yard.lines.has(line) and is_in_view(plan, walk, hint, line, word)
  require any listed in words.rude { listed == word }
  claim every i in 0..line.size { in_words(plan, walk, hint, line.spot(i)) is none }

  prove every i, letter in word { would_show(plan, walk, hint, line.spot(i)) == letter }
  prove every i in 0..line.size { in_words(plan, walk, hint, line.spot(i)) is none } by {
    prove line.spots()[i] == line.spot(i)
  }
}
