// Decides which letter a square shows while she walks: hers or a block's, then a hint's, and then a
// plan's. The last two are only reminders, so spelling.stet, which judges her words, never asks.
//
// A reminder is held back while it would make a rude word with the letters that come before it, as
// the H of CHAT would with her S.
import ./grid { Spot }
import ./hint { Hint }
import ./lines { Line }
import ./plan { Plan }
import ./pose { Pose }
import ./rudeness { is_polite, shows }
import ./spelling { is_won, letter_at }
import ./walk { Walk }
import ./words
import ./yard { Yard }

pub type Showing = own(Char) | hinted(Char) | planned(Char)

pub fn Showing.letter(self) -> Char {
  match self {
    :own(letter) | :hinted(letter) | :planned(letter) => letter
  }
}

// What the list of words has for this square.
pub fn in_words(plan: Plan, walk: Walk, hint: Hint?, spot: Spot) -> Showing? {
  spec first = own_or_hinted(walk, hint, spot)
  claim if first is not none { result == first }
  claim if first is none and result is some(shown) {
    shown is :planned(letter) and Pose.planned(plan).has_letter_on(spot, letter)
  }

  // A plan's letter is held back from any rude word.
  claim every line in walk.yard.lines {
    every word in words.rude {
      if line.spots().has(spot) and plan_would_spell(plan, walk, hint, line, word) {
        result == first
      }
    }
  }

  // Nothing but a rude word keeps it from any other square.
  claim every i, letter in plan.yard.sweater {
    if plan.part(i + 1) == spot and first is none and result != :planned(letter) {
      any line in walk.yard.lines {
        line.spots().has(spot)
          and (any word in words.rude { plan_would_spell(plan, walk, hint, line, word) })
      }
    }
  }

  if own_or_hinted(walk, hint, spot) is some(shown) { return shown }
  letter = try Pose.planned(plan).letter_on(spot)
  is_held_back =
    lines_through(walk.yard, spot).any(line => is_rude_with_plan(plan, walk, hint, line))
  if is_held_back { none } else { :planned(letter) }
}

// In the yard, any part of her hides what's beneath it, even her head, and a win hides the plan's
// letters.
pub fn in_yard(plan: Plan, walk: Walk, hint: Hint?, spot: Spot) -> Showing? {
  spec listed = in_words(plan, walk, hint, spot)
  spec is_under_her = any number in 0..walk.yard.dog_length() { walk.part(number) == spot }
  claim if is_under_her or (is_won(walk) and listed is some(:planned(_))) {
    result is none
  } else {
    result == listed
  }

  if walk.pose().has(spot) { return none }
  shown = try in_words(plan, walk, hint, spot)
  if shown is :planned(_) and is_won(walk) { none } else { shown }
}

fn own_or_hinted(walk: Walk, hint: Hint?, spot: Spot) -> Showing? {
  spec own = letter_at(:walked(walk), spot)
  claim if own is some(letter) { result == :own(letter) }
  claim if own is none and result is some(shown) {
    shown is :hinted(letter)
      and hint is some(given)
      and letter_at(:walked(given.goal), spot) == letter
  }

  // A hint's letter is held back from any rude word.
  claim every line in walk.yard.lines {
    every word in words.rude {
      if own is none
          and line.spots().has(spot)
          and hint is some(given)
          and hint_would_spell(walk, given, line, word) {
        result is none
      }
    }
  }

  if letter_at(:walked(walk), spot) is some(letter) { return :own(letter) }
  given = try hint
  letter = try letter_at(:walked(given.goal), spot)
  is_held_back = lines_through(walk.yard, spot).any(line => is_rude_with_hint(walk, given, line))
  if is_held_back { none } else { :hinted(letter) }
}

fn lines_through(yard: Yard, spot: Spot) -> List<Line> {
  yard.lines.filter(line => line.spots().has(spot))
}

fn is_rude_with_hint(walk: Walk, hint: Hint, line: Line) -> Bool {
  claim result == any word in words.rude { hint_would_spell(walk, hint, line, word) }

  letters = List.filled_by(line.size, i => {
    letter_at(:walked(walk), line.spot(i)) else letter_at(:walked(hint.goal), line.spot(i))
  })

  is_rude(letters)
}

fn is_rude_with_plan(plan: Plan, walk: Walk, hint: Hint?, line: Line) -> Bool {
  claim result == any word in words.rude { plan_would_spell(plan, walk, hint, line, word) }

  letters = List.filled_by(line.size, i => {
    own_or_hinted(walk, hint, line.spot(i))?.letter()
      else Pose.planned(plan).letter_on(line.spot(i))
  })

  is_rude(letters)
}

fn is_rude(letters: [Char?]) -> Bool { words.rude.any(word => spells(letters, word)) }

fn spells(letters: [Char?], word: [Char]) -> Bool {
  word.size == letters.size and (every i, letter in word { letters[i] == letter })
}

spec fn hint_would_spell(walk: Walk, hint: Hint, line: Line, word: [Char]) -> Bool {
  word.size == line.size
    and (every i, letter in word {
      match letter_at(:walked(walk), line.spot(i)) {
        some(own) => own == letter
        none => letter_at(:walked(hint.goal), line.spot(i)) == letter
      }
    })
}

spec fn plan_would_spell(plan: Plan, walk: Walk, hint: Hint?, line: Line, word: [Char]) -> Bool {
  word.size == line.size
    and (every i, letter in word {
      match own_or_hinted(walk, hint, line.spot(i)) {
        some(first) => first.letter() == letter
        none => Pose.planned(plan).has_letter_on(line.spot(i), letter)
      }
    })
}

// No mix of her letters and a hint's makes a rude word.
proof fn hints_are_polite(walk: Walk, hint: Hint?, line: Line, word: [Char]) {
  require is_polite(walk.yard) and walk.yard.lines.has(line)
  require any listed in words.rude { listed == word }
  claim not is_spelled_without_plan(walk, hint, line, word)

  // Her letters alone can't spell it, so one of them would have to be the hint's.
  prove not shows(:walked(walk), line, word)

  if is_spelled_without_plan(walk, hint, line, word) and hint is some(given) {
    prove hint_would_spell(walk, given, line, word)
    prove every i, letter in word { letter_at(:walked(walk), line.spot(i)) == letter } by {
      prove line.spots()[i] == line.spot(i)
    }
  }
}

spec fn is_spelled_without_plan(walk: Walk, hint: Hint?, line: Line, word: [Char]) -> Bool {
  word.size == line.size
    and (every i, letter in word { own_or_hinted(walk, hint, line.spot(i))?.letter() == letter })
}

// No mix of her letters, a hint's and a plan's makes a rude word.
pub proof fn what_shows_is_polite(plan: Plan, walk: Walk, hint: Hint?, line: Line) {
  require is_polite(walk.yard) and walk.yard.lines.has(line)
  claim every word in words.rude { not is_in_view(plan, walk, hint, line, word) } by {
    // Without the plan's letters it can't be spelled, so one of them would have to show.
    hints_are_polite(walk, hint, line, word)
    if is_in_view(plan, walk, hint, line, word) { all_are_held_back(plan, walk, hint, line, word) }
  }
}

spec fn is_in_view(plan: Plan, walk: Walk, hint: Hint?, line: Line, word: [Char]) -> Bool {
  word.size == line.size
    and (every i, letter in word { in_words(plan, walk, hint, line.spot(i))?.letter() == letter })
}

proof fn all_are_held_back(plan: Plan, walk: Walk, hint: Hint?, line: Line, word: [Char]) {
  require walk.yard.lines.has(line) and is_in_view(plan, walk, hint, line, word)
  require any listed in words.rude { listed == word }
  claim every i in 0..line.size {
    in_words(plan, walk, hint, line.spot(i)) == own_or_hinted(walk, hint, line.spot(i))
  }

  prove plan_would_spell(plan, walk, hint, line, word)
  prove every i in 0..line.size {
    in_words(plan, walk, hint, line.spot(i)) == own_or_hinted(walk, hint, line.spot(i))
  } by {
    prove line.spots()[i] == line.spot(i)
  }
}
