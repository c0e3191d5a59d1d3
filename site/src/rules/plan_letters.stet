// The plan's letters, as they show while she walks. They're only a reminder, so spelling.stet,
// which judges her words, knows nothing of them.
import ./grid { Spot }
import ./hint { Hint }
import ./lines { Line }
import ./plan { Plan }
import ./spelling { is_won, letter_at }
import ./walk { Walk }
import ./words

// The plan's letter for a square that has no letter of hers or a hint's. It's held back while it
// would make a rude word with theirs, as the H of CHAT would with her S before it.
pub fn in_words(plan: Plan, walk: Walk, hint: Hint?, spot: Spot) -> Char? {
  letter = try planned_for(plan, spot)
  if shown_first(walk, hint, spot) is not none { return none }
  lines = walk.yard.lines.filter(line => line.spots().has(spot))
  if lines.any(line => would_be_rude(plan, walk, hint, line)) { none } else { letter }
}

// In the yard, any part of her hides the letter, even her head, and a win hides them all.
pub fn in_yard(plan: Plan, walk: Walk, hint: Hint?, spot: Spot) -> Char? {
  if walk.pose().has(spot) or is_won(walk) { none } else { in_words(plan, walk, hint, spot) }
}

// Her head has no letter.
fn planned_for(plan: Plan, spot: Spot) -> Char? {
  plan.yard.sweater.get(plan.first + (try plan.spots.find(spot)) - 1)
}

fn shown_first(walk: Walk, hint: Hint?, spot: Spot) -> Char? {
  letter_at(walk, spot) else hint?.faint_letter(walk, spot)
}

fn would_be_rude(plan: Plan, walk: Walk, hint: Hint?, line: Line) -> Bool {
  letters = line.spots().map(spot => shown_first(walk, hint, spot) else planned_for(plan, spot))
  words.rude.any(word => {
    word.size == line.size and (every i, letter in word { letters[i] == letter })
  })
}
