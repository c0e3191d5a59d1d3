// The yard's words, as the panel lists them. While planning, they have the plan's letters alone.
import ./game
import ./planning
import ./rules/lines { Line }
import ./rules/showing { Showing }
import ./rules/spelling { letter_at, spelling }

pub data Word {
  line: Line,
  spelling: Text,
  letters: List<Showing?>,
  // The word as a hint spells it, and as the plan does, if a letter of theirs is showing.
  hinted: Text? = none,
  planned: Text? = none,
}

pub live verdicts = if planning.is_on { planning.verdicts } else { game.verdicts }

pub live words =
  game.walk.yard.lines.map(line => if planning.is_on { as_planned(line) } else { as_walked(line) })

fn as_planned(line: Line) -> Word {
  letters =
    line.spots().map(spot => letter_at(:planned(planning.plan), spot).map(it => Showing.own(it)))
  Word { line, spelling: spelling(:planned(planning.plan), line), letters }
}

fn as_walked(line: Line) -> Word {
  letters = line.spots().map(spot => showing.in_words(planning.plan, game.walk, game.hint, spot))
  var word = Word { line, spelling: spelling(:walked(game.walk), line), letters }
  if game.hint is some(hint) and word.letters.any(it => it is some(:hinted(_))) {
    word.hinted = spelling(:walked(hint.goal), line)
  }

  if word.letters.any(it => it is some(:planned(_))) {
    word.planned = spelling(:planned(planning.plan), line)
  }

  word
}
