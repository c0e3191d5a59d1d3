// The scores that this browser keeps.
import storage
import ./rules/choice { Choice, Edition, LevelNumber }
import ./rules/levels { levels }
import ./rules/scores { Score, Scores }

live saved = storage.slot("scores", Scores {})

pub live numbered_yards = List.filled_by(levels.size, i => Choice.numbered(LevelNumber(i + 1)))
pub live total_bones = @numbered_yards.sum(choice => bones_in(choice.edition()))

pub fn best_in(edition: Edition) -> Score? { @saved.value.best.get(edition.key()) }
pub fn bones_in(edition: Edition) -> Int { @saved.value.bones_in(edition.key()) }

// Where someone who comes back would want to start.
pub fn first_unfinished() -> Choice {
  @numbered_yards.first_where(choice => bones_in(choice.edition()) == 0) else :numbered(1)
}

pub fn record(edition: Edition, score: Score) {
  @saved.change(it => it.record(edition.key(), score))
}
