// The scores that this browser keeps.
import storage
import ./rules/choice { Choice, LevelNumber }
import ./rules/levels { levels }
import ./rules/scores { Score, Scores }

live saved = storage.slot("scores", Scores {})

pub live numbered_yards = List.filled_by(levels.size, i => Choice.numbered(LevelNumber(i + 1)))
pub live total_bones = @numbered_yards.sum(bones_in)

pub fn best_in(choice: Choice) -> Score? { @saved.value.best.get(choice.id()) }
pub fn bones_in(choice: Choice) -> Int { @saved.value.bones_in(choice.id()) }

// Where someone who comes back would want to start.
pub fn first_unfinished() -> Choice {
  @numbered_yards.first_where(choice => bones_in(choice) == 0) else :numbered(1)
}

pub fn record(choice: Choice, score: Score) { @saved.change(it => it.record(choice.id(), score)) }
