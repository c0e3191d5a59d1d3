// The address says which yard is open, so that Back, a reload and a shared link all work.
import router
import widgets/toasts
import ./game
import ./progress
import ./rules/builder { DogSize }
import ./rules/choice { Choice, LevelNumber, Seed, seed_count }

pub task follow_address {
  restart on router.url

  id = router.query("yard")
  named = Choice.parse(id else "")
  if id is not none and named is none { toasts.show("There’s no such yard, so here’s another.") }
  game.open(named else progress.first_unfinished())
}

pub fn go_to(choice: Choice) {
  if choice == game.choice { return }

  // The bare address means the first unfinished yard, which may be another by the time of a Back.
  router.replace("?yard={game.choice.id()}")
  router.push("?yard={choice.id()}")
}

pub fn go_to_fresh(size: DogSize) { go_to(:fresh(size, Seed(Random.below(seed_count)))) }

// After the numbered yards, there's always fresh snow.
pub fn go_to_next() {
  match game.choice {
    :numbered(number) => {
      if LevelNumber.of(number + 1) is some(next) {
        go_to(:numbered(next))
      } else {
        go_to_fresh(:longest)
      }
    }
    :daily(_) => go_to_fresh(:longer)
    :fresh(size, _) => go_to_fresh(size)
  }
}
