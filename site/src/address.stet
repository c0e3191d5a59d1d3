// The address says which yard is open, so that Back, a reload and a shared link all work.
import browser
import router
import widgets/toasts
import ./game
import ./planning
import ./progress
import ./rules/builder { DogSize }
import ./rules/choice { Choice, LevelNumber, Opened, Seed, seed_count }

pub task follow_address {
  restart on router.url

  id = router.query("yard")
  if Choice.parse(id else "") is some(named) {
    open(named)
    return
  }

  // The first unfinished yard differs by player and over time, so the address has to name it.
  if id is not none { toasts.show("There’s no such yard, so here’s another.") }
  open(progress.first_unfinished())
  router.replace("?yard={game.choice.id()}")
}

// Back and Forward may stay in one yard, or bring back a page that the browser kept just as it was
// left. Either way, another page may have saved a newer walk or plan meanwhile.
pub fn follow_history() {
  window.on_popstate(_ => take_up(game.opened))
  window.on_pageshow(event => if event.persisted { take_up(game.opened) })
}

// Choosing the yard that's already open leaves everything as it is.
fn open(choice: Choice) {
  if choice != game.choice { take_up(choice.open()) }
}

// Shows the yard as it was last saved, just as a reload would.
fn take_up(take opened: Opened) {
  progress.read_again()
  game.take_up(opened)
  planning.take_up()
}

pub fn go_to(choice: Choice) {
  if choice != game.choice { router.push("?yard={choice.id()}") }
}

pub fn go_to_fresh(size: DogSize) { go_to(:fresh(size, Seed(Random.below(seed_count)))) }

// After the numbered yards, there's always fresh snow.
pub fn go_to_next() {
  match game.choice {
    :numbered(number) => {
      if LevelNumber.of(number + 1) is some(next) {
        go_to(:numbered(next))
      } else {
        go_to_fresh(:longest)
      }
    }
    :daily(_) => go_to_fresh(:longer)
    :fresh(size, _) => go_to_fresh(size)
  }
}
