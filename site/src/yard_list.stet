// The dialog in which to choose a yard. All of them are open from the start.
import icons { Icon }
import locale
import time
import widgets/dialog
import ./address
import ./bones { Bones }
import ./game
import ./progress
import ./rules/builder { DogSize }
import ./rules/choice { Choice, Edition }

pub view YardList(on.close) {
  var today = Choice.daily(locale.local_date(Clock.now()) else time.date(Clock.now())).edition()

  fn choose(choice: Choice) {
    address.go_to(choice)
    on.close()
  }

  <dialog.Dialog class="yard-list" aria-label="Yards" on.close={on.close()}>
    <header>
      <h2>"Yards"</h2>
      <p id="total">"{progress.total_bones} of {progress.numbered_yards.size * 3} bones"</p>
      <button class="ghost icon" aria-label="Close" on.click={on.close()}>
        <Icon name={icons.x}/>
      </button>
    </header>
    <div class="numbered">
      for choice in progress.numbered_yards key choice.id() {
        <Tile edition={choice.edition()} mark={choice.id()} on.choose={choose(choice)}/>
      }
    </div>
    <div class="endless">
      <section>
        <h3>"New every day"</h3>
        <Tile edition={@today} mark="★" on.choose={choose(@today.choice)}/>
      </section>
      <section>
        <h3>"Fresh snow, for a dog who is"</h3>
        <div class="sizes">
          for size in DogSize.all {
            <button
              on.click={
                address.go_to_fresh(size)
                on.close()
              }
            >
              {size.label}
            </button>
          }
        </div>
      </section>
    </div>
  </dialog.Dialog>
}

view Tile(edition: Edition, mark: Str, on.choose) {
  bones = progress.bones_in(edition)
  is_open = edition == game.edition

  <button
    class="plain tile"
    class.done={bones > 0}
    aria-current={if is_open { "true" }}
    autofocus={is_open}
    on.click={on.choose()}
  >
    <b aria-hidden="true">{mark}</b>
    <span class="title">{edition.choice.title()}</span>
    <Bones count={bones}/>
  </button>
}
