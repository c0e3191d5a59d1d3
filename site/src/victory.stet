// What's said when she has won. It sits in the panel, so that her pose stays in view.
import icons { Icon }
import ./address
import ./bones { Bones }
import ./game
import ./rules/scores { Score, near_par }

pub view Victory() {
  <section class="victory" aria-label="You won">
    <h3>"Good girl!"</h3>
    <div class="award"><Bones count={game.score.bones()}/></div>
    <p role="status">{praise_for(game.score)}</p>
    <button class="primary" autofocus on.click={address.go_to_next()}>
      "Next yard"<Icon name={icons.arrow_right}/>
    </button>
  </section>
}

fn praise_for(score: Score) -> Text {
  match score.bones() {
    3 => "{score.steps} steps. There’s no shorter way."
    2 => "{score.steps} steps. Do it in {score.par} for a third bone."
    else => "{score.steps} steps. Do it in {near_par(score.par)} for a second bone."
  }
}
