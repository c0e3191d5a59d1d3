// What's said when she has won. It sits in the panel, so that her pose stays in view.
import icons { Icon }
import ./address
import ./game

pub view Victory() {
  <section class="victory" aria-label="You won">
    <h3>"Good girl!"</h3>
    <p role="status">"She did it in {game.walk.steps()} steps."</p>
    <button class="primary" autofocus on.click={address.go_to_next()}>
      "Next yard"<Icon name={icons.arrow_right}/>
    </button>
  </section>
}
