import icons { Icon }
import widgets/toasts
import ./keys
import ./panel { Panel }
import ./stage { Stage }
import ./yard_list { YardList }

view Page() {
  var shows_yards = false

  <div class="page" on.keydown={keys.press(event)}>
    <header class="banner">
      <h1>"The Dachshund’s Sweater"</h1>
      <button class="ghost" aria-label="Yards" on.click={@shows_yards = true}>
        <Icon name={icons.layout_grid}/><span class="wide-only">"Yards"</span>
      </button>
    </header>
    <main><Stage/><Panel/></main>
    if @shows_yards { <YardList on.close={@shows_yards = false}/> }
    <toasts.ToastList/>
  </div>
}
