import browser
import icons { Icon }
import widgets/toasts
import widgets/tooltips
import ./address
import ./clicks
import ./game
import ./help { Help }
import ./keys
import ./panel { Panel }
import ./planning
import ./sound
import ./speaker { Speaker, WebAudio }
import ./stage { Stage }
import ./yard_list { YardList }

with Speaker = WebAudio {}

// Every tone goes through the one function that checks whether it should be played.
claim never uses Speaker.play except [sound.play]

// While planning is on, no control reaches her walk.
claim before game.step(_) { not planning.is_on }
claim before game.lead_to(_) { not planning.is_on }
claim before game.undo() { not planning.is_on }
claim before game.start_over() { not planning.is_on }

type Popup = yards | help

var popup: Popup? = none

view Page() {
  <div
    class="page"
    on.mount={
      clicks.drop_strays(element)
      address.follow_history()
    }
    on.keydown={keys.press(event)}
  >
    <Banner/>
    <main><Stage/><Panel/></main>
    if @popup == :yards { <YardList on.close={@popup = none}/> }
    if @popup == :help { <Help on.close={@popup = none}/> }
    <toasts.ToastList/>
    <tooltips.Tooltips/>
  </div>
}

view Banner() {
  <header class="banner">
    <h1>"The Dachshund’s Sweater"</h1>
    <button class="ghost" aria-label="Yards" on.click={@popup = :yards}>
      <Icon name={icons.layout_grid}/><span class="wide-only">"Yards"</span>
    </button>
    <button class="ghost" aria-label="How to play" on.click={@popup = :help}>
      <Icon name={icons.circle_question_mark}/><span class="wide-only">"How to play"</span>
    </button>
    <button
      class="ghost"
      aria-label="Sound"
      aria-pressed={sound.is_on}
      data-tip="Sound"
      on.click={sound.toggle()}
    >
      <Icon name={if sound.is_on { icons.volume_2 } else { icons.volume_x }}/>
    </button>
  </header>
}
