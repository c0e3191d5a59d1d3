// The words, the count of steps and the buttons, beside the yard.
import icons { Icon }
import ./game
import ./picture/blocks { paint_of_line }
import ./progress
import ./remarks { wording_of }
import ./rules/grid { Direction }
import ./rules/lines { Line }
import ./rules/remark { remark_on }
import ./rules/spelling { Verdict, letter_at, spelling }
import ./victory { Victory }

// The victory card takes the arrows' place. It waits a moment, so that she can be seen to arrive,
// and so that one tap too many doesn't land on its button.
var has_waited = false
live shows_victory = game.is_won and @has_waited

task wait_after_win {
  restart on game.is_won

  @has_waited = false
  await sleep(600ms)
  @has_waited = game.is_won
}

pub view Panel() {
  <aside class="panel">
    <header>
      <hgroup><p>{game.choice.caption()}</p><h2>{game.choice.title()}</h2></hgroup>
      <dl class="count">
        <div><dt>"Steps"</dt><dd id="steps">{game.walk.steps()}</dd></div>
        <div><dt>"Par"</dt><dd id="par">{game.puzzle.par()}</dd></div>
        if progress.best_in(game.edition) is some(best) {
          <div><dt>"Best"</dt><dd id="best">{best.steps}</dd></div>
        }
      </dl>
    </header>
    <Sweater/>
    <ul class="words" aria-label="Words">
      for i, line in game.walk.yard.lines key i { <Word number={i} line={line}/> }
    </ul>
    if @shows_victory {
      <Victory/>
    } else {
      <p class="remark" role="status">
        {remark_on(game.walk, game.obstacle, game.hint).map(wording_of) else game.choice.tip()}
      </p>
    }
    <div class="controls">
      if not @shows_victory { <Arrows/> }
      <Buttons/>
    </div>
  </aside>
}

// Her letters laid out straight, since they're hard to count once she's bent.
view Sweater() {
  <ol class="sweater" aria-label="Her letters, from nose to tail">
    for i, letter in game.walk.yard.sweater key i {
      <li class.in-gap={game.walk.yard.ground.at(game.walk.part(i + 1)) == :gap}>"{letter}"</li>
    }
  </ol>
}

view Word(number: Int, line: Line) {
  verdict = game.verdicts.get(number) else return

  <li
    class="is-{verdict.name}"
    style.color={paint_of_line(number).color}
    aria-label="{spelling(game.walk, line)}, {line.heading.name}, {description_of(verdict)}{spoken_hint(line)}"
  >
    for i, spot in line.spots() key i {
      <b class.gap={game.walk.yard.ground.at(spot) == :gap}>
        if letter_at(game.walk, spot) is some(letter) {
          "{letter}"
        } else if game.hint?.faint_letter(game.walk, spot) is some(hinted) {
          <span class="hinted">"{hinted}"</span>
        }
      </b>
    }
    if verdict == :word { <Icon name={icons.check}/> }
    if verdict == :nonsense { <small>{description_of(verdict)}</small> }
  </li>
}

// A word's name is read out in place of its letters, so it has to tell of the faint ones too.
fn spoken_hint(line: Line) -> Text {
  hint = game.hint else return ""
  is_shown = line.spots().any(spot => hint.faint_letter(game.walk, spot) is not none)
  if is_shown { ", hint: {spelling(hint.goal, line)}" } else { "" }
}

table description_of(verdict: Verdict) -> Str {
  :unfinished => "unfinished"
  :nonsense   => "not in her book"
  :word       => "complete"
}

table arrow_for(direction: Direction) -> icons.Drawing {
  :up    => icons.arrow_up
  :down  => icons.arrow_down
  :left  => icons.arrow_left
  :right => icons.arrow_right
}

view Arrows() {
  <div class="arrows" role="group" aria-label="Steer">
    for direction in Direction.all {
      <button
        class="to-{direction.name}"
        aria-label="Step {direction.name}"
        on.click={game.step(direction)}
      >
        <Icon name={arrow_for(direction)}/>
      </button>
    }
  </div>
}

view Buttons() {
  <div class="buttons">
    <button disabled={not game.can_undo} on.click={game.undo()}>
      <Icon name={icons.undo_2}/>"Undo"
    </button>
    if not @shows_victory {
      <button on.click={game.ask_for_hint()}><Icon name={icons.paw_print}/>"Hint"</button>
    }
    <button class="start-over" disabled={game.walk.steps() == 0} on.click={game.start_over()}>
      <Icon name={icons.rotate_ccw}/>"Start over"
    </button>
  </div>
}
