// The words, the count of steps and the buttons, beside the yard.
import icons { Icon }
import ./controls
import ./game
import ./picture/blocks { paint_of_line }
import ./planning
import ./progress
import ./rules/grid { Direction }
import ./rules/remark { remark_on_plan, remark_on_walk }
import ./rules/spelling { Verdict }
import ./victory { Victory }
import ./word_list { Word }
import ./wording

// The victory card takes the arrows' place. It waits a moment, so that she can be seen to arrive,
// and so that one tap too many doesn't land on its button.
var has_waited = false
live shows_victory = game.is_won and @has_waited

task wait_after_win {
  restart on game.is_won

  @has_waited = false
  await sleep(600ms)
  @has_waited = game.is_won
}

live remark = if planning.is_on {
  wording.of_plan(
    remark_on_plan(
      planning.plan, planning.growing_end, planning.chosen, planning.refusal, planning.reach,
    )
  )
} else {
  remark_on_walk(game.walk, game.obstacle, game.hint).map(wording.of_walk) else game.choice.tip()
}

pub view Panel() {
  <aside class="panel" class.planning={planning.is_on}>
    <header>
      <hgroup><p>{game.choice.caption()}</p><h2>{game.choice.title()}</h2></hgroup>
      <dl class="count">
        <div><dt>"Steps"</dt><dd id="steps">{game.walk.steps()}</dd></div>
        <div><dt>"Par"</dt><dd id="par">{game.puzzle.par()}</dd></div>
        if progress.best_in(game.edition) is some(best) {
          <div><dt>"Best"</dt><dd id="best">{best.steps}</dd></div>
        }
      </dl>
    </header>
    if planning.is_on { <Parts/> } else { <Sweater/> }
    <ul class="words" aria-label="Words">
      for i, word in word_list.words key i { <WordRow number={i} word={word}/> }
    </ul>
    if @shows_victory {
      <Victory/>
    } else {
      <p class="remark" role="status">{@remark}</p>
    }
    <div class="controls">
      if not @shows_victory { <Arrows/> }
      <Buttons/>
    </div>
  </aside>
}

// Her letters laid out straight, since they're hard to count once she's bent.
view Sweater() {
  <ol class="sweater" aria-label="Her letters, from nose to tail">
    for i, letter in game.walk.yard.sweater key i {
      <li class.in-gap={game.walk.yard.ground.at(game.walk.part(i + 1)) == :gap}>"{letter}"</li>
    }
  </ol>
}

// While planning, her head joins her letters, and any of them can be chosen to begin with.
view Parts() {
  plan = planning.plan

  <ol class="sweater parts" aria-label="Her parts, from nose to tail">
    for number in 0..plan.yard.dog_length() {
      letter = plan.yard.letter_of_part(number)
      spot = plan.part(number)
      <li
        class.unplanned={spot is none and not plan.is_empty()}
        class.in-gap={letter is not none and spot is some(it) and plan.yard.ground.at(it) == :gap}
      >
        <button
          class="plain"
          aria-label={if letter is some(it) { "Her {it}, letter {number}" } else { "Her head" }}
          aria-pressed={plan.is_empty() and number == planning.chosen}
          disabled={not plan.is_empty()}
          on.click={
            planning.choose_part(number)
            controls.offer_marker()
          }
        >
          if letter is some(it) { "{it}" } else { <Icon name={icons.dog}/> }
        </button>
      </li>
    }
  </ol>
}

view WordRow(number: Int, word: Word) {
  verdict = word_list.verdicts.get(number) else return

  <li
    class="is-{verdict.name}"
    style.color={paint_of_line(number).color}
    aria-label={spoken_name(word, verdict)}
  >
    for i, shown in word.letters key i {
      <b class.gap={game.walk.yard.ground.at(word.line.spot(i)) == :gap}>
        match shown {
          some(:own(letter)) => "{letter}"
          some(:hinted(letter)) => <span class="hinted">"{letter}"</span>
          some(:planned(letter)) => <span class="planned">"{letter}"</span>
          none => {}
        }
      </b>
    }
    if verdict == :word { <Icon name={icons.check}/> }
    if verdict == :nonsense { <small>{description_of(verdict)}</small> }
  </li>
}

// A word's name is read out in place of its letters, so it has to tell of the faint ones too.
fn spoken_name(word: Word, verdict: Verdict) -> Text {
  var name = "{word.spelling}, {word.line.heading.name}, {description_of(verdict)}"
  if word.hinted is some(hinted) { name.add(", hint: {hinted}") }
  if word.planned is some(planned) { name.add(", plan: {planned}") }
  name
}

table description_of(verdict: Verdict) -> Str {
  :unfinished => "unfinished"
  :nonsense   => "not in her book"
  :word       => "complete"
}

table arrow_for(direction: Direction) -> icons.Drawing {
  :up    => icons.arrow_up
  :down  => icons.arrow_down
  :left  => icons.arrow_left
  :right => icons.arrow_right
}

view Arrows() {
  <div class="arrows" role="group" aria-label="Steer">
    for direction in Direction.all {
      <button
        class="to-{direction.name}"
        aria-label="Step {direction.name}"
        on.click={controls.step(direction)}
      >
        <Icon name={arrow_for(direction)}/>
      </button>
    }
    if planning.is_choosing {
      <button class="corner" on.click={planning.place()}>"Place"</button>
    } else if planning.is_on {
      <button class="corner" on.click={planning.switch_ends()}>"Switch ends"</button>
    }
  </div>
}

view Buttons() {
  <div class="buttons">
    <button disabled={not controls.can_undo} on.click={controls.undo()}>
      <Icon name={icons.undo_2}/>"Undo"
    </button>
    if not @shows_victory {
      <button on.click={controls.ask_for_hint()}><Icon name={icons.paw_print}/>"Hint"</button>
    }
    <button disabled={controls.is_at_start} on.click={controls.start_over()}>
      <Icon name={icons.rotate_ccw}/>"Start over"
    </button>
    if not @shows_victory {
      <button aria-pressed={planning.is_on} disabled={game.is_won} on.click={planning.toggle()}>
        <Icon name={icons.pencil}/>"Plan"
      </button>
    }
  </div>
}
