// The plan that's being drawn. Only game.stet can change her walk, so nothing here can move her.
import ./game
import ./progress
import ./rules/grid { Direction, Spot }
import ./rules/leash
import ./rules/plan { End, Plan, Refusal }
import ./rules/reach { reach_of }
import ./rules/spelling { verdicts_of }
import ./sound

pub var is_on = false
pub var plan = progress.plan_in(game.edition, game.walk.yard)
pub var growing_end = End.tail

// The part that an empty plan will begin with, and the square that Place would put it on.
pub var chosen = 0
pub var marker = game.walk.nose()

// Why the last part couldn't be added, until something else is done.
pub var refusal: Refusal? = none

// What the last Start over rubbed out, until Undo brings it back or another yard is opened.
var rubbed_out: (Plan, End)? = none

pub live is_choosing = @is_on and @plan.is_empty()
pub live cursor = @plan.tip(@growing_end) else @marker
pub live verdicts = verdicts_of(:planned(@plan))
live complete_words = @verdicts.count(verdict => verdict == :word)
pub live can_undo = not @plan.is_empty() or @rubbed_out is not none

// This takes a search, so it isn't worked out while she's walking.
pub live reach = if @is_on { reach_of(game.walk, @plan) } else { none }

// Does the same for the plan as `game.take_up` has just done for the walk.
pub fn take_up() {
  @is_on = false
  @plan = progress.plan_in(game.edition, game.walk.yard)
  @growing_end = :tail
  @chosen = 0
  @rubbed_out = none
}

pub fn toggle() {
  @is_on = not @is_on and not game.is_won
  @marker = game.walk.nose()
  @refusal = none
}

pub fn choose_part(number: Int) {
  if not @is_choosing { return }
  @chosen = number
  @refusal = none
}

pub fn choose_next() { choose_part((@chosen + 1) % @plan.yard.dog_length()) }

pub fn place() {
  if @is_choosing { lead_to(@marker) }
}

pub fn switch_ends() {
  if not @is_on or @plan.is_empty() { return }
  @growing_end = if @growing_end == :tail { :head } else { :tail }
  @refusal = none
}

// Until there's a part to grow from, steering moves the marker, which passes over anything.
pub fn step(direction: Direction) {
  if @plan.is_empty() {
    next = @marker.toward(direction)
    if @plan.yard.ground.at(next) != :fence { @marker = next }
    @refusal = none
    return
  }

  var grown = copy @plan
  draw(grown.grow(@growing_end, direction), grown)
}

pub fn lead_to(target: Spot) {
  (grown, why_not) = after_click(target)
  draw(why_not, grown)
}

pub fn squares_toward(target: Spot) -> List<Spot> {
  added = after_click(target).0.spots.filter(spot => not @plan.spots.has(spot))
  if @growing_end == :head { added.reversed() } else { added }
}

// The plan as a click on this square would leave it, and why it would fall short, if it would.
fn after_click(target: Spot) -> (Plan, Refusal?) {
  var grown = copy @plan
  why_not = if grown.is_empty() {
    grown.begin(@chosen, target)
  } else {
    leash.draw_toward(edit grown, @growing_end, target)
  }

  (grown, why_not)
}

fn draw(why_not: Refusal?, grown: Plan) {
  @refusal = why_not
  if grown.spots.size == @plan.spots.size {
    if why_not is not none { sound.bump() }
    return
  }

  complete_before = @complete_words
  change(grown)
  sound.step(grown.spots.size)
  if @complete_words > complete_before { sound.word(@complete_words) }
}

pub fn undo() {
  @refusal = none
  if @plan.tip(@growing_end) is some(tip) {
    // If that was the only part, it stays chosen, so that it's easy to put somewhere else.
    @chosen = @plan.number_at(@growing_end)
    @marker = tip
    var shorter = copy @plan
    shorter.rub_out(@growing_end)
    change(shorter)
  } else {
    (restored, end) = @rubbed_out.take() else return
    change(restored)
    @growing_end = end
  }

  sound.undo()
}

pub fn start_over() {
  @refusal = none
  @chosen = 0
  if @plan.is_empty() { return }
  @rubbed_out = (@plan, @growing_end)
  change(Plan(@plan.yard))
}

fn change(take changed: Plan) {
  @plan = changed
  if @plan.is_empty() { @growing_end = :tail }
  game.drop_hint()
  progress.keep_plan(game.edition, @plan)
}
