// The game that's being played.
import ./progress
import ./rules/choice { Choice, Opened }
import ./rules/grid { Direction, Spot }
import ./rules/hint { Hint }
import ./rules/leash
import ./rules/plan { Plan }
import ./rules/scores { Score }
import ./rules/spelling
import ./rules/walk { Obstacle, Walk }
import ./sound

pub var opened = Choice.numbered(1).open()
pub live edition = @opened.edition
pub live choice = @edition.choice
pub live puzzle = @opened.puzzle
pub var walk = progress.walk_in(@opened)

// The walk that the last Start over dropped, until Undo brings it back or another yard is opened.
var dropped: Walk? = none

// What stopped her last step, until she next moves.
pub var obstacle: Obstacle? = none

// A hint lasts until the plan or the yard changes, so its letters are still there after Start over.
pub var hint: Hint? = none

// The way that she's pushing against an obstacle, for a moment after a blocked step.
pub var pushing: Direction? = none

pub live verdicts = spelling.verdicts_of(:walked(@walk))
live complete_words = @verdicts.count(verdict => verdict == :word)
pub live is_won = spelling.is_won(@walk)
pub live can_undo = @walk.steps() > 0 or @dropped is not none
pub live score = Score { steps: @walk.steps(), par: @puzzle.par() }

// Begins in this yard with the walk that was last saved there, and forgets everything else.
pub fn take_up(take opened: Opened) {
  @opened = opened
  @walk = progress.walk_in(@opened)
  @dropped = none
  @hint = none
  @obstacle = none
}

pub fn step(direction: Direction) {
  complete_before = @complete_words
  if move(direction) { sound_step(complete_before) }
}

pub fn lead_to(target: Spot) {
  complete_before = @complete_words
  var has_moved = false
  for direction in leash.steps_toward(@walk, target) {
    if move(direction) { has_moved = true }
  }

  if has_moved { sound_step(complete_before) }
}

pub fn squares_toward(target: Spot) -> List<Spot> {
  var spot = @walk.nose(), squares = List<Spot>()
  for direction in leash.steps_toward(@walk, target) {
    spot = spot.toward(direction)
    squares.push(spot)
  }

  squares
}

// She settles down as soon as she has won, so that a held key can't carry her past the answer.
fn move(direction: Direction) -> Bool {
  if @is_won { return false }
  @obstacle = @walk.obstacle(direction)
  if not @walk.step(direction) {
    push(direction)
    return false
  }

  progress.keep_walk(@edition, @walk)
  if @is_won { progress.record(@edition, @score) }
  true
}

fn sound_step(complete_before: Int) {
  sound.step(@walk.steps())
  if @is_won {
    sound.win()
  } else if @complete_words > complete_before {
    sound.word(@complete_words)
  }
}

action push(direction: Direction) {
  skip if running

  sound.bump()
  @pushing = direction
  await sleep(130ms)
  @pushing = none
}

pub fn undo() {
  @obstacle = none
  if @walk.steps() > 0 { @walk.undo() } else { @walk = @dropped.take() else return }
  sound.undo()
  progress.keep_walk(@edition, @walk)
}

pub fn ask_for_hint(plan: Plan) {
  if @is_won { return }
  @hint = Hint.of(@walk, plan, shows_way: @hint is not none)
  @obstacle = none
}

pub fn drop_hint() { @hint = none }

pub fn start_over() {
  @obstacle = none
  if @walk.steps() == 0 { return }
  @dropped = @walk
  @walk = @puzzle.start()
  progress.keep_walk(@edition, @walk)
}
