// The dog's walk through a yard. It's kept as the trail of her nose, and her body is the last few
// squares of that trail.
import ./grid { Direction, Spot }
import ./ground { Square }
import ./yard { Yard, is_trail }

pub type Obstacle = neck | body | thing(Square)

pub type Walk { pub readonly yard: Yard, pub readonly trail: List<Spot> }
  // However a walk came about, she could have made it from the start by legal steps.
  claim @trail.starts_with(@yard.start)
  claim is_trail(@yard.ground, @yard.dog_length(), @trail)

pub fn Walk.new(take yard: Yard) -> Walk {
  claim result.trail == yard.start and identical(result.yard, yard)

  Walk { trail: yard.start, yard }
}

pub fn Walk.steps(self) -> Int { @trail.size - @yard.dog_length() }

// Whether this is the earlier walk, in the same yard, with or without more steps after it.
pub spec fn Walk.goes_on_from(self, earlier: Walk) -> Bool {
  identical(@yard, earlier.yard) and @trail.starts_with(earlier.trail)
}

// The squares that she covers, from her tail to her nose.
pub spec fn Walk.body(self) -> [Spot] { @trail[@trail.size - @yard.start.size..] }

// Part 0 is her head, and part 1 is the segment with her first letter.
pub fn Walk.part(self, number: Int) -> Spot {
  require 0 <= number < @yard.dog_length()

  @trail[@trail.size - 1 - number]
}

pub fn Walk.nose(self) -> Spot { @part(0) }

// The squares that she covers, from her nose to her tail.
pub fn Walk.pose(self) -> List<Spot> { List.filled_by(@yard.dog_length(), number => @part(number)) }

// Says what would stop her from taking this step. Her last segment counts, like any other.
pub fn Walk.obstacle(self, direction: Direction) -> Obstacle? {
  target = @nose().toward(direction)
  if not @yard.ground.is_open(target) { return :thing(@yard.ground.at(target)) }
  number = try @pose().find(target)
  if number == 1 { :neck } else { :body }
}

pub fn Walk.is_stuck(self) -> Bool {
  claim result == every direction: Direction {
    not @yard.ground.is_open(@nose().toward(direction)) or @pose().has(@nose().toward(direction))
  }

  Direction.all.all(direction => @obstacle(direction) is not none)
}

// Returns false, and leaves her where she is, if something is in the way.
pub fn Walk.step(edit self, direction: Direction) -> Bool {
  spec before = old self
  spec target = before.nose().toward(direction)
  claim result == (before.yard.ground.at(target) is :snow | :gap and not before.pose().has(target))
  claim if result { @trail == before.trail + [target] } else { identical(self, before) }
  claim identical(@yard, before.yard)

  // Each segment moves into the square just left by the one ahead.
  claim if result {
    every number in 1..@yard.dog_length() { @part(number) == before.part(number - 1) }
  }

  if @obstacle(direction) is not none { return false }
  @trail.push(@nose().toward(direction))
  true
}

// Takes back the last step as if it had never happened, so it can't be used to back up.
pub fn Walk.undo(edit self) {
  claim identical(@yard, old @yard)
  claim @trail == (old @trail)[..max(old @trail.size - 1, @yard.dog_length())]

  if @steps() > 0 { _ = @trail.pop() }
}

// She's always in one piece, on open ground, and never on top of herself.
pub proof fn stays_whole(walk: Walk) {
  spec pose = walk.pose()
  claim pose.size == walk.yard.sweater.size + 1
  claim every spot in pose { walk.yard.ground.at(spot) is :snow | :gap }
  claim every i in 1..pose.size { pose[i].touches(pose[i - 1]) }
  claim every i in 0..pose.size {
    every j in 0..i { pose[i] != pose[j] }
  }
}

// No walk takes a stuck dog any further.
pub proof fn stuck_is_the_end(walk: Walk, other: Walk) {
  require walk.is_stuck() and other.goes_on_from(walk)
  claim other.trail == walk.trail

  if other.trail.size > walk.trail.size {
    // The next square of a longer walk would have been a step that she could take.
    next = other.trail[walk.trail.size]
    prove not walk.pose().has(next)
  }
}
