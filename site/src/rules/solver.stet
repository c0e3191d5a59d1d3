// Finds a shortest winning route, by trying every pose that she can reach, nearest first.
import ./grid { Direction, Spot }
import ./spelling { is_won }
import ./walk { Walk }

// Routes that begin alike share their first footprints, so a pose costs one footprint and not a
// whole body. The rest of her is found by following `previous`.
data Footprint {
  spot: Spot,
  previous: Int,
  // The directions of her latest steps as digits in base 4, one for each segment.
  bends: Int,
}

type Search {
  from: Walk,
  gaps: List<Spot>,
  // How many values `bends` can have.
  shapes: Int,
  footprints: List<Footprint> = [],
  seen: Set<Int> = Set(),
}

// Returns the walk carried on to a win, or none if she can't win from here.
pub fn solve(from: Walk) -> Walk? {
  claim if result is some(finished) { is_won(finished) and finished.goes_on_from(from) }

  var search = Search(from)
  var next = search.footprints.size - 1
  while next < search.footprints.size {
    if search.fills_every_gap(next) {
      finished = search.walk_to(next)
      if is_won(finished) { return finished }
    }

    for direction in Direction.all { search.try_step(next, direction) }
    next += 1
  }

  none
}

// The first footprints are the squares that she's lying on, from her tail to her nose.
fn Search.new(from: Walk) -> Search {
  ground = from.yard.ground
  gaps = ground.spots().filter(spot => ground.at(spot) == :gap)
  var search = Search { from, gaps, shapes: 4.pow(from.yard.sweater.size) }
  pose = from.pose().reversed()
  search.footprints.push(Footprint { spot: pose[0], previous: 0, bends: 0 })
  for i in 1..pose.size {
    direction = pose[i - 1].direction_to(pose[i]) else panic("the dog is in pieces")
    search.footprints.push(search.footprint_after(i - 1, direction))
  }

  search
}

fn Search.footprint_after(self, nose: Int, direction: Direction) -> Footprint {
  last = @footprints[nose]
  bends = (last.bends * 4 + Int(direction)) % @shapes
  Footprint { spot: last.spot.toward(direction), previous: nose, bends }
}

fn Search.try_step(edit self, nose: Int, direction: Direction) {
  next = @footprint_after(nose, direction)
  ground = @from.yard.ground
  if not ground.is_open(next.spot) or @has_segment_on(nose, next.spot) { return }
  pose_number = (next.spot.y * ground.width() + next.spot.x) * @shapes + next.bends
  if @seen.add(pose_number) { @footprints.push(next) }
}

fn Search.has_segment_on(self, nose: Int, spot: Spot) -> Bool {
  var at = nose
  for _ in @from.yard.sweater {
    at = @footprints[at].previous
    if @footprints[at].spot == spot { return true }
  }

  false
}

fn Search.fills_every_gap(self, nose: Int) -> Bool { @gaps.all(gap => @has_segment_on(nose, gap)) }

// Takes the steps with a real Walk, so that the rules and not the search have the last word.
fn Search.walk_to(self, nose: Int) -> Walk {
  var backward = List<Direction>(), at = nose
  while at >= @from.yard.dog_length() {
    backward.push(Direction.all[@footprints[at].bends % 4])
    at = @footprints[at].previous
  }

  var walk = copy @from
  for direction in backward.reversed() {
    if not walk.step(direction) { panic("the search took a step that the rules refuse") }
  }

  walk
}
