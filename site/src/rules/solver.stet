// Finds a shortest winning route, by trying every pose that she can reach, nearest first.
import ./grid { Direction, Spot }
import ./plan { Plan, lies_on }
import ./spelling { a_win_fills_the_gap, is_winning_pose, is_won, wins_by }
import ./walk { Walk }
import ./yard { Yard }

part proofs/solver

// Routes that begin alike share their first footprints, so a pose costs one footprint and not a
// whole body. The rest of her is found by following `previous`.
data Footprint {
  spot: Spot,
  previous: Int,
  // The directions of her latest steps as digits in base 4, one for each segment.
  bends: Int,
  // The whole trail that ends here, which only the proofs keep.
  trail: ProofOnly<List<Spot>>,
}

type Search {
  from: Walk,
  plan: Plan,
  gaps: List<Spot>,
  // How many values `bends` can have.
  shapes: Int,
  footprints: List<Footprint> = [],
  seen: Set<Int> = Set(),
}

// Returns the walk carried on to a win, or none if she can't win from here.
pub fn solve(from: Walk) -> Walk? {
  claim if result is some(finished) { is_won(finished) and finished.goes_on_from(from) }

  // If there's any way to win from here, then it finds one that's no longer.
  claim every other: Walk {
    if wins_by(other, from.yard, from.trail) {
      result is some(finished) and finished.trail.size <= other.trail.size
    }
  }

  solve_onto(from, Plan(from.yard))
}

// Whether the walk wins this yard, by way of this trail, with her lying on the plan.
pub spec fn wins_on(plan: Plan, walk: Walk, yard: Yard, trail: [Spot]) -> Bool {
  wins_by(walk, yard, trail) and lies_on(plan, walk.body())
}

pub spec fn can_win_on(plan: Plan, yard: Yard, trail: [Spot]) -> Bool {
  any walk: Walk { wins_on(plan, walk, yard, trail) }
}

// The same, but it goes on past any win that isn't on the plan. Every win is on an empty one.
pub fn solve_onto(from: Walk, plan: Plan) -> Walk? {
  claim if result is some(finished) {
    is_won(finished) and finished.goes_on_from(from) and lies_on(plan, finished.body())
  }

  claim every other: Walk {
    if wins_on(plan, other, from.yard, from.trail) {
      result is some(finished) and finished.trail.size <= other.trail.size
    }
  }

  var search = Search(from, plan)
  var next = search.footprints.size - 1
  while next < search.footprints.size {
    // proofs/solver.stet says why this is enough.
    invariant search.is_in_order() and search.has_finished(next)

    if search.fills_every_gap(next) {
      finished = search.walk_to(next)
      if plan.is_under(finished) and is_won(finished) {
        proof no_win_is_nearer(search, next)
        return finished
      }
    }

    search.try_each_step(next)
    next += 1
  }

  proof no_win_is_nearer(search, next)
  none
}

// The first footprints are the squares that she's lying on, from her tail to her nose.
fn Search.new(from: Walk, plan: Plan) -> Search {
  claim identical(result.from, from) and identical(result.plan, plan)
  claim result.footprints.size == from.yard.start.size
  claim result.is_in_order() and result.has_finished(result.first())

  ground = from.yard.ground
  gaps = ground.spots().filter(spot => ground.at(spot) == :gap)
  var search = Search { from, plan, gaps, shapes: 4.pow(from.yard.sweater.size) }
  pose = from.pose().reversed()
  search.footprints.push(Footprint {
    spot: pose[0],
    previous: 0,
    bends: 0,
    trail: proof_only(from.trail[..from.trail.size - pose.size + 1]),
  })

  for i in 1..pose.size {
    invariant identical(search.from, from) and identical(search.plan, plan)
    invariant search.shapes == 4.power(from.yard.sweater.size)
    invariant every gap in search.gaps { ground.at(gap) == :gap }
    invariant search.seen.is_empty() and search.footprints.size == i
    invariant every j in 0..i { search.is_linked(j) }

    direction = pose[i - 1].direction_to(pose[i]) else panic("the dog is in pieces")
    search.footprints.push(search.footprint_after(i - 1, direction))
  }

  search
}

fn Search.footprint_after(self, nose: Int, direction: Direction) -> Footprint {
  proved require 0 <= nose < @footprints.size and @is_linked(nose)
  proved require @shapes == 4.power(@from.yard.sweater.size)
  claim result.previous == nose and result.trail == @footprints[nose].trail + [result.spot]
  claim is_step(@footprints[nose].spot, direction, result.spot)
  claim 0 <= result.bends < @shapes
  claim has_bends(result.trail, result.bends, min(nose + 1, @first()))

  last = @footprints[nose]
  bends = (last.bends * 4 + Int(direction)) % @shapes
  spot = last.spot.toward(direction)
  proof bends_carry_on(last.trail, last.bends, min(nose, @first()), direction, spot, @first())
  Footprint { spot, previous: nose, bends, trail: proof_only(last.trail + [spot]) }
}

fn Search.try_each_step(edit self, nose: Int) {
  proved require @is_in_order() and @has_finished(nose) and nose < @footprints.size
  proved require not @is_goal(nose)
  claim identical(@from, old @from) and identical(@plan, old @plan)
  claim @is_in_order() and @has_finished(nose + 1)

  for done, direction in Direction.all {
    invariant @extends(old self) and @is_in_order() and @is_within_a_step_of(nose)
    invariant every i in 0..done { @has_tried(nose, Direction.all[i]) }

    spec before = self
    @try_step(nose, direction)
    proof tries_are_kept(before, self)
  }

  proof tries_are_kept(old self, self)
}

fn Search.try_step(edit self, nose: Int, direction: Direction) {
  proved require @is_in_order()
    and @first() <= nose < @footprints.size
    and @is_within_a_step_of(nose)
  claim @extends(old self) and @is_in_order() and @is_within_a_step_of(nose)
  claim @has_tried(nose, direction)

  next = @footprint_after(nose, direction)
  ground = @from.yard.ground
  if not ground.is_open(next.spot) or @has_segment_on(nose, next.spot) { return }
  pose_number = (next.spot.y * ground.width() + next.spot.x) * @shapes + next.bends
  if @seen.add(pose_number) {
    @footprints.push(next)
    prove @stands_for(@footprints.size - 1, next.trail)
  } else {
    // The footprint that already has this number has the same pose.
    prove every j in @first()..@footprints.size {
      if @number_of(@footprints[j]) == pose_number { @stands_for(j, next.trail) }
    } by {
      numbers_tell_poses_apart(self, @footprints[j], next)
    }
  }
}

fn Search.has_segment_on(self, nose: Int, spot: Spot) -> Bool {
  proved require @is_in_order() and @first() <= nose < @footprints.size
  spec trail = @footprints[nose].trail
  claim result == any back in 1..=@first() { trail[trail.size - 1 - back] == spot }

  var at = nose
  for done, _ in @from.yard.sweater {
    invariant @footprints[at].trail == trail[..trail.size - done]
    invariant every back in 1..=done { trail[trail.size - 1 - back] != spot }

    at = @footprints[at].previous
    if @footprints[at].spot == spot { return true }
  }

  false
}

fn Search.fills_every_gap(self, nose: Int) -> Bool {
  proved require @is_in_order() and @first() <= nose < @footprints.size
  claim if is_winning_pose(@from.yard, @body(nose)) { result }

  proof a_win_fills_every_gap(self, nose)
  @gaps.all(gap => @has_segment_on(nose, gap))
}

// Takes the steps with a real Walk, so that the rules and not the search have the last word.
fn Search.walk_to(self, nose: Int) -> Walk {
  proved require @is_in_order() and @first() <= nose < @footprints.size
  spec trail = @footprints[nose].trail
  claim result.goes_on_from(@from) and result.trail == trail

  var backward = List<Direction>(), at = nose
  while at >= @from.yard.dog_length() {
    invariant @first() <= at < @footprints.size and backward.size < trail.size
    invariant @footprints[at].trail == trail[..trail.size - backward.size]
    invariant every i, direction in backward {
      is_step(trail[trail.size - 2 - i], direction, trail[trail.size - 1 - i])
    }

    backward.push(Direction.all[@footprints[at].bends % 4])
    at = @footprints[at].previous
  }

  var walk = copy @from
  for done, direction in backward.reversed() {
    invariant identical(walk.yard, @from.yard) and walk.trail == trail[..@from.trail.size + done]

    if not walk.step(direction) { panic("the search took a step that the rules refuse") }
  }

  walk
}
