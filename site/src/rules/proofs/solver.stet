// Why the search misses no win, and finds the nearest. Each footprint stands for a pose. Once a
// footprint is finished, every pose one step on has a footprint too, and footprints are finished in
// order of their steps. So any walk stays among the finished poses until it's as long as the next
// footprint's, and none of those poses wins. Here a win counts only if it's on the search's plan.
part of solver

// The footprint of the pose that the search starts from. Those before it only hold her body.
spec fn Search.first(self) -> Int { @from.yard.sweater.size }

spec fn last_of(trail: [Spot], count: Int) -> [Spot] {
  trail[(trail.size - count).clamp(0, trail.size)..]
}

spec fn Search.body(self, i: Int) -> [Spot] {
  require 0 <= i < @footprints.size

  last_of(@footprints[i].trail, @first() + 1)
}

spec fn Search.is_goal(self, i: Int) -> Bool {
  require 0 <= i < @footprints.size

  is_winning_pose(@from.yard, @body(i)) and lies_on(@plan, @body(i))
}

spec fn is_step(from: Spot, direction: Direction, to: Spot) -> Bool {
  to.x == from.x + direction.dx and to.y == from.y + direction.dy
}

// Whether the last `count` digits of `bends` are the trail's latest steps.
spec fn has_bends(trail: [Spot], bends: Int, count: Int) -> Bool {
  if count <= 0 { return true }
  trail.size >= 2
    and bends >= 0
    and is_step(trail[trail.size - 2], Direction.all[bends % 4], trail[trail.size - 1])
    and has_bends(trail[..trail.size - 1], bends / 4, count - 1)
}

// A footprint's fields agree with its trail.
spec fn Search.is_linked(self, i: Int) -> Bool {
  require 0 <= i < @footprints.size

  print = @footprints[i]
  print.trail.last() == print.spot
    and 0 <= print.bends < @shapes
    and has_bends(print.trail, print.bends, min(i, @first()))
    and @from.yard.ground.is_open(print.spot)
    and (if i > 0 {
      min(i - 1, @first()) <= print.previous < i
        and print.trail == @footprints[print.previous].trail + [print.spot]
    })
    and (if i <= @first() {
      print.trail == @from.trail[..@from.trail.size - @first() + i]
    } else {
      print.trail.size > @from.trail.size
    })
}

spec fn Search.number_of(self, print: Footprint) -> Int {
  (print.spot.y * @from.yard.ground.width() + print.spot.x) * @shapes + print.bends
}

// The footprints are sound and sorted by their steps, and each number that's been seen is one's.
spec fn Search.is_in_order(self) -> Bool {
  @shapes == 4.power(@first())
    and (every gap in @gaps { @from.yard.ground.at(gap) == :gap })
    and @footprints.size > @first()
    and (every i in 0..@footprints.size { @is_linked(i) })
    and (every j in 0..@footprints.size {
      every i in 0..j { @footprints[i].trail.size <= @footprints[j].trail.size }
    })
    and (every number in @seen {
      any i in @first()..@footprints.size { @number_of(@footprints[i]) == number }
    })
}

spec fn Search.is_within_a_step_of(self, nose: Int) -> Bool {
  require 0 <= nose < @footprints.size

  every print in @footprints { print.trail.size <= @footprints[nose].trail.size + 1 }
}

spec fn Search.extends(self, earlier: Search) -> Bool {
  identical(@from, earlier.from)
    and identical(@plan, earlier.plan)
    and earlier.footprints.size <= @footprints.size
    and (every i, print in earlier.footprints { identical(@footprints[i], print) })
}

// Whether this footprint has the trail's pose, and took no more steps to get into it.
spec fn Search.stands_for(self, i: Int, trail: [Spot]) -> Bool {
  @first() <= i < @footprints.size
    and @footprints[i].trail.size <= trail.size
    and @body(i) == last_of(trail, @first() + 1)
}

spec fn Search.has_reached(self, trail: [Spot]) -> Bool {
  any i in @first()..@footprints.size { @stands_for(i, trail) }
}

spec fn Search.has_tried(self, i: Int, direction: Direction) -> Bool {
  require 0 <= i < @footprints.size

  every spot: Spot {
    if is_step(@footprints[i].spot, direction, spot)
        and @from.yard.ground.is_open(spot)
        and not @body(i).has(spot) {
      @has_reached(@footprints[i].trail + [spot])
    }
  }
}

// No footprint before `next` wins, and every step from each of them has been tried.
spec fn Search.has_finished(self, next: Int) -> Bool {
  @first() <= next <= @footprints.size
    and (if next < @footprints.size { @is_within_a_step_of(next) })
    and (every i in @first()..next { not @is_goal(i) })
    and (every i in @first()..next {
      every direction: Direction { @has_tried(i, direction) }
    })
}

proof fn tries_are_kept(before: Search, after: Search) {
  require after.extends(before)
  claim every i in before.first()..before.footprints.size {
    every direction: Direction {
      if before.has_tried(i, direction) { after.has_tried(i, direction) }
    }
  }
}

proof fn a_win_fills_every_gap(search: Search, i: Int) {
  require search.is_in_order() and search.first() <= i < search.footprints.size

  spec trail = search.footprints[i].trail
  claim if is_winning_pose(search.from.yard, search.body(i)) {
    every gap in search.gaps {
      any back in 1..=search.first() { trail[trail.size - 1 - back] == gap }
    }
  }

  if is_winning_pose(search.from.yard, search.body(i)) {
    prove every gap in search.gaps {
      any back in 1..=search.first() { trail[trail.size - 1 - back] == gap }
    } by {
      a_win_fills_the_gap(search.from.yard, search.body(i), gap)
    }
  }
}

// Every win takes at least the steps of the next footprint. With none left, there's no win.
proof fn no_win_is_nearer(search: Search, next: Int) {
  require search.is_in_order() and search.has_finished(next)
  claim every other: Walk {
    if wins_on(search.plan, other, search.from.yard, search.from.trail) {
      next < search.footprints.size and search.footprints[next].trail.size <= other.trail.size
    }
  } by {
    stays_among_footprints(search, next, other, other.trail.size)
  }
}

// Up to the length of the next footprint's trail, each pose of any walk has a finished footprint.
proof fn stays_among_footprints(search: Search, next: Int, walk: Walk, size: Int) {
  require search.is_in_order() and search.has_finished(next) and walk.goes_on_from(search.from)
  require search.from.trail.size <= size <= walk.trail.size
  decreases size
  claim (next < search.footprints.size and search.footprints[next].trail.size <= size)
    or (any i in search.first()..next { search.stands_for(i, walk.trail[..size]) })

  if size == search.from.trail.size {
    prove search.stands_for(search.first(), walk.trail[..size])
  } else {
    stays_among_footprints(search, next, walk, size - 1)
    prove every i in search.first()..next {
      if search.stands_for(i, walk.trail[..size - 1]) { search.has_reached(walk.trail[..size]) }
    } by {
      follows_a_step(search, i, walk, size)
    }
  }
}

// Any step that the rules allow from a footprint's pose is one that the search has tried.
proof fn follows_a_step(search: Search, i: Int, walk: Walk, size: Int) {
  require walk.goes_on_from(search.from) and search.from.trail.size < size <= walk.trail.size
  require search.stands_for(i, walk.trail[..size - 1]) and search.is_linked(i)
  require every direction: Direction { search.has_tried(i, direction) }
  claim search.has_reached(walk.trail[..size])

  spot = walk.trail[size - 1]
  nose = search.footprints[i].spot
  longer = search.footprints[i].trail + [spot]
  direction: Direction = if spot.x < nose.x {
    :left
  } else if spot.x > nose.x {
    :right
  } else if spot.y < nose.y {
    :up
  } else {
    :down
  }

  // The walk's step goes one of the four ways, and the search has tried each.
  prove is_step(nose, direction, spot)
  prove search.has_reached(longer)
}

proof fn bends_carry_on(
  trail: [Spot],
  bends: Int,
  count: Int,
  direction: Direction,
  spot: Spot,
  digits: Int,
) {
  require bends >= 0 and 0 <= count <= digits and has_bends(trail, bends, count)
  require trail.last() is some(nose) and is_step(nose, direction, spot)
  claim has_bends(
    trail + [spot],
    (bends * 4 + Int(direction)) % 4.power(digits),
    min(count + 1, digits),
  )

  older_bends_can_go(trail + [spot], bends * 4 + Int(direction), count + 1, digits)
}

// Dropping the oldest digits of `bends` leaves the newer ones as they were.
proof fn older_bends_can_go(trail: [Spot], bends: Int, count: Int, digits: Int) {
  require bends >= 0 and digits >= 0 and has_bends(trail, bends, count)
  decreases digits
  claim has_bends(trail, bends % 4.power(digits), min(count, digits))

  if count > 0 and digits > 0 {
    older_bends_can_go(trail[..trail.size - 1], bends / 4, count - 1, digits - 1)
  }
}

proof fn bends_give_the_pose(one: [Spot], other: [Spot], bends: Int, count: Int) {
  require count >= 0 and has_bends(one, bends, count) and has_bends(other, bends, count)
  require one.size > 0 and one.last() == other.last()
  decreases count
  claim count < one.size and count < other.size
  claim every back in 0..=count { one[one.size - 1 - back] == other[other.size - 1 - back] }

  if count > 0 {
    bends_give_the_pose(one[..one.size - 1], other[..other.size - 1], bends / 4, count - 1)
  }
}

// So a pose is never skipped because another one has been seen.
proof fn numbers_tell_poses_apart(search: Search, one: Footprint, other: Footprint) {
  spec ground = search.from.yard.ground

  require ground.is_open(one.spot) and ground.is_open(other.spot)
  require one.trail.last() == one.spot and other.trail.last() == other.spot
  require 0 <= one.bends < search.shapes and 0 <= other.bends < search.shapes
  require has_bends(one.trail, one.bends, search.first())
    and has_bends(other.trail, other.bends, search.first())
  require search.number_of(one) == search.number_of(other)

  claim last_of(one.trail, search.first() + 1) == last_of(other.trail, search.first() + 1)

  bends_give_the_pose(one.trail, other.trail, one.bends, search.first())
}
