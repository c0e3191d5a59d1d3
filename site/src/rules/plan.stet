// A pose that the player draws in the snow, before walking it. It needn't have all of her parts.
import ./grid { Direction, Spot }
import ./ground { Square }
import ./walk { Walk }
import ./yard { Yard, is_trail }

pub type End = head | tail
pub type Refusal = no_part_left | blocked(Square) | planned

// `spots` runs toward her tail from part number `first`. As in a Walk, part 0 is her head.
pub type Plan { pub readonly yard: Yard, pub readonly first: Int, pub readonly spots: List<Spot> }
  claim 0 <= @first <= @yard.dog_length() - @spots.size
  claim is_trail(@yard.ground, @yard.dog_length(), @spots)

pub fn Plan.new(take yard: Yard) -> Plan {
  claim result.is_empty() and identical(result.yard, yard)

  Plan { yard, first: 0, spots: [] }
}

pub fn Plan.is_empty(self) -> Bool { @spots.is_empty() }

// The square that's planned for this part of her, if it has one.
pub fn Plan.part(self, number: Int) -> Spot? {
  if @first <= number < @first + @spots.size { @spots[number - @first] } else { none }
}

// The number of the part at this end.
pub fn Plan.number_at(self, end: End) -> Int {
  require not @is_empty()

  if end == :head { @first } else { @first + @spots.size - 1 }
}

// The number of the part that would be added at this end, if one is left there.
pub fn Plan.next_at(self, end: End) -> Int? {
  require not @is_empty()

  next = if end == :head { @first - 1 } else { @first + @spots.size }
  if 0 <= next < @yard.dog_length() { next } else { none }
}

pub fn Plan.tip(self, end: End) -> Spot? {
  if end == :head { @spots.first() } else { @spots.last() }
}

// Says what would stop a part from being added at this end, on this square.
pub fn Plan.refusal(self, end: End, spot: Spot) -> Refusal? {
  // The reason that's given is a true one.
  claim if result is :no_part_left {
    @part(if end == :head { 0 } else { @yard.sweater.size }) is not none
  }

  claim if result is :blocked(square) {
    @yard.ground.at(spot) == square and square is not :snow | :gap
  }

  claim if result is :planned { @spots.has(spot) }

  if not @is_empty() and @next_at(end) is none { return :no_part_left }
  if not @yard.ground.is_open(spot) { return :blocked(@yard.ground.at(spot)) }
  if @spots.has(spot) { :planned } else { none }
}

// Puts down the first part, which may be any of them.
pub fn Plan.begin(edit self, number: Int, spot: Spot) -> Refusal? {
  require @is_empty() and 0 <= number < @yard.dog_length()
  claim (result is none) == (@yard.ground.at(spot) is :snow | :gap)
  claim if result is none {
    @first == number and @spots == [spot]
  } else {
    identical(self, old self)
  }

  claim identical(@yard, old @yard)

  if @refusal(:tail, spot) is some(refusal) { return refusal }
  @first = number
  @spots = [spot]
  none
}

// Adds her next part beside the one at this end.
pub fn Plan.grow(edit self, end: End, direction: Direction) -> Refusal? {
  require not @is_empty()
  spec before = old self
  spec next = before.number_at(end) + (if end == :head { -1 } else { 1 })
  spec target = before.spots[before.number_at(end) - before.first].toward(direction)
  claim (result is none)
    == (0 <= next <= @yard.sweater.size
      and @yard.ground.at(target) is :snow | :gap
      and not before.spots.has(target))
  claim identical(@yard, before.yard)

  // Placed parts stay put.
  claim if result is none {
    every number: Int {
      @part(number) == (if number == next { some(target) } else { before.part(number) })
    }
  } else {
    identical(self, before)
  }

  spot = @spots[@number_at(end) - @first].toward(direction)
  if @refusal(end, spot) is some(refusal) { return refusal }
  if end == :head {
    @first -= 1
    @spots.insert(0, spot)
  } else {
    @spots.push(spot)
  }

  none
}

// Rubs out the part at this end, and no other.
pub fn Plan.rub_out(edit self, end: End) {
  require not @is_empty()
  spec before = old self
  claim identical(@yard, before.yard)
  claim every number: Int {
    @part(number) == (if number == before.number_at(end) { none } else { before.part(number) })
  }

  if end == :head {
    @first += 1
    _ = @spots.remove(0)
  } else {
    _ = @spots.pop()
  }
}

// Whether each planned part is on its planned square, given her squares from tail to nose.
pub spec fn lies_on(plan: Plan, body: [Spot]) -> Bool {
  every i, spot in plan.spots { body.get(body.size - 1 - plan.first - i) == spot }
}

pub fn Plan.is_under(self, walk: Walk) -> Bool {
  claim result == lies_on(self, walk.body())

  pose = walk.pose()
  every i, spot in @spots { pose.get(@first + i) == spot }
}

// A plan is an unbroken run of her parts, each on its own snow or gap square, beside the next.
pub proof fn is_a_run_of_her_parts(plan: Plan) {
  claim every number: Int {
    if plan.part(number) is some(spot) {
      0 <= number <= plan.yard.sweater.size and plan.yard.ground.at(spot) is :snow | :gap
    }
  }

  claim every back in 0..=plan.yard.sweater.size {
    every front in 0..back {
      if plan.part(front) is some(ahead) and plan.part(back) is some(behind) {
        ahead != behind and plan.part(front + 1) is some(next) and next.touches(ahead)
      }
    }
  }
}
