// Makes up new yards. It bends the dog into a pose, builds words round her, and then keeps the yard
// only if the solver finds a way to win it from the start.
import random { Rng }
import ./grid { Direction, Spot }
import ./ground { Ground }
import ./lines { Heading, Line, find_lines }
import ./puzzle { Puzzle }
import ./rudeness { is_polite, might_be_rude }
import ./spelling { spelling }
import ./words
import ./yard { Yard }

pub table DogSize | label: Str | width: Size | height: Size | words: Int | scenery: Int {
  long            | "Long"     | 7           | 6            | 2          | 3
  longer          | "Longer"   | 8           | 7            | 3          | 4
  longest         | "Longest"  | 9           | 8            | 4          | 7
}

// GINGER and GINGERSNAP are always passed over as rude. Taking them out would change other yards.
table sweaters(size: DogSize) -> Str {
  :long    => "WADDLE COOKIE PEANUT NOODLE MITTEN WINTER FROSTY PICKLE TOASTY GINGER WAFFLE BUTTON"
  :longer  => "SNOWBALL DOGHOUSE SAUSAGES BISCUITS CARDIGAN FIRESIDE MARZIPAN CHESTNUT PULLOVER"
  :longest => "SNOWFLAKES PEPPERMINT WINTERTIME SNOWDRIFTS WONDERLAND GINGERSNAP BUTTERMILK"
}

type Draft {
  ground: Ground,
  sweater: List<Char>,
  start: List<Spot>,
  // The pose that the words are built round, from her nose to her tail.
  pose: List<Spot>,
}

// A seed gives a series of yards, and the first polite one is kept. `replaces` counts the rude ones
// before it, and so goes on naming the same yard whatever is added to the rude words.
pub data Built { puzzle: Puzzle, replaces: Int }

// The same size and seed always give the same yard, so that a link can share it.
pub fn build(size: DogSize, seed: Int) -> Built {
  spec solution = result.puzzle.solution
  claim is_polite(solution.yard)
  claim result.puzzle.par() >= solution.yard.sweater.size + 4
  claim every line in solution.yard.lines { words.everyday.has(spelling(:walked(solution), line)) }

  var rng = random.new(seed), replaces = 0
  loop {
    yard = propose(size, edit rng) else continue
    puzzle = Puzzle.of(yard) else continue
    if not is_worth_playing(puzzle) { continue }
    if not might_be_rude(puzzle.solution.yard) { return Built { puzzle, replaces } }
    replaces += 1
  }
}

// A yard is dull if she can win it before she has gone her own length and a little more, and unfair
// if matching its par takes a rare word.
fn is_worth_playing(puzzle: Puzzle) -> Bool {
  yard = puzzle.solution.yard
  puzzle.par() >= yard.dog_length() + 3
    and yard.lines.all(line => words.everyday.has(spelling(:walked(puzzle.solution), line)))
}

fn propose(size: DogSize, edit rng: Rng) -> Yard? {
  sweater = (try rng.choice(sweaters(size).words().list())).chars.list()
  ground = Ground.of_snow(size.width, size.height)
  start = lying_by_the_fence(ground, sweater.size + 1, edit rng)
  pose = try random_pose(ground, start.size, edit rng)
  var draft = Draft { ground, sweater, start, pose }
  for _ in 0..size.words {
    if not any _ in 0..40 { draft.try_to_add_word(edit rng) } { return none }
  }

  draft.add_scenery(size.scenery, edit rng)
  Yard(draft.ground, draft.sweater, draft.start) catch _ { none }
}

// She faces left along the bottom, so that her sweater reads forward, and bends up at the corner.
fn lying_by_the_fence(ground: Ground, length: Int, edit rng: Rng) -> List<Spot> {
  var body: List<Spot> = [Spot { x: rng.below(3), y: ground.height() - 1 }]
  while body.size < length {
    tail = body[0]
    body.insert(0, tail.toward(if ground.is_open(tail.toward(:right)) { :right } else { :up }))
  }

  body
}

fn random_pose(ground: Ground, length: Int, edit rng: Rng) -> List<Spot>? {
  var pose: List<Spot> = [try rng.choice(ground.spots())]
  while pose.size < length {
    neighbors = Direction.all.map(direction => pose[pose.size - 1].toward(direction))
    pose.push(try rng.choice(neighbors.filter(spot => ground.is_open(spot) and not pose.has(spot))))
  }

  pose
}

// Tries one line through one of her segments. The squares that she's lying on become its gaps.
fn Draft.try_to_add_word(edit self, edit rng: Rng) -> Bool {
  line = line_through(@pose[rng.between(1, @sweater.size)], edit rng)
  spots = line.spots()
  gaps = spots.count(spot => @pose.has(spot))
  if gaps > 2 or line.size - gaps < 2 or spots.any(spot => @is_reserved(spot)) { return false }
  pattern = spots.map(spot => @letter_needed_at(spot))
  word = rng.choice(words.everyday.filter(each => fits(each, pattern))) else return false

  var ground = copy @ground
  for i, spot in spots {
    ground.rows[spot.y][spot.x] = if @pose.has(spot) { :gap } else { :block(Char(word[i])) }
  }

  if not adds_only(line, @ground, ground) { return false }
  @ground = ground
  true
}

fn line_through(spot: Spot, edit rng: Rng) -> Line {
  size = rng.between(3, 5)
  centered = Line { start: spot, heading: Heading.all[rng.below(2)], size }
  Line { ..centered, start: centered.spot(-rng.below(size)) }
}

fn Draft.is_reserved(self, spot: Spot) -> Bool {
  @ground.at(spot) == :fence or @start.has(spot) or spot == @pose[0]
}

fn Draft.letter_needed_at(self, spot: Spot) -> Char? {
  if @ground.at(spot) is :block(letter) { return letter }
  @sweater[try @pose[1..].find(spot)]
}

fn fits(word: Str, pattern: [Char?]) -> Bool {
  word.size == pattern.size
    and (every i in 0..word.size { pattern[i] is none or pattern[i] == Char(word[i]) })
}

// A new word may cross the others, but mustn't lengthen one or make more by lying beside one.
fn adds_only(line: Line, before: Ground, after: Ground) -> Bool {
  expected = find_lines(before) + [line]
  found = find_lines(after)
  found.size == expected.size and expected.all(each => found.has(each))
}

fn Draft.add_scenery(edit self, count: Int, edit rng: Rng) {
  free = @ground.spots().filter(spot => {
    @ground.at(spot) == :snow and not @start.has(spot) and not @pose.has(spot)
  })

  for i, spot in rng.sample(free, count) {
    @ground.rows[spot.y][spot.x] = if i % 3 == 0 { :snowman } else { :tree }
  }
}
