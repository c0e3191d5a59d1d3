// Names a yard: by an id in the page's address, and by its edition in what's saved.
import time { Date }
import ./builder { Built, DogSize }
import ./edition_key { EditionKey }
import ./levels { levels }
import ./puzzle { Puzzle }
import ./rudeness { is_polite }

pub const seed_count = 1_000_000

pub type LevelNumber = Int where 1 <= it <= levels.size
pub type Seed = Int where 0 <= it < seed_count

pub type Choice = numbered(LevelNumber) | daily(Date) | fresh(DogSize, Seed)

// Gives "7", "2027-01-09" or "longer-4821".
pub fn Choice.id(self) -> Text {
  match self {
    :numbered(number) => "{number}"
    :daily(date) => "{date}"
    :fresh(size, seed) => "{size.name}-{seed}"
  }
}

pub fn Choice.parse(id: Str) -> Choice? {
  if id.to_int() is some(number) { return :numbered(try LevelNumber.of(number)) }
  if Date.parse(id) is some(date) { return :daily(date) }
  (size, some(seed)) = id.cut('-') else return none
  :fresh(try DogSize.from_name(size), try Seed.of(try seed.to_int()))
}

// So no two yards share a link.
pub proof fn id_names_its_yard(choice: Choice) { claim Choice.parse(choice.id()) == choice }

// One of the yards that a choice has opened, since a rude one gets replaced. `replaces` counts
// those that came before it. What's saved for a yard goes under its edition's key, so that it never
// shows in another.
pub type Edition { pub readonly choice: Choice, replaces: Int }

// Gives "2027-01-09" for a first edition, as scores were first saved, and then "2027-01-09/1".
pub fn Edition.key(self) -> EditionKey {
  EditionKey(if @replaces == 0 { @choice.id() } else { "{@choice.id()}/{@replaces}" })
}

pub proof fn key_names_its_yard(one: Edition, other: Edition) {
  claim (one.key() == other.key()) == (one == other)
}

pub data Opened { edition: Edition, puzzle: Puzzle }

pub fn Choice.open(self) -> Opened {
  claim is_polite(result.puzzle.solution.yard)

  match self {
    :numbered(number) => {
      Opened { edition: numbered_edition(number), puzzle: levels[number - 1].puzzle() }
    }
    // The days' seeds lie above the others, so that no fresh yard gives away a day's.
    :daily(date) => @build(:longer, seed_count * 10 + date.day_number())
    :fresh(size, seed) => @build(size, seed)
  }
}

pub fn Choice.edition(self) -> Edition {
  if self is :numbered(number) { numbered_edition(number) } else { @open().edition }
}

// A numbered yard is replaced by hand, so it needn't be solved just to look up its score.
fn numbered_edition(number: LevelNumber) -> Edition {
  Edition { choice: :numbered(number), replaces: levels[number - 1].replaces }
}

fn Choice.build(self, size: DogSize, seed: Int) -> Opened {
  Built { puzzle, replaces } = builder.build(size, seed)
  Opened { edition: Edition { choice: self, replaces }, puzzle }
}

pub fn Choice.caption(self) -> Text {
  match self {
    :numbered(number) => "Yard {number} of {levels.size}"
    :daily(date) => "{date}"
    :fresh(size, seed) => "{size.label} dog, no. {seed}"
  }
}

pub fn Choice.title(self) -> Text {
  match self {
    :numbered(number) => levels[number - 1].title
    :daily(_) => "Yard of the Day"
    :fresh(_, _) => "Fresh Snow"
  }
}

pub fn Choice.tip(self) -> Text {
  if self is :numbered(number) and levels[number - 1].tip is some(tip) { return tip }
  "Bend her so that her letters complete all the words at once."
}
