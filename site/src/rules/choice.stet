// Names a yard, so that it can go in the page's address and among the saved scores.
import time { Date }
import ./builder { DogSize }
import ./levels { levels }
import ./puzzle { Puzzle }
import ./rudeness { is_polite }

pub const seed_count = 1_000_000

pub type LevelNumber = Int where 1 <= it <= levels.size
pub type Seed = Int where 0 <= it < seed_count

pub type Choice = numbered(LevelNumber) | daily(Date) | fresh(DogSize, Seed)

// Gives "7", "2027-01-09" or "longer-4821".
pub fn Choice.id(self) -> Text {
  match self {
    :numbered(number) => "{number}"
    :daily(date) => "{date}"
    :fresh(size, seed) => "{size.name}-{seed}"
  }
}

pub fn Choice.parse(id: Str) -> Choice? {
  if id.to_int() is some(number) { return :numbered(try LevelNumber.of(number)) }
  if Date.parse(id) is some(date) { return :daily(date) }
  (size, some(seed)) = id.cut('-') else return none
  :fresh(try DogSize.from_name(size), try Seed.of(try seed.to_int()))
}

// So no two yards share a link or a best score.
pub proof fn id_names_its_yard(choice: Choice) { claim Choice.parse(choice.id()) == choice }

pub fn Choice.puzzle(self) -> Puzzle {
  claim is_polite(result.solution.yard)

  match self {
    :numbered(number) => levels[number - 1].puzzle()
    // The days' seeds lie above the others, so that no fresh yard gives away a day's.
    :daily(date) => builder.build(:longer, seed_count * 10 + date.day_number())
    :fresh(size, seed) => builder.build(size, seed)
  }
}

pub fn Choice.caption(self) -> Text {
  match self {
    :numbered(number) => "Yard {number} of {levels.size}"
    :daily(date) => "{date}"
    :fresh(size, seed) => "{size.label} dog, no. {seed}"
  }
}

pub fn Choice.title(self) -> Text {
  match self {
    :numbered(number) => levels[number - 1].title
    :daily(_) => "Yard of the Day"
    :fresh(_, _) => "Fresh Snow"
  }
}

pub fn Choice.tip(self) -> Text {
  if self is :numbered(number) and levels[number - 1].tip is some(tip) { return tip }
  "Bend her so that her letters complete all the words at once."
}
