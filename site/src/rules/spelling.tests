import ./grid { Direction }
import ./helpers { after, planned, route_of, sketched, start_of }

// She can go up through both gaps, with one segment between them.
const ladder = """
  ......
  ......
  ......
  ......
  C_T...
  ......
  D_G...
  .@<<<<
  """

fn climbed(sweater: Str, steps: Size) -> Walk {
  after(sketched(sweater, ladder), "U".repeat(steps))
}

fn readings(walk: Walk) -> List<(Text, Verdict)> {
  walk.yard.lines.map(line => (spelling(:walked(walk), line), verdict(:walked(walk), line)))
}

test "her letters pass through the gaps in order, and her head has none" {
  expect readings(climbed("AXOZ", 1)) == [("C_T", :unfinished), ("D_G", :unfinished)]
  expect readings(climbed("AXOZ", 2)) == [("C_T", :unfinished), ("DAG", :nonsense)]
  expect readings(climbed("AXOZ", 3)) == [("C_T", :unfinished), ("DXG", :nonsense)]
  expect readings(climbed("AXOZ", 4)) == [("CAT", :word), ("DOG", :word)]
  expect readings(climbed("AXOZ", 5)) == [("CXT", :nonsense), ("DZG", :nonsense)]
}

test "she wins only while all the words are complete together" {
  expect [3, 4, 5].map(steps => is_won(climbed("AXOZ", steps))) == [false, true, false]

  // DOG is made first and CAT later, but never both at once.
  expect verdict(:walked(climbed("OAXZ", 2)), climbed("OAXZ", 2).yard.lines[1]) == :word
  expect readings(climbed("OAXZ", 5)) == [("CAT", :word), ("DZG", :nonsense)]
  expect [2, 3, 4, 5, 6].all(steps => not is_won(climbed("OAXZ", steps)))
}

test "any built-in words win" {
  expect readings(climbed("OUIU", 4)) == [("COT", :word), ("DIG", :word)]
  expect readings(climbed("OUIU", 5)) == [("CUT", :word), ("DUG", :word)]
  expect is_won(climbed("OUIU", 4)) and is_won(climbed("OUIU", 5))
}

test "rare words win, though no yard is built from them" {
  walk = after(start_of(9), "UURRRRRRDDLLLLLULLURURU")
  expect readings(walk) == [("MITE", :word), ("MOCK", :word), ("SOUSE", :word)]
  expect is_won(walk)
}

test "a word doesn't count backward, or as part of a longer run" {
  expect readings(after(sketched("A", "..... .C_T. ..@<."), "UU")) == [("CAT", :word)]
  expect readings(after(sketched("A", "..... .T_C. ..@<."), "UU")) == [("TAC", :nonsense)]
  expect readings(after(sketched("A", "..... .C_TX ..@<."), "UU")) == [("CATX", :nonsense)]
}

test "a shared gap has to suit both its row and its column, which is read downward" {
  corner = "..@<< .._AT ..U.. ..B.."
  expect readings(after(sketched("CX", corner), "DL")) == [("CAT", :word), ("CUB", :word)]
  expect readings(after(sketched("MX", corner), "DL")) == [("MAT", :word), ("MUB", :nonsense)]
  expect not is_won(after(sketched("MX", corner), "DL"))
}

fn words_of(pose: Pose) -> List<Text> { pose.yard().lines.map(line => spelling(pose, line)) }

test "a plan completes the words as it grows" {
  var plan = planned(start_of(12).yard, 3, 3, 1, "RDDDR")
  expect words_of(:planned(plan)) == ["FIR", "SNACK", "_IRE", "CIDER"]
  expect verdicts_of(:planned(plan)) == [:word, :word, :unfinished, :word]
    and not completes_every_word(:planned(plan))
  for direction in route_of("DD") { expect plan.grow(:head, direction) is none }
  expect words_of(:planned(plan)) == ["FIR", "SNACK", "FIRE", "CIDER"]
    and completes_every_word(:planned(plan))
}

test "a word that a plan fills has to be in her book, and a planned head fills no gap" {
  plan = planned(start_of(2).yard, 3, 4, 3, "")
  expect words_of(:planned(plan)) == ["SNNW", "SL_D"]
    and verdicts_of(:planned(plan)) == [:nonsense, :unfinished]
  expect words_of(:planned(planned(start_of(2).yard, 0, 4, 3, "DD"))) == ["SN_W", "SLOD"]
}

test "a plan of her own pose reads as she does" (wandering: List<Direction>) {
  var walk = start_of(2)
  for direction in route_of("URRU") + wandering { _ = walk.step(direction) }
  var plan = Plan(walk.yard)
  expect plan.begin(0, walk.nose()) is none
  for i in 1..walk.yard.dog_length() {
    direction = walk.part(i - 1).direction_to(walk.part(i)) else panic("the dog is in pieces")
    expect plan.grow(:tail, direction) is none
  }

  expect words_of(:planned(plan)) == words_of(:walked(walk))
    and verdicts_of(:planned(plan)) == verdicts_of(:walked(walk))
}
