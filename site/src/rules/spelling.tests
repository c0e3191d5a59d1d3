import ./grid { Direction }
import ./helpers { route_of, walked }
import ./levels { levels }

// She can go up through both gaps, with one segment between them.
const ladder = """
  ......
  ......
  ......
  ......
  C_T...
  ......
  D_G...
  .@<<<<
  """

fn climbed(sweater: Str, steps: Size) -> Walk {
  walked(sweater, ladder, List.filled(steps, Direction.up))
}

fn readings(walk: Walk) -> List<(Text, Verdict)> {
  walk.yard.lines.map(line => (spelling(walk, line), verdict(walk, line)))
}

test "her letters pass through the gaps in order, and her head has none" {
  expect readings(climbed("AXOZ", 1)) == [("C_T", :unfinished), ("D_G", :unfinished)]
  expect readings(climbed("AXOZ", 2)) == [("C_T", :unfinished), ("DAG", :nonsense)]
  expect readings(climbed("AXOZ", 3)) == [("C_T", :unfinished), ("DXG", :nonsense)]
  expect readings(climbed("AXOZ", 4)) == [("CAT", :word), ("DOG", :word)]
  expect readings(climbed("AXOZ", 5)) == [("CXT", :nonsense), ("DZG", :nonsense)]
}

test "she wins only while all the words are complete together" {
  expect [3, 4, 5].map(steps => is_won(climbed("AXOZ", steps))) == [false, true, false]

  // DOG is made first and CAT later, but never both at once.
  expect verdict(climbed("OAXZ", 2), climbed("OAXZ", 2).yard.lines[1]) == :word
  expect readings(climbed("OAXZ", 5)) == [("CAT", :word), ("DZG", :nonsense)]
  expect [2, 3, 4, 5, 6].all(steps => not is_won(climbed("OAXZ", steps)))
}

test "any built-in words win" {
  expect readings(climbed("OUIU", 4)) == [("COT", :word), ("DIG", :word)]
  expect readings(climbed("OUIU", 5)) == [("CUT", :word), ("DUG", :word)]
  expect is_won(climbed("OUIU", 4)) and is_won(climbed("OUIU", 5))
}

test "rare words win too, though no yard is built from them" {
  lost_property = levels[8]
  walk = walked(lost_property.sweater, lost_property.sketch, route_of("UURRRRRRDDLLLLLULLURURU"))
  expect readings(walk) == [("MITE", :word), ("MOCK", :word), ("SOUSE", :word)]
  expect is_won(walk)
}

test "a word doesn't count backward, or as part of a longer run" {
  expect readings(walked("A", "..... .C_T. ..@<.", [:up, :up])) == [("CAT", :word)]
  expect readings(walked("A", "..... .T_C. ..@<.", [:up, :up])) == [("TAC", :nonsense)]
  expect readings(walked("A", "..... .C_TX ..@<.", [:up, :up])) == [("CATX", :nonsense)]
}

test "a shared gap has to suit both its row and its column, which is read downward" {
  corner = "..@<< .._AT ..U.. ..B.."
  route: List<Direction> = [:down, :left]
  expect readings(walked("CX", corner, route)) == [("CAT", :word), ("CUB", :word)]
  expect readings(walked("MX", corner, route)) == [("MAT", :word), ("MUB", :nonsense)]
  expect not is_won(walked("MX", corner, route))
}
