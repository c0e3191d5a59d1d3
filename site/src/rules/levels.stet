// The numbered yards, from easiest to hardest. sketch.stet explains the marks.
import ./puzzle { Puzzle }
import ./rudeness { is_polite, might_be_rude }
import ./sketch { read_yard }

// `replaces` counts the yards that had this number before. Add one whenever the sweater or the
// sketch changes, so that what was saved in the old yard doesn't show in the new one.
pub data Level { title: Text, tip: Text? = none, sweater: Text, sketch: Text, replaces: Int = 0 }

// The tests open every level, so a mistake in one is caught before anybody plays it.
pub fn Level.puzzle(self) -> Puzzle {
  claim is_polite(result.solution.yard)

  yard = read_yard(@sweater, @sketch) catch _ { panic("{@title} is misdrawn") }
  if might_be_rude(yard) { panic("{@title} might show a rude word") }
  Puzzle.of(yard) else panic("{@title} can't be won")
}

pub const levels: List<Level> = [
  Level {
    title: "First Snow",
    tip: "Lead her nose through the gap, until the right letter is lying in it. Drag, click or use the arrows.",
    sweater: "WOOF",
    sketch: """
      #......
      .......
      .D_G..8
      .......
      .@<<<<.
      """,
  },
  Level {
    title: "Two at Once",
    tip: "Both words have to be complete at the same moment.",
    sweater: "BONES",
    sketch: """
      #.....8
      .......
      .SN_W..
      .......
      .SL_D.#
      .......
      .@<<<<<
      """,
  },
  Level {
    title: "Wet Feet",
    tip: "Her letters never change order, so sometimes she has to come in from the far side.",
    sweater: "BUCKLE",
    sketch: """
      #......
      ..W_T..
      .......
      SOC_..8
      .......
      @<<<<<<
      """,
  },
  Level {
    title: "Round the Corner",
    tip: "One gap can serve two words. Any words that she knows will do.",
    sweater: "SNACK",
    sketch: """
      .......
      ._AP..#
      .U.....
      .T..8..
      .......
      .@<<<<<
      """,
  },
  Level {
    title: "Bedtime",
    tip: "Count the segments between the letters that you need, and use up the slack in bends.",
    sweater: "WINTER",
    sketch: """
      S.#...#
      N......
      O....8.
      _......
      _._AG..
      @<<<<<<
      """,
  },
  Level {
    title: "Tea for Three",
    tip: "Her nose goes first through the gap that needs her last letter.",
    sweater: "PEANUT",
    sketch: """
      ..#....
      ....#T.
      8.SLEE_
      ....._v
      .CA_..v
      ..@<<<<
      """,
  },
  Level {
    title: "Boots Off",
    sweater: "SAUSAGE",
    sketch: """
      B.C.....
      O.O..8#.
      O.C.....
      T.O..#8.
      _._._LKv
      .@<<<<<<
      """,
  },
  Level {
    title: "Crumbs",
    sweater: "BLANKET",
    sketch: """
      .@<<<<<<
      .._OAST^
      ..A.8...
      _.I..#..
      E.L.8..#
      N.......
      D.......
      """,
  },
  Level {
    title: "Lost Property",
    sweater: "MITTENS",
    sketch: """
      ....#.8.
      ....8.#.
      M...#...
      I._OCK..
      _.......
      _._OUSEv
      .@<<<<<<
      """,
  },
  Level {
    title: "A Bitter Wind",
    sweater: "CARDIGAN",
    sketch: """
      .S..#..8
      ._......
      ._.#...8
      _RIFT...
      .F.....#
      .._ORTHv
      @<<<<<<<
      """,
  },
  Level {
    title: "Look Up",
    sweater: "SNOWBALL",
    sketch: """
      ..@<<<<<
      .._...#^
      _.C_OUD^
      T.O....^
      A.R....#
      R.N.88..
      ##......
      """,
  },
  Level {
    title: "Something Warm",
    sweater: "FIRESIDE",
    sketch: """
      FI_.....
      .8._NACK
      .._.....
      .CI__R.8
      ..R..#.v
      ..E..#.v
      .@<<<<<<
      """,
  },
  Level {
    title: "A Wild Chase",
    sweater: "DOGHOUSE",
    sketch: """
      8...#....
      ..HOUN_..
      .......B8
      .FETC_.O.
      .#.....N.
      ...GOO__.
      @<<<<<<<<
      """,
  },
  Level {
    title: "The Early Walk",
    sweater: "CHESTNUTS",
    sketch: """
      ..@<<<<<<
      8...8L..^
      ....#E..^
      ...##A._^
      DAW_._.A.
      .....H.R.
      NE__8..O.
      #......L.
      """,
  },
  Level {
    title: "The Night Before",
    sweater: "PEPPERMINT",
    sketch: """
      ..@<<<<<<
      ...8..8#^
      #....E8.^
      .S.L.M.G^
      .L.E.B.I^
      .E.A.E.F.
      ._._._._.
      #_..#...#
      """,
  },
  Level {
    title: "Last Light",
    sweater: "WONDERLAND",
    sketch: """
      ....._USK
      8PA_.....
      ....._..#
      ..COCO_..
      .....B._v
      ..8..I.Ev
      #...#N.Nv
      .@<<<<<<<
      """,
  },
  Level {
    title: "Nearly Home",
    sweater: "DACHSHUND",
    sketch: """
      C........
      L.P8.H...
      O#O..O...
      U.R88U#.v
      _._.._#.v
      ..H.._.#v
      ..@<<<<<<
      """,
  },
  Level {
    title: "The North Pole",
    sweater: "WINTERBERRY",
    sketch: """
      H.T......
      A.O.S8..#
      _._.N...v
      _.._ORTHv
      .._._..#v
      ..L8...#v
      ..F.8..#v
      ..@<<<<<<
      """,
    replaces: 1,
  },
]
