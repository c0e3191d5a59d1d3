// Finds the rows and columns of blocks and gaps that have to become words.
import ./grid { Spot }
import ./ground { Ground }

pub type Heading = across | down

pub data Line { start: Spot, heading: Heading, size: Int }

pub fn Line.spot(self, index: Int) -> Spot {
  match @heading {
    :across => Spot { x: @start.x + index, y: @start.y }
    :down => Spot { x: @start.x, y: @start.y + index }
  }
}

pub fn Line.spots(self) -> List<Spot> { List.filled_by(@size, index => @spot(index)) }

// As in a crossword, a word is any run of two or more tiles, taken from end to end.
pub spec fn is_whole_run(ground: Ground, line: Line) -> Bool {
  line.size >= 2
    and (every index in 0..line.size { has_tile(ground, line, index) })
    and not has_tile(ground, line, -1)
    and not has_tile(ground, line, line.size)
}

spec fn has_tile(ground: Ground, line: Line, index: Int) -> Bool {
  x = if line.heading == :across { line.start.x + index } else { line.start.x }
  y = if line.heading == :down { line.start.y + index } else { line.start.y }
  0 <= y < ground.rows.size
    and 0 <= x < ground.rows[y].size
    and ground.rows[y][x] is :gap | :block(_)
}

// Lists the lines in the order that a crossword would number them.
pub fn find_lines(ground: Ground) -> List<Line> {
  claim every line: Line { result.has(line) == is_whole_run(ground, line) }

  var lines = List<Line>()
  spots = ground.spots()
  for done, start in spots {
    invariant every line: Line {
      lines.has(line) == (is_whole_run(ground, line) and spots[..done].has(line.start))
    }

    if line_from(ground, start, :across) is some(line) { lines.push(line) }
    if line_from(ground, start, :down) is some(line) { lines.push(line) }
  }

  lines
}

fn line_from(ground: Ground, start: Spot, heading: Heading) -> Line? {
  claim every line: Line {
    (result == line)
      == (line.start == start and line.heading == heading and is_whole_run(ground, line))
  }

  var run = Line { start, heading, size: 0 }
  if ground.is_tile(run.spot(-1)) { return none }
  while ground.is_tile(run.spot(run.size)) { run.size += 1 }

  // A longer line would take in the square that ended the run, and a shorter one would stop early.
  prove every line: Line {
    if line.start == start and line.heading == heading {
      not has_tile(ground, line, run.size)
        and (if 0 <= line.size < run.size { has_tile(ground, line, line.size) })
    }
  }

  if run.size >= 2 { run } else { none }
}
