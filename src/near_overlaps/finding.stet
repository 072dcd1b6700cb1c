// Finds which lines overlap, without comparing every pair.
part of near_overlaps

// A line's id is its place in `lines`.
type Finder { lines: [Line], middles: PointIndex, runs: SharedRuns }

fn Finder.new(lines: [Line]) -> Finder {
  Finder { lines, middles: PointIndex(lines.map(middle)), runs: SharedRuns(lines, F64(tolerance)) }
}

// Returns the ids of the lines that this one is compared with at its turn. If neither of two lines
// is in a curve, they're compared at the longer one's turn.
fn Finder.overlapping(edit self, id: Int) -> List<Int> {
  line = @lines[id]
  close = @nearby(line)
  straight = close.filter(other => {
    if not is_in_line(@lines[other], line) or @runs.is_either_in_curve(id, other) { return false }
    if other > id { not is_shorter(line, @lines[other]) } else { is_shorter(@lines[other], line) }
  })

  (straight + @runs.duplicates_of(id, close)).sorted()
}

// Leaves a line out of later searches.
fn Finder.forget(edit self, id: Int) { @middles.remove(id) }

// If a shorter line overlaps this one, its middle is within half a length of this one's ends.
fn Finder.nearby(self, line: Line) -> List<Int> {
  run = vec2(F64(line.run()), F64(line.rise()))
  @middles.along(middle(line) - run, middle(line) + run, search_reach)
}

fn middle(line: Line) -> Vector {
  (micron_position(line.from) + micron_position(line.to)).scale(0.5)
}

// Whether both ends of `line` are within the tolerance of the endless line through `longer`.
fn is_in_line(line: Line, longer: Line) -> Bool {
  [line.from, line.to].all(end => {
    across = i128(longer.offset_of(end))
    across * across <= i128(longer.squared_length()) * tolerance * tolerance
  })
}
