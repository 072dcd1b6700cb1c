// Two cuts along one slanted line are seldom exactly in line once their ends have been rounded to
// microns. This removes those overlaps. It decides in whole microns, so the answer doesn't depend
// on where the cuts are on the page.
import vectors { vec2 }
import ./geometry { Line, Point, Vector }
import ./point_index { PointIndex }

// In microns. Rounding can put the end of a cut up to 3 microns to the side of a longer one that it
// overlaps. A laser's beam is some 100 microns wide.
const tolerance = 5

// Returns the lines, less each part that runs along a longer line.
pub fn trim(drawn: [Line]) -> List<Line> {
  lines = drawn
    .filter(line => line.from != line.to)
    .sorted_by(line => (-line.squared_length(), line.from, line.to))
  var shorter = PointIndex(lines.map(middle))
  var kept: List<Line?> = lines.map(line => some(line))
  for id, line in lines {
    if kept[id] is none { continue }
    shorter.remove(id)
    for other in candidates(shorter, line) {
      if not is_in_line(lines[other], line) { continue }
      kept[other] = uncovered(kept[other] else panic("only kept lines are indexed"), line)
      if kept[other] is none { shorter.remove(other) }
    }
  }

  kept.filter_map(line => line)
}

// In microns.
fn middle(line: Line) -> Vector {
  vec2(F64(line.from.x.units + line.to.x.units), F64(line.from.y.units + line.to.y.units))
    .scale(0.5)
}

// If a shorter line overlaps this one, its middle is within half a length of this one's ends. The
// search is wider than it has to be, so that its floats never decide anything.
fn candidates(middles: PointIndex, line: Line) -> List<Int> {
  run = vec2(F64(line.run()), F64(line.rise()))
  middles.along(middle(line) - run, middle(line) + run, F64(2 * tolerance))
}

// Whether both ends of `line` are within the tolerance of the endless line through `longer`.
fn is_in_line(line: Line, longer: Line) -> Bool {
  [line.from, line.to].all(end => {
    (x, y) = (end.x.units - longer.from.x.units, end.y.units - longer.from.y.units)

    // This is the distance to one side, times the longer line's length.
    across = i128(longer.run() * y - longer.rise() * x)
    across * across <= i128(longer.squared_length()) * tolerance * tolerance
  })
}

// Returns the part of `line` that `longer` doesn't cut, which can't be in two pieces.
fn uncovered(line: Line, longer: Line) -> Line? {
  (from, to) = (longer.position_of(line.from), longer.position_of(line.to))
  (first, last) = if from <= to { (line.from, line.to) } else { (line.to, line.from) }
  (low, high) = (min(from, to), max(from, to))
  if high <= 0 or low >= longer.squared_length() { return line }
  if low < 0 { return Line { from: first, to: longer.from } }
  if high > longer.squared_length() { return Line { from: longer.to, to: last } }
  none
}
