// Two cuts along one slanted line are seldom exactly in line once their ends have been rounded to
// microns. This removes those overlaps.
import ./geometry { Line, Point }
import ./point_index { PointIndex }

// In millimeters. Rounding can put the end of a cut up to 3 microns to the side of a longer one
// that it overlaps. A laser's beam is some 100 microns wide.
const tolerance = 0.005

// Returns the lines, less each part that runs along a longer line.
pub fn trim(drawn: [Line]) -> List<Line> {
  lines = drawn.filter(line => line.from != line.to).sorted_by(line => -line.length())
  var shorter = PointIndex(lines.map(line => (line.from.vector() + line.to.vector()).scale(0.5)))
  var kept: List<Line?> = lines.map(line => some(line))
  for id, line in lines {
    if kept[id] is none { continue }
    shorter.remove(id)

    // If a shorter line overlaps this one, its middle is within half a length of this one's ends.
    (from, to) = (line.from.vector(), line.to.vector())
    half = (to - from).scale(0.5)
    for other in shorter.along(from - half, to + half, 2.0 * tolerance) {
      kept[other] = uncovered(kept[other] else panic("only kept lines are indexed"), line)
      if kept[other] is none { shorter.remove(other) }
    }
  }

  kept.filter_map(line => line)
}

// Returns the part of `line` that `longer` doesn't cut, which can't be in two pieces.
fn uncovered(line: Line, longer: Line) -> Line? {
  from = position_along(longer, line.from) else return line
  to = position_along(longer, line.to) else return line
  (first, last) = if from <= to { (line.from, line.to) } else { (line.to, line.from) }
  (low, high) = (min(from, to), max(from, to))
  if high <= 0.0 or low >= 1.0 { return line }
  if low < 0.0 { return Line { from: first, to: longer.from } }
  if high > 1.0 { return Line { from: longer.to, to: last } }
  none
}

// Returns 0 at the line's start and 1 at its end, or none if the point is off to one side.
fn position_along(line: Line, point: Point) -> F64? {
  run = line.to.vector() - line.from.vector()
  offset = point.vector() - line.from.vector()
  if run.cross(offset).abs() > tolerance * run.length() { return none }
  run.dot(offset) / run.dot(run)
}
