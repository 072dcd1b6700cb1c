// Merges straight cuts that lie along one another, in any direction.
import ./geometry { Line, Mm, Point }
import ./near_overlaps
import ./spans { Span }

// An endless line, as the points (x, y) + n * (step_x, step_y) in microns. Each line has only one
// Track: its step is the shortest that points right (or else up), and (x, y) is its first point
// that's at or past the axis.
data Track { step_x: Int, step_y: Int, x: Int, y: Int }

Track is Ordered

// Returns lines that cut everything that these do, but nothing twice. A line of no length cuts
// nothing.
pub fn merge(lines: [Line]) -> List<Line> {
  // The first merge makes the result independent of how the lines were ordered, divided or
  // repeated. The last is needed because trimming can move the end of a line.
  merge_exact(near_overlaps.trim(merge_exact(lines)))
}

// Joins the lines that are exactly in line, and overlap or touch.
fn merge_exact(lines: [Line]) -> List<Line> {
  spans.merge(lines.filter(line => line.from != line.to).map(span_of)).map(line_of)
}

fn span_of(line: Line) -> Span<Track> {
  require line.from != line.to

  (from, to) = if line.from < line.to { (line.from, line.to) } else { (line.to, line.from) }
  (run, rise) = (to.x.units - from.x.units, to.y.units - from.y.units)
  steps = run.gcd(rise)
  (step_x, step_y) = (run / steps, rise / steps)
  first = if step_x > 0 { from.x.units.floor_div(step_x) } else { from.y.units }
  track = Track {
    step_x,
    step_y,
    x: from.x.units - first * step_x,
    y: from.y.units - first * step_y,
  }

  Span { track, from: first, to: first + steps }
}

fn line_of(span: Span<Track>) -> Line {
  Line { from: span.track.point_at(span.from), to: span.track.point_at(span.to) }
}

fn Track.point_at(self, step: Int) -> Point {
  Point(Mm.units(@x + step * @step_x), Mm.units(@y + step * @step_y))
}
