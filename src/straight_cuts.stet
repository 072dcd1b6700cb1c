// Merges straight cuts that lie along one another, in any direction.
part proofs/straight_cuts

import ./geometry { Line, Mm, Point }
import ./near_overlaps
import ./nearness { Fraction, all_run_near, is_reached, passes_near, spot_at }
import ./spans { Span }

// An endless line, as the points (x, y) + n * (step_x, step_y) in microns. Each line has only one
// Track: its step is the shortest that points right (or else up), and (x, y) is its first point
// that's at or past the axis.
data Track { step_x: Int, step_y: Int, x: Int, y: Int }

Track is Ordered

// Returns lines that cut everything that these do, but nothing twice. A line of no length cuts
// nothing.
pub fn merge(lines: [Line]) -> List<Line> {
  claim has_each_cut_once(result, lines)

  // The first merge makes the result independent of how the lines were ordered, divided or
  // repeated. The last is needed because trimming can move the end of a line.
  joined = merge_exact(lines)
  trimmed = near_overlaps.trim(joined)
  merged = merge_exact(trimmed)

  // Only the trimming moves anything, so its bounds hold for all three.
  proof nearness.runs_add_up(lines, joined, trimmed, 0, 120)
  proof nearness.runs_add_up(lines, trimmed, merged, 120, 0)  // Nothing is lost.
  proof nearness.runs_add_up(merged, trimmed, joined, 0, 30)
  proof nearness.runs_add_up(merged, joined, lines, 30, 0)  // Nothing is added.
  merged
}

// No two merged lines overlap. They pass within 0.12 mm of every spot that was drawn, and are never
// more than 0.03 mm from one.
pub spec fn has_each_cut_once(merged: [Line], drawn: [Line]) -> Bool {
  has_no_overlap(merged) and all_run_near(drawn, merged, 120) and all_run_near(merged, drawn, 30)
}

// Joins the lines that are exactly in line, and overlap or touch.
fn merge_exact(lines: [Line]) -> List<Line> {
  claim has_no_overlap(result)
  claim every p: Point, q: Point {
    if are_neighbors(p, q) { is_cut(p, q, result) == is_cut(p, q, lines) }
  }

  claim all_run_near(lines, result, 0) and all_run_near(result, lines, 0)

  drawn = lines.filter(line => line.from != line.to)
  drawn_spans = drawn.map(span_of)
  merged_spans = spans.merge(drawn_spans)
  merged = merged_spans.map(line_of)

  prove every span in merged_spans { is_canonical(span.track) } by {
    prove spans.covers(span, span.track, span.from)
  }

  // Each line has its span, so what's known of the spans carries over to the lines.
  prove all_match(drawn_spans, drawn) and all_match(merged_spans, merged)
  proof apart_spans_never_overlap(merged_spans, merged)
  prove every p: Point, q: Point {
    if are_neighbors(p, q) { is_cut(p, q, merged) == is_cut(p, q, lines) }
  } by {
    neighbors_are_coprime(p, q)
    stays_cut(drawn_spans, drawn, merged_spans, merged, p, q)
    stays_cut(merged_spans, merged, drawn_spans, drawn, p, q)
    prove is_cut(p, q, drawn) == is_cut(p, q, lines)
  }

  proof same_spans_run_together(drawn_spans, drawn, merged_spans, merged)
  proof same_spans_run_together(merged_spans, merged, drawn_spans, drawn)
  merged
}

spec fn is_on(point: Point, line: Line) -> Bool {
  (from, to) = (line.from, line.to)
  (point.x.units - from.x.units) * (to.y.units - from.y.units)
      == (point.y.units - from.y.units) * (to.x.units - from.x.units)
    and min(from.x, to.x) <= point.x <= max(from.x, to.x)
    and min(from.y, to.y) <= point.y <= max(from.y, to.y)
}

// Whether the line includes the whole stretch from p to q.
spec fn includes(line: Line, p: Point, q: Point) -> Bool {
  p != q and is_on(p, line) and is_on(q, line)
}

spec fn is_cut(p: Point, q: Point, lines: [Line]) -> Bool {
  lines.any(line => includes(line, p, q))
}

pub spec fn has_no_overlap(lines: [Line]) -> Bool {
  every j in 0..lines.size {
    every i in 0..j { not overlap(lines[i], lines[j]) }
  }
}

spec fn overlap(a: Line, b: Line) -> Bool {
  any p: Point, q: Point { includes(a, p, q) and includes(b, p, q) }
}

// Whether no Point lies between these two. Every line is a chain of such stretches.
spec fn are_neighbors(p: Point, q: Point) -> Bool {
  every parts: Int {
    if parts > 1 {
      (q.x.units - p.x.units) % parts != 0 or (q.y.units - p.y.units) % parts != 0
    }
  }
}

fn span_of(line: Line) -> Span<Track> {
  require line.from != line.to

  claim matches(result, line)

  (from, to) = if line.from < line.to { (line.from, line.to) } else { (line.to, line.from) }
  (run, rise) = (to.x.units - from.x.units, to.y.units - from.y.units)
  steps = run.gcd(rise)
  (step_x, step_y) = (run / steps, rise / steps)
  proof reduced_is_coprime(run, rise, steps)
  first = if step_x > 0 { from.x.units.floor_div(step_x) } else { from.y.units }
  track = Track {
    step_x,
    step_y,
    x: from.x.units - first * step_x,
    y: from.y.units - first * step_y,
  }

  Span { track, from: first, to: first + steps }
}

fn line_of(span: Span<Track>) -> Line {
  claim is_at(span.track, span.from, result.from) and is_at(span.track, span.to, result.to)

  Line { from: span.track.point_at(span.from), to: span.track.point_at(span.to) }
}

fn Track.point_at(self, step: Int) -> Point {
  Point(Mm.units(@x + step * @step_x), Mm.units(@y + step * @step_y))
}
