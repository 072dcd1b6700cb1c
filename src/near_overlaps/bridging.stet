// Closes the gaps that trimming leaves between two copies of a curve.
part of near_overlaps

// In radians. A gap that needs this much of a turn lies beside a cut, and not ahead of it.
const sharpest_kink = pi / 4.0

// A line that's this many times as long as a gap loses 0.5% by it, and a curve may be out by 1%.
const negligible_gap_ratio = 200.0

// Where one copy of a curve takes over from another, an end that was dropped between them was no
// crumb. This returns the lines that close such gaps along the `duplicated` lines.
fn bridges(lines: [Line], duplicated: [Int], kept: [Line]) -> List<Line> {
  claim all_run_near(result, lines, 30)

  if duplicated.is_empty() { return [] }
  ends = loose_ends(kept)
  index = PointIndex(ends.map(cut => micron_position(cut.to)))
  var found = List<Line>()
  for id in duplicated {
    line = lines[id]
    close = index.along(micron_position(line.from), micron_position(line.to), search_reach)
    gaps = gaps_between(close.map(at => ends[at]), line)
    proof pieces_run_near(gaps, line, lines)
    found.extend(gaps)
  }

  found
}

// Returns the cuts that meet no other at one end, each running toward that end.
fn loose_ends(cuts: [Line]) -> List<Line> {
  both_ways = cuts + cuts.map(cut => cut.reversed())
  var counts = Map<Point, Int>()
  for cut in both_ways { counts.increment(cut.to) }
  both_ways.filter(cut => counts[cut.to] == 1)
}

// A gap has to lie ahead of both its cuts. A step aside or back is no part of the curve's length.
fn gaps_between(ends: [Line], line: Line) -> List<Line> {
  require line.from != line.to

  claim are_pieces(result, line)

  beside = ends
    .filter(cut => is_near(cut.to, line, tolerance))
    .sorted_by(cut => (line.position_of(cut.to), cut.to))
  var gaps = List<Line>()
  for at in 1..beside.size {
    (before, after) = (beside[at - 1], beside[at].reversed())
    gap = Line { from: before.to, to: after.from }
    is_ahead = max(before.turn_to(gap), gap.turn_to(after)) < sharpest_kink
    if is_ahead and is_worth_closing(gap, line) { gaps.push(gap) }
  }

  gaps
}

// Closing a gap adds two kinks. So one is left if it costs no stop, and next to no length.
fn is_worth_closing(gap: Line, line: Line) -> Bool {
  0 < max(gap.run().abs(), gap.rise().abs()) <= tolerance
    and gap.length() > min(joining_distance, line.length() / negligible_gap_ratio)
}
