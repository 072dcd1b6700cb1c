// Two cuts along one slanted line are seldom exactly in line once their ends have been rounded.
// This finds such overlaps, trims them away, and bridges the gaps that trimming left.
//
// Separate lines are compared exactly, in whole microns. Floats decide what's a curve, how far two
// curves run together and which gaps to bridge. They start from exact differences between points,
// so the answer still doesn't depend on where the cuts are on the page.
part near_overlaps/finding, near_overlaps/trimming, near_overlaps/bridging, proofs/near_overlaps

import math { pi }
import vectors { vec2 }
import ./geometry { Line, Mm, Point, Vector }
import ./joints { is_short }
import ./keeping_order
import ./motion { joining_distance }
import ./nearness { Fraction, Shadow, all_run_near, is_reached, passes_near, runs_near, spot_at }
import ./point_index { PointIndex }
import ./shared_runs { SharedRuns }

// In microns. Rounding to two decimal places can put the end of a cut up to 29 microns to the side
// of a longer one that it overlaps. A laser's beam is some 100 microns wide.
internal const tolerance = 30

// In microns. An index is searched further than the tolerance, so that its rounding misses nothing.
const search_reach = F64(2 * tolerance)

// Returns the lines, less each part that runs along what's kept of an earlier one. A part that has
// been dropped mustn't stand in for another, or a stack of close lines would shrink to one.
pub fn trim(drawn: [Line]) -> List<Line> {
  // Nothing is lost, to within 0.12 mm, and nothing is added, to within 0.03 mm.
  claim all_run_near(drawn, result, 120)
  claim all_run_near(result, drawn, 30)

  lines = keeping_order.of(drawn.filter(line => line.from != line.to))
  var finder = Finder(lines)
  var pieces: List<List<Line>> = lines.map(line => [line])
  var kept = List<Line>()
  prove every i in 0..lines.size { accounts_for(pieces[i], lines[i], kept) } by {
    whole_line_is_a_piece(lines[i], pieces[i], kept)
  }

  for id, line in lines {
    invariant pieces.size == lines.size and every i in 0..id { are_kept(pieces[i], kept) }
    invariant every i in 0..lines.size { accounts_for(pieces[i], lines[i], kept) }
    invariant all_run_near(kept, lines, 30)

    if pieces[id].is_empty() { continue }

    // Of two lines that overlap, the later gives way. But they may only be found at the later one's
    // turn, since a short line can come before a longer one. So this one may have yet to give way.
    others = finder.overlapping(id)
    for other in others {
      if other >= id { continue }
      pieces[id] = left_over(pieces[id], line, pieces[other], lines[other])
    }

    spec kept_before = kept
    cuts = pieces[id]
    kept.extend(cuts)
    proof pieces_run_near(cuts, line, lines)
    proof kept_pieces_account(cuts, line, kept_before, kept)

    // A short line may still have to be found by a longer one.
    if cuts.is_empty() or not is_short(line) { finder.forget(id) }

    // Later lines give way now, since they may not find this one at their own turns.
    for other in others {
      if other <= id { continue }
      pieces[other] = left_over(pieces[other], lines[other], cuts, line)
      if pieces[other].is_empty() { finder.forget(other) }
    }
  }

  prove every i in 0..lines.size { runs_near(lines[i], kept, 120) }

  joined = kept + bridges(lines, finder.runs.duplicated(), kept)
  prove all_run_near(joined, lines, 30)
  joined
}

fn micron_position(point: Point) -> Vector { vec2(F64(point.x.units), F64(point.y.units)) }

fn is_shorter(a: Line, b: Line) -> Bool { a.squared_length() < b.squared_length() }

// Whether the point is within this many microns of the line's nearest spot, both in x and in y.
fn is_near(point: Point, line: Line, microns: Int) -> Bool {
  claim if line.from != line.to { result == is_beside(point, line, microns) }

  (along, whole) = (i128(nearest_position(point, line)), i128(line.squared_length()))
  x = whole * (point.x.units - line.from.x.units) - along * line.run()
  y = whole * (point.y.units - line.from.y.units) - along * line.rise()
  x.abs() <= whole * microns and y.abs() <= whole * microns
}

fn nearest_position(point: Point, line: Line) -> Int {
  claim result == steps_along(point, line)

  line.position_of(point).clamp(0, line.squared_length())
}
