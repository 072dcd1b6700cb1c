// Two cuts along one slanted line are seldom exactly in line once their ends have been rounded.
// This removes those overlaps. It decides in whole microns, so the answer doesn't depend on where
// the cuts are on the page.
part proofs/near_overlaps

import math { pi }
import vectors { vec2 }
import ./geometry { Line, Mm, Point, Vector }
import ./joints { is_short }
import ./keeping_order
import ./motion { joining_distance }
import ./nearness { Fraction, Shadow, all_run_near, is_reached, passes_near, runs_near, spot_at }
import ./point_index { PointIndex }
import ./shared_runs { SharedRuns, tolerance }

// In microns. What's left of a cut is within the tolerance of it, and so is a cut that overlaps it,
// and what's left of that.
const dropping_distance = 3 * tolerance

// A long line is only broken in two to drop at least a twentieth of it. Otherwise each line in a
// stack of close ones could be left in more pieces than the last. A short one hasn't room for many.
const most_gaps = 20

// Returns the lines, less each part that runs along what's kept of an earlier one. A part that has
// been dropped mustn't stand in for another, or a stack of close lines would shrink to one.
pub fn trim(drawn: [Line]) -> List<Line> {
  // Nothing is lost, to within 0.12 mm, and nothing is added, to within 0.03 mm.
  claim all_run_near(drawn, result, 120)
  claim all_run_near(result, drawn, 30)

  lines = keeping_order.of(drawn.filter(line => line.from != line.to))
  var middles = PointIndex(lines.map(middle)), runs = SharedRuns(lines)
  var pieces: List<List<Line>> = lines.map(line => [line])
  var kept = List<Line>()
  prove every i in 0..lines.size { accounts_for(pieces[i], lines[i], kept) } by {
    whole_line_is_a_piece(lines[i], pieces[i], kept)
  }

  for id, line in lines {
    invariant pieces.size == lines.size and every i in 0..id { are_kept(pieces[i], kept) }
    invariant every i in 0..lines.size { accounts_for(pieces[i], lines[i], kept) }
    invariant all_run_near(kept, lines, 30)

    if pieces[id].is_empty() { continue }

    // Of two lines that overlap, the later gives way.
    others = overlapping(edit runs, middles, lines, id)
    for other in others {
      if other >= id { continue }
      pieces[id] = left_over(pieces[id], line, pieces[other], lines[other])
    }

    spec kept_before = kept
    cuts = pieces[id]
    kept.extend(cuts)
    proof pieces_run_near(cuts, line, lines)
    proof kept_pieces_account(cuts, line, kept_before, kept)

    // A short line may still have to be found by a longer one.
    if cuts.is_empty() or not is_short(line) { middles.remove(id) }
    for other in others {
      if other <= id { continue }
      pieces[other] = left_over(pieces[other], lines[other], cuts, line)
      if pieces[other].is_empty() { middles.remove(other) }
    }
  }

  prove every i in 0..lines.size { runs_near(lines[i], kept, 120) }

  joined = kept + bridges(lines, runs.duplicated(), kept)
  prove all_run_near(joined, lines, 30)
  joined
}

// Where one copy of a curve takes over from another, an end that was dropped between them was no
// crumb. This returns the lines that close such gaps along the `duplicated` lines.
fn bridges(lines: [Line], duplicated: [Int], kept: [Line]) -> List<Line> {
  claim all_run_near(result, lines, 30)

  if duplicated.is_empty() { return [] }
  ends = loose_ends(kept)
  index = PointIndex(ends.map(cut => micron_position(cut.to)))
  var found = List<Line>()
  for id in duplicated {
    line = lines[id]
    close = index.along(micron_position(line.from), micron_position(line.to), F64(2 * tolerance))
    gaps = gaps_between(close.map(at => ends[at]), line)
    proof pieces_run_near(gaps, line, lines)
    found.extend(gaps)
  }

  found
}

// Returns the cuts that meet no other at one end, each running toward that end.
fn loose_ends(cuts: [Line]) -> List<Line> {
  both_ways = cuts + cuts.map(cut => cut.reversed())
  var counts = Map<Point, Int>()
  for cut in both_ways { counts.increment(cut.to) }
  both_ways.filter(cut => counts[cut.to] == 1)
}

// A gap has to lie ahead of both its cuts. A step aside or back is no part of the curve's length.
fn gaps_between(ends: [Line], line: Line) -> List<Line> {
  require line.from != line.to

  claim are_pieces(result, line)

  beside = ends
    .filter(cut => is_near(cut.to, line, tolerance))
    .sorted_by(cut => (line.position_of(cut.to), cut.to))
  var gaps = List<Line>()
  for at in 1..beside.size {
    (before, after) = (beside[at - 1], beside[at].reversed())
    gap = Line { from: before.to, to: after.from }
    is_ahead = max(before.turn_to(gap), gap.turn_to(after)) < pi / 4.0
    if is_ahead and is_worth_closing(gap, line) { gaps.push(gap) }
  }

  gaps
}

// Closing a gap adds two kinks. So one is left if it costs no stop, and next to no length.
fn is_worth_closing(gap: Line, line: Line) -> Bool {
  0 < max(gap.run().abs(), gap.rise().abs()) <= tolerance
    and gap.length() > min(joining_distance, line.length() / 200.0)
}

fn micron_position(point: Point) -> Vector { vec2(F64(point.x.units), F64(point.y.units)) }

fn middle(line: Line) -> Vector {
  (micron_position(line.from) + micron_position(line.to)).scale(0.5)
}

// Returns the ids of the lines that this one is compared with at its turn. If neither of two lines
// is in a curve, they're compared at the longer one's turn.
fn overlapping(edit runs: SharedRuns, middles: PointIndex, lines: [Line], id: Int) -> List<Int> {
  line = lines[id]
  close = nearby(middles, line)
  straight = close.filter(other => {
    if not is_in_line(lines[other], line) or runs.is_either_in_curve(id, other) { return false }
    if other > id { not is_shorter(line, lines[other]) } else { is_shorter(lines[other], line) }
  })

  (straight + runs.duplicates_of(id, close)).sorted()
}

// If a shorter line overlaps this one, its middle is within half a length of this one's ends. The
// search is wider than it has to be, so that its floats never decide anything.
fn nearby(middles: PointIndex, line: Line) -> List<Int> {
  run = vec2(F64(line.run()), F64(line.rise()))
  middles.along(middle(line) - run, middle(line) + run, F64(2 * tolerance))
}

fn is_shorter(a: Line, b: Line) -> Bool { a.squared_length() < b.squared_length() }

// Whether both ends of `line` are within the tolerance of the endless line through `longer`.
fn is_in_line(line: Line, longer: Line) -> Bool {
  [line.from, line.to].all(end => {
    across = i128(longer.offset_of(end))
    across * across <= i128(longer.squared_length()) * tolerance * tolerance
  })
}

// Returns what's left of the pieces of `line`, once the `cuts` along `other` are taken out.
fn left_over(pieces: [Line], line: Line, cuts: [Line], other: Line) -> List<Line> {
  proved require are_pieces(pieces, line), every cut in cuts { cut.from != cut.to }

  claim is_trimmed(pieces, result, line, cuts)
  claim if pieces.is_empty() { result.is_empty() }

  var left = copy pieces
  for cut in cuts {
    var next = List<Line>()
    for at, piece in left {
      invariant is_trimmed(left[..at], next, line, cuts)

      next.append(uncovered(piece, line, cut, other))
    }

    left = next
  }

  left
}

// Returns the parts of a piece of `line` that are left over by `cut`, which is a piece of `other`.
fn uncovered(piece: Line, line: Line, cut: Line, other: Line) -> List<Line> {
  proved require is_piece(piece, line), cut.from != cut.to

  claim are_pieces(result, line)
  claim every along: Fraction {
    if stands_for(piece, line, along) {
      any_stands_for(result, line, along) or passes_near(cut, spot_at(line, along), 120)
    }
  }

  longer = if is_shorter(other, line) { line } else { other }
  ((first, last), (low, high)) = (ends_along(longer, piece), ends_along(longer, cut))
  if not (is_before(first, high, longer) and is_before(low, last, longer)) { return [piece] }

  // An end that's within the tolerance of the cut doesn't stick out. It would leave a crumb, which
  // has next to no length, but which the head would have to go to and stop for.
  starts_before = is_before(first, low, longer) and not is_near(first, cut, tolerance)
  ends_after = is_before(high, last, longer) and not is_near(last, cut, tolerance)
  is_slight = cut.squared_length() < line.squared_length() / (most_gaps * most_gaps)
  if starts_before and ends_after and is_slight and not is_short(line) { return [piece] }
  from = if starts_before { point_beside(low, line) } else { first }
  to = if ends_after { point_beside(high, line) } else { last }

  // The stretch between those two is only dropped if that's seen to be safe.
  if not (can_split_at(from, line, cut) and can_split_at(to, line, cut)) { return [piece] }
  proof dropped_stretch_is_near(from, to, line, cut)
  var parts = List<Line>()
  if first != from { parts.push(Line { from: first, to: from }) }
  if to != last { parts.push(Line { from: to, to: last }) }
  parts
}

fn is_before(a: Point, b: Point, line: Line) -> Bool { line.position_of(a) < line.position_of(b) }

fn ends_along(line: Line, piece: Line) -> (Point, Point) {
  if is_before(piece.to, piece.from, line) {
    (piece.to, piece.from)
  } else {
    (piece.from, piece.to)
  }
}

fn can_split_at(point: Point, line: Line, cut: Line) -> Bool {
  is_near(point, line, tolerance) and is_near(point, cut, dropping_distance)
}

// What's left of a line carries on from the kept cut's end, unless that would bend it too far.
fn point_beside(end: Point, line: Line) -> Point {
  if is_near(end, line, tolerance) { return end }
  (along, whole) = (i128(nearest_position(end, line)), line.squared_length())
  Point(
    line.from.x + Mm.units(Int(along * line.run() / whole)),
    line.from.y + Mm.units(Int(along * line.rise() / whole)),
  )
}

// Whether the point is within this many microns of the line's nearest spot, both in x and in y.
fn is_near(point: Point, line: Line, microns: Int) -> Bool {
  claim if line.from != line.to { result == is_beside(point, line, microns) }

  (along, whole) = (i128(nearest_position(point, line)), i128(line.squared_length()))
  x = whole * (point.x.units - line.from.x.units) - along * line.run()
  y = whole * (point.y.units - line.from.y.units) - along * line.rise()
  x.abs() <= whole * microns and y.abs() <= whole * microns
}

fn nearest_position(point: Point, line: Line) -> Int {
  claim result == steps_along(point, line)

  line.position_of(point).clamp(0, line.squared_length())
}
