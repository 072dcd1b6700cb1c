// Takes out of one line what's cut along another. All of this is exact, in whole microns.
part of near_overlaps

// In microns. What's left of a cut is within the tolerance of it, and so is a cut that overlaps it,
// and what's left of that.
const dropping_distance = 3 * tolerance

// A long line is only broken in two to drop at least a twentieth of it. Otherwise each line in a
// stack of close ones could be left in more pieces than the last. A short one hasn't room for many.
const most_gaps = 20

// Returns what's left of the pieces of `line`, once the `cuts` along `other` are taken out.
fn left_over(pieces: [Line], line: Line, cuts: [Line], other: Line) -> List<Line> {
  proved require are_pieces(pieces, line), every cut in cuts { cut.from != cut.to }

  claim is_trimmed(pieces, result, line, cuts)
  claim if pieces.is_empty() { result.is_empty() }

  var left = copy pieces
  for cut in cuts {
    var next = List<Line>()
    for at, piece in left {
      invariant is_trimmed(left[..at], next, line, cuts)

      next.append(uncovered(piece, line, cut, other))
    }

    left = next
  }

  left
}

// Returns the parts of a piece of `line` that are left over by `cut`, which is a piece of `other`.
fn uncovered(piece: Line, line: Line, cut: Line, other: Line) -> List<Line> {
  proved require is_piece(piece, line), cut.from != cut.to

  claim are_pieces(result, line)
  claim every along: Fraction {
    if stands_for(piece, line, along) {
      any_stands_for(result, line, along) or passes_near(cut, spot_at(line, along), 120)
    }
  }

  longer = if is_shorter(other, line) { line } else { other }
  ((first, last), (low, high)) = (ends_along(longer, piece), ends_along(longer, cut))
  if not (is_before(first, high, longer) and is_before(low, last, longer)) { return [piece] }

  // An end that's within the tolerance of the cut doesn't stick out. It would leave a crumb, which
  // has next to no length, but which the head would have to go to and stop for.
  starts_before = is_before(first, low, longer) and not is_near(first, cut, tolerance)
  ends_after = is_before(high, last, longer) and not is_near(last, cut, tolerance)
  is_slight = cut.squared_length() < line.squared_length() / (most_gaps * most_gaps)
  if starts_before and ends_after and is_slight and not is_short(line) { return [piece] }
  from = if starts_before { point_beside(low, line) } else { first }
  to = if ends_after { point_beside(high, line) } else { last }

  // The stretch between those two is only dropped if that's seen to be safe.
  if not (can_split_at(from, line, cut) and can_split_at(to, line, cut)) { return [piece] }
  proof dropped_stretch_is_near(from, to, line, cut)
  var parts = List<Line>()
  if first != from { parts.push(Line { from: first, to: from }) }
  if to != last { parts.push(Line { from: to, to: last }) }
  parts
}

fn is_before(a: Point, b: Point, line: Line) -> Bool { line.position_of(a) < line.position_of(b) }

fn ends_along(line: Line, piece: Line) -> (Point, Point) {
  if is_before(piece.to, piece.from, line) {
    (piece.to, piece.from)
  } else {
    (piece.from, piece.to)
  }
}

fn can_split_at(point: Point, line: Line, cut: Line) -> Bool {
  is_near(point, line, tolerance) and is_near(point, cut, dropping_distance)
}

// What's left of a line carries on from the kept cut's end, unless that would bend it too far.
fn point_beside(end: Point, line: Line) -> Point {
  if is_near(end, line, tolerance) { return end }
  (along, whole) = (i128(nearest_position(end, line)), line.squared_length())
  Point(
    line.from.x + Mm.units(Int(along * line.run() / whole)),
    line.from.y + Mm.units(Int(along * line.rise() / whole)),
  )
}
