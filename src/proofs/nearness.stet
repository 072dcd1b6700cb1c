// Distances add up, and a line stays as close to another as its ends are.
part of nearness

pub proof fn runs_add_up(first: [Line], second: [Line], third: [Line], near: Int, further: Int) {
  require all_run_near(first, second, near), all_run_near(second, third, further)

  claim all_run_near(first, third, near + further)

  prove every line in first, along: Fraction {
    if line.from != line.to { is_reached(spot_at(line, along), third, near + further) }
  } by {
    spot = spot_at(line, along)
    if second.first_where(other => passes_near(other, spot, near)) is some(other) {
      reach_adds_up(spot, other, third, near, further)
    }
  }
}

proof fn reach_adds_up(spot: Spot, line: Line, others: [Line], near: Int, further: Int) {
  require passes_near(line, spot, near), runs_near(line, others, further)

  claim is_reached(spot, others, near + further)

  prove every along: Fraction {
    if are_close(spot, spot_at(line, along), near) { is_reached(spot, others, near + further) }
  } by {
    between = spot_at(line, along)
    if others.first_where(other => passes_near(other, between, further)) is some(other) {
      passing_adds_up(spot, between, other, near, further)
    }
  }
}

proof fn passing_adds_up(spot: Spot, between: Spot, line: Line, near: Int, further: Int) {
  require are_close(spot, between, near), passes_near(line, between, further)

  claim passes_near(line, spot, near + further)
}

proof fn closeness_adds_up(a: Spot, b: Spot, c: Spot, near: Int, further: Int) {
  require are_close(a, b, near), are_close(b, c, further)

  claim are_close(a, c, near + further)
}

// Whether the point is close to the spot that's `steps` out of `whole` along the line.
pub spec fn is_beside(point: Point, line: Line, steps: Int, whole: Int, microns: Int) -> Bool {
  opaque

  x = whole * point.x.units - (whole - steps) * line.from.x.units - steps * line.to.x.units
  y = whole * point.y.units - (whole - steps) * line.from.y.units - steps * line.to.y.units
  0 <= steps <= whole
    and whole > 0
    and max(x, -x) <= whole * microns
    and max(y, -y) <= whole * microns
}

// The steps along a line that a piece's two ends are beside, out of `whole`.
pub spec data Shadow { from: Int, to: Int, whole: Int }

pub spec fn casts(piece: Line, shadow: Shadow, line: Line, microns: Int) -> Bool {
  is_beside(piece.from, line, shadow.from, shadow.whole, microns)
    and is_beside(piece.to, line, shadow.to, shadow.whole, microns)
}

pub spec fn is_in(along: Fraction, shadow: Shadow) -> Bool {
  (from, to) = (shadow.from * along.whole, shadow.to * along.whole)
  min(from, to) <= along.part * shadow.whole <= max(from, to)
}

// Returns the place in the shadow that matches this place on the piece.
spec fn in_shadow(along: Fraction, shadow: Shadow) -> Fraction {
  require 0 <= shadow.from <= shadow.whole, 0 <= shadow.to <= shadow.whole, shadow.whole > 0

  Fraction {
    part: (along.whole - along.part) * shadow.from + along.part * shadow.to,
    whole: along.whole * shadow.whole,
  }
}

proof fn is_close_to_its_shadow(
  piece: Line,
  shadow: Shadow,
  line: Line,
  microns: Int,
  along: Fraction,
) {
  require casts(piece, shadow, line, microns)

  claim are_close(spot_at(piece, along), spot_at(line, in_shadow(along, shadow)), microns)
  claim are_close(spot_at(line, in_shadow(along, shadow)), spot_at(piece, along), microns)

  blend_is_close(
    piece.from.x.units, piece.to.x.units, line.from.x.units, line.to.x.units, shadow, along,
    microns,
  )
  blend_is_close(
    piece.from.y.units, piece.to.y.units, line.from.y.units, line.to.y.units, shadow, along,
    microns,
  )
}

// The same, in one coordinate. The piece goes from a to b, and the line from c to d.
proof fn blend_is_close(
  a: Int,
  b: Int,
  c: Int,
  d: Int,
  shadow: Shadow,
  along: Fraction,
  microns: Int,
) {
  spec (whole, rest) = (shadow.whole, along.whole - along.part)
  spec first = whole * a - (whole - shadow.from) * c - shadow.from * d
  spec last = whole * b - (whole - shadow.to) * c - shadow.to * d
  spec limit = whole * microns

  require -limit <= first <= limit, -limit <= last <= limit

  claim -(along.whole * along.whole * limit)
    <= along.whole * (rest * first + along.part * last)
    <= along.whole * along.whole * limit

  prove -(rest * limit) <= rest * first <= rest * limit
}

pub proof fn piece_runs_near(piece: Line, shadow: Shadow, line: Line, microns: Int) {
  require casts(piece, shadow, line, microns), line.from != line.to

  claim every along: Fraction { passes_near(line, spot_at(piece, along), microns) } by {
    is_close_to_its_shadow(piece, shadow, line, microns, along)
  }
}

// Returns the place on the piece that matches this place in the shadow.
spec fn on_piece(along: Fraction, shadow: Shadow) -> Fraction {
  require is_in(along, shadow)

  part = along.part * shadow.whole - shadow.from * along.whole
  whole = shadow.to * along.whole - shadow.from * along.whole
  if whole == 0 { return Fraction { part: 0, whole: 1 } }
  if whole > 0 { Fraction { part, whole } } else { Fraction { part: -part, whole: -whole } }
}

pub proof fn shadow_is_close(
  piece: Line,
  shadow: Shadow,
  line: Line,
  microns: Int,
  along: Fraction,
) {
  require casts(piece, shadow, line, microns), is_in(along, shadow)

  claim are_close(spot_at(line, along), spot_at(piece, on_piece(along, shadow)), microns)

  there = on_piece(along, shadow)
  back = in_shadow(there, shadow)
  prove along.part * back.whole == back.part * along.whole
  is_close_to_its_shadow(piece, shadow, line, microns, there)
  closeness_adds_up(spot_at(line, along), spot_at(line, back), spot_at(piece, there), 0, microns)
}
