// What it means for one set of cuts to follow another. It's only used in claims.
part proofs/nearness

import ./geometry { Line, Point }

// How far along a line something is.
pub spec data Fraction { part: Int, whole: Int } where 0 <= part <= whole and whole > 0

// The place (x / scale, y / scale) in microns. Unlike a Point, it can be anywhere on a slanted
// line.
pub spec data Spot { x: Int, y: Int, scale: Int } where scale > 0

pub spec fn spot_at(line: Line, along: Fraction) -> Spot {
  rest = along.whole - along.part
  Spot {
    x: line.from.x.units * rest + line.to.x.units * along.part,
    y: line.from.y.units * rest + line.to.y.units * along.part,
    scale: along.whole,
  }
}

// Whether two spots are at most this many microns apart, both in x and in y.
pub spec fn are_close(a: Spot, b: Spot, microns: Int) -> Bool {
  opaque

  limit = microns * a.scale * b.scale
  -limit <= a.x * b.scale - b.x * a.scale <= limit
    and -limit <= a.y * b.scale - b.y * a.scale <= limit
}

// A line of no length cuts nothing, so it doesn't pass anywhere.
pub spec fn passes_near(line: Line, spot: Spot, microns: Int) -> Bool {
  line.from != line.to and any along: Fraction { are_close(spot, spot_at(line, along), microns) }
}

pub spec fn is_reached(spot: Spot, lines: [Line], microns: Int) -> Bool {
  lines.any(line => passes_near(line, spot, microns))
}

// Whether every spot that the line cuts is close to one that the others cut.
pub spec fn runs_near(line: Line, others: [Line], microns: Int) -> Bool {
  line.from == line.to
    or every along: Fraction { is_reached(spot_at(line, along), others, microns) }
}

pub spec fn all_run_near(lines: [Line], others: [Line], microns: Int) -> Bool {
  every line in lines { runs_near(line, others, microns) }
}
