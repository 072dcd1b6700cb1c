// Why the sweep burns something just when a row passes through the inside of the outline.
part of engraving

proof fn bounds_are_the_extremes(outline: [Point], area: Bounds) {
  require every corner in outline { area.bottom <= corner.y <= area.top }
  require any corner in outline { corner.y == area.bottom }
  require any corner in outline { corner.y == area.top }

  claim outline.map(corner => corner.y.units).min() == area.bottom.units
  claim outline.map(corner => corner.y.units).max() == area.top.units
}

proof fn sides_in_line_burn_nothing(all: [Edge]) {
  require every a in all {
    every b in all {
      are_in_line(a.low, a.high, b.low) and are_in_line(a.low, a.high, b.high)
    }
  }

  claim every a: Edge, b: Edge, scaled_y: Int, scale: Int {
    if all.has(a) and all.has(b) and is_met(a, scaled_y, scale) and is_met(b, scaled_y, scale) {
      crossing(a, scaled_y, scale) == crossing(b, scaled_y, scale)
    }
  } by {
    sides_in_line_cross_together(a, b, scaled_y, scale)
  }
}

proof fn sides_in_line_cross_together(a: Edge, b: Edge, scaled_y: Int, scale: Int) {
  require are_in_line(a.low, a.high, b.low), are_in_line(a.low, a.high, b.high)
  require a.low.y.units * scale <= scaled_y < a.high.y.units * scale
  require b.low.y.units * scale <= scaled_y < b.high.y.units * scale

  claim crossing(a, scaled_y, scale) == crossing(b, scaled_y, scale)

  (a_below, a_above) = (scaled_y - a.low.y.units * scale, a.high.y.units * scale - scaled_y)
  (b_below, b_above) = (scaled_y - b.low.y.units * scale, b.high.y.units * scale - scaled_y)
  equal_ratios_round_alike(
    1000 * (a.low.x.units * a_above + a.high.x.units * a_below),
    a_below + a_above,
    1000 * (b.low.x.units * b_above + b.high.x.units * b_below),
    b_below + b_above,
  )
}

proof fn equal_ratios_round_alike(a: Int, p: Int, b: Int, q: Int) {
  require p > 0, q > 0, a * q == b * p

  claim a.floor_div(p) == b.floor_div(q)

  whole = a.floor_div(p)
  prove whole * p * q <= a * q < (whole + 1) * p * q
}
