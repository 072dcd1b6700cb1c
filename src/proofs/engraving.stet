// Why the sweep burns something just when a row passes through the inside of the outline.
part of engraving

proof fn bounds_are_the_extremes(outline: [Point], area: Bounds) {
  require every corner in outline { area.bottom <= corner.y <= area.top }
  require any corner in outline { corner.y == area.bottom }
  require any corner in outline { corner.y == area.top }

  claim outline.map(corner => corner.y.units).min() == area.bottom.units
  claim outline.map(corner => corner.y.units).max() == area.top.units
}

// Whether `active` has each reached edge that ends above this height, and maybe some that don't.
spec fn is_active(active: [Edge], reached: [Edge], scaled_y: Int, scale: Int) -> Bool {
  every edge in active { reached.has(edge) } and every edge: Edge {
    if scaled_y < edge.high.y.units * scale { active.count_of(edge) == reached.count_of(edge) }
  }
}

proof fn active_edges_cross(
  all: [Edge],
  sorted: [Edge],
  reached: Int,
  active: [Edge],
  scaled_y: Int,
  scale: Int,
) {
  spec crossed =
    all.filter(side => side.low.y.units * scale <= scaled_y < side.high.y.units * scale)

  require is_permutation(sorted, all), 0 <= reached <= sorted.size
  require is_active(active, sorted[..reached], scaled_y, scale)
  require every edge in active { scaled_y < edge.high.y.units * scale }
  require every edge in sorted[..reached] { edge.low.y.units * scale <= scaled_y }
  require every edge in sorted[reached..] { edge.low.y.units * scale > scaled_y }

  claim is_permutation(
    active.map(edge => crossing(edge, scaled_y, scale)),
    crossed.map(edge => crossing(edge, scaled_y, scale)),
  )

  prove every edge in active + crossed { active.count_of(edge) == crossed.count_of(edge) } by {
    prove sorted == sorted[..reached] + sorted[reached..]
    prove edge.low.y.units * scale <= scaled_y < edge.high.y.units * scale
  }

  permutation_map(active, crossed, edge => crossing(edge, scaled_y, scale))
}

proof fn order_is_ignored(a: [Int], b: [Int]) {
  require is_permutation(a, b)

  claim has_inside(a) == has_inside(b)
}

spec fn has_odd_gap(xs: [Int], end: Int) -> Bool {
  any at in 1..min(end, xs.size) { at % 2 == 1 and xs[at - 1] < xs[at] }
}

proof fn odd_gaps_are_inside(xs: [Int]) {
  require xs.is_sorted()

  claim has_odd_gap(xs, xs.size) == has_inside(xs)

  prove every x in xs { splits_at(xs, x, xs.count(other => other <= x)) } by { count_splits(xs, x) }
}

spec fn splits_at(xs: [Int], x: Int, left: Int) -> Bool {
  every at in 0..xs.size { (xs[at] <= x) == (at < left) }
}

proof fn count_splits(xs: [Int], x: Int) {
  require xs.is_sorted()

  claim splits_at(xs, x, xs.count(other => other <= x))

  if xs.size > 0 { count_splits(xs[..xs.size - 1], x) }
}

proof fn sides_in_line_burn_nothing(all: [Edge]) {
  require every a in all {
    every b in all {
      are_in_line(a.low, a.high, b.low) and are_in_line(a.low, a.high, b.high)
    }
  }

  claim every bottom: Int, top: Int, rows: Int, number: Int {
    not has_inside(crossings(all, bottom, top, rows, number))
  } by {
    row_in_line_has_no_inside(all, bottom * 2 * rows + (top - bottom) * (2 * number + 1), 2 * rows)
  }
}

proof fn row_in_line_has_no_inside(all: [Edge], scaled_y: Int, scale: Int) {
  spec crossed =
    all.filter(side => side.low.y.units * scale <= scaled_y < side.high.y.units * scale)

  require every a in all {
    every b in all {
      are_in_line(a.low, a.high, b.low) and are_in_line(a.low, a.high, b.high)
    }
  }

  claim not has_inside(crossed.map(side => crossing(side, scaled_y, scale)))

  prove every a in crossed {
    every b in crossed { crossing(a, scaled_y, scale) == crossing(b, scaled_y, scale) }
  } by {
    sides_in_line_cross_together(a, b, scaled_y, scale)
  }
}

proof fn sides_in_line_cross_together(a: Edge, b: Edge, scaled_y: Int, scale: Int) {
  require are_in_line(a.low, a.high, b.low), are_in_line(a.low, a.high, b.high)
  require a.low.y.units * scale <= scaled_y < a.high.y.units * scale
  require b.low.y.units * scale <= scaled_y < b.high.y.units * scale

  claim crossing(a, scaled_y, scale) == crossing(b, scaled_y, scale)

  (a_below, a_above) = (scaled_y - a.low.y.units * scale, a.high.y.units * scale - scaled_y)
  (b_below, b_above) = (scaled_y - b.low.y.units * scale, b.high.y.units * scale - scaled_y)
  equal_ratios_round_alike(
    1000 * (a.low.x.units * a_above + a.high.x.units * a_below),
    a_below + a_above,
    1000 * (b.low.x.units * b_above + b.high.x.units * b_below),
    b_below + b_above,
  )
}

proof fn equal_ratios_round_alike(a: Int, p: Int, b: Int, q: Int) {
  require p > 0, q > 0, a * q == b * p

  claim a.floor_div(p) == b.floor_div(q)

  whole = a.floor_div(p)
  prove whole * p * q <= a * q < (whole + 1) * p * q
}
