// Why the sweep burns just what the shapes cover.
part of coverage

spec fn has_heights_of(bounds: Bounds, outline: [Point]) -> Bool {
  every corner in outline { bounds.bottom <= corner.y <= bounds.top }
    and any corner in outline { corner.y == bounds.bottom }
    and any corner in outline { corner.y == bounds.top }
}

proof fn bounds_are_the_extremes(outline: [Point], bounds: Bounds) {
  require has_heights_of(bounds, outline)

  claim outline.map(corner => corner.y.units).min() == bounds.bottom.units
  claim outline.map(corner => corner.y.units).max() == bounds.top.units
}

pub proof fn order_of_holes_is_ignored(a: Shape, b: Shape, line_spacing: Mm) {
  require a.outline == b.outline, is_permutation(a.holes, b.holes)

  claim burns(a, line_spacing) == burns(b, line_spacing)

  prove every scaled_y: Int, scale: Int {
    covered_length([a], scaled_y, scale) == covered_length([b], scaled_y, scale)
  } by {
    count_same(
      range_list(-beam.farthest, beam.farthest),
      x => is_covered([a], x, scaled_y, scale),
      x => is_covered([b], x, scaled_y, scale),
    )
  }
}

// ## The edges are the sides of the shapes' outlines and holes
spec fn BorderEdge.counts_at(self, scaled_y: Int, scale: Int) -> Bool {
  @bottom * scale <= scaled_y < @top * scale
}

spec fn BorderEdge.is_passed(
  self,
  shape: Int,
  number: Int,
  x: Int,
  scaled_y: Int,
  scale: Int,
) -> Bool {
  @border.is_named(shape, number)
    and @counts_at(scaled_y, scale)
    and crossing(@edge, scaled_y, scale) <= x
}

spec fn edges_passed(
  all: [BorderEdge],
  shape: Int,
  number: Int,
  x: Int,
  scaled_y: Int,
  scale: Int,
) -> Int {
  all.count(each => each.is_passed(shape, number, x, scaled_y, scale))
}

spec fn border_of(shape: Shape, number: Int) -> [Point] {
  if 1 <= number <= shape.holes.size { shape.holes[number - 1] } else { shape.outline }
}

spec fn is_level_with(outline: [Point], scaled_y: Int, scale: Int) -> Bool {
  any corner in outline { corner.y.units * scale <= scaled_y }
    and any corner in outline { corner.y.units * scale > scaled_y }
}

spec fn has_border_at(shapes: [Shape], shape: Int, number: Int, scaled_y: Int, scale: Int) -> Bool {
  0 <= shape < shapes.size
    and 0 <= number <= shapes[shape].holes.size
    and is_level_with(shapes[shape].outline, scaled_y, scale)
}

spec fn are_edges_before(
  all: [BorderEdge],
  shapes: [Shape],
  next_shape: Int,
  next_number: Int,
) -> Bool {
  every shape: Int, number: Int, x: Int, scaled_y: Int, scale: Int {
    is_done = shape < next_shape or (shape == next_shape and number < next_number)
    scale <= 0
      or edges_passed(all, shape, number, x, scaled_y, scale)
        == if is_done and has_border_at(shapes, shape, number, scaled_y, scale) {
          sides_passed(border_of(shapes[shape], number), x, scaled_y, scale)
        } else {
          0
        }
  }
}

spec fn are_edges_of(all: [BorderEdge], shapes: [Shape]) -> Bool {
  are_edges_before(all, shapes, shapes.size, 0)
}

spec fn are_sides_within(
  all: [BorderEdge],
  bounds: Bounds,
  outline: [Point],
  border: Border,
) -> Bool {
  all.map(each => each.edge) == sides(outline) and every each in all {
    each.border == border
      and each.bottom == max(each.edge.low.y.units, bounds.bottom.units)
      and each.top == min(each.edge.high.y.units, bounds.top.units)
  }
}

proof fn one_more_border(
  all: [BorderEdge],
  added: [BorderEdge],
  shapes: [Shape],
  bounds: Bounds,
  border: Border,
) {
  require border.shape < shapes.size, border.number <= shapes[border.shape].holes.size
  require are_edges_before(all, shapes, border.shape, border.number)
  require are_sides_within(added, bounds, border_of(shapes[border.shape], border.number), border)
  require has_heights_of(bounds, shapes[border.shape].outline)

  claim are_edges_before(all + added, shapes, border.shape, border.number + 1)

  own = shapes[border.shape]
  prove every shape: Int, number: Int, x: Int, scaled_y: Int, scale: Int {
    if scale > 0 {
      edges_passed(all + added, shape, number, x, scaled_y, scale)
        == edges_passed(all, shape, number, x, scaled_y, scale)
          + if border.is_named(shape, number) and is_level_with(own.outline, scaled_y, scale) {
            sides_passed(border_of(own, border.number), x, scaled_y, scale)
          } else {
            0
          }
    }
  } by {
    level_within_bounds(bounds, own.outline, scaled_y, scale)
    sides_within_are_passed(
      added,
      bounds,
      border_of(own, border.number),
      border,
      shape,
      number,
      x,
      scaled_y,
      scale,
    )
  }
}

proof fn level_within_bounds(bounds: Bounds, outline: [Point], scaled_y: Int, scale: Int) {
  require scale > 0, has_heights_of(bounds, outline)

  claim is_level_with(outline, scaled_y, scale)
    == (bounds.bottom.units * scale <= scaled_y < bounds.top.units * scale)
}

proof fn sides_within_are_passed(
  all: [BorderEdge],
  bounds: Bounds,
  outline: [Point],
  border: Border,
  shape: Int,
  number: Int,
  x: Int,
  scaled_y: Int,
  scale: Int,
) {
  spec counts = border.is_named(shape, number)
    and bounds.bottom.units * scale <= scaled_y < bounds.top.units * scale

  require scale > 0, are_sides_within(all, bounds, outline, border)

  claim edges_passed(all, shape, number, x, scaled_y, scale)
    == if counts { sides_passed(outline, x, scaled_y, scale) } else { 0 }

  prove every each in all {
    each.is_passed(shape, number, x, scaled_y, scale)
      == (counts
        and is_met(each.edge, scaled_y, scale)
        and crossing(each.edge, scaled_y, scale) <= x)
  }
}

proof fn counts_agree<A: Exact, B: Exact>(a: [A], b: [B], f: fn(A) -> Bool, g: fn(B) -> Bool) {
  require a.size == b.size, every at in 0..a.size { f(a[at]) == g(b[at]) }

  claim a.count(f) == b.count(g)

  if a.size > 0 { counts_agree(a[..a.size - 1], b[..b.size - 1], f, g) }
}

// ## The scan finds each edge that a row meets
// `active` has each reached edge that ends above this height, and maybe some that don't.
spec fn Scan.is_ready_for(self, scaled_y: Int, scale: Int) -> Bool {
  @reached <= @lowest_first.size
    and every j in 0..@lowest_first.size {
      every i in 0..j { @lowest_first[i].bottom <= @lowest_first[j].bottom }
    }
    and every each in @lowest_first[..@reached] { each.bottom * scale <= scaled_y }
    and every each in @active { @lowest_first[..@reached].has(each) }
    and every each: BorderEdge {
      if scaled_y < each.top * scale {
        @active.count_of(each) == @lowest_first[..@reached].count_of(each)
      }
    }
}

proof fn active_edges_are_met(scan: Scan, scaled_y: Int, scale: Int) {
  spec all = scan.lowest_first
  spec met = all.filter(each => each.counts_at(scaled_y, scale))

  require scale > 0, scan.is_ready_for(scaled_y, scale)
  require every each in scan.active { scaled_y < each.top * scale }
  require scan.reached == all.size or all[scan.reached].bottom * scale > scaled_y

  claim is_permutation(scan.active, met)
  claim every each in scan.active {
    each.counts_at(scaled_y, scale) and is_met(each.edge, scaled_y, scale)
  }

  prove every each in all[scan.reached..] { each.bottom * scale > scaled_y }
  prove every each in scan.active + met { scan.active.count_of(each) == met.count_of(each) } by {
    prove all == all[..scan.reached] + all[scan.reached..]
    prove each.counts_at(scaled_y, scale)
  }
}

spec fn are_crossings_of(
  crossings: [Crossing],
  all: [BorderEdge],
  scaled_y: Int,
  scale: Int,
) -> Bool {
  beam.is_left_to_right(crossings) and every shape: Int, number: Int, x: Int {
    beam.passed(crossings, shape, number, x) == edges_passed(all, shape, number, x, scaled_y, scale)
  }
}

proof fn met_edges_cross(
  sorted: [Crossing],
  found: [Crossing],
  met: [BorderEdge],
  all: [BorderEdge],
  scaled_y: Int,
  scale: Int,
) {
  require is_permutation(sorted, found), beam.is_left_to_right(sorted)
  require is_permutation(met, all.filter(each => each.counts_at(scaled_y, scale)))
  require found.size == met.size,
    every at in 0..met.size {
      met[at].counts_at(scaled_y, scale)
        and found[at].border == met[at].border
        and found[at].x == crossing(met[at].edge, scaled_y, scale)
    }

  claim are_crossings_of(sorted, all, scaled_y, scale)

  prove every shape: Int, number: Int, x: Int {
    beam.passed(sorted, shape, number, x) == edges_passed(all, shape, number, x, scaled_y, scale)
  } by {
    counts_agree(
      found,
      met,
      each => each.border.is_named(shape, number) and each.x <= x,
      each => each.is_passed(shape, number, x, scaled_y, scale),
    )
  }
}

// ## The beam is on where a shape covers the row
proof fn beam_is_on_where_covered(
  crossings: [Crossing],
  all: [BorderEdge],
  shapes: [Shape],
  scaled_y: Int,
  scale: Int,
) {
  require scale > 0, are_edges_of(all, shapes), are_crossings_of(crossings, all, scaled_y, scale)

  claim beam.is_whole_row(crossings)
  claim beam.length_on(crossings, beam.farthest) == covered_length(shapes, scaled_y, scale)

  prove every shape: Int, number: Int {
    not beam.is_within(crossings, shape, number, beam.farthest)
  } by {
    if 0 <= shape < shapes.size {
      row_ends_outside(border_of(shapes[shape], number), scaled_y, scale)
    }
  }

  prove every x: Int {
    beam.is_on(crossings, x) == is_covered(shapes, x, scaled_y, scale)
  } by {
    beam_is_on_at(crossings, shapes, x, scaled_y, scale)
  }
}

proof fn beam_is_on_at(crossings: [Crossing], shapes: [Shape], x: Int, scaled_y: Int, scale: Int) {
  require every shape: Int, number: Int {
    beam.is_within(crossings, shape, number, x)
      == (has_border_at(shapes, shape, number, scaled_y, scale)
        and sides_passed(border_of(shapes[shape], number), x, scaled_y, scale) % 2 == 1)
  }

  claim beam.is_on(crossings, x) == is_covered(shapes, x, scaled_y, scale)

  prove every at in 0..shapes.size {
    (beam.is_within(crossings, at, 0, x) and beam.is_in_no_hole(crossings, at, x))
      == covers(shapes[at], x, scaled_y, scale)
  } by {
    prove if sides_passed(shapes[at].outline, x, scaled_y, scale) > 0 {
      is_level_with(shapes[at].outline, scaled_y, scale)
    }

    prove every hole in 0..shapes[at].holes.size {
      beam.is_within(crossings, at, hole + 1, x)
        == (is_level_with(shapes[at].outline, scaled_y, scale)
          and sides_passed(shapes[at].holes[hole], x, scaled_y, scale) % 2 == 1)
    }
  }
}

// An outline is closed, so a row meets an even number of its sides.
proof fn row_ends_outside(outline: [Point], scaled_y: Int, scale: Int) {
  claim sides_passed(outline, beam.farthest, scaled_y, scale) % 2 == 0

  if outline.size > 0 {
    each_meeting_changes_side(outline, outline.size, scaled_y, scale)
  }

  prove every side in sides(outline) {
    if is_met(side, scaled_y, scale) { crossing(side, scaled_y, scale) <= beam.farthest }
  }
}

proof fn each_meeting_changes_side(outline: [Point], count: Int, scaled_y: Int, scale: Int) {
  require outline.size > 0, 0 <= count <= outline.size

  claim (sides(outline)[..count].count(side => is_met(side, scaled_y, scale)) % 2 == 0)
    == ((outline[0].y.units * scale <= scaled_y)
        == (outline[if count < outline.size { count } else { 0 }].y.units * scale <= scaled_y)
      or scale <= 0)

  if count > 0 {
    each_meeting_changes_side(outline, count - 1, scaled_y, scale)
  }
}

// ## A flat outline covers nothing
proof fn flat_shape_covers_nothing(shape: Shape, scaled_y: Int, scale: Int) {
  spec all = sides(shape.outline)

  require every a in all {
    every b in all {
      are_in_line(a.low, a.high, b.low) and are_in_line(a.low, a.high, b.high)
    }
  }

  claim covered_length([shape], scaled_y, scale) == 0

  prove every a in all {
    every b in all {
      if is_met(a, scaled_y, scale) and is_met(b, scaled_y, scale) {
        crossing(a, scaled_y, scale) == crossing(b, scaled_y, scale)
      }
    }
  } by {
    sides_in_line_cross_together(a, b, scaled_y, scale)
  }

  each_meeting_changes_side(shape.outline, all.size, scaled_y, scale)
  prove every x: Int { sides_passed(shape.outline, x, scaled_y, scale) % 2 == 0 }
}

proof fn sides_in_line_cross_together(a: Edge, b: Edge, scaled_y: Int, scale: Int) {
  require are_in_line(a.low, a.high, b.low), are_in_line(a.low, a.high, b.high)
  require a.low.y.units * scale <= scaled_y < a.high.y.units * scale
  require b.low.y.units * scale <= scaled_y < b.high.y.units * scale

  claim crossing(a, scaled_y, scale) == crossing(b, scaled_y, scale)

  (a_below, a_above) = (scaled_y - a.low.y.units * scale, a.high.y.units * scale - scaled_y)
  (b_below, b_above) = (scaled_y - b.low.y.units * scale, b.high.y.units * scale - scaled_y)
  equal_ratios_round_alike(
    1000 * (a.low.x.units * a_above + a.high.x.units * a_below),
    a_below + a_above,
    1000 * (b.low.x.units * b_above + b.high.x.units * b_below),
    b_below + b_above,
  )
}

proof fn equal_ratios_round_alike(a: Int, p: Int, b: Int, q: Int) {
  require p > 0, q > 0, a * q == b * p

  claim a.floor_div(p) == b.floor_div(q)

  whole = a.floor_div(p)
  prove whole * p * q <= a * q < (whole + 1) * p * q
}
