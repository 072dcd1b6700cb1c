// Times the side-to-side sweeps that fill an area.
part proofs/engraving

import ./geometry { Bounds, Length, Mm, Outline, Point, Vector, outline_bounds }
import ./makerspace { EngraveSettings }
import ./motion { Head }

// `sweeping` is the whole time for all the passes, and `burning` is the part with the beam on.
pub data Estimate { sweeping: F64, burning: F64 }

type Edge { low: Point, high: Point }

// A row's middle is at `scaled_y / scale` microns.
type Row { scaled_y: Int, scale: Int }

// In nanometers, over all the rows.
type Sweeps { swept: i128 = 0, burned: i128 = 0 }

// The head works from the area's lower left to its upper right. Travel is added to its own time.
pub fn estimate(
  edit head: Head,
  outline: Outline,
  settings: EngraveSettings,
  drawing: Bounds,
) -> Estimate {
  area = outline_bounds(outline)
  head.visit(
    drawing.locate(area.left, area.bottom),
    drawing.locate(area.right, area.top),
    settings.passes,
  )

  rows = row_count(area, settings.line_spacing)
  sweeps = sweep(edges(outline), area, rows)
  (speed, passes) = (F64(settings.speed), F64(settings.passes))

  // To burn evenly, the head speeds up and stops outside the area. It steps to the next row
  // meanwhile.
  step = head.hop_time(Vector.zero(), Vector { x: 0.0, y: F64(settings.line_spacing) })
  turning = F64(rows) * max(2.0 * speed / head.acceleration, step)
  Estimate {
    sweeping: (to_mm(sweeps.swept) / speed + turning) * passes,
    burning: to_mm(sweeps.burned) / speed * passes,
  }
}

pub fn burns_anything(outline: Outline, line_spacing: Length) -> Bool {
  claim result == burns(outline, line_spacing)

  area = outline_bounds(outline)
  proof bounds_are_the_extremes(outline, area)
  sweep(edges(outline), area, row_count(area, line_spacing), stops_at_first_burn: true).burned > 0
}

// Whether the middle of any row passes through the inside of the outline.
pub spec fn burns(outline: [Point], line_spacing: Mm) -> Bool {
  heights = outline.map(corner => corner.y.units)
  (bottom, top) = (heights.min() else 0, heights.max() else 0)
  rows = (top - bottom).ceil_div(max(line_spacing.units, 1))
  burns_in_first(rows, sides(outline), bottom, top, rows)
}

// An outline whose corners are all on one line burns nothing, at any slant.
pub proof fn flat_outline_burns_nothing(outline: [Point], line_spacing: Mm) {
  require every a in outline {
    every b in outline {
      every c in outline { are_in_line(a, b, c) }
    }
  }

  claim not burns(outline, line_spacing)

  sides_in_line_burn_nothing(sides(outline))
}

spec fn are_in_line(a: Point, b: Point, c: Point) -> Bool {
  (b.x.units - a.x.units) * (c.y.units - a.y.units)
    == (b.y.units - a.y.units) * (c.x.units - a.x.units)
}

spec fn burns_in_first(count: Int, all: [Edge], bottom: Int, top: Int, rows: Int) -> Bool {
  any number in 0..count { has_inside(crossings(all, bottom, top, rows, number)) }
}

// The even-odd rule: somewhere between two crossings, an odd number of them are on the left.
spec fn has_inside(xs: [Int]) -> Bool {
  any x in xs {
    xs.count(other => other <= x) % 2 == 1 and xs.any(other => other > x)
  }
}

// Where the middle of a row meets the sides, in nanometers.
spec fn crossings(all: [Edge], bottom: Int, top: Int, rows: Int, number: Int) -> [Int] {
  (scaled_y, scale) = (bottom * 2 * rows + (top - bottom) * (2 * number + 1), 2 * rows)
  all
    .filter(side => side.low.y.units * scale <= scaled_y < side.high.y.units * scale)
    .map(side => crossing(side, scaled_y, scale))
}

spec fn crossing(side: Edge, scaled_y: Int, scale: Int) -> Int {
  opaque

  (below, above) = (scaled_y - side.low.y.units * scale, side.high.y.units * scale - scaled_y)
  (1000 * (side.low.x.units * above + side.high.x.units * below)).floor_div(max(below + above, 1))
}

spec fn sides(outline: [Point]) -> [Edge] {
  range_list(0, outline.size).map(at => {
    (a, b) = (outline[at], outline[if at + 1 < outline.size { at + 1 } else { 0 }])
    if a.y <= b.y { Edge { low: a, high: b } } else { Edge { low: b, high: a } }
  })
}

fn row_count(area: Bounds, line_spacing: Length) -> Int {
  area.height().units.ceil_div(line_spacing.units)
}

fn to_mm(nanometers: i128) -> F64 { F64(nanometers) / 1e6 }

// Measures a sweep along the middle of each row, from the first edge that it meets to the last.
fn sweep(all: [Edge], area: Bounds, rows: Int, stops_at_first_burn: Bool = false) -> Sweeps {
  spec bottom = area.bottom.units
  spec top = area.top.units

  claim (result.burned > 0) == burns_in_first(rows, all, bottom, top, rows)

  lowest_first = all.sorted_by(edge => edge.low.y)
  var reached = 0, active = List<Edge>(), sweeps = Sweeps {}
  spec var last_y = bottom * 2 * rows
  for number in 0..rows {
    invariant 0 <= reached <= lowest_first.size and sweeps.burned >= 0
    invariant last_y <= bottom * 2 * rows + (top - bottom) * (2 * number + 1)
    invariant every edge in lowest_first[..reached] { edge.low.y.units * (2 * rows) <= last_y }
    invariant is_active(active, lowest_first[..reached], last_y, 2 * rows)
    invariant (sweeps.burned > 0) == burns_in_first(number, all, bottom, top, rows)

    row = Row {
      scaled_y: area.bottom.units * 2 * rows + area.height().units * (2 * number + 1),
      scale: 2 * rows,
    }

    while lowest_first.get(reached) is some(next) and row.has_reached(next.low) {
      invariant 0 <= reached <= lowest_first.size
      invariant every edge in lowest_first[..reached] {
        edge.low.y.units * row.scale <= row.scaled_y
      }

      invariant is_active(active, lowest_first[..reached], row.scaled_y, row.scale)

      active.push(next)
      reached += 1
    }

    active.retain(edge => not row.has_reached(edge.high))
    spec last_y = row.scaled_y
    prove every edge in lowest_first[reached..] { edge.low.y.units * row.scale > row.scaled_y }
    proof active_edges_cross(all, lowest_first, reached, active, row.scaled_y, row.scale)
    var xs = active.map(edge => edge.x_at(row))
    prove xs == active.map(edge => crossing(edge, row.scaled_y, row.scale))
    xs.sort_by(x => x)
    proof order_is_ignored(xs, crossings(all, bottom, top, rows, number))
    sweeps.add_row(xs)
    if stops_at_first_burn and sweeps.burned > 0 { break }
  }

  sweeps
}

fn Sweeps.add_row(edit self, xs: [Int]) {
  proved require xs.is_sorted()

  claim @burned >= old @burned and (@burned > old @burned) == has_inside(xs)

  for at in 1..xs.size {
    invariant @burned >= old @burned and (@burned > old @burned) == has_odd_gap(xs, at)

    length = xs[at] - xs[at - 1]
    @swept += length
    if at % 2 == 1 { @burned += length }
  }

  proof odd_gaps_are_inside(xs)
}

fn Row.has_reached(self, corner: Point) -> Bool { corner.y.units * @scale <= @scaled_y }

fn edges(outline: Outline) -> List<Edge> {
  claim result == sides(outline)

  List.filled_by(outline.size, at => {
    (a, b) = (outline[at], outline[(at + 1) % outline.size])
    if a.y <= b.y { Edge { low: a, high: b } } else { Edge { low: b, high: a } }
  })
}

// In nanometers. It's exact until it's rounded down, so two edges along one line always agree, and
// nothing is burned between them.
fn Edge.x_at(self, row: Row) -> Int {
  claim if @low.y.units * row.scale <= row.scaled_y < @high.y.units * row.scale {
    result == crossing(self, row.scaled_y, row.scale)
  }

  below = row.scaled_y - @low.y.units * row.scale
  above = @high.y.units * row.scale - row.scaled_y
  weighted = i128(1000 * @low.x.units) * above + i128(1000 * @high.x.units) * below
  Int(weighted.floor_div(below + above))
}
