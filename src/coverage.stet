// Measures what shapes cover along the middle of each row.
part proofs/coverage

import ./beam { Beam, Border, Crossing, Nanometers }
import ./geometry { Bounds, Length, Mm, Outline, Point, Shape, outline_bounds }

type Edge { low: Point, high: Point }

// One edge of a border. It counts from `bottom` up to `top`, in microns, which leaves out any part
// of a hole that's above or below its shape.
type BorderEdge { edge: Edge, border: Border, bottom: Int, top: Int }
  claim @edge.low.y.units <= @bottom and @top <= @edge.high.y.units

// A row's middle is at `scaled_y / scale` microns.
type Row { scaled_y: Int, scale: Int }

// In nanometers. A row is swept from the first outline that it meets to the last.
pub data Lengths { swept: i128 = 0, burned: i128 = 0 }

pub fn row_count(bounds: Bounds, line_spacing: Length) -> Int {
  bounds.height().units.ceil_div(line_spacing.units)
}

// Adds up the lengths of rows that divide the bounds evenly.
pub fn sweep(shapes: [Shape], bounds: Bounds, rows: Int) -> Lengths {
  spec bottom = bounds.bottom.units
  spec top = bounds.top.units

  claim (result.burned > 0) == burns_in_first(rows, shapes, bottom, top, rows)
  claim result.burned == covered_in_first(rows, shapes, bottom, top, rows)

  var sweeper = Sweeper(shapes), total = Lengths {}
  for number in 0..rows {
    invariant sweeper.is_ready_for(shapes, middle(bottom, top, rows, number), 2 * rows)
    invariant 0 <= total.burned
      and total.burned == covered_in_first(number, shapes, bottom, top, rows)
    invariant (total.burned > 0) == burns_in_first(number, shapes, bottom, top, rows)

    lengths = sweeper.measure(Row(bounds, rows, number))
    total.swept += lengths.swept
    total.burned += lengths.burned
  }

  total
}

pub fn burns_anything(shape: Shape, line_spacing: Length) -> Bool {
  claim result == burns(shape, line_spacing)

  bounds = outline_bounds(shape.outline)
  proof bounds_are_the_extremes(shape.outline, bounds)
  any_row_burns([shape], bounds, row_count(bounds, line_spacing))
}

fn any_row_burns(shapes: [Shape], bounds: Bounds, rows: Int) -> Bool {
  spec bottom = bounds.bottom.units
  spec top = bounds.top.units

  claim result == burns_in_first(rows, shapes, bottom, top, rows)

  var sweeper = Sweeper(shapes)
  for number in 0..rows {
    invariant sweeper.is_ready_for(shapes, middle(bottom, top, rows, number), 2 * rows)
    invariant not burns_in_first(number, shapes, bottom, top, rows)

    if sweeper.measure(Row(bounds, rows, number)).burned > 0 { return true }
  }

  false
}

// Whether the middle of any of the shape's own rows passes through what it covers.
pub spec fn burns(shape: Shape, line_spacing: Mm) -> Bool {
  heights = shape.outline.map(corner => corner.y.units)
  (bottom, top) = (heights.min() else 0, heights.max() else 0)
  rows = (top - bottom).ceil_div(max(line_spacing.units, 1))
  burns_in_first(rows, [shape], bottom, top, rows)
}

// An outline whose corners are all on one line burns nothing, at any slant.
pub proof fn flat_outline_burns_nothing(shape: Shape, line_spacing: Mm) {
  spec outline = shape.outline

  require every a in outline {
    every b in outline {
      every c in outline { are_in_line(a, b, c) }
    }
  }

  claim not burns(shape, line_spacing)

  prove every scaled_y: Int, scale: Int { covered_length([shape], scaled_y, scale) == 0 } by {
    flat_shape_covers_nothing(shape, scaled_y, scale)
  }
}

spec fn are_in_line(a: Point, b: Point, c: Point) -> Bool {
  (b.x.units - a.x.units) * (c.y.units - a.y.units)
    == (b.y.units - a.y.units) * (c.x.units - a.x.units)
}

spec fn burns_in_first(count: Int, shapes: [Shape], bottom: Int, top: Int, rows: Int) -> Bool {
  any number in 0..count {
    covered_length(shapes, middle(bottom, top, rows, number), 2 * rows) > 0
  }
}

spec fn covered_in_first(count: Int, shapes: [Shape], bottom: Int, top: Int, rows: Int) -> Int {
  range_list(0, count)
    .sum(number => covered_length(shapes, middle(bottom, top, rows, number), 2 * rows))
}

// The height of a row's middle, in microns, times twice the number of rows.
spec fn middle(bottom: Int, top: Int, rows: Int, number: Int) -> Int {
  bottom * 2 * rows + (top - bottom) * (2 * number + 1)
}

// Counts each nanometer along a row that at least one of the shapes covers.
spec fn covered_length(shapes: [Shape], scaled_y: Int, scale: Int) -> Int {
  opaque

  claim result >= 0

  range_list(-beam.farthest, beam.farthest).count(x => is_covered(shapes, x, scaled_y, scale))
}

spec fn is_covered(shapes: [Shape], x: Int, scaled_y: Int, scale: Int) -> Bool {
  any shape in shapes { covers(shape, x, scaled_y, scale) }
}

spec fn covers(shape: Shape, x: Int, scaled_y: Int, scale: Int) -> Bool {
  sides_passed(shape.outline, x, scaled_y, scale) % 2 == 1
    and every hole in shape.holes { sides_passed(hole, x, scaled_y, scale) % 2 == 0 }
}

// The number of sides that a row has met by the time that it reaches x. It's odd inside the
// outline.
spec fn sides_passed(outline: [Point], x: Int, scaled_y: Int, scale: Int) -> Int {
  sides(outline)
    .count(side => is_met(side, scaled_y, scale) and crossing(side, scaled_y, scale) <= x)
}

spec fn is_met(side: Edge, scaled_y: Int, scale: Int) -> Bool {
  side.low.y.units * scale <= scaled_y < side.high.y.units * scale
}

// Where the middle of a row meets a side, in nanometers.
spec fn crossing(side: Edge, scaled_y: Int, scale: Int) -> Int {
  opaque

  (below, above) = (scaled_y - side.low.y.units * scale, side.high.y.units * scale - scaled_y)
  (1000 * (side.low.x.units * above + side.high.x.units * below)).floor_div(max(below + above, 1))
}

spec fn sides(outline: [Point]) -> [Edge] {
  range_list(0, outline.size).map(at => {
    (a, b) = (outline[at], outline[if at + 1 < outline.size { at + 1 } else { 0 }])
    if a.y <= b.y { Edge { low: a, high: b } } else { Edge { low: b, high: a } }
  })
}

// Measures rows one at a time, from the bottom up.
type Sweeper { shapes: [Shape], scan: Scan, beam: Beam }

fn Sweeper.new(shapes: [Shape]) -> Sweeper {
  claim every scaled_y: Int, scale: Int { result.is_ready_for(shapes, scaled_y, scale) }

  Sweeper { shapes, scan: Scan(shapes), beam: Beam(shapes.map(shape => shape.holes.size)) }
}

fn Sweeper.measure(edit self, row: Row) -> Lengths {
  proved require row.scale > 0, @is_ready_for(@shapes, row.scaled_y, row.scale)

  claim @is_ready_for(old @shapes, row.scaled_y, row.scale)
  claim result.burned == covered_length(@shapes, row.scaled_y, row.scale)

  crossings = @scan.rise_to(row)
  proof beam_is_on_where_covered(crossings, @scan.lowest_first, @shapes, row.scaled_y, row.scale)
  Lengths { swept: swept_length(crossings), burned: @beam.sweep(crossings) }
}

spec fn Sweeper.is_ready_for(self, shapes: [Shape], scaled_y: Int, scale: Int) -> Bool {
  identical(@shapes, shapes)
    and are_edges_of(@scan.lowest_first, shapes)
    and @scan.is_ready_for(scaled_y, scale)
    and @beam.is_outside()
}

// A hole neither shortens a row nor lengthens it.
fn swept_length(crossings: [Crossing]) -> Int {
  first = crossings.first_where(each => each.border.number == 0) else return 0
  last = crossings.last_where(each => each.border.number == 0) else return 0
  last.x - first.x
}

// The edges that a row meets, as it rises. Those before `reached` start at or below it.
type Scan { lowest_first: List<BorderEdge>, reached: Size = 0, active: List<BorderEdge> = [] }

fn Scan.new(shapes: [Shape]) -> Scan {
  claim are_edges_of(result.lowest_first, shapes)
  claim every scaled_y: Int, scale: Int { result.is_ready_for(scaled_y, scale) }

  var all = border_edges(shapes)
  all.sort_by(each => each.bottom)
  Scan { lowest_first: all }
}

// Returns the row's crossings, from left to right.
fn Scan.rise_to(edit self, row: Row) -> List<Crossing> {
  proved require row.scale > 0, @is_ready_for(row.scaled_y, row.scale)

  claim @lowest_first == old @lowest_first and @is_ready_for(row.scaled_y, row.scale)
  claim are_crossings_of(result, @lowest_first, row.scaled_y, row.scale)

  while @lowest_first.get(@reached) is some(next) and row.has_reached(next.bottom) {
    invariant @is_ready_for(row.scaled_y, row.scale)

    @active.push(next)
    @reached += 1
  }

  @active.retain(each => not row.has_reached(each.top))
  proof active_edges_are_met(self, row.scaled_y, row.scale)
  var crossings = @active.map(each => Crossing { x: each.edge.x_at(row), border: each.border })
  spec before = crossings
  crossings.sort_by(each => each.x)
  proof met_edges_cross(crossings, before, @active, @lowest_first, row.scaled_y, row.scale)
  crossings
}

fn Row.new(bounds: Bounds, rows: Int, number: Int) -> Row {
  Row {
    scaled_y: bounds.bottom.units * 2 * rows + bounds.height().units * (2 * number + 1),
    scale: 2 * rows,
  }
}

fn Row.has_reached(self, microns: Int) -> Bool { microns * @scale <= @scaled_y }

fn border_edges(shapes: [Shape]) -> List<BorderEdge> {
  claim are_edges_of(result, shapes)

  var all = List<BorderEdge>()
  for at, shape in shapes {
    invariant are_edges_before(all, shapes, at, 0)

    bounds = outline_bounds(shape.outline)
    for number in 0..shape.holes.size + 1 {
      invariant are_edges_before(all, shapes, at, number)

      outline = if number == 0 { shape.outline } else { shape.holes[number - 1] }
      border = Border { shape: at, number }
      added = edges_within(bounds, outline, border)
      proof one_more_border(all, added, shapes, bounds, border)
      all.append(added)
    }
  }

  all
}

fn edges_within(bounds: Bounds, outline: Outline, border: Border) -> List<BorderEdge> {
  claim are_sides_within(result, bounds, outline, border)

  edges(outline).map(edge => BorderEdge {
    edge,
    border,
    bottom: max(edge.low.y.units, bounds.bottom.units),
    top: min(edge.high.y.units, bounds.top.units),
  })
}

fn edges(outline: Outline) -> List<Edge> {
  claim result == sides(outline)

  List.filled_by(outline.size, at => {
    (a, b) = (outline[at], outline[(at + 1) % outline.size])
    if a.y <= b.y { Edge { low: a, high: b } } else { Edge { low: b, high: a } }
  })
}

// It's exact until it's rounded down, so two edges along one line always agree, and nothing is
// burned between them.
fn Edge.x_at(self, row: Row) -> Nanometers {
  claim if @low.y.units * row.scale <= row.scaled_y < @high.y.units * row.scale {
    result == crossing(self, row.scaled_y, row.scale)
  }

  below = row.scaled_y - @low.y.units * row.scale
  above = @high.y.units * row.scale - row.scaled_y
  weighted = i128(1000 * @low.x.units) * above + i128(1000 * @high.x.units) * below
  Int(weighted.floor_div(below + above))
}
