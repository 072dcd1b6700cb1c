// Values that several modules' tests share.
import json
import math { tau }
import vectors { vec2 }
import ./drawings { Area, CutLayer, Drawing }
import ./geometry { Arc, Coordinate, Dimensions, Line, Mm, Outline, Point, Vector }
import ./makerspace { CutSettings, EngraveSettings, Material, Space }

pub fn line(x1: Coordinate, y1: Coordinate, x2: Coordinate, y2: Coordinate) -> Line {
  Line { from: Point(x1, y1), to: Point(x2, y2) }
}

pub fn rectangle(left: Mm, bottom: Mm, right: Mm, top: Mm) -> List<Line> {
  [
    line(left, bottom, right, bottom),
    line(right, bottom, right, top),
    line(right, top, left, top),
    line(left, top, left, bottom),
  ]
}

// This makes sure that a generated job has something to cut.
pub const frame = rectangle(-50, -50, 50, 50)

pub fn one_line(setting: Str) -> CutLayer { CutLayer { setting, lines: [line(0, 0, 100, 0)] } }

pub fn cuts(lines: [Line], arcs: [Arc] = [], setting: Str = "through") -> Drawing {
  Drawing { cut: [CutLayer { setting, lines, arcs }] }
}

// An upright rectangle, with its lower left corner at (x, y).
pub fn box(width: Mm, height: Mm, x: Mm, y: Mm) -> Outline {
  [Point(x, y), Point(x + width, y), Point(x + width, y + height), Point(x, y + height)]
}

pub fn filled(outline: Outline, holes: [Outline] = []) -> Area {
  Area { setting: "fill", outline, holes }
}

pub type Places = Int where 2 <= it <= 3

pub fn rounded(exact: F64, places: Places = 3) -> Mm {
  Mm.from_float(exact.round_to(places), :half_even) else panic("it's in range")
}

// Equal lines round (0, 0). The first corner is `start` mm round from the x axis.
pub fn ring(radius: F64, sides: Int, places: Places = 3, start: F64 = 0.0) -> List<Line> {
  corners = List.filled_by(sides, n => {
    angle = tau * F64(n) / F64(sides) + start / radius
    Point(rounded(radius * angle.cos(), places), rounded(radius * angle.sin(), places))
  })

  List.filled_by(sides, n => Line { from: corners[n], to: corners[(n + 1) % sides] })
}

pub fn vector_to(point: Point) -> Vector { vec2(F64(point.x), F64(point.y)) }

pub fn moved_point(point: Point, offset: Point) -> Point {
  Point(point.x + offset.x, point.y + offset.y)
}

pub fn moved(lines: [Line], offset: Point) -> List<Line> {
  lines.map(cut => Line { from: moved_point(cut.from, offset), to: moved_point(cut.to, offset) })
}

// Whether the point, in microns, is on the line.
pub fn touches(cut: Line, x: Int, y: Int) -> Bool {
  (ax, ay) = (cut.from.x.units - x, cut.from.y.units - y)
  (bx, by) = (cut.to.x.units - x, cut.to.y.units - y)
  ax * by == ay * bx and ax * bx + ay * by <= 0
}

// Generated lines and outlines are on a small grid, so that they often overlap.
pub type Cell = Int where -2 <= it <= 2
pub type Corners = [(Cell, Cell); 4]
pub data GridLine { x1: Cell, y1: Cell, x2: Cell, y2: Cell }

pub fn GridLine.scaled(self, unit: Mm) -> Line {
  line(unit * @x1, unit * @y1, unit * @x2, unit * @y2)
}

// These run along one slant, a little to either side, so they're often at the edge of being in
// line. Many have the same length.
pub type Nudge = Int where -31 <= it <= 31
pub data NearLine { from: Cell, to: Cell, from_nudge: Nudge, to_nudge: Nudge }

pub fn NearLine.along(self, run: Mm, rise: Mm) -> Line {
  line(
    run * @from,
    rise * @from + Mm.units(@from_nudge),
    run * @to,
    rise * @to + Mm.units(@to_nudge),
  )
}

// Its round numbers make times easy to work out by hand.
pub fn sample_space() -> Space {
  through = CutSettings { speed: 10, power: 100 }
  plywood = Material {
    sheet: Dimensions { width: 600, height: 300 },
    sheet_price: 18,
    cut: Map.of_pairs([
      ("through", through),
      ("outline", through),
      ("twice", CutSettings { ..through, passes: 2 }),
      ("score", CutSettings { speed: 50, power: 20 }),
    ]),
    engrave: Map.of_pairs([("fill", EngraveSettings { speed: 100, power: 50, line_spacing: 0.1 })]),
  }

  Space {
    bed: Dimensions { width: 600, height: 400 },
    travel_speed: 100,
    acceleration: 1000,
    sheet_margin: 5,
    price_per_minute: 0.5,
    tube_wear_per_hour: 3.6,
    materials: Map.of_pairs([("plywood", plywood)]),
  }
}

pub const demo_space_json: Str = embed "../demo/space.json"

pub fn demo_space() -> Space {
  json.try_decode<Space>(demo_space_json) else panic("the demo's space is valid")
}
