// The shapes that a drawing is made of. Lengths are in millimeters, to the nearest micron, so that
// they compare exactly. Angles grow from the x axis toward the y axis.
import json { Json }
import vectors { Vec2, vec2 }

pub type Mm = Decimal(3)
pub type Degrees = Decimal(3)

// Within a kilometer, the product of two lengths in microns fits in an Int.
pub type Coordinate = Mm where -1_000_000 <= it <= 1_000_000
pub type Length = Mm where 0 < it <= 1_000_000

// An arc can reach a radius further than its center.
pub type Reach = Mm where -2_000_000 <= it <= 2_000_000

pub type Angle = Degrees where -360 <= it <= 360

// A position or a direction in millimeters, for estimates that needn't be exact.
pub type Vector = Vec2<F64>

pub data Point { x: Coordinate, y: Coordinate }
pub data Line is Json { from: Point, to: Point }

// A negative sweep goes the other way round. The defaults make a whole circle.
pub data Arc is Json { center: Point, radius: Length, start: Angle = 0, sweep: Angle = 360 }

// The corners of an area, in order. Where it crosses itself, it's filled by the even-odd rule.
pub type Outline = List<Point> where it.size >= 3, "needs at least 3 points"

// It covers what's inside its outline, and inside none of its holes.
pub data Shape { outline: Outline, holes: List<Outline> = [] }

pub data Dimensions is Json { width: Length, height: Length }

// An upright rectangle around something.
pub data Bounds { left: Reach, bottom: Reach, right: Reach, top: Reach }
  where left <= right and bottom <= top

pub Point is Ordered

// In JSON, a point is [x, y].
pub Point is StandIn {
  fn stand_in(self) -> (Coordinate, Coordinate) { (@x, @y) }

  fn from_stand_in(take pair: (Coordinate, Coordinate)) -> Point? { Point { x: pair.0, y: pair.1 } }
}

pub fn Point.new(x: Coordinate, y: Coordinate) -> Point { Point { x, y } }

pub fn Point.bounds(self) -> Bounds { Bounds { left: @x, bottom: @y, right: @x, top: @y } }

// Each `turned` is a quarter turn about (0, 0), from the x axis toward the y axis.
pub fn Point.turned(self) -> Point { Point { x: -@y, y: @x } }

// These measure a line in whole microns, so they don't depend on where it is on the page.
pub fn Line.run(self) -> Int { @to.x.units - @from.x.units }

pub fn Line.rise(self) -> Int { @to.y.units - @from.y.units }

pub fn Line.squared_length(self) -> Int { @run() * @run() + @rise() * @rise() }

// Returns how far along the line a point is, from 0 at its start to `squared_length` at its end.
pub fn Line.position_of(self, point: Point) -> Int {
  (point.x.units - @from.x.units) * @run() + (point.y.units - @from.y.units) * @rise()
}

// Returns how far a point is to the left of the line, times the line's length.
pub fn Line.offset_of(self, point: Point) -> Int {
  (point.y.units - @from.y.units) * @run() - (point.x.units - @from.x.units) * @rise()
}

// It's positive if the lines' directions are less than a right angle apart.
pub fn Line.dot(self, other: Line) -> Int { @run() * other.run() + @rise() * other.rise() }

// Returns the angle between the lines' directions, in radians from 0 to pi.
pub fn Line.turn_to(self, other: Line) -> F64 {
  F64(@run() * other.rise() - @rise() * other.run()).abs().atan2(F64(@dot(other)))
}

pub fn Line.reversed(self) -> Line { Line { from: @to, to: @from } }

// Returns the length in millimeters.
pub fn Line.length(self) -> F64 { F64(@squared_length()).sqrt() / 1000.0 }

pub fn Line.bounds(self) -> Bounds { @from.bounds().union(@to.bounds()) }

pub fn Line.turned(self) -> Line { Line { from: @from.turned(), to: @to.turned() } }

// Returns the unit vector that points at this angle.
pub fn direction(angle: Degrees) -> Vector {
  radians = F64(angle).to_radians()
  vec2(radians.cos(), radians.sin())
}

pub fn Arc.length(self) -> F64 { F64(@radius) * F64(@sweep).abs().to_radians() }

pub fn Arc.turned(self) -> Arc {
  claim (result.start.units - @start.units).floor_mod(Degrees(360).units) == Degrees(90).units

  // An Angle can't be over 360.
  start = if @start <= 270 { @start + 90 } else { @start - 270 }
  Arc { ..self, center: @center.turned(), start }
}

pub fn total_length(lines: [Line], arcs: [Arc]) -> F64 {
  lines.sum(line => line.length()) + arcs.sum(arc => arc.length())
}

// Returns the lower and the higher of the angles at the arc's ends. The lower is from 0 up to 360.
pub fn Arc.angles(self) -> (Degrees, Degrees) {
  low = Degrees.units(min(@start, @start + @sweep).units.floor_mod(Degrees(360).units))
  (low, low + max(@sweep, -@sweep))
}

// Returns the arc's bounds, to the nearest micron. Each side is worked out in the same way, so a
// turn can't change how it's rounded.
pub fn Arc.bounds(self) -> Bounds {
  reaches = List.filled_by(4, side => reach(@radius, @angle_from(Degrees(90 * side))))
  Bounds {
    right: @center.x + reaches[0],
    top: @center.y + reaches[1],
    left: @center.x - reaches[2],
    bottom: @center.y - reaches[3],
  }
}

// Returns the angle between a direction and the nearest part of the arc.
fn Arc.angle_from(self, heading: Angle) -> Degrees {
  (low, high) = @angles()
  past_low = Degrees.units((heading - low).units.floor_mod(Degrees(360).units))
  max(min(past_low - (high - low), Degrees(360) - past_low), 0)
}

// Returns how far a radius goes in a direction that's at this angle to it. Unlike a cosine, a sine
// rounds alike on both sides of a right angle.
fn reach(radius: Length, angle: Degrees) -> Coordinate {
  sine = direction(Degrees(90) - angle).y
  microns = (F64(radius.units) * sine).round().to_int(-radius.units, radius.units)
  Mm.units(microns else panic("a sine is from -1 to 1"))
}

pub proof fn bounds_turn_with_the_arc(arc: Arc) {
  claim if arc.bounds() returns drawn {
    if arc.turned().bounds() returns turned { turned.turned_back() == drawn }
  }

  prove arc.turned().angle_from(90) == arc.angle_from(0)
  prove arc.turned().angle_from(180) == arc.angle_from(90)
  prove arc.turned().angle_from(270) == arc.angle_from(180)
  prove arc.turned().angle_from(0) == arc.angle_from(270)
}

pub fn Bounds.width(self) -> Mm { @right - @left }

pub fn Bounds.height(self) -> Mm { @top - @bottom }

// Returns a point's position from the lower left corner. The subtraction is exact, so the result
// doesn't depend on where the drawing is on the page.
pub fn Bounds.locate(self, x: Reach, y: Reach) -> Vector { vec2(F64(x - @left), F64(y - @bottom)) }

pub fn Bounds.union(self, other: Bounds) -> Bounds {
  Bounds {
    left: min(@left, other.left),
    bottom: min(@bottom, other.bottom),
    right: max(@right, other.right),
    top: max(@top, other.top),
  }
}

// Returns where this was before a quarter turn.
pub fn Bounds.turned_back(self) -> Bounds {
  Bounds { left: @bottom, bottom: -@right, right: @top, top: -@left }
}

pub fn Bounds.fits(self, room: Dimensions) -> Bool {
  @width() <= room.width and @height() <= room.height
}

pub spec fn holds(outer: Bounds, inner: Bounds) -> Bool {
  outer.left <= inner.left
    and outer.bottom <= inner.bottom
    and inner.right <= outer.right
    and inner.top <= outer.top
}

// Whether `outer` holds all the parts, and each of its sides touches one.
pub spec fn is_snug(outer: Bounds, parts: [Bounds]) -> Bool {
  every part in parts { holds(outer, part) }
    and any part in parts { part.left == outer.left }
    and any part in parts { part.bottom == outer.bottom }
    and any part in parts { part.right == outer.right }
    and any part in parts { part.top == outer.top }
}

pub fn bounds_around(parts: [Bounds]) -> Bounds? {
  claim (result is none) == parts.is_empty()
  claim if result is some(outer) { is_snug(outer, parts) }

  var bounds = try parts.first()
  for part in parts { bounds = bounds.union(part) }
  bounds
}

pub fn outline_bounds(outline: Outline) -> Bounds {
  claim every corner in outline { result.bottom <= corner.y <= result.top }
  claim any corner in outline { corner.y == result.bottom }
  claim any corner in outline { corner.y == result.top }

  bounds_around(outline.map(point => point.bounds())) else panic("an outline has points")
}

pub fn size_text(width: Mm, height: Mm) -> Text {
  "{width.text().without_trailing_zeros()} x {height.text().without_trailing_zeros()} mm"
}
