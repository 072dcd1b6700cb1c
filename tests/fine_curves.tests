// Whole quotes for curves that are drawn as short lines: first those that cross or run together,
// then those that are drawn twice, and then how their bends slow the head.
import math { pi, tau }
import vectors { vec2 }
import /src/billing { Seconds }
import /src/cutting
import /src/geometry { Arc, Degrees, Line, Mm, Point, Vector, direction }
import /src/laser { Quote }
import /src/makerspace { CutSettings, Money }
import /src/motion { Head, Move }
import /src/quoting { in_demo, scored_in_demo, scored_on_large_bed }
import /src/samples { Cell, Places, cuts, demo_space, moved, rectangle, ring, rounded, touches }
import /src/straight_cuts

fn path(corners: [Vector], places: Places = 3) -> List<Line> {
  points = corners.map(at => Point(rounded(at.x, places), rounded(at.y, places)))
  List.filled_by(points.size - 1, n => Line { from: points[n], to: points[n + 1] })
}

// Joins the points that `place` gives for even steps from 0 to 1.
fn curve(lines: Int, places: Places, place: fn(F64) -> Vector) -> List<Line> {
  path(List.filled_by(lines + 1, n => place(F64(n) / F64(lines))), places)
}

fn polar(radius: F64, radians: F64) -> Vector { vec2(radians.cos(), radians.sin()).scale(radius) }

test "a rosette that crosses itself is cut whole" {
  set_time_limit(120s)
  found = scored_in_demo(
    curve(90_000, 3, t => polar(40.0 + 8.0 * (151.0 * tau * t).sin(), 50.0 * tau * t))
  )
  expect 13_640 <= found.cut_length.charged <= 13_654
  expect found.seconds.total <= 150
  expect found.cost.total == 1.9
}

test "rings that cross each other are cut whole" {
  set_time_limit(120s)
  centers = List.filled_by(120, n => direction(Degrees(3 * n)).scale(20.0))
  found =
    scored_in_demo(centers.flat_map(center => curve(600, 3, t => center + polar(25.0, tau * t))))
  expect 18_830 <= found.cut_length.charged <= 18_850
  expect found.seconds.total <= 205
}

test "the bricks of a slanted wall share their sides" {
  var wall = List<Line>()
  for row in 0..10 {
    for brick in 0..10 {
      origin = vec2(F64(4 * brick + 2 * (row % 2)), F64(2 * row))
      corners = [(0.0, 0.0), (4.0, 0.0), (4.0, 2.0), (0.0, 2.0), (0.0, 0.0)]
      wall.append(path(corners.map(((x, y)) => (origin + vec2(x, y)).rotate(direction(17))), 2))
    }
  }

  expect 677 <= in_demo(cuts(wall)).cut_length.charged <= 679
}

type LineMicrons = Int where 100 <= it <= 400
type Radius = Int where 3 <= it <= 20
type Heading = Degrees where 0 <= it < 360

// Whether two lines lie exactly on the same stretch, which is only ever cut once.
fn coincide(a: Line, b: Line) -> Bool {
  shared = [a.from, a.to, b.from, b.to].filter(end => {
    touches(a, end.x.units, end.y.units) and touches(b, end.x.units, end.y.units)
  })

  shared.any(end => end != shared[0])
}

test "two rings that cross, at any angle, have the length and the cornering of both" (
  radius: Radius,
  microns: LineMicrons,
  heading: Heading,
  share_a_point: Bool,
) {
  set_time_limit(120s)

  // Both pass through (0, 0), where the second is at this angle to the first.
  angle = each(Degrees(1.5), Degrees(4), Degrees(12), Degrees(70))
  size = F64(radius)
  sides = 6283 * radius / microns
  [first, second] = [heading, heading + angle].map(outward => {
    start = if share_a_point { F64(outward).to_radians() } else { 0.0 }
    curve(sides, 3, t => polar(size, start + tau * t) - direction(outward).scale(size))
  }) else panic("there are two")

  (a, b, both) = (scored_in_demo(first), scored_in_demo(second), scored_in_demo(first + second))
  lost = a.cut_length.charged + b.cut_length.charged - both.cut_length.charged
  added = both.seconds.cornering - a.seconds.cornering - b.seconds.cornering

  // Rounding may put a line exactly on another. That saves its length, and costs a stop of 34 ms.
  exact = first.sum(side => second.count(other => coincide(side, other)))
  expect lost.units.abs() <= 1 + exact * (microns + 10)
  expect added.units <= 2 + exact * 34
}

// Half the length for which two curves run together, in hundredths of a millimeter.
type Half = Int where 500 <= it <= 1500

test "curves that run together for 10 mm or more share that stretch" (
  half: Half,
  microns: (LineMicrons, LineMicrons),
  heading: Heading,
  places: Places,
) {
  // Both follow a circle of radius 30, but the second curls away at each end.
  (together, start) = (F64(half) / 50.0, F64(heading).to_radians())
  first = ring(30.0, 188_000 / microns.0)
  second = curve((20 * half + 4000) / microns.1, places, t => {
    along = (t - 0.5) * (together + 4.0)
    beyond = max(along.abs() - together / 2.0, 0.0)
    polar(30.01 + beyond * beyond / 4.0, start + along / 30.0)
  })

  // They stay within 0.03 mm for about 0.3 mm more at each end.
  length = scored_in_demo(first + second).cut_length
  expect (F64(length.drawn - length.charged) - together).abs() <= 0.8
}

type Side = Int where 1 <= it <= 9

test "curves that run together from one corner or end to another share that stretch" (
  side: Side,
  microns: (LineMicrons, LineMicrons),
  heading: Heading,
  places: Places,
) {
  start = F64(heading).to_radians()
  first = ring(10.0, 62_800 / microns.0)
  along = curve(1000 * side / microns.1, places, t => polar(10.01, start + t * F64(side) / 10.0))
  away = curve(20, places, t => polar(10.01 + 3.0 * t, start))
  length = scored_in_demo(first + along + each([], away)).cut_length
  expect (F64(length.drawn - length.charged) - F64(side)).abs() <= 0.05
}

test "two coarse rings share a side, though their corners are blunt" (heading: Heading) {
  (start, apart) = (F64(heading).to_radians() + pi / 24.0, 40.0 * (pi / 24.0).cos())
  first = curve(24, 3, t => polar(20.0, start + tau * t))
  second = curve(24, 2, t => direction(heading).scale(apart) + polar(20.0, start + tau * t))
  length = scored_in_demo(first + second).cut_length
  expect (length.drawn - length.charged - 5.221).abs() <= 0.02
}

// A square of 12 mm. Its corners have a radius of 2, and are each drawn as six lines.
fn tag() -> List<Line> {
  centers = [vec2(10.0, 10.0), vec2(2.0, 10.0), vec2(2.0, 2.0), vec2(10.0, 2.0)]
  var corners = List<Vector>()
  for quarter, center in centers {
    for n in 0..=6 {
      corners.push(center + direction(Degrees(90 * quarter + 15 * n)).scale(2.0))
    }
  }

  path(corners + [corners[0]])
}

test "a side under 10 mm between rounded corners is only shared if it coincides" {
  (pitch, total) = each((Mm(12), Money(2.71)), (Mm(12.001), Money(3.77)))
  places = List.filled_by(100, n => Point(pitch * (n / 10), pitch * (n % 10)))
  expect in_demo(cuts(places.flat_map(place => moved(tag(), place)))).cost.total == total
}

test "a circle that's drawn as an arc, and again as lines, is charged twice" {
  found = in_demo(cuts(ring(150.0, 1000), [Arc { center: Point(0, 0), radius: 150 }]))
  expect (found.cut_length.charged, found.cost.total) == (1884.954, 4.8)
}

test "a ring that's drawn to three decimal places, and again to two, is charged once" {
  found = in_demo(cuts(ring(20.0, 1000) + ring(20.0, 1000, places: 2)))
  expect 124.41 <= found.cut_length.charged <= 126.92
}

test "a ring that's drawn again a micron to the side takes no longer" {
  path = ring(100.0, 60)
  (once, twice) =
    (scored_on_large_bed(path), scored_on_large_bed(path + moved(path, Point(0.001, 0))))
  expect (twice.seconds.total - once.seconds.total).abs() <= 0.002
}

type CopiedSides = Int where 30 <= it <= 400
type SideMicrons = Int where 100 <= it <= 20_000

fn radius_for(sides: CopiedSides, side: F64) -> F64 { side / 2.0 / (pi / F64(sides)).sin() }

test "a curve pays for its length and its time, drawn once or again with other rounding" (
  sides: CopiedSides,
  microns: SideMicrons,
  start: u8,
) {
  side = each(0.1, F64(microns) / 1000.0)
  radius = radius_for(sides, side)
  (fine, coarse) = (ring(radius, sides, 3, F64(start)), ring(radius, sides, 2, F64(start)))
  found = scored_on_large_bed(each(fine, coarse, fine + coarse))
  expect 0.99 <= F64(found.cut_length.charged) / (side * F64(sides)) <= 1.01
  expect F64(found.seconds.cornering)
    <= F64(scored_on_large_bed(coarse).seconds.cornering) * 1.1 + 0.005
}

test "copies of a ring whose lines are about 10 mm long aren't slowed at their seams" {
  radius = radius_for(351, 9.999)
  expect scored_on_large_bed(
    ring(radius, 351, 3, 3.0) + ring(radius, 351, 2, 3.0)
  ).seconds.cornering == 0.05
}

test "a fine curve pays for its length, though its copy starts a little further round" {
  found = scored_on_large_bed(ring(2.0, 125) + ring(2.0, 125, start: 0.025))
  expect 12.44 <= found.cut_length.charged <= 12.69
}

test "a fine curve pays for its length and its time, wherever its copy's corners are" (
  sides: CopiedSides,
  microns_round: u8,
  places: Places,
  aside: (Cell, Cell),
) {
  radius = radius_for(sides, 0.1)
  again = moved(
    ring(radius, sides, places, F64(microns_round) / 1000.0),
    Point(Mm(0.002) * aside.0, Mm(0.002) * aside.1),
  )

  first = ring(radius, sides)
  found = scored_on_large_bed(first + again)
  expect 0.99 <= F64(found.cut_length.charged) / (0.1 * F64(sides)) <= 1.01

  // Copies that meet exactly are joined into one path. That can leave a seam, and a stop of 0.05 s.
  extra = F64(found.seconds.cornering) - F64(scored_on_large_bed(again).seconds.cornering) * 1.1
  expect extra <= 0.005 or (extra <= 0.055 and (meets(first, again) or meets(again, first)))
}

fn meets(path: [Line], other: [Line]) -> Bool {
  path.any(side => other.any(cut => touches(cut, side.from.x.units, side.from.y.units)))
}

test "copies of a fine curve that are joined by an exact overlap have one seam" {
  radius = radius_for(100, 0.1)
  found = scored_on_large_bed(
    ring(radius, 100) + moved(ring(radius, 100, 2, 0.247), Point(0.004, -0.004))
  )
  expect 9.9 <= found.cut_length.charged <= 10.1
  expect found.seconds.cornering <= 0.1
}

const short_curve =
  path([vec2(0.0, 0.0), vec2(0.09, 0.08), vec2(0.19, 0.17), vec2(0.27, 0.26), vec2(0.36, 0.34)])

const short_copy = path([vec2(0.0, 0.0), vec2(0.12, 0.11), vec2(0.25, 0.23), vec2(0.36, 0.34)])

test "a short curve that's drawn twice is cut once, without a break" {
  found = in_demo(cuts(short_curve + short_copy))
  expect 0.49 <= found.cut_length.charged <= 0.501
  expect found.seconds.cornering == 0.005
}

test "many short curves cost no more for being drawn twice" {
  set_time_limit(120s)
  places = List.filled_by(10_000, n => Point(Mm(n / 100), Mm(n % 100)))
  found = in_demo(cuts(places.flat_map(place => moved(short_curve + short_copy, place))))
  expect found.cost.total == 6.66
}

type FewLines = Int where 1 <= it <= 12

// In hundredths of a radian for each millimeter.
type Bend = Int where -100 <= it <= 100

// A curve from (0, 0) that bends evenly.
data Sweep { heading: Heading, bend: Bend }

fn Sweep.between(self, from: F64, to: F64, lines: Int, places: Places) -> List<Line> {
  curve(lines, places, t => {
    along = from + (to - from) * t
    half_turn = along * F64(@bend) / 200.0
    chord = if half_turn == 0.0 { along } else { along * half_turn.sin() / half_turn }
    polar(chord, F64(@heading).to_radians() + half_turn)
  })
}

// Counts the ends of merged cuts at which the head has to stop, since no other is within 0.02 mm.
fn loose_ends(lines: [Line]) -> Int {
  ends = straight_cuts.merge(lines).flat_map(cut => [cut.from, cut.to])
  ends.count(from => ends.count(to => Line { from, to }.length() <= 0.02) == 1)
}

test "any short curve that's drawn again between the same ends is cut as one copy" (
  sweep: Sweep,
  lines: FewLines,
  places: Places,
) {
  counts = [lines, (lines * each(2..=6)).ceil_div(6)]
  copies = counts.map(count => sweep.between(0.0, 0.115 * F64(lines), count, places))
  both = copies.flat_map(each => each)
  charged = F64(scored_in_demo(both).cut_length.charged)
  expect copies.any(one => 0.99 <= charged / F64(scored_in_demo(one).cut_length.charged) <= 1.01)
  expect loose_ends(both) == 2
}

type Shift = Int where 50 <= it <= 350

test "a short curve that's drawn as two overlapping parts is cut whole, without a break" (
  sweep: Sweep,
  microns: Shift,
) {
  shift = F64(microns) / 1000.0
  parts = sweep.between(0.0, 0.5, 4, 3) + sweep.between(shift, shift + 0.5, each(3, 4, 5), 3)
  found = in_demo(cuts(parts))
  expect 0.99 <= F64(found.cut_length.charged) / (0.5 + shift) <= 1.01
  expect loose_ends(parts) == 2
}

test "a small ring that goes round twice is cut once, without a break" (
  heading: Heading,
  more: FewLines,
) {
  start = F64(heading).to_radians()
  found = in_demo(cuts(curve(48 + more, 3, t => polar(0.5, start + 1.9 * tau * t))))
  expect 0.99 <= F64(found.cut_length.charged) / (0.5 * tau) <= 1.01
  expect found.seconds.cornering <= 0.006
}

fn beam_time(quote: Quote) -> Seconds { quote.seconds.cutting + quote.seconds.cornering }

fn is_within_5_percent(found: Seconds, expected: Seconds) -> Bool {
  (found - expected).abs() * 20 <= expected
}

test "small rings take as long as their circles" {
  (radius, sides, seconds) = each<(Mm, Int, Seconds)>(
    (0.5, 24, 9.403),
    (1, 60, 13.297),
    (2, 24, 18.805),
    (2, 120, 18.805),
    (5, 120, 34.749),
  )

  centers = List.filled_by(100, n => Point(Mm(n / 10 * 12), Mm(n % 10 * 12)))
  expect beam_time(scored_in_demo([], centers.map(center => Arc { center, radius }))) == seconds
  one = ring(F64(radius), sides, each(3, 2))
  expect is_within_5_percent(
    beam_time(scored_in_demo(centers.flat_map(at => moved(one, at)))),
    seconds,
  )
}

test "a rounded gentle curve isn't slowed, and nor are corners between long lines" {
  expect is_within_5_percent(beam_time(scored_in_demo(ring(20.0, 1000, places: 2))), 1.29)
  expect scored_in_demo(rectangle(0, 0, 50, 50)).seconds.total == 2.133
  expect scored_in_demo(path([vec2(0.0, 0.0), vec2(10.0, 0.0), vec2(18.0, 6.0)])).seconds.cornering
    == 0.035
}

type HeadSpeed = Int where 10 <= it <= 300
type Sides = Int where 24 <= it <= 1000

// The time for cutting and cornering. Where the head starts matters, since it's slow there anyway.
fn time_from(home: Point, speed: HeadSpeed, lines: [Line], arcs: [Arc] = []) -> F64 {
  var head = Head(demo_space())
  settings = CutSettings { speed: Mm(speed), power: 15 }
  found = cutting.estimate(edit head, straight_cuts.merge(lines), arcs, settings, home.bounds())
  found.cutting + found.cornering
}

test "any ring takes as long as its circle, at any speed, however it's rounded" (
  speed: HeadSpeed,
  any_sides: Sides,
  microns: LineMicrons,
  places: Places,
  start: u8,
) {
  sides = each(24, any_sides)
  radius = F64(microns) / 2000.0 / (pi / F64(sides)).sin()
  center = Point(0, 0)
  in_lines = time_from(center, speed, ring(radius, sides, places, F64(start)))
  as_arc = time_from(center, speed, [], [Arc { center, radius: rounded(radius) }])
  expect 0.95 <= in_lines / as_arc <= 1.05
}

type Fillet = Mm where 0.4 <= it <= 4
type Straight = Mm where 0.5 <= it <= 20

test "a square's rounded corners take as long in lines as in arcs" (
  speed: HeadSpeed,
  radius: Fillet,
  straight: Straight,
  heading: Heading,
  places: Places,
) {
  var corners = List<Vector>(), sides = List<Line>(), arcs = List<Arc>()
  for quarter in 0..4 {
    start = heading - Degrees(90 * quarter)
    center = (direction(start) + direction(start + 90)).scale(F64(straight) / 2.0)
    bend =
      List.filled_by(7, n => center + direction(start + Degrees(90 - 15 * n)).scale(F64(radius)))
    corners.extend(bend)
    sides.append(path([bend[6], bend[6] - direction(start + 90).scale(F64(straight))]))
    arcs.push(Arc { center: Point(rounded(center.x), rounded(center.y)), radius, start, sweep: 90 })
  }

  in_lines = path(corners + [corners[0]], places)
  home = in_lines[0].from

  // Two decimal places can flatten so short a bend, with no more of a ring to even that out.
  least = if places == 2 { 0.93 } else { 0.95 }
  expect least <= time_from(home, speed, in_lines) / time_from(home, speed, sides, arcs) <= 1.05
}

test "a wave takes about as long as its true radius allows at each spot" {
  (height, period) = each((0.1, 2.0), (0.3, 2.0), (0.5, 3.0), (1.0, 4.0), (2.0, 5.0), (3.0, 10.0))
  rate = tau / period
  moves = List.filled_by(5000, n => {
    phase = tau * F64(n) / 1000.0
    stretch = vec2(1.0, height * rate * phase.sin()).length()
    radius = stretch.powi(3) / (height * rate * rate * phase.cos().abs())
    top_speed = min(100.0, (3000.0 * radius).sqrt())
    Move { length: stretch * period / 1000.0, top_speed, corner_speed: 100.0 }
  })

  lines = (50.0 * period).to_int() else panic("it's small")
  wave = curve(lines, each(3, 2), t => vec2(5.0 * period * t, -height * (5.0 * tau * t).cos()))
  expect 0.95 <= F64(beam_time(scored_in_demo(wave))) / motion.path_time(moves, 3000.0) <= 1.15
}
