import ./geometry { Point }
import ./samples { Cell, sample_space }

// At this speed, turning round at the end of a row takes 0.2 s.
const fill = EngraveSettings { speed: 100, power: 50, line_spacing: 0.1 }
const strip: Outline = [Point(0, 0), Point(50, 0), Point(50, 10), Point(0, 10)]

// Returns the times for sweeping and for burning.
fn times(outline: Outline, settings: EngraveSettings = fill) -> (F64, F64) {
  var head = Head(sample_space())
  found = estimate(edit head, Shape { outline }, settings, outline_bounds(outline))
  (found.sweeping.round_to(4), found.burning.round_to(4))
}

test "a wide area is quicker than the same one on end" {
  expect times(strip) == (70.0, 50.0)
  expect times(strip.map(point => Point(point.y, point.x))) == (150.0, 50.0)
}

expect times(strip, EngraveSettings { ..fill, passes: 2 }) == (140.0, 100.0)
expect times([Point(0, 0), Point(5, 0), Point(9, 0)]) == (0.0, 0.0)

test "a part of a row takes a whole sweep" {
  expect times(strip, EngraveSettings { ..fill, line_spacing: 3 }) == (2.8, 2.0)
}

test "the head crosses a notch with the beam off" {
  notch: List<Point> = [Point(40, 10), Point(40, 5), Point(10, 5), Point(10, 10)]
  expect times(strip[..3] + notch + strip[3..]) == (70.0, 35.0)
}

test "a triangle's burning time follows its area" (corners: [(i8, i8); 3]) {
  outline = corners.map(((x, y)) => Point(geometry.Mm(x), geometry.Mm(y)))
  [a, b, c] = outline.map(point => point.vector()) else panic("it has three corners")
  area = (b - a).cross(c - a).abs() / 2.0
  expect (times(outline).1 - area / 10.0).abs() < 0.001
}

// Counts the edges to the right of a spot, in millimeters, to see if it's inside.
fn is_inside(outline: Outline, x: F64, y: F64) -> Bool {
  var is_odd = false
  for at, corner in outline {
    (a, b) = (corner.vector(), outline[(at + 1) % outline.size].vector())
    if (a.y > y) != (b.y > y) and x < a.x + (b.x - a.x) * (y - a.y) / (b.y - a.y) {
      is_odd = not is_odd
    }
  }

  is_odd
}

test "any outline burns what's inside it by the even-odd rule, and nothing if it has no inside" (
  cells: [(Cell, Cell); 6],
) {
  outline = cells.map(((x, y)) => Point(geometry.Mm(5 * x), geometry.Mm(5 * y)))
  var inside = 0
  for row in 0..20 {
    for column in 0..200 {
      if is_inside(outline, F64(column) / 10.0 - 9.9499, F64(row) - 9.5) { inside += 1 }
    }
  }

  // At a millimeter a second, each spot stands for 0.1 s. A crossing is within half a spot.
  (_, burning) = times(outline, EngraveSettings { ..fill, speed: 1, line_spacing: 1 })
  expect (burning - F64(inside) / 10.0).abs() <= 20.0 * 6.0 * 0.05
  expect (burning == 0.0) == (inside == 0)
}

test "the largest outline is measured without overflow" {
  corner: geometry.Coordinate = 1_000_000
  outline = [Point(-corner, -corner), Point(corner, -corner), Point(corner, corner)]
  expect times(outline, EngraveSettings { ..fill, line_spacing: 1000 }).1 == 20_000_000.0
}
