import ./geometry { Point }
import ./samples { sample_space }

// At this speed, turning round at the end of a row takes 0.2 s.
const fill = EngraveSettings { speed: 100, power: 50, line_spacing: 0.1 }
const strip: Outline = [Point(0, 0), Point(50, 0), Point(50, 10), Point(0, 10)]

// Returns the times for sweeping and for burning.
fn times(outline: Outline, settings: EngraveSettings = fill) -> (F64, F64) {
  var head = Head(sample_space())
  found = estimate(edit head, outline, settings, outline_bounds(outline))
  (found.sweeping.round_to(4), found.burning.round_to(4))
}

test "a wide area is quicker than the same one on end" {
  expect times(strip) == (70.0, 50.0)
  expect times(strip.map(point => Point(point.y, point.x))) == (150.0, 50.0)
}

expect times(strip, EngraveSettings { ..fill, passes: 2 }) == (140.0, 100.0)
expect times([Point(0, 0), Point(5, 0), Point(9, 0)]) == (0.0, 0.0)

test "a part of a row takes a whole sweep" {
  expect times(strip, EngraveSettings { ..fill, line_spacing: 3 }) == (2.8, 2.0)
}

test "the head crosses a notch with the beam off" {
  notch: List<Point> = [Point(40, 10), Point(40, 5), Point(10, 5), Point(10, 10)]
  expect times(strip[..3] + notch + strip[3..]) == (70.0, 35.0)
}

test "a triangle's burning time follows its area" (corners: [(i8, i8); 3]) {
  outline = corners.map(((x, y)) => Point(geometry.Mm(x), geometry.Mm(y)))
  [a, b, c] = outline.map(point => point.vector()) else panic("it has three corners")
  area = (b - a).cross(c - a).abs() / 2.0
  expect (times(outline).1 - area / 10.0).abs() < 0.001
}
