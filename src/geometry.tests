import math { pi }
import ./samples { vector_to }

expect Line { from: Point(1, 1), to: Point(4, -3) }.length() == 5.0
expect Arc { center: Point(0, 0), radius: 10, sweep: -90 }.length().is_near(5.0 * pi, 1e-9)

test "a line's length is the distance between its ends" (cut: Line) {
  expect (cut.length() - (vector_to(cut.to) - vector_to(cut.from)).length()).abs() < 1e-6
}

test "an arc's bounds hold just the part that's drawn" {
  circle = Arc { center: Point(5, 5), radius: 10 }
  expect circle.bounds() == Bounds { left: -5, bottom: -5, right: 15, top: 15 }
  expect Arc { ..circle, sweep: 90 }.bounds() == Bounds { left: 5, bottom: 5, right: 15, top: 15 }
  expect Arc { ..circle, start: 30, sweep: -60 }.bounds()
    == Bounds { left: 13.66, bottom: 0, right: 15, top: 10 }
}

test "an arc's bounds match those of many points on it" (start: Angle, sweep: Angle) {
  bounds = Arc { center: Point(0, 0), radius: 100, start, sweep }.bounds()
  angles = List.filled_by(2001, i => (F64(start) + F64(sweep) * F64(i) / 2000.0).to_radians())
  xs = angles.map(angle => 100.0 * angle.cos()).sorted_by(x => x)
  ys = angles.map(angle => 100.0 * angle.sin()).sorted_by(y => y)
  sides = [
    (bounds.left, xs[0]),
    (bounds.right, xs[2000]),
    (bounds.bottom, ys[0]),
    (bounds.top, ys[2000]),
  ]
  for (side, sampled) in sides { expect (F64(side) - sampled).abs() < 0.001 }
}

test "each point along a turned arc has gone from (x, y) to (-y, x)" (arc: Arc) {
  drawn = Arc { ..arc, start: each(arc.start, -360, 270, 270.001, 360) }
  share = each(0.0, 0.3, 1.0)
  (before, after) = (point_along(drawn, share), point_along(drawn.turned(), share))
  expect (after - vec2(-before.y, before.x)).length() < 1e-6
}

test "half a micron of an arc's reach is rounded toward its center, on every side" {
  start = Degrees(30 * each(-12..=12))
  bounds = Arc { center: Point(0, 0), radius: 100.001, start, sweep: 0 }.bounds()
  expect bounds.width() == 0 and bounds.height() == 0
  for side in [bounds.left, bounds.top] {
    expect [0, 50_000, 86_603, 100_001].has(side.units.abs())
  }
}

fn point_along(arc: Arc, share: F64) -> Vector {
  radians = (F64(arc.start) + F64(arc.sweep) * share).to_radians()
  vector_to(arc.center) + vec2(radians.cos(), radians.sin()).scale(F64(arc.radius))
}

test "bounds fit a room of exactly their size, wherever they are" {
  bounds = Line { from: Point(-100, 900), to: Point(500, 500) }.bounds()
  expect bounds.fits(Dimensions { width: 600, height: 400 })
  expect not bounds.fits(Dimensions { width: 599.999, height: 400 })
  expect not bounds.fits(Dimensions { width: 600, height: 399.999 })
}

test "a point is a pair in JSON" {
  expect json.decode<Line>(`{"from": [1, 2.5], "to": [-3, 4]}`)
    == Line { from: Point(1, 2.5), to: Point(-3, 4) }
}
