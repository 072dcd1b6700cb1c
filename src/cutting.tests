import math { pi }
import ./geometry { Mm, Point }
import ./samples { GridLine, line, rectangle, sample_space }

// At this speed, a stop and a start cost 0.01 s together. A long hop takes 0.1 s more than its
// length needs.
const through = CutSettings { speed: 10, power: 100 }
const origin = Point(0, 0).bounds()

// Returns the times for cutting, cornering and travel.
fn times(lines: [Line], arcs: [Arc], settings: CutSettings = through) -> (F64, F64, F64) {
  var head = Head(sample_space())
  found = estimate(edit head, lines, arcs, settings, origin)
  (found.cutting.round_to(4), found.cornering.round_to(4), head.travel_time.round_to(4))
}

expect times([], []) == (0.0, 0.0, 0.0)

test "the head stops at each corner of a square" {
  expect times(rectangle(0, 0, 100, 100), []) == (40.0, 0.04, 0.0)
}

test "a gentle bend costs less than a stop" {
  expect times([line(0, 0, 50, 0), line(50, 0, 90, 30)], []) == (10.0, 0.0104, 0.0)
}

test "a line flows into an arc, whichever way the arc was drawn" {
  (start, sweep) = each((-90, 180), (90, -180))
  arc = Arc {
    center: Point(50, 10),
    radius: 10,
    start: geometry.Degrees(start),
    sweep: geometry.Degrees(sweep),
  }

  expect times([line(0, 0, 50, 0), line(0, 20, 50, 20)], [arc])
    == ((10.0 + pi).round_to(4), 0.01, 0.0)
}

test "a tight circle is cut below the set speed" {
  circle = Arc { center: Point(-0.4, 0), radius: 0.4 }
  (cutting, cornering, _) = times([], [circle], CutSettings { ..through, speed: 100 })
  expect (cutting + cornering - (0.8 * pi / 20.0 + 0.02)).abs() < 0.0002
}

test "the head goes to the nearest end, and cuts backward if that's closer" {
  expect times([line(0, 40, 100, 40), line(0, 0, 100, 0), line(0, 20, 100, 20)], [])
    == (30.0, 0.03, 0.6)
}

test "each pass repeats the cuts and hops, after going back to the start" {
  expect times([line(0, 0, 100, 0), line(0, 20, 100, 20)], [], CutSettings { ..through, passes: 3 })
    == (60.0, 0.06, 1.5)
}

test "the route has each stroke exactly once" (grid: List<GridLine>) {
  unit = each(Mm(1), Mm(10))
  lines = grid.map(each => each.scaled(unit))
  strokes = lines.map(cut => line_stroke(cut, origin))
  ordered = route(lines, [], origin, Vector.zero())
  expect ordered.size == strokes.size
  for stroke in strokes {
    expect ordered.count(each => each == stroke or each == stroke.reversed())
      == strokes.count(each => each == stroke or each == stroke.reversed())
  }
}
