import ./geometry { Angle }

fn arc(start: Angle, sweep: Angle) -> Arc { Arc { center: Point(0, 0), radius: 10, start, sweep } }

expect merge([arc(0, 360), arc(45, -360)]) == [arc(0, 360)]
expect merge([arc(10, 50), arc(90, -45)]) == [arc(10, 80)]
expect merge([arc(10, 0)]) == []

test "arcs merge across 0 degrees" {
  expect merge([arc(-30, 40), arc(5, 20), arc(90, 1)]) == [arc(90, 1), arc(330, 55)]
}

test "arcs of different circles are all kept" {
  other = each(Arc { ..arc(0, 90), radius: 10.001 }, Arc { ..arc(0, 90), center: Point(0, 1) })
  expect merge([arc(0, 90), other]) == [arc(0, 90), other]
}

type Twelfths = Int where -12 <= it <= 12

fn passes_through(cut: Arc, angle: Degrees) -> Bool {
  end = cut.start + cut.sweep
  [-720, -360, 0, 360].any(
    turns => min(cut.start, end) < angle + Degrees(turns) < max(cut.start, end)
  )
}

test "each angle is cut once if it was drawn, and otherwise never" (
  angles: List<(Twelfths, Twelfths)>,
) {
  drawn = angles.map(((start, sweep)) => arc(Degrees(30 * start), Degrees(30 * sweep)))
  merged = merge(drawn)
  for angle in 15..360 by 30 {
    times_drawn = drawn.count(cut => passes_through(cut, Degrees(angle)))
    expect merged.count(cut => passes_through(cut, Degrees(angle))) == min(times_drawn, 1)
  }
}
