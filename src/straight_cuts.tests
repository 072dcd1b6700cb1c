import ./geometry { Angle, direction }
import ./samples { GridLine, Places, line, rectangle, rounded, touches, vector_to }

test "lines that overlap or touch become one, whichever way they were drawn" {
  expect merge([line(0, 0, 10, 0), line(15, 0, 5, 0)]) == [line(0, 0, 15, 0)]
  expect merge([line(1, 9, 1, -9), line(1, 2, 1, 3)]) == [line(1, -9, 1, 9)]
  expect merge([line(-3, 2, 3, -2), line(3, -2, 9, -6)]) == [line(-3, 2, 9, -6)]
}

test "lines that cross, run side by side or leave a gap are all kept" {
  other = each(line(5, -5, 5, 5), line(0, 0.031, 10, 0.031), line(10.001, 0, 20, 0))
  expect merge([line(0, 0, 10, 0), other]).size == 2
}

test "two squares share their common side" {
  merged = merge(rectangle(0, 0, 10, 10) + rectangle(10, 0, 20, 10))
  expect merged.sum(cut => cut.length()) == 70.0
}

test "cuts that are exactly in line are joined before they're compared with a slanted one" {
  (slanted, level) = (line(0, 0, 100, 0.031), line(0, 0, 80, 0))
  expect merge([slanted, level]) == [slanted]

  // The level cut is now the longer, and the slanted one ends 0.031 mm from its line.
  expect merge([slanted, level, line(-50, 0, 0, 0)]) == merge([slanted, line(-50, 0, 80, 0)])
  expect merge([slanted, line(-50, 0, 80, 0)]).size == 2
}

expect merge([line(1, 1, 1, 1)]) == []
expect merge([line(0, 0, 10, 0), line(0, 0.001, 10, 0.001)]) == [line(0, 0, 10, 0)]

test "any line merges with its reverse" (cut: Line) {
  reversed = Line { from: cut.to, to: cut.from }
  expected: List<Line> = if cut == reversed {
    []
  } else if cut.from < cut.to {
    [cut]
  } else {
    [reversed]
  }

  expect merge([cut, reversed]) == expected
}

test "each stretch of a grid is cut once if it was drawn, and otherwise never" (
  grid: List<GridLine>,
) {
  drawn = grid.map(each => each.scaled(0.001))
  merged = merge_exact(drawn)
  points = List.filled_by(25, i => (i / 5 - 2, i % 5 - 2))
  for at, (x1, y1) in points {
    for (x2, y2) in points[..at] {
      if (x2 - x1).gcd(y2 - y1) != 1 { continue }
      times_drawn = drawn.count(cut => touches(cut, x1, y1) and touches(cut, x2, y2))
      expect merged.count(cut => touches(cut, x1, y1) and touches(cut, x2, y2))
        == min(times_drawn, 1)
    }
  }
}

test "trimming leaves lines that are clearly apart alone" (grid: List<GridLine>) {
  drawn = grid.map(each => each.scaled(0.6))
  expect merge(drawn) == merge_exact(drawn)
}

type Mark = Int where 0 <= it <= 30

fn expect_each_stretch_once(angle: Angle, unit: F64, marks: [(Mark, Mark, Places)]) {
  heading = direction(angle)
  merged = merge(marks.map(((from, to, places)) => {
    (a, b) = (heading.scale(unit * F64(from)), heading.scale(unit * F64(to)))
    line(rounded(a.x, places), rounded(a.y, places), rounded(b.x, places), rounded(b.y, places))
  }))

  for mark in 0..30 {
    middle = unit * (F64(mark) + 0.5)
    times_drawn = marks.count(((from, to, _)) => min(from, to) <= mark < max(from, to))
    times_cut = merged.count(cut => {
      (vector_to(cut.from).dot(heading) < middle) != (vector_to(cut.to).dot(heading) < middle)
    })

    expect times_cut == min(times_drawn, 1)
  }
}

test "each stretch of a slant is cut once, however long the cuts and however they're rounded" (
  angle: Angle,
  marks: List<(Mark, Mark, Places)>,
) {
  expect_each_stretch_once(angle, each(0.2137, 1.0471, 13.3713), marks)
}

test "a short line gives way to even a slight piece of another" {
  expect_each_stretch_once(-12.202, 0.2137, [(2, 3, 3), (22, 1, 2), (3, 25, 3), (0, 20, 2)])
}

test "two copies of a curve leave no gap in a line that they share" {
  first: List<Line> = [line(0.2, -0.94, 0.53, -0.74), line(0.53, -0.74, 0.62, -0.66)]
  shared: List<Line> = [line(0.62, -0.66, 0.71, -0.57), line(0.57, -0.71, 0.65, -0.63)]
  second: List<Line> = [line(0.65, -0.63, 0.73, -0.54), line(0.73, -0.54, 0.9, -0.2)]
  expect merge(first + shared + second).has(line(0.62, -0.66, 0.65, -0.63))
}

test "a copy that ends a micron past the next cut's start isn't joined back to it" {
  path: List<Line> = [line(6, 2, 9, 4), line(9, 4, 12, 7), line(12, 7, 24, 11)]
  expect merge(path + [line(9, 4, 12.001, 7)]).size == 3
}
