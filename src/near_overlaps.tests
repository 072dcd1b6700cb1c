import ./geometry { Angle, Mm, direction }
import ./samples { GridLine, line, moved, rounded }

test "a cut along a slanted line is removed, though its ends were rounded" {
  expect trim([line(10, 3.333, 20, 6.667), line(0, 0, 30, 10)]) == [line(0, 0, 30, 10)]
}

test "the part that sticks out carries on from the longer line's end" {
  expect trim([line(0, 0, 30, 10), line(40, 13.333, 20, 6.667)])
    == [line(0, 0, 30, 10), line(30, 10, 40, 13.333)]
}

test "an end only sticks out if it's more than 0.03 mm past the longer line" {
  (past, kept) = each((Mm(0.03), 1), (Mm(0.031), 2))
  other = each(line(-past, 0.001, 9, 0.001), line(1, 0.001, past + 10, 0.001))
  expect trim([line(0, 0, 10, 0), other]).size == kept
}

test "a cut that's beside a line, crosses it or leaves it is kept" {
  other =
    each(line(1, 0.031, 9, 0.031), line(1, -0.06, 9, 0.06), line(0, 0, 9, 0.06), line(5, 0, 5, 1))
  expect trim([line(0, 0, 10, 0), other]) == [line(0, 0, 10, 0), other]
}

test "the tolerance is measured at a right angle to a slanted line, anywhere on the page" {
  // (0.018, 0.024) is exactly 0.03 mm to the side, and (0.017, 0.025) is 0.0302 mm.
  (x, y, kept) = each((Mm(0.018), Mm(0.024), 1), (Mm(0.017), Mm(0.025), 2))
  place = each(Mm(0), Mm(100.1), Mm(-999_899.9))
  drawn = [line(0, 0, 80, -60), line(8 + x, y - 6, 40, -30)]
  expect trim(moved(drawn, Point(place, place))).size == kept
}

test "the tolerance is exact on the longest lines" {
  (y, kept) = each((Mm(0.03), 1), (Mm(0.031), 2))
  expect trim([line(-1_000_000, 0, 1_000_000, 0), line(999_999, 0, 1_000_000, y)]).size == kept
}

test "lines that are smaller than the tolerance are handled" (grid: List<GridLine>) {
  unit = each(Mm(0.002), Mm(0.012))
  expect trim(grid.map(each => each.scaled(unit))).all(cut => cut.from != cut.to)
}

test "a stack of lines that are each close to the next doesn't shrink to one" {
  // They fill a band 24 mm high, and each reaches a little further right than the last.
  stack = List.filled_by(1000, n => {
    line(Mm(0.12) * n, Mm(0.024) * n, Mm(0.06) * n + 600, Mm(0.024) * n)
  })

  crossing_the_middle = trim(stack).filter(cut => cut.bounds().left < 300 < cut.bounds().right)
  expect crossing_the_middle.size == 500
  expect trim(stack).size == 1000
}

test "a line keeps the part that's only beside a dropped part of a longer one" {
  expect trim([line(0, 0, 100, 0), line(90, 0.03, 150, 0.03), line(95, 0.06, 152, 0.06)]) == [
    line(0, 0, 100, 0),
    line(100, 0, 150, 0.03),
    line(95, 0.06, 100, 0.06),
    line(150, 0.03, 152, 0.06),
  ]
}

test "a line isn't broken in two for less than a twentieth of its length" {
  // All that's kept of the second line starts at x = 100, and is beside the middle of the third.
  (end, pieces) = each((Mm(102), 2), (Mm(101.999), 1))
  kept = trim([line(0, 0, 100, 0), line(50, 0.03, end, 0.03), line(80, 0.06, 120, 0.06)])
  expect kept.size == 2 + pieces
}

test "a line that's kept with its path stands in for a longer one" {
  path: List<Line> = [line(0, 9, 0, 0), line(0, 0, 1, 0)]
  expect trim([line(-2, 0.01, 3, 0.01)] + path)
    == path + [line(-2, 0.01, 0, 0), line(1, 0, 3, 0.01)]
}

type Level = Int where 0 <= it <= 96
type Post = Int where 0 <= it <= 12

test "level lines agree with a model that takes each stretch in turn" (
  spans: List<(Post, Post, Level)>,
) {
  longest_first = spans
    .map(((a, b, level)) => (min(a, b), max(a, b), level))
    .sorted_by(((from, to, level)) => (from - to, from, level))
  kept = trim(longest_first.map(((from, to, level)) => {
    line(Mm(10 * from), Mm.units(level), Mm(10 * to), Mm.units(level))
  }))

  for post in 0..12 {
    var levels = List<Int>()
    for (from, to, level) in longest_first {
      if from <= post < to and levels.all(each => (each - level).abs() > 30) { levels.push(level) }
    }

    x = Mm(10 * post + 5)
    expect kept.count(cut => cut.bounds().left < x < cut.bounds().right) == levels.size
  }
}

type Mark = Int where 0 <= it <= 40

fn rounded_point(angle: Angle, mark: Mark) -> Point {
  exact = direction(angle).scale(10.0 * F64(mark))
  Point(rounded(exact.x + 0.1234), rounded(exact.y - 7.6545))
}

test "cuts along any slant add up to the length that they cover" (
  angle: Angle,
  marks: List<(Mark, Mark)>,
) {
  drawn = marks.map(((from, to)) => Line {
    from: rounded_point(angle, from),
    to: rounded_point(angle, to),
  })

  var covered = 0.0
  for mark in 0..40 {
    if marks.any(((from, to)) => min(from, to) <= mark < max(from, to)) { covered += 10.0 }
  }

  expect (trim(drawn).sum(cut => cut.length()) - covered).abs() < 0.05
}
