import ./geometry { Mm }
import ./near_overlaps { tolerance }
import ./samples { line, moved, ring }

// Returns the ids of the lines that duplicate the first.
fn duplicates_of_first(lines: [Line]) -> List<Int> {
  var runs = SharedRuns(lines, F64(tolerance))
  runs.duplicates_of(0, List.filled_by(lines.size, id => id)).sorted()
}

test "a curve that comes up to a line and leaves it has to stay within 0.03 mm for 10 mm" {
  (end, gap, count) = each((Mm(10), Mm(0.03), 1), (Mm(9.999), Mm(0.03), 0), (Mm(10), Mm(0.031), 0))
  curve = [
    line(-1, 0.1, 0, gap),
    line(0, gap, 5, gap),
    line(5, gap, end, gap),
    line(end, gap, 11, 0.1),
  ]
  expect duplicates_of_first([line(-50, 0, 50, 0)] + curve).size == 2 * count
}

test "a shorter run needs a corner or an end on both sides" {
  (before, after) = (each(Mm(0.1), Mm(1)), each(Mm(0.1), Mm(1)))
  path = [line(-1, before, 0, 0), line(0, 0, 1, 0.01), line(1, 0.01, 2, 0), line(2, 0, 3, after)]
  expected: List<Int> = if before == 1 and after == 1 { [2, 3] } else { [] }
  expect duplicates_of_first([line(-50, 0, 50, 0)] + path) == expected
  expect duplicates_of_first([line(0.5, 0, 1.5, 0)] + path) == [2, 3]
}

test "a run's length counts on both sides of a corner that it goes round" {
  (arm, count) = each((Mm(6), 1), (Mm(4), 0))
  square: List<Line> = [line(0, 0, 9, 0), line(0, 0, 0, 9)]
  inside = [
    line(0.01, 0.01, arm, 0.01),
    line(arm, 0.01, arm + 1, 0.2),
    line(0.01, 0.01, 0.01, arm),
    line(0.01, arm, 0.2, arm + 1),
  ]

  expect duplicates_of_first(square + inside).size == count
}

test "a run right round a small ring is a duplicate" {
  small = ring(0.5, 24)
  expect duplicates_of_first(small + moved(small, Point(0.005, 0))).has(24)
}
