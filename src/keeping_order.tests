import ./samples { line }

test "the longest comes first, and then the one that starts further left, or else lower" {
  lines = [line(5, 5, 8, 5), line(0, 1, 2, 1), line(0, 2, 2, 2), line(1, 0, 3, 0)]
  expect of(lines.reversed()) == lines
}

test "a line under 10 mm brings its whole path, ahead of longer lines" {
  path: List<Line> = [line(0, 0, 9.999, 0), line(0, 0, 0, 1), line(-1, 1, 0, 1)]
  other = line(0, 5, 5, 5)
  expect of([other] + path.reversed()) == path + [other]
}

test "a line of 10 mm brings nothing" {
  lines = [line(0, 0, 10, 0), line(0, 5, 5, 5), line(0, 0, 0, 1)]
  expect of(lines.reversed()) == lines
}

test "of two paths between the same ends, all of the longer comes first" {
  longer: List<Line> = [line(1, 0.1, 3, 0.1), line(3, 0.1, 4, 0), line(0, 0, 1, 0.1)]
  shorter: List<Line> = [line(0, 0, 3, 0.01), line(3, 0.01, 4, 0)]
  expect of(shorter + longer) == longer + shorter
}
