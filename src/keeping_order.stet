// Decides which straight cuts are kept where several nearly overlap: those that come first.
import ./geometry { Line, Point }
import ./joints { is_short }

// The longest come first, but a short line brings all the short ones that are joined to it. So one
// copy of a curve is kept whole, and not a patchwork of two with gaps at its seams.
pub fn of(drawn: [Line]) -> List<Line> {
  claim every line: Line { result.has(line) == drawn.has(line) }

  lines = drawn.sorted_by(line => (-line.squared_length(), line.from, line.to))
  var ends = short_lines_by_end(lines)
  var ordered = List<Line>(), is_placed = List.filled(lines.size, false), waiting = List<Int>()
  for first in 0..lines.size {
    invariant has_just_placed(ordered, lines, is_placed) and every i in 0..first { is_placed[i] }

    waiting.push(first)
    while waiting.pop() is some(id) {
      invariant has_just_placed(ordered, lines, is_placed) and every i in 0..first { is_placed[i] }
      invariant is_placed[first] or waiting == [first]

      if is_placed[id] { continue }
      is_placed[id] = true
      line = lines[id]
      ordered.push(line)
      if not is_short(line) { continue }
      for end in [line.from, line.to] { waiting.append(ends.swap_remove(end) else []) }
    }
  }

  ordered
}

spec fn has_just_placed(ordered: [Line], lines: [Line], is_placed: [Bool]) -> Bool {
  is_placed.size == lines.size
    and every line in ordered { lines.has(line) }
    and every i in 0..lines.size { not is_placed[i] or ordered.has(lines[i]) }
}

fn short_lines_by_end(lines: [Line]) -> Map<Point, List<Int>> {
  var ends = Map<Point, List<Int>>()
  for id, line in lines {
    if not is_short(line) { continue }
    for end in [line.from, line.to] { ends.get_or_insert(end, []).push(id) }
  }

  ends
}
