// Decides which straight cuts are kept where several nearly overlap: those that come first.
import ./geometry { Line, Point }
import ./joints { Joints, Way, is_short }

// The ids of short lines that carry on from one another, or of one long line.
type Chain = List<Int>

// Long lines come first, and then chains of short ones, each from the longest down. A chain brings
// all those that are joined to it. So one copy of a curve is kept whole, and not a patchwork of two
// with gaps at its seams.
pub fn of(drawn: [Line]) -> List<Line> {
  claim every line: Line { result.has(line) == drawn.has(line) }

  lines = drawn.sorted_by(line => (-line.squared_length(), line.from, line.to))
  var ranked = lines.map(line => (0, line))
  for rank, id in ids_in_order(lines) { ranked[id].0 = rank }
  ranked.sort_by_int(each => each.0)
  ranked.map(each => each.1)
}

fn ids_in_order(lines: [Line]) -> List<Int> {
  chains = chains_of(lines)
  var chain_of = List.filled(lines.size, 0)
  for at, chain in chains {
    for id in chain { chain_of[id] = at }
  }

  var ends = short_lines_by_end(lines)
  var ordered = List<Int>(), is_placed = List.filled(chains.size, false), waiting = List<Int>()
  for first in 0..chains.size {
    waiting.push(first)
    while waiting.pop() is some(at) {
      if is_placed[at] { continue }
      is_placed[at] = true
      for id in chains[at] {
        ordered.push(id)
        if not is_short(lines[id]) { continue }
        for end in [lines[id].from, lines[id].to] {
          for other in ends.swap_remove(end) else [] { waiting.push(chain_of[other]) }
        }
      }
    }
  }

  ordered
}

// Each chain runs on from its longest line, and then back from it.
fn chains_of(longest_first: [Line]) -> List<Chain> {
  joined = Joints(longest_first)
  var chains = List<(F64, Chain)>(), is_taken = longest_first.map(line => not is_short(line))
  for first in 0..longest_first.size {
    if is_taken[first] { continue }
    is_taken[first] = true
    var chain: Chain = [first]
    for is_backward in [false, true] {
      var way = Way { id: first, is_backward }
      while joined.after(way) is some(joint) and not is_taken[joint.next.id] {
        way = joint.next
        is_taken[way.id] = true
        chain.push(way.id)
      }
    }

    chains.push((chain.sum(id => longest_first[id].length()), chain))
  }

  chains.sort_by(each => -each.0)
  long: List<Chain> = List.filled_by(longest_first.count(line => not is_short(line)), id => [id])
  long + chains.map(each => each.1)
}

fn short_lines_by_end(lines: [Line]) -> Map<Point, List<Int>> {
  var ends = Map<Point, List<Int>>()
  for id, line in lines {
    if not is_short(line) { continue }
    for end in [line.from, line.to] { ends.get_or_insert(end, []).push(id) }
  }

  ends
}
