// A curve's lines are so short that one can lie beside another cut where the two only cross. This
// tells a crossing from a duplicate, by following both paths for as long as they stay together.
import ./geometry { Line, Point }
import ./joints { Joints, Way, are_aligned }

// In microns. Paths that stay together for this long are duplicates, however they part.
const long_run = 10_000.0

pub type SharedRuns {
  lines: [Line],
  tolerance: F64,  // in microns, the furthest apart that paths are together
  joints: Joints,
  is_in_curve: List<Bool>,
  duplicates: List<List<Int>>,                 // those found so far, for each line
  verdicts: Map<(Int, Int), Verdict> = Map(),  // for each pair that has been followed
}

// Two lines that are side by side, and are followed the same way.
data Pair { a: Way, b: Way }

type Verdict = crossing | between_corners | in_long_run

// How two paths stand where one pair of their lines gives way to the next. An end is a corner too.
type Seam = apart | together | corner

// The pairs that follow a first one, with a seam on both sides of each. `length` is in microns.
type Stretch { pairs: List<Pair> = [], seams: List<Seam> = [], length: F64 = 0.0 }

pub fn SharedRuns.new(lines: [Line], tolerance: F64) -> SharedRuns {
  joined = Joints(lines)
  is_in_curve = List.filled_by(lines.size, id => joined.is_in_curve(id))
  SharedRuns { lines, tolerance, joints: joined, is_in_curve, duplicates: lines.map(_ => []) }
}

pub fn SharedRuns.is_either_in_curve(self, id: Int, other: Int) -> Bool {
  @is_in_curve[id] or @is_in_curve[other]
}

// Returns the lines that duplicate some of this one, where either is in a curve. They're found by
// following the paths of the `nearby` lines.
pub fn SharedRuns.duplicates_of(edit self, id: Int, nearby: [Int]) -> List<Int> {
  for other in nearby {
    if other == id or not @is_either_in_curve(id, other) { continue }
    b = Way { id: other, is_backward: @lines[id].dot(@lines[other]) < 0 }
    pair = Pair { a: Way { id }, b }
    if @shared_length(pair) > 0.0 and pair.is_aligned(@lines) { @judge_run(pair) }
  }

  @duplicates[id]
}

// Returns the lines for which a duplicate has been found.
pub fn SharedRuns.duplicated(self) -> List<Int> {
  List.filled_by(@lines.size, id => id).filter(id => not @duplicates[id].is_empty())
}

// All of a long run is a duplicate. Of a shorter one, only what's between two corners is.
fn SharedRuns.judge_run(edit self, start: Pair) {
  if @visit(start) is not none { return }
  (back, on) = (@follow(Pair { a: start.a.reversed(), b: start.b.reversed() }), @follow(start))
  pairs = back.pairs.reversed() + [start] + on.pairs
  seams = back.seams.reversed() + on.seams

  is_long = (back.length + @shared_length(start) + on.length).round() >= long_run
  can_bound = seams.map(seam => seam == :corner or (is_long and seam == :together))
  (first, last) = (can_bound.find(true), can_bound.find_last_where(each => each))
  for at, pair in pairs {
    if first is some(from) and last is some(to) and from <= at < to {
      @add_duplicate(pair)
      if not is_long { @verdicts[pair.ids()] = :between_corners }
    } else {
      @verdicts[pair.ids()] = :crossing
    }
  }
}

// Returns the pair's verdict if it has been reached before. Until a run is judged it counts as
// long, since one that comes back to itself goes right round a ring.
fn SharedRuns.visit(edit self, pair: Pair) -> Verdict? {
  if @verdicts.get(pair.ids()) is some(verdict) { return verdict }
  @verdicts[pair.ids()] = :in_long_run
  none
}

fn SharedRuns.add_duplicate(edit self, pair: Pair) {
  (a, b) = pair.ids()
  if not @is_either_in_curve(a, b) or not pair.is_aligned(@lines) { return }
  @duplicates[a].push(b)
  @duplicates[b].push(a)
}

// Goes on until the paths part or one ends, or until the run is known to be long.
fn SharedRuns.follow(edit self, start: Pair) -> Stretch {
  var stretch = Stretch {}, pair = start
  loop {
    // The line whose end is nearer to the other is the one that ends first.
    (a, b) = (pair.a.line(@lines), pair.b.line(@lines))
    (from_a, from_b) = (distance(a.to, b), distance(b.to, a))
    (ending, staying) = if from_a <= from_b { (pair.a, pair.b) } else { (pair.b, pair.a) }
    if min(from_a, from_b) > @tolerance { return stretch.ended_by(:apart) }
    joint = @joints.after(ending) else return stretch.ended_by(:corner)
    pair = Pair { a: joint.next, b: staying }

    // A path that catches up with itself was never beside itself.
    if pair.a.id == pair.b.id { return stretch.ended_by(:apart) }
    seam: Seam = if joint.is_corner { :corner } else { :together }
    if stretch.length >= long_run { return stretch.ended_by(seam) }
    if @visit(pair) is some(verdict) {
      if verdict == :in_long_run { stretch.length += long_run }
      return stretch.ended_by(if verdict == :between_corners { :corner } else { seam })
    }

    stretch.seams.push(seam)
    stretch.pairs.push(pair)
    stretch.length += @shared_length(pair)
  }
}

fn Stretch.ended_by(take self, seam: Seam) -> Stretch {
  @seams.push(seam)
  self
}

fn Pair.ids(self) -> (Int, Int) { (min(@a.id, @b.id), max(@a.id, @b.id)) }

fn Pair.is_aligned(self, lines: [Line]) -> Bool { are_aligned(@a.line(lines), @b.line(lines)) }

// Returns how many microns of one line are beside the other, and within the tolerance of it.
fn SharedRuns.shared_length(self, pair: Pair) -> F64 {
  (a, b) = (@lines[pair.a.id], @lines[pair.b.id])
  reach = @tolerance * micron_length(a)
  along = part_within(a.position_of(b.from), a.position_of(b.to), 0.0, F64(a.squared_length()))
  across = part_within(a.offset_of(b.from), a.offset_of(b.to), -reach, reach)
  max(min(along.1, across.1) - max(along.0, across.0), 0.0) * micron_length(b)
}

// Returns where a value enters and leaves a range, as shares of its way from `from` to `to`.
fn part_within(from: Int, to: Int, low: F64, high: F64) -> (F64, F64) {
  if from == to {
    return (0.0, if low <= F64(from) <= high { 1.0 } else { 0.0 })
  }

  change = F64(to) - F64(from)
  (a, b) = ((low - F64(from)) / change, (high - F64(from)) / change)
  (max(min(a, b), 0.0), min(max(a, b), 1.0))
}

// In microns, to the line's nearest spot.
fn distance(point: Point, line: Line) -> F64 {
  along = line.position_of(point)
  if along < 0 { return micron_length(Line { from: line.from, to: point }) }
  if along > line.squared_length() { return micron_length(Line { from: line.to, to: point }) }
  F64(line.offset_of(point)).abs() / micron_length(line)
}

fn micron_length(line: Line) -> F64 { F64(line.squared_length()).sqrt() }
