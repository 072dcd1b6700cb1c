// Chooses an order for cuts that share their settings, and times them.
part proofs/cutting

import vectors { vec2 }
import ./bends
import ./geometry { Arc, Bounds, Line, Vector, direction, total_length }
import ./joints { Joints, Way, is_short }
import ./makerspace { CutSettings }
import ./motion { Head, Move, joining_distance }
import ./point_index { PointIndex }

// In degrees. Short lines that turn by less than this are a bend, which slows the head as an arc
// does. It's wider than a curve's limit in joints.stet, because the head has to slow down all round
// a small octagon, although that has corners. A bend only affects the time.
const sharpest_bend = 50.0

// `cutting` is the time at the set speed, and `cornering` is what's lost by going slower. They
// cover all the passes, but `length` is for one.
pub data Estimate { length: F64, cutting: F64, cornering: F64 }

// A line or an arc as the head follows it.
type Stroke { kind: Kind, start: Tip, end: Tip, length: F64 }
type Kind = short_line | long_line | arc(radius: F64)
type Tip { position: Vector, heading: Vector }

// The lines and arcs should have no duplicates. Travel is added to the head's own time.
pub fn estimate(
  edit head: Head,
  lines: [Line],
  arcs: [Arc],
  settings: CutSettings,
  job_bounds: Bounds,
) -> Estimate {
  claim identical(result.length, total_length(lines, arcs))
  claim identical(result.cutting, result.length / F64(settings.speed) * F64(settings.passes))

  // The route that's timed for cornering has each line and arc once.
  claim before motion.path_time(moves, _) {
    is_permutation(
      moves.map(move => move.length),
      lines.map(line => line.length()) + arcs.map(arc => arc.length()),
    )
  }

  strokes = route(lines, arcs, job_bounds, head.position)
  speed = F64(settings.speed)

  // Turning takes acceleration too, so a tight bend limits the speed.
  top_speeds = turning_radii(strokes).map(radius => min(speed, (head.acceleration * radius).sqrt()))
  var moves = List.filled_by(strokes.size, at => Move {
    length: strokes[at].length,
    top_speed: top_speeds[at],
  })

  var hops_time = 0.0
  for at in 1..strokes.size {
    invariant identical(moves.map(move => move.length), lengths(strokes))

    (end, start) = (strokes[at - 1].end, strokes[at].start)
    if end.meets(start) {
      moves[at].corner_speed = corner_speed(end.heading, start.heading, speed)
    } else {
      hops_time += head.hop_time(end.position, start.position)
    }
  }

  if strokes.first() is some(first) and strokes.last() is some(last) {
    head.visit(first.start.position, last.end.position, settings.passes, hops_time)
  }

  length = total_length(lines, arcs)
  passes = F64(settings.passes)
  cutting = length / speed

  // If next to nothing is lost, rounding could make the difference negative.
  cornering = max(motion.path_time(moves, head.acceleration) - cutting, 0.0)
  Estimate { length, cutting: cutting * passes, cornering: cornering * passes }
}

// The head keeps the part of its speed that points the new way, so it stops for a right angle.
fn corner_speed(before: Vector, after: Vector, speed: F64) -> F64 {
  speed * max(before.dot(after), 0.0)
}

// Returns the radius at which the head turns on each stroke of a route.
fn turning_radii(strokes: [Stroke]) -> List<F64> {
  var radii = List<F64>()
  for at, stroke in strokes {
    if strokes.get(at + 1) is some(next) and stroke.bends_into(next) { continue }
    bend = strokes[radii.size..at + 1]
    if bend.size == 1 {
      radii.push(stroke.own_radius())
    } else {
      radii.append(bends.radii(bend.map(each => each.start.position) + [stroke.end.position]))
    }
  }

  radii
}

// Always goes next to the nearest end of a stroke that hasn't been cut. Where several meet, it
// stays on its curve.
fn route(lines: [Line], arcs: [Arc], job_bounds: Bounds, from: Vector) -> List<Stroke> {
  spec drawn_lengths = lines.map(line => line.length()) + arcs.map(arc => arc.length())

  claim is_permutation(lengths(result), drawn_lengths)

  // The lines come first, so that a line and its stroke have the same id.
  straight = lines.map(line => line_stroke(line, job_bounds))
  strokes = straight + arcs.map(arc => arc_stroke(arc, job_bounds))
  prove identical(lengths(strokes), drawn_lengths)
  var starts = index_of_starts(strokes), is_cut = List.filled(strokes.size, false)
  joined = Joints(lines)
  var ordered = List<Stroke>(), next = nearest_way(starts, from)
  ordered.reserve(strokes.size)
  spec var order: List<Int> = []
  while next is some(way) {
    invariant is_cut.size == strokes.size and order.size == ordered.size

    invariant every at in 0..strokes.size {
      order.count_of(at) == if is_cut[at] { 1 } else { 0 }
    }

    if is_cut[way.id] { panic("the index found a start that was removed") }
    is_cut[way.id] = true
    starts.remove(way.slot())
    starts.remove(way.reversed().slot())
    stroke = stroke_along(way, strokes)
    ordered.push(stroke)
    spec order = order + [way.id]
    next = if way.id < lines.size and joined.next_in_curve(way) is some(on) and not is_cut[on.id] {
      on
    } else {
      nearest_way(starts, stroke.end.position)
    }
  }

  if is_cut.has(false) { panic("the index missed a start") }
  proof each_once_is_a_permutation(lengths(ordered), lengths(strokes), order)
  ordered
}

// Files the start of each way along the strokes under that way's slot.
fn index_of_starts(strokes: [Stroke]) -> PointIndex {
  PointIndex(List.filled_by(2 * strokes.size, slot => {
    stroke_along(Way.in_slot(slot), strokes).start.position
  }))
}

fn nearest_way(starts: PointIndex, to: Vector) -> Way? { Way.in_slot(try starts.nearest(to)) }

fn stroke_along(way: Way, strokes: [Stroke]) -> Stroke {
  if way.is_backward { strokes[way.id].reversed() } else { strokes[way.id] }
}

spec fn lengths(strokes: [Stroke]) -> [F64] { strokes.map(stroke => stroke.length) }

fn line_stroke(line: Line, job_bounds: Bounds) -> Stroke {
  (from, to) =
    (job_bounds.locate(line.from.x, line.from.y), job_bounds.locate(line.to.x, line.to.y))
  heading = (to - from).normalize_or_zero()
  Stroke {
    kind: if is_short(line) { :short_line } else { :long_line },
    start: Tip { position: from, heading },
    end: Tip { position: to, heading },
    length: line.length(),
  }
}

fn arc_stroke(arc: Arc, job_bounds: Bounds) -> Stroke {
  center = job_bounds.locate(arc.center.x, arc.center.y)
  Stroke {
    kind: :arc(F64(arc.radius)),
    start: arc_tip(arc, center, direction(arc.start)),
    end: arc_tip(arc, center, direction(arc.start + arc.sweep)),
    length: arc.length(),
  }
}

fn arc_tip(arc: Arc, center: Vector, outward: Vector) -> Tip {
  heading = vec2(-outward.y, outward.x).scale(F64(arc.sweep).sign())
  Tip { position: center + outward.scale(F64(arc.radius)), heading }
}

fn Stroke.bends_into(self, next: Stroke) -> Bool {
  @kind is :short_line
    and next.kind is :short_line
    and @end.meets(next.start)
    and @end.heading.dot(next.start.heading) > sharpest_bend.to_radians().cos()
}

fn Stroke.own_radius(self) -> F64 {
  if @kind is :arc(radius) { radius } else { F64.infinity() }
}

fn Stroke.reversed(self) -> Stroke {
  Stroke { ..self, start: @end.reversed(), end: @start.reversed() }
}

fn Tip.reversed(self) -> Tip { Tip { ..self, heading: -@heading } }

fn Tip.meets(self, other: Tip) -> Bool { (other.position - @position).length() <= joining_distance }
