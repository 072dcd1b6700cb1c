// Merges arcs of the same circle.
part proofs/curved_cuts

import ./geometry { Arc, Degrees, Length, Point }
import ./spans { Span }

// As a track, a circle runs from 0 to 360 degrees, in thousandths.
data Circle { center: Point, radius: Length }

Circle is Ordered

const full_turn = Degrees(360).units

// Returns arcs that cut everything that these do, but nothing twice. Their sweeps are positive.
pub fn merge(arcs: [Arc]) -> List<Arc> {
  claim has_each_cut_once(result, arcs)

  drawn = arcs.flat_map(spans_of)
  merged_spans = spans.merge(drawn)
  prove every span in merged_spans { is_in_one_turn(span) }

  circles = merged_spans.chunks_by(span => span.track)
  var merged = List<Arc>()
  spec var done: List<Span<Circle>> = []
  for at, parts in circles {
    invariant done == circles[..at].flat_map(each => each)
    invariant all_match(merged, done)

    found = arcs_of(parts)
    merged.append(found)
    spec done = done + parts
  }

  prove done == merged_spans
  prove every step: Step { times_cut(merged, step) == min(times_cut(arcs, step), 1) } by {
    apart_spans_cover_once(merged_spans, step)
    prove drawn.any(span => spans.covers(span, step.circle, step.angle))
      == arcs.any(arc => includes(arc, step))
  }

  merged
}

// A thousandth of a degree of a circle.
spec data Step { circle: Circle, angle: Int } where 0 <= angle < full_turn

// Each step is cut once if it was drawn, and otherwise never.
pub spec fn has_each_cut_once(merged: [Arc], drawn: [Arc]) -> Bool {
  every step: Step { times_cut(merged, step) == min(times_cut(drawn, step), 1) }
}

spec fn times_cut(arcs: [Arc], step: Step) -> Int { arcs.count(arc => includes(arc, step)) }

spec fn includes(arc: Arc, step: Step) -> Bool {
  (start, end) = (arc.start.units, arc.start.units + arc.sweep.units)
  arc.center == step.circle.center
    and arc.radius == step.circle.radius
    and (step.angle - min(start, end)).floor_mod(full_turn) < max(start, end) - min(start, end)
}

// An arc that passes 0 degrees is split there.
fn spans_of(arc: Arc) -> List<Span<Circle>> {
  claim every span in result { is_in_one_turn(span) }
  claim every step: Step {
    result.any(span => spans.covers(span, step.circle, step.angle)) == includes(arc, step)
  }

  track = Circle { center: arc.center, radius: arc.radius }
  (low, high) = arc.angles()
  (from, to) = (low.units, high.units)
  if from == to { return [] }
  if to <= full_turn { return [Span { track, from, to }] }
  [Span { track, from, to: full_turn }, Span { track, from: 0, to: to - full_turn }]
}

// Takes the sorted spans of one circle, and rejoins two that meet at 0 degrees.
fn arcs_of(parts: [Span<Circle>]) -> List<Arc> {
  proved require parts.size > 0, spans.are_apart(parts)
  proved require every span in parts { is_in_one_turn(span) and span.track == parts[0].track }

  claim all_match(result, parts)

  (first, last) = (parts[0], parts[parts.size - 1])
  if parts.size == 1 or first.from > 0 or last.to < full_turn { return parts.map(arc_of) }
  parts[1..parts.size - 1].map(arc_of) + [arc_of(Span { ..last, to: full_turn + first.to })]
}

fn arc_of(span: Span<Circle>) -> Arc {
  claim result.center == span.track.center and result.radius == span.track.radius
  claim result.start.units == span.from and result.sweep.units == span.to - span.from

  Arc {
    center: span.track.center,
    radius: span.track.radius,
    start: Degrees.units(span.from),
    sweep: Degrees.units(span.to - span.from),
  }
}
