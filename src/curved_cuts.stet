// Merges arcs of the same circle.
import ./geometry { Arc, Degrees, Length, Point }
import ./spans { Span }

// As a track, a circle runs from 0 to 360 degrees, in thousandths.
data Circle { center: Point, radius: Length }

Circle is Ordered

const full_turn = Degrees(360).units

// Returns arcs that cut everything that these do, but nothing twice. Their sweeps are positive.
pub fn merge(arcs: [Arc]) -> List<Arc> {
  merged = spans.merge(arcs.flat_map(spans_of))
  merged.chunks_by(span => span.track).flat_map(arcs_of)
}

// An arc that passes 0 degrees is split there.
fn spans_of(arc: Arc) -> List<Span<Circle>> {
  track = Circle { center: arc.center, radius: arc.radius }
  (low, high) = arc.angles()
  (from, to) = (low.units, high.units)
  if from == to { return [] }
  if to <= full_turn { return [Span { track, from, to }] }
  [Span { track, from, to: full_turn }, Span { track, from: 0, to: to - full_turn }]
}

// Takes the sorted spans of one circle, and rejoins two that meet at 0 degrees.
fn arcs_of(parts: [Span<Circle>]) -> List<Arc> {
  (first, last) = (parts[0], parts[parts.size - 1])
  if parts.size == 1 or first.from > 0 or last.to < full_turn { return parts.map(arc_of) }
  parts[1..parts.size - 1].map(arc_of) + [arc_of(Span { ..last, to: full_turn + first.to })]
}

fn arc_of(span: Span<Circle>) -> Arc {
  Arc {
    center: span.track.center,
    radius: span.track.radius,
    start: Degrees.units(span.from),
    sweep: Degrees.units(span.to - span.from),
  }
}
