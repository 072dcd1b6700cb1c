// Why merging spans is the same as merging arcs.
part of curved_cuts

spec fn is_in_one_turn(span: Span<Circle>) -> Bool { 0 <= span.from and span.to <= full_turn }

spec fn times_covered(parts: [Span<Circle>], step: Step) -> Int {
  parts.count(span => spans.covers(span, step.circle, step.angle))
}

spec fn all_match(arcs: [Arc], parts: [Span<Circle>]) -> Bool {
  every step: Step { times_cut(arcs, step) == times_covered(parts, step) }
}

proof fn apart_spans_cover_once(parts: [Span<Circle>], step: Step) {
  require spans.are_apart(parts)

  claim times_covered(parts, step) <= 1

  if parts.size > 0 { apart_spans_cover_once(parts[..parts.size - 1], step) }
}
