// Merges stretches that overlap. A track is whatever they lie along, such as an endless line or a
// circle, and is marked off in whole steps.

pub data Span<Track: Plain> { track: Track, from: Int, to: Int } where from < to

// Whether the span includes the step from `step` to `step + 1` of this track.
pub spec fn covers<Track: Plain + Ordered>(span: Span<Track>, track: Track, step: Int) -> Bool {
  span.track == track and span.from <= step < span.to
}

// Joins the spans that overlap or touch. The result is sorted, so it depends only on which steps
// are covered, and not on how they were divided or ordered.
pub fn merge<Track: Plain + Ordered>(spans: [Span<Track>]) -> List<Span<Track>> {
  claim every track: Track, step: Int {
    result.any(span => covers(span, track, step)) == spans.any(span => covers(span, track, step))
  }

  claim are_apart(result)

  sorted = spans.sorted_by(each => (each.track, each.from))
  var merged = List<Span<Track>>()
  for at, span in sorted {
    invariant every done in merged {
      every next in sorted[at..] { (done.track, done.from) <= (next.track, next.from) }
    }

    invariant every track: Track, step: Int {
      merged.any(each => covers(each, track, step))
        == sorted[..at].any(each => covers(each, track, step))
    }

    if merged.last() is some(last) and last.track == span.track and span.from <= last.to {
      merged[merged.size - 1] = Span { ..last, to: max(last.to, span.to) }
    } else {
      merged.push(span)
    }
  }

  merged
}

// Whether the spans are in order, with a gap between any two on the same track.
pub spec fn are_apart<Track: Plain + Ordered>(spans: [Span<Track>]) -> Bool {
  every j in 0..spans.size {
    every i in 0..j {
      (spans[i].track, spans[i].to) < (spans[j].track, spans[j].from)
    }
  }
}
