// Merges stretches that overlap. A track is whatever they lie along, such as an endless line or a
// circle, and is marked off in whole steps.

pub data Span<Track: Plain> { track: Track, from: Int, to: Int } where from < to

// Joins the spans that overlap or touch. The result is sorted, so it depends only on which steps
// are covered, and not on how they were divided or ordered.
pub fn merge<Track: Plain + Ordered>(spans: [Span<Track>]) -> List<Span<Track>> {
  var merged = List<Span<Track>>()
  for span in spans.sorted_by(each => (each.track, each.from)) {
    if merged.last() is some(last) and last.track == span.track and span.from <= last.to {
      merged[merged.size - 1] = Span { ..last, to: max(last.to, span.to) }
    } else {
      merged.push(span)
    }
  }

  merged
}
