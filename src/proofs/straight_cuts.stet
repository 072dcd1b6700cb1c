// Why merging spans is the same as merging lines. A track's step has no common factor, so it lands
// on every Point of its line, and no other track has two of those points.
part of straight_cuts

spec fn is_canonical(track: Track) -> Bool {
  is_coprime(track.step_x, track.step_y)
    and (0 <= track.x < track.step_x or (track.step_x == 0 and track.step_y == 1 and track.y == 0))
}

spec fn is_at(track: Track, step: Int, point: Point) -> Bool {
  point.x.units == track.x + step * track.step_x and point.y.units == track.y + step * track.step_y
}

// The step at which the track reaches this point, if it does.
spec fn position(track: Track, point: Point) -> Int {
  if track.step_x > 0 { point.x.units.floor_div(track.step_x) } else { point.y.units }
}

spec fn reaches(track: Track, point: Point) -> Bool { is_at(track, position(track, point), point) }

spec fn matches(span: Span<Track>, line: Line) -> Bool {
  forward = is_at(span.track, span.from, line.from) and is_at(span.track, span.to, line.to)
  backward = is_at(span.track, span.from, line.to) and is_at(span.track, span.to, line.from)
  is_canonical(span.track) and (forward or backward)
}

spec fn all_match(parts: [Span<Track>], lines: [Line]) -> Bool {
  parts.size == lines.size and every i in 0..lines.size { matches(parts[i], lines[i]) }
}

pub proof fn order_is_ignored(merged: [Line], reordered: [Line], drawn: [Line]) {
  require has_each_cut_once(merged, drawn), is_permutation(reordered, merged)

  claim has_each_cut_once(reordered, drawn)
}

proof fn apart_spans_never_overlap(parts: [Span<Track>], lines: [Line]) {
  require all_match(parts, lines), spans.are_apart(parts)

  claim has_no_overlap(lines)

  prove every j in 0..lines.size {
    every i in 0..j { not overlap(lines[i], lines[j]) }
  } by {
    apart_pair_never_overlaps(parts[i], lines[i], parts[j], lines[j])
  }
}

proof fn apart_pair_never_overlaps(first: Span<Track>, a: Line, second: Span<Track>, b: Line) {
  require matches(first, a),
    matches(second, b),
    first.track != second.track or first.to < second.from

  claim not overlap(a, b)

  prove every p: Point, q: Point { not (includes(a, p, q) and includes(b, p, q)) } by {
    // A shared stretch would be within both spans, on one track.
    includes_by_position(first, a, p, q)
    includes_by_position(second, b, p, q)
    if includes(a, p, q) and includes(b, p, q) {
      two_points_fix_a_track(first.track, second.track, p, q)
    }
  }
}

proof fn stays_cut(
  old_spans: [Span<Track>],
  old_lines: [Line],
  new_spans: [Span<Track>],
  new_lines: [Line],
  p: Point,
  q: Point,
) {
  require all_match(old_spans, old_lines), all_match(new_spans, new_lines)
  require is_coprime(q.x.units - p.x.units, q.y.units - p.y.units)
  require every track: Track, step: Int {
    old_spans.any(span => spans.covers(span, track, step))
      == new_spans.any(span => spans.covers(span, track, step))
  }

  claim if is_cut(p, q, old_lines) { is_cut(p, q, new_lines) }

  if old_lines.find_where(line => includes(line, p, q)) is some(i) {
    track = old_spans[i].track
    includes_by_position(old_spans[i], old_lines[i], p, q)
    neighbors_are_one_step_apart(track, position(track, p), position(track, q), p, q)
    step = min(position(track, p), position(track, q))
    prove spans.covers(old_spans[i], track, step)
    if new_spans.find_where(span => spans.covers(span, track, step)) is some(j) {
      includes_by_position(new_spans[j], new_lines[j], p, q)
    }
  }
}

proof fn same_spans_run_together(
  old_spans: [Span<Track>],
  old_lines: [Line],
  new_spans: [Span<Track>],
  new_lines: [Line],
) {
  require all_match(old_spans, old_lines), all_match(new_spans, new_lines)
  require every track: Track, step: Int {
    old_spans.any(span => spans.covers(span, track, step))
      == new_spans.any(span => spans.covers(span, track, step))
  }

  claim all_run_near(old_lines, new_lines, 0)

  prove every i in 0..old_lines.size {
    every along: Fraction { is_reached(spot_at(old_lines[i], along), new_lines, 0) }
  } by {
    track = old_spans[i].track
    step = step_at(old_spans[i], old_lines[i], along)
    if new_spans.find_where(span => spans.covers(span, track, step)) is some(j) {
      shares_the_spot(old_spans[i], old_lines[i], along, new_spans[j], new_lines[j])
    }
  }
}

// The steps at which the line starts and ends.
spec fn steps_of(span: Span<Track>, line: Line) -> (Int, Int) {
  is_forward = is_at(span.track, span.from, line.from) and is_at(span.track, span.to, line.to)
  if is_forward { (span.from, span.to) } else { (span.to, span.from) }
}

// How many steps along its track a spot of the line is, times `along.whole`.
spec fn scaled_position(span: Span<Track>, line: Line, along: Fraction) -> Int {
  claim span.from * along.whole <= result <= span.to * along.whole

  (from, to) = steps_of(span, line)
  from * (along.whole - along.part) + to * along.part
}

// A step of the span that includes that spot.
spec fn step_at(span: Span<Track>, line: Line, along: Fraction) -> Int {
  opaque

  claim span.from <= result < span.to
  claim result * along.whole <= scaled_position(span, line, along) <= (result + 1) * along.whole

  min(scaled_position(span, line, along).floor_div(along.whole), span.to - 1)
}

proof fn shares_the_spot(
  span: Span<Track>,
  line: Line,
  along: Fraction,
  other_span: Span<Track>,
  other: Line,
) {
  require matches(span, line), matches(other_span, other), other_span.track == span.track
  require other_span.from <= step_at(span, line, along) < other_span.to

  claim passes_near(other, spot_at(line, along), 0)

  scaled = scaled_position(span, line, along)
  (from, to) = steps_of(other_span, other)
  prove other_span.from * along.whole <= scaled <= other_span.to * along.whole
  there = if from < to {
    Fraction { part: scaled - from * along.whole, whole: (to - from) * along.whole }
  } else {
    Fraction { part: from * along.whole - scaled, whole: (from - to) * along.whole }
  }

  prove scaled_position(other_span, other, there) * along.whole == scaled * there.whole
  spot_is_on_track(span, line, along)
  spot_is_on_track(other_span, other, there)
  prove nearness.are_close(spot_at(line, along), spot_at(other, there), 0)
}

proof fn spot_is_on_track(span: Span<Track>, line: Line, along: Fraction) {
  spec (track, scaled) = (span.track, scaled_position(span, line, along))

  require matches(span, line)

  claim spot_at(line, along).x == track.x * along.whole + scaled * track.step_x
  claim spot_at(line, along).y == track.y * along.whole + scaled * track.step_y
}

proof fn includes_by_position(span: Span<Track>, line: Line, p: Point, q: Point) {
  require matches(span, line)

  claim includes(line, p, q) == (p != q and is_within(span, p) and is_within(span, q))

  is_on_by_position(span, line, p)
  is_on_by_position(span, line, q)  // The same goes for the other end.
}

spec fn is_within(span: Span<Track>, point: Point) -> Bool {
  reaches(span.track, point) and span.from <= position(span.track, point) <= span.to
}

proof fn is_on_by_position(span: Span<Track>, line: Line, point: Point) {
  require matches(span, line)

  claim is_on(point, line) == is_within(span, point)

  track = span.track
  is_forward = is_at(track, span.from, line.from) and is_at(track, span.to, line.to)
  (from, to) = if is_forward { (span.from, span.to) } else { (span.to, span.from) }
  if is_on(point, line) { line_stays_on_track(track, from, to, line, point) }
  if reaches(track, point) {
    between_by_position(track, from, to, position(track, point), line, point)
  }
}

proof fn line_stays_on_track(track: Track, from: Int, to: Int, line: Line, point: Point) {
  require is_canonical(track), from != to, is_at(track, from, line.from), is_at(track, to, line.to)
  require is_on(point, line)

  claim reaches(track, point)

  (x, y) = (point.x.units - line.from.x.units, point.y.units - line.from.y.units)
  prove (to - from) * (x * track.step_y - y * track.step_x) == 0
  parallel_is_multiple(track.step_x, track.step_y, x, y)
  position_is_step(track, from + multiple(track.step_x, track.step_y, x, y), point)
}

proof fn position_is_step(track: Track, step: Int, point: Point) {
  require is_canonical(track), is_at(track, step, point)

  claim position(track, point) == step
}

proof fn between_by_position(
  track: Track,
  from: Int,
  to: Int,
  step: Int,
  line: Line,
  point: Point,
) {
  require track.step_x > 0 or track.step_y > 0
  require is_at(track, from, line.from), is_at(track, to, line.to), is_at(track, step, point)

  claim is_on(point, line) == (min(from, to) <= step <= max(from, to))

  scaling_keeps_between(from, to, step, track.step_x)
  scaling_keeps_between(from, to, step, track.step_y)
}

proof fn scaling_keeps_between(a: Int, b: Int, n: Int, scale: Int) {
  claim (min(a * scale, b * scale) <= n * scale <= max(a * scale, b * scale))
    == (scale == 0 or min(a, b) <= n <= max(a, b))
}

proof fn two_points_fix_a_track(a: Track, b: Track, p: Point, q: Point) {
  require is_canonical(a), is_canonical(b), p != q
  require reaches(a, p), reaches(a, q), reaches(b, p), reaches(b, q)

  claim a == b

  (m, n) = (position(a, q) - position(a, p), position(b, q) - position(b, p))
  same_step(a, b, m, n)
}

proof fn same_step(a: Track, b: Track, m: Int, n: Int) {
  require is_canonical(a), is_canonical(b), m != 0
  require m * a.step_x == n * b.step_x, m * a.step_y == n * b.step_y

  claim a.step_x == b.step_x and a.step_y == b.step_y

  parallel_is_multiple(a.step_x, a.step_y, b.step_x, b.step_y)
  only_factor_is_one(
    b.step_x,
    b.step_y,
    multiple(a.step_x, a.step_y, b.step_x, b.step_y),
    a.step_x,
    a.step_y,
  )
}

proof fn neighbors_are_one_step_apart(track: Track, m: Int, n: Int, p: Point, q: Point) {
  require is_at(track, m, p),
    is_at(track, n, q),
    is_coprime(q.x.units - p.x.units, q.y.units - p.y.units)

  claim n == m + 1 or m == n + 1

  only_factor_is_one(
    q.x.units - p.x.units,
    q.y.units - p.y.units,
    n - m,
    track.step_x,
    track.step_y,
  )
}

// What the extended Euclidean algorithm finds out about two numbers.
spec data Factors { common: Int, rest_a: Int, rest_b: Int, weight_a: Int, weight_b: Int }

spec fn factors(a: Int, b: Int) -> Factors {
  decreases max(b, -b)
  claim result.common >= 0
  claim a == result.common * result.rest_a and b == result.common * result.rest_b
  claim a * result.weight_a + b * result.weight_b == result.common

  if b == 0 {
    sign = if a < 0 { -1 } else { 1 }
    return Factors { common: sign * a, rest_a: sign, rest_b: 0, weight_a: sign, weight_b: 0 }
  }

  next = factors(b, a % b)
  Factors {
    common: next.common,
    rest_a: a / b * next.rest_a + next.rest_b,
    rest_b: next.rest_a,
    weight_a: next.weight_b,
    weight_b: next.weight_a - a / b * next.weight_b,
  }
}

spec fn is_coprime(a: Int, b: Int) -> Bool { factors(a, b).common == 1 }

// How many times (a, b) goes into (x, y), if they're parallel.
spec fn multiple(a: Int, b: Int, x: Int, y: Int) -> Int {
  x * factors(a, b).weight_a + y * factors(a, b).weight_b
}

proof fn parallel_is_multiple(a: Int, b: Int, x: Int, y: Int) {
  require is_coprime(a, b), x * b == y * a

  claim x == multiple(a, b, x, y) * a and y == multiple(a, b, x, y) * b
}

proof fn only_factor_is_one(a: Int, b: Int, factor: Int, rest_a: Int, rest_b: Int) {
  require is_coprime(a, b), a == factor * rest_a, b == factor * rest_b

  claim factor == 1 or factor == -1

  prove factor * multiple(a, b, rest_a, rest_b) == 1
}

proof fn product_divides(factor: Int, rest: Int) {
  require factor > 0

  claim (factor * rest) % factor == 0
  claim rest == 0 or factor <= max(factor * rest, -(factor * rest))
}

proof fn neighbors_are_coprime(p: Point, q: Point) {
  require are_neighbors(p, q)

  claim is_coprime(q.x.units - p.x.units, q.y.units - p.y.units)
}

proof fn reduced_is_coprime(a: Int, b: Int, gcd: Int) {
  require a != 0 or b != 0, max(a, -a) <= Int.max_value(), max(b, -b) <= Int.max_value()
  require gcd > 0, a % gcd == 0, b % gcd == 0
  require every d: Int {
    if d > 0 and a % d == 0 and b % d == 0 { gcd % d == 0 }
  }

  claim is_coprime(a / gcd, b / gcd)

  found = factors(a / gcd, b / gcd)
  larger = gcd * found.common

  // This divides both numbers, so it divides their greatest common divisor.
  prove a == larger * found.rest_a and b == larger * found.rest_b
  product_divides(larger, found.rest_a)
  prove gcd % larger == 0
}
