// Finds which line carries on from which, so that a path can be followed through a heap of lines.
// Lines that are joined with no corner are a curve. Curves decide what's a duplicate, and which way
// the head goes at a crossing. How fast it goes is decided by bends, in cutting.stet.
import ./geometry { Line, Mm, Point }

// A line this long is never part of a curve. Where what's kept of a path changes from
// one copy to another, up to 0.03 mm is lost in x and in y, which is less than 1% of such a line.
const shortest_long_line = Mm(10)

// In degrees. A small ring of 24 lines turns by 15 at each joint, and is a curve. An octagon has to
// have corners, or two that share a short side would only be taken to cross there.
const sharpest_curve = 20.0

// In millimeters. Even a slight turn shows as a corner if it swings a line's far end further.
const widest_swing = 0.5

// In millimeters. Rounding to two decimal places can move one point this far relative to another.
pub const rounding_error = 0.015

// Where many lines meet, each is only compared with this many that are next to it in slant.
const most_rivals = 4

// One of a list of lines, followed one way or the other.
pub data Way { id: Int, is_backward: Bool = false }

pub data Joint { next: Way, is_corner: Bool }

// Each line's end is joined to at most one other.
pub type Joints { by_way: List<Joint?> }

pub fn is_short(line: Line) -> Bool {
  line.squared_length() < shortest_long_line.units * shortest_long_line.units
}

// Whether the lines point the same way, as nearly as the neighbors in a rounded curve do.
pub fn are_aligned(a: Line, b: Line) -> Bool {
  slack = rounding_error / a.length() + rounding_error / b.length()
  a.dot(b) >= 0 and a.turn_to(b) <= sharpest_curve.to_radians() + slack
}

pub fn Way.reversed(self) -> Way { Way { id: @id, is_backward: not @is_backward } }

pub fn Way.line(self, lines: [Line]) -> Line {
  if @is_backward { lines[@id].reversed() } else { lines[@id] }
}

// Numbers the ways in order, with each line forward and then backward.
pub fn Way.slot(self) -> Int {
  2 * @id + if @is_backward { 1 } else { 0 }
}

pub fn Way.in_slot(slot: Int) -> Way { Way { id: slot / 2, is_backward: slot % 2 == 1 } }

pub fn Joints.new(lines: [Line]) -> Joints {
  var starts = List<(Int, Way)>()
  for id, line in lines {
    starts.push((place(line.from), Way { id }))
    starts.push((place(line.to), Way { id, is_backward: true }))
  }

  starts.sort_by_int(start => start.0)
  var joints = Joints { by_way: List.filled(starts.size, none) }
  for meeting in starts.chunks_by(start => start.0) {
    if meeting.size > 1 { joints.join(meeting.map(start => start.1), lines) }
  }

  joints
}

// Returns a number that no other point has.
fn place(point: Point) -> Int { point.x.units * (1 << 31) + point.y.units }

// Pairs off the lines that leave one point, straightest first. A path never doubles back, since
// that's where two copies of it end together.
fn Joints.join(edit self, take ways: List<Way>, lines: [Line]) {
  ways.sort_by(way => slope(lines[way.id]))
  var pairs = List<(Way, Way)>()
  for at, way in ways {
    for step in 1..=min(most_rivals, ways.size / 2) {
      pairs.push((way.reversed(), ways[(at + step) % ways.size]))
    }
  }

  if ways.size > 2 {
    pairs.sort_by(((a, b)) => a.line(lines).turn_to(b.line(lines)))
  }

  for (a, b) in pairs {
    if @after(a) is not none or @after(b.reversed()) is not none { continue }
    (before, next) = (a.line(lines), b.line(lines))
    if before.dot(next) < 0 and are_aligned(before, next.reversed()) { continue }
    is_corner = not are_one_curve(before, next)
    @by_way[a.slot()] = Joint { next: b, is_corner }
    @by_way[b.reversed().slot()] = Joint { next: a.reversed(), is_corner }
  }
}

fn are_one_curve(a: Line, b: Line) -> Bool {
  swing = a.turn_to(b) * min(a.length(), b.length())
  is_short(a) and is_short(b) and are_aligned(a, b) and swing <= widest_swing
}

// It's infinite for an upright line.
fn slope(line: Line) -> F64 { F64(line.rise()) / F64(line.run()) }

// Returns none at the end of a path.
pub fn Joints.after(self, way: Way) -> Joint? { @by_way[way.slot()] }

// Returns none at a corner or an end.
pub fn Joints.next_in_curve(self, way: Way) -> Way? {
  joint = try @after(way)
  if joint.is_corner { none } else { joint.next }
}

pub fn Joints.is_in_curve(self, id: Int) -> Bool {
  [false, true].any(is_backward => @next_in_curve(Way { id, is_backward }) is not none)
}
