// How long the laser's head takes to move, given that it speeds up and slows down at a steady rate.
// Everything is in millimeters and seconds.
import ./geometry { Vector }
import ./makerspace { Passes, Space }

// Ends within this many millimeters are one path. An arc's end is seldom exactly on a micron.
pub const joining_distance = 0.02

// One part of an unbroken path. The head can't begin it any faster than `corner_speed`.
pub data Move { length: F64, top_speed: F64, corner_speed: F64 = 0.0 }

// Returns the time for a path that starts and ends at rest.
pub fn path_time(moves: [Move], acceleration: F64) -> F64 {
  // speeds[at] is the speed at the start of moves[at]. The head has to be able to reach it from the
  // move before, and to slow down from it in time for those after.
  var speeds = List.filled(moves.size + 1, 0.0)
  for at in 1..moves.size {
    (before, move) = (moves[at - 1], moves[at])
    limit = min(move.corner_speed, min(before.top_speed, move.top_speed))
    speeds[at] = min(limit, speed_after(before.length, speeds[at - 1], acceleration))
  }

  var time = 0.0
  for at, move in reverse moves {
    speeds[at] = min(speeds[at], speed_after(move.length, speeds[at + 1], acceleration))
    time += move.time(speeds[at], speeds[at + 1], acceleration)
  }

  time
}

fn speed_after(length: F64, speed: F64, acceleration: F64) -> F64 {
  (speed * speed + 2.0 * acceleration * length).sqrt()
}

// The head speeds up to a peak, cruises if it has room to, and slows down.
fn Move.time(self, entry: F64, exit: F64, acceleration: F64) -> F64 {
  mean_square = (entry * entry + exit * exit) / 2.0
  peak = min(@top_speed, (acceleration * @length + mean_square).sqrt())
  ramps_length = (peak * peak - mean_square) / acceleration
  (2.0 * peak - entry - exit) / acceleration + (@length - ramps_length) / @top_speed
}

// Follows the head from one piece of work to the next, and adds up its time with the beam off.
// Positions are measured from its home, at the drawing's lower left corner.
pub type Head {
  speed: F64,
  pub readonly acceleration: F64,
  pub readonly position: Vector = Vector.zero(),
  pub readonly travel_time: F64 = 0.0,
}

pub fn Head.new(space: Space) -> Head {
  Head { speed: F64(space.travel_speed), acceleration: F64(space.acceleration) }
}

pub fn Head.hop_time(self, from: Vector, to: Vector) -> F64 {
  Move { length: (to - from).length(), top_speed: @speed }.time(0.0, 0.0, @acceleration)
}

// Goes to a piece of work, and back to its start between passes. `hops_time` is the travel within
// one pass.
pub fn Head.visit(edit self, start: Vector, end: Vector, passes: Passes = 1, hops_time: F64 = 0.0) {
  @travel_time += @hop_time(@position, start)
  @travel_time += F64(passes) * hops_time + F64(passes - 1) * @hop_time(end, start)
  @position = end
}

pub fn Head.go_home(edit self) { @visit(Vector.zero(), Vector.zero()) }
