// Finds how tight a bend of short lines is. The angle at one joint says little, since rounding can
// turn a line of 0.1 mm by 8 degrees. So this fits circles to stretches of the bend.
import ./geometry { Vector }
import ./joints { rounding_error }

// In millimeters. A stretch that bulges this far shows its radius, and a wider one would blur it.
const clear_bulge = 0.1

// In millimeters. It's how much rounding to two decimal places typically changes a bulge.
const usual_error = 0.003

// Of three points on it, the middle one is `bulge` from the line through the others. `arms` is the
// product of its distances from them.
type Circle { arms: F64, bulge: F64 }

// Returns a radius for each line between the points, which is that of the tightest stretch that
// it's in. It's infinite where the lines run straight, or as nearly so as rounding can tell.
pub fn radii(points: [Vector]) -> List<F64> {
  require points.size > 0

  claim result.size == points.size - 1

  lines = points.size - 1
  var found = List.filled(lines, F64.infinity())
  for middle in 1..lines {
    // Wider stretches are tried at fewer points, so that the work doesn't grow with their width.
    var step = 1, reach = 1
    while middle % step == 0 and middle + step <= lines {
      (from, to) = (max(middle - reach, 0), min(middle + reach, lines))
      circle = circle_through(points[from], points[middle], points[to]) else break
      if circle.bulge > rounding_error {
        radius = circle.likely_radius()
        tighten(edit found[from..middle], points[from..middle + 1], radius)
        tighten(edit found[middle..to], points[middle..to + 1], radius)
      }

      if circle.bulge >= clear_bulge { break }
      step = reach
      reach *= 2
    }
  }

  found
}

// A stretch may bend unevenly, so half of one never gets a much tighter radius than its own.
fn tighten(edit found: [F64], half: [Vector], radius: F64) {
  own = circle_through(half[0], half[found.size / 2], half[found.size])
  least = own?.least_radius() else radius
  for edit each in found { each = min(each, max(radius, least)) }
}

// Returns none if the points turn by a right angle or more, as they do half way round a loop.
fn circle_through(first: Vector, middle: Vector, last: Vector) -> Circle? {
  (before, after) = (middle - first, last - middle)
  if before.dot(after) <= 0.0 { return none }
  bulge = before.cross(after).abs() / (last - first).length()
  Circle { arms: before.length() * after.length(), bulge }
}

// The more of the bulge that could be due to rounding, the less it counts.
fn Circle.likely_radius(self) -> F64 {
  @arms / (2.0 * @bulge * (1.0 - (rounding_error / @bulge).powi(2)))
}

fn Circle.least_radius(self) -> F64 { @arms / (2.0 * (@bulge + usual_error)) }
