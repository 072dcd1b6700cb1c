// Times the side-to-side sweeps that fill an area.
import ./geometry { Bounds, Outline, Vector, outline_bounds }
import ./makerspace { EngraveSettings }
import ./motion { Head }

// `sweeping` is the whole time for all the passes, and `burning` is the part with the beam on.
pub data Estimate { sweeping: F64, burning: F64 }

type Edge { low: Vector, high: Vector }

// In millimeters, over all the rows.
type Sweeps { swept: F64 = 0.0, burned: F64 = 0.0 }

// The head works from the area's lower left to its upper right. Travel is added to its own time.
pub fn estimate(
  edit head: Head,
  outline: Outline,
  settings: EngraveSettings,
  drawing: Bounds,
) -> Estimate {
  area = outline_bounds(outline)
  head.visit(
    drawing.locate(area.left, area.bottom),
    drawing.locate(area.right, area.top),
    settings.passes,
  )

  rows = area.height().units.ceil_div(settings.line_spacing.units)
  sweeps = sweep(outline, area, rows)
  (speed, passes) = (F64(settings.speed), F64(settings.passes))

  // To burn evenly, the head speeds up and stops outside the area. It steps to the next row
  // meanwhile.
  step = head.hop_time(Vector.zero(), Vector { x: 0.0, y: F64(settings.line_spacing) })
  turning = F64(rows) * max(2.0 * speed / head.acceleration, step)
  Estimate {
    sweeping: (sweeps.swept / speed + turning) * passes,
    burning: sweeps.burned / speed * passes,
  }
}

// Measures a sweep along the middle of each row, from the first edge that it meets to the last.
fn sweep(outline: Outline, area: Bounds, rows: Int) -> Sweeps {
  var waiting = edges(outline, area).sorted_by(edge => -edge.low.y)
  var active = List<Edge>(), sweeps = Sweeps {}
  for row in 0..rows {
    y = F64(area.height()) * (F64(row) + 0.5) / F64(rows)
    while waiting.last() is some(next) and next.low.y <= y {
      active.push(next)
      _ = waiting.pop()
    }

    active.retain(edge => edge.high.y > y)
    var crossings = active.map(edge => edge.x_at(y))
    crossings.sort_by(x => x)
    for at in 1..crossings.size {
      length = crossings[at] - crossings[at - 1]
      sweeps.swept += length
      if at % 2 == 1 { sweeps.burned += length }
    }
  }

  sweeps
}

fn edges(outline: Outline, area: Bounds) -> List<Edge> {
  corners = outline.map(point => area.locate(point.x, point.y))
  List.filled_by(corners.size, at => {
    (a, b) = (corners[at], corners[(at + 1) % corners.size])
    if a.y <= b.y { Edge { low: a, high: b } } else { Edge { low: b, high: a } }
  })
}

fn Edge.x_at(self, y: F64) -> F64 {
  @low.x + (@high.x - @low.x) * (y - @low.y) / (@high.y - @low.y)
}
