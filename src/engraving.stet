// Times the side-to-side sweeps that fill an area.
import ./geometry { Bounds, Outline, Vector, outline_bounds }
import ./makerspace { EngraveSettings }
import ./motion { Head }

// `sweeping` is the whole time for all the passes, and `burning` is the part with the beam on.
pub data Estimate { sweeping: F64, burning: F64 }

// In microns from the area's lower left corner.
type Corner { x: Int, y: Int }
type Edge { low: Corner, high: Corner }

// A row is `scaled_y / scale` microns up from the area's bottom.
type Row { scaled_y: Int, scale: Int }

// In nanometers, over all the rows.
type Sweeps { swept: i128 = 0, burned: i128 = 0 }

// The head works from the area's lower left to its upper right. Travel is added to its own time.
pub fn estimate(
  edit head: Head,
  outline: Outline,
  settings: EngraveSettings,
  drawing: Bounds,
) -> Estimate {
  area = outline_bounds(outline)
  head.visit(
    drawing.locate(area.left, area.bottom),
    drawing.locate(area.right, area.top),
    settings.passes,
  )

  rows = row_count(area, settings)
  sweeps = sweep(outline, area, rows)
  (speed, passes) = (F64(settings.speed), F64(settings.passes))

  // To burn evenly, the head speeds up and stops outside the area. It steps to the next row
  // meanwhile.
  step = head.hop_time(Vector.zero(), Vector { x: 0.0, y: F64(settings.line_spacing) })
  turning = F64(rows) * max(2.0 * speed / head.acceleration, step)
  Estimate {
    sweeping: (to_mm(sweeps.swept) / speed + turning) * passes,
    burning: to_mm(sweeps.burned) / speed * passes,
  }
}

fn row_count(area: Bounds, settings: EngraveSettings) -> Int {
  area.height().units.ceil_div(settings.line_spacing.units)
}

fn to_mm(nanometers: i128) -> F64 { F64(nanometers) / 1e6 }

// Measures a sweep along the middle of each row, from the first edge that it meets to the last.
fn sweep(outline: Outline, area: Bounds, rows: Int) -> Sweeps {
  var waiting = edges(outline, area).sorted_by(edge => -edge.low.y)
  var active = List<Edge>(), sweeps = Sweeps {}
  for number in 0..rows {
    row = Row { scaled_y: area.height().units * (2 * number + 1), scale: 2 * rows }
    while waiting.last() is some(next) and row.has_reached(next.low) {
      active.push(next)
      _ = waiting.pop()
    }

    active.retain(edge => not row.has_reached(edge.high))
    var crossings = active.map(edge => edge.x_at(row))
    crossings.sort_by(x => x)
    for at in 1..crossings.size {
      length = crossings[at] - crossings[at - 1]
      sweeps.swept += length
      if at % 2 == 1 { sweeps.burned += length }
    }
  }

  sweeps
}

fn Row.has_reached(self, corner: Corner) -> Bool { corner.y * @scale <= @scaled_y }

fn edges(outline: Outline, area: Bounds) -> List<Edge> {
  corners = outline.map(point => Corner {
    x: (point.x - area.left).units,
    y: (point.y - area.bottom).units,
  })

  List.filled_by(corners.size, at => {
    (a, b) = (corners[at], corners[(at + 1) % corners.size])
    if a.y <= b.y { Edge { low: a, high: b } } else { Edge { low: b, high: a } }
  })
}

// In nanometers. It's exact until it's rounded down, so two edges along one line always agree, and
// nothing is burned between them.
fn Edge.x_at(self, row: Row) -> Int {
  (below, above) = (row.scaled_y - @low.y * row.scale, @high.y * row.scale - row.scaled_y)
  Int((i128(1000 * @low.x) * above + i128(1000 * @high.x) * below) / (below + above))
}
