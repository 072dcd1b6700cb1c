// Times the side-to-side sweeps that fill a patch.
import ./coverage
import ./geometry { Bounds, Vector }
import ./motion { Head }
import ./patches { Patch }

// `sweeping` is the whole time for all the passes, and `burning` is the part with the beam on.
// `rows` is for one pass.
pub data Estimate { rows: Int, sweeping: F64, burning: F64 }

// The head works from the patch's lower left to its upper right. Travel is added to its own time.
pub fn estimate(edit head: Head, patch: Patch, job_bounds: Bounds) -> Estimate {
  Patch { settings, bounds, shapes } = patch
  head.visit(
    job_bounds.locate(bounds.left, bounds.bottom),
    job_bounds.locate(bounds.right, bounds.top),
    settings.passes,
  )

  rows = coverage.row_count(bounds, settings.line_spacing)
  sweeps = coverage.sweep(shapes, bounds, rows)
  (speed, passes) = (F64(settings.speed), F64(settings.passes))

  // To burn evenly, the head speeds up and stops outside the patch. It steps to the next row
  // meanwhile.
  step = head.hop_time(Vector.zero(), Vector { x: 0.0, y: F64(settings.line_spacing) })
  turning = F64(rows) * max(2.0 * speed / head.acceleration, step)
  Estimate {
    rows,
    sweeping: (to_mm(sweeps.swept) / speed + turning) * passes,
    burning: to_mm(sweeps.burned) / speed * passes,
  }
}

fn to_mm(nanometers: i128) -> F64 { F64(nanometers) / 1e6 }
