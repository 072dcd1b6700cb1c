// Estimates a whole job: the engraving, then the cuts without their duplicates, then the way home.
import json { Json }
import ./batches { Batch }
import ./billing { JobSeconds, Seconds }
import ./cutting
import ./drawings { Drawing }
import ./engraving
import ./geometry { Bounds, Mm, total_length }
import ./makerspace { Material, Power, Space }
import ./motion { Head }
import ./patches { Patch }
import ./refusals { Refusal }

// In seconds. It leaves room to round each part of the time, and still fit in a JobSeconds.
const longest_job = 999_999_999.0

// `full_power` isn't part of the total. It's the time with the beam on, weighted by its power.
pub data Times is Json {
  cutting: JobSeconds,
  cornering: JobSeconds,
  travel: JobSeconds,
  engraving: JobSeconds,
  total: JobSeconds,
  full_power: JobSeconds,
}

// The length of the cuts in one pass, before and after duplicates are removed.
pub data CutLengths is Json { drawn: Mm, charged: Mm }

// `rows` is the sum of the patches' rows in one pass.
pub data Engraved is Json { patches: Int, rows: Int }
pub data Estimate { seconds: Times, cut_length: CutLengths, engraved: Engraved }

// Running totals, in seconds and millimeters, that haven't been rounded.
type Tally {
  head: Head,
  cutting: F64 = 0.0,
  cornering: F64 = 0.0,
  engraving: F64 = 0.0,
  full_power: F64 = 0.0,
  drawn_length: F64 = 0.0,
  charged_length: F64 = 0.0,
  engraved: Engraved = Engraved { patches: 0, rows: 0 },
}

// The drawing should have no blanks, and only settings that the material has.
pub fn estimate(space: Space, material: Material, drawing: Drawing, bounds: Bounds) -> Estimate {
  claim if succeeds { adds_up(result.seconds) }
  claim if succeeds {
    cuts = batches.of(drawing, material)
    batches.has_each_cut_once(cuts, drawing, material)
      and charges_for(cuts, result.cut_length.charged, result.seconds.cutting)
  }

  claim if fails {
    fails :too_long and takes_over_30_years(space, material, drawing, bounds)
  }

  tally = Tally(space, material, drawing, bounds)
  if tally.total() > longest_job { fail Refusal.too_long }
  Estimate {
    seconds: tally.times(),
    cut_length: CutLengths {
      drawn: to_mm(tally.drawn_length),
      charged: to_mm(tally.charged_length),
    },
    engraved: tally.engraved,
  }
}

pub spec fn takes_over_30_years(
  space: Space,
  material: Material,
  drawing: Drawing,
  bounds: Bounds,
) -> Bool {
  Tally(space, material, drawing, bounds).total() > 30.0 * 365.25 * 86_400.0
}

pub spec fn adds_up(times: Times) -> Bool {
  times.total == times.cutting + times.cornering + times.travel + times.engraving
}

// Whether the length and the cutting time are those of just these batches, once they're rounded.
pub spec fn charges_for(cuts: [Batch], length: Mm, time: Seconds) -> Bool {
  Mm.from_float(cut_length(cuts), :half_even) == length
    and Seconds.from_float(cutting_time(cuts), :half_even) == time
}

spec fn cut_length(cuts: [Batch]) -> F64 {
  cuts.sum(batch => total_length(batch.lines, batch.arcs))
}

spec fn cutting_time(cuts: [Batch]) -> F64 {
  cuts.sum(
    batch => total_length(batch.lines, batch.arcs) / F64(batch.settings.speed)
      * F64(batch.settings.passes)
  )
}

fn Tally.new(space: Space, material: Material, drawing: Drawing, bounds: Bounds) -> Tally {
  spec merged = batches.of(drawing, material)

  claim batches.has_each_cut_once(merged, drawing, material)
  claim identical(result.charged_length, cut_length(merged))
  claim identical(result.cutting, cutting_time(merged))

  var tally = Tally { head: Head(space) }
  for patch in patches.of(drawing.engrave, material, space.acceleration) {
    tally.engrave(patch, bounds)
  }

  cuts = batches.of(drawing, material)
  for at, batch in cuts {
    invariant identical(tally.charged_length, cut_length(cuts[..at]))
    invariant identical(tally.cutting, cutting_time(cuts[..at]))

    tally.cut(batch, bounds)
  }

  tally.head.go_home()
  tally
}

fn Tally.engrave(edit self, patch: Patch, bounds: Bounds) {
  found = engraving.estimate(edit @head, patch, bounds)
  @engraving += found.sweeping
  @burn(found.burning, patch.settings.power)
  @engraved.patches += 1
  @engraved.rows += found.rows
}

fn Tally.cut(edit self, batch: Batch, bounds: Bounds) {
  found = cutting.estimate(edit @head, batch.lines, batch.arcs, batch.settings, bounds)
  @cutting += found.cutting
  @cornering += found.cornering
  @burn(found.cutting + found.cornering, batch.settings.power)
  @drawn_length += batch.drawn_length
  @charged_length += found.length
}

fn Tally.burn(edit self, seconds: F64, power: Power) { @full_power += seconds * F64(power) / 100.0 }

fn Tally.total(self) -> F64 { @cutting + @cornering + @head.travel_time + @engraving }

// Each part is rounded before they're added, so that the total is the sum of what's shown.
fn Tally.times(self) -> Times {
  (cuts, corners) = (to_seconds(@cutting), to_seconds(@cornering))
  (travel, sweeps) = (to_seconds(@head.travel_time), to_seconds(@engraving))
  Times {
    cutting: cuts,
    cornering: corners,
    travel,
    engraving: sweeps,
    total: cuts + corners + travel + sweeps,
    full_power: to_seconds(@full_power),
  }
}

fn to_seconds(exact: F64) -> JobSeconds {
  Seconds.from_float(exact, :half_even) else panic("no part takes longer than the longest job")
}

fn to_mm(exact: F64) -> Mm {
  Mm.from_float(exact, :half_even) else panic("it would take over a billion of the longest cuts")
}
