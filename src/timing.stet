// Estimates a whole job: the engraving, then the cuts without their duplicates, then the way home.
import json { Json }
import ./batches { Batch }
import ./billing { JobSeconds, Seconds }
import ./cutting
import ./drawings { Drawing }
import ./engraving
import ./geometry { Bounds, Mm, Outline, outline_bounds, total_length }
import ./makerspace { EngraveSettings, Material, Power, Space }
import ./motion { Head }
import ./refusals { Refusal }

// `full_power` isn't part of the total. It's the time with the beam on, weighted by its power.
pub data Times is Json {
  cutting: JobSeconds,
  cornering: JobSeconds,
  travel: JobSeconds,
  engraving: JobSeconds,
  total: JobSeconds,
  full_power: JobSeconds,
}

// The length of the cuts in one pass, before and after duplicates are removed.
pub data CutLengths is Json { drawn: Mm, charged: Mm }
pub data Estimate { seconds: Times, cut_length: CutLengths }

// Running totals, in seconds and millimeters, that haven't been rounded.
type Tally {
  head: Head,
  cutting: F64 = 0.0,
  cornering: F64 = 0.0,
  engraving: F64 = 0.0,
  full_power: F64 = 0.0,
  drawn_length: F64 = 0.0,
  charged_length: F64 = 0.0,
}

pub fn estimate(space: Space, material: Material, drawing: Drawing, bounds: Bounds) -> Estimate {
  claim if succeeds { adds_up(result.seconds) }
  claim if succeeds {
    batches.of(drawing, material) returns cuts
      and batches.has_each_cut_once(cuts, drawing, material)
      and charges_for(cuts, result.cut_length.charged, result.seconds.cutting)
  }

  (areas, cuts) = (areas_in_order(drawing, material), batches.of(drawing, material))
  var tally = Tally { head: Head(space) }
  for (outline, settings) in areas { tally.engrave(outline, settings, bounds) }
  for at, batch in cuts {
    invariant identical(tally.charged_length, cut_length(cuts[..at]))
    invariant identical(tally.cutting, cutting_time(cuts[..at]))

    tally.cut(batch, bounds)
  }

  tally.head.go_home()

  if tally.full_power == 0.0 { fail Refusal.nothing_to_do }
  Estimate {
    seconds: tally.times() else fail Refusal.too_long,
    cut_length: CutLengths {
      drawn: to_mm(tally.drawn_length),
      charged: to_mm(tally.charged_length),
    },
  }
}

pub spec fn adds_up(times: Times) -> Bool {
  times.total == times.cutting + times.cornering + times.travel + times.engraving
}

// Whether the length and the cutting time are those of just these batches, once they're rounded.
pub spec fn charges_for(cuts: [Batch], length: Mm, time: Seconds) -> Bool {
  Mm.from_float(cut_length(cuts), :half_even) == length
    and Seconds.from_float(cutting_time(cuts), :half_even) == time
}

spec fn cut_length(cuts: [Batch]) -> F64 {
  cuts.sum(batch => total_length(batch.lines, batch.arcs))
}

spec fn cutting_time(cuts: [Batch]) -> F64 {
  cuts.sum(
    batch => total_length(batch.lines, batch.arcs) / F64(batch.settings.speed)
      * F64(batch.settings.passes)
  )
}

// Areas are engraved from the bottom up, whatever order they were drawn in.
fn areas_in_order(drawing: Drawing, material: Material) -> List<(Outline, EngraveSettings)> {
  var areas = List<(Outline, EngraveSettings)>()
  for area in drawing.engrave {
    settings =
      material.engrave.get(area.setting) else fail Refusal.unknown_engrave_setting(area.setting)
    areas.push((area.outline, settings))
  }

  areas.sorted_by(((outline, settings)) => {
    bounds = outline_bounds(outline)
    (bounds.bottom, bounds.left, bounds.top, bounds.right, settings)
  })
}

fn Tally.engrave(edit self, outline: Outline, settings: EngraveSettings, bounds: Bounds) {
  found = engraving.estimate(edit @head, outline, settings, bounds)
  @engraving += found.sweeping
  @burn(found.burning, settings.power)
}

fn Tally.cut(edit self, batch: Batch, bounds: Bounds) {
  found = cutting.estimate(edit @head, batch.lines, batch.arcs, batch.settings, bounds)
  @cutting += found.cutting
  @cornering += found.cornering
  @burn(found.cutting + found.cornering, batch.settings.power)
  @drawn_length += batch.drawn_length
  @charged_length += found.length
}

fn Tally.burn(edit self, seconds: F64, power: Power) { @full_power += seconds * F64(power) / 100.0 }

// Each part is rounded before they're added, so that the total is the sum of what's shown.
fn Tally.times(self) -> Times? {
  (cuts, corners) = (try to_seconds(@cutting), try to_seconds(@cornering))
  (travel, sweeps) = (try to_seconds(@head.travel_time), try to_seconds(@engraving))
  Times {
    cutting: cuts,
    cornering: corners,
    travel,
    engraving: sweeps,
    total: try JobSeconds.of(cuts + corners + travel + sweeps),
    full_power: try to_seconds(@full_power),
  }
}

fn to_seconds(exact: F64) -> JobSeconds? {
  JobSeconds.of(try Seconds.from_float(exact, :half_even))
}

fn to_mm(exact: F64) -> Mm {
  Mm.from_float(exact, :half_even) else panic("it would take over a billion of the longest cuts")
}
