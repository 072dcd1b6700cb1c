// Estimates a whole job: the engraving, then the cuts without their duplicates, then the way home.
import json { Json }
import ./batches { Batch }
import ./billing { JobSeconds, Seconds }
import ./cutting
import ./drawings { Drawing }
import ./engraving
import ./geometry { Bounds, Mm, Outline, outline_bounds, total_length }
import ./makerspace { EngraveSettings, Material, Power, Space }
import ./motion { Head }
import ./refusals { Refusal }

// In seconds. It leaves room to round each part of the time, and still fit in a JobSeconds.
const longest_job = 999_999_999.0

// `full_power` isn't part of the total. It's the time with the beam on, weighted by its power.
pub data Times is Json {
  cutting: JobSeconds,
  cornering: JobSeconds,
  travel: JobSeconds,
  engraving: JobSeconds,
  total: JobSeconds,
  full_power: JobSeconds,
}

// The length of the cuts in one pass, before and after duplicates are removed.
pub data CutLengths is Json { drawn: Mm, charged: Mm }
pub data Estimate { seconds: Times, cut_length: CutLengths }

// Running totals, in seconds and millimeters, that haven't been rounded.
type Tally {
  head: Head,
  cutting: F64 = 0.0,
  cornering: F64 = 0.0,
  engraving: F64 = 0.0,
  full_power: F64 = 0.0,
  drawn_length: F64 = 0.0,
  charged_length: F64 = 0.0,
  has_engraved: Bool = false,
}

pub fn estimate(space: Space, material: Material, drawing: Drawing, bounds: Bounds) -> Estimate {
  claim if succeeds { adds_up(result.seconds) }
  claim if succeeds {
    batches.of(drawing, material) returns cuts
      and batches.has_each_cut_once(cuts, drawing, material)
      and charges_for(cuts, result.cut_length.charged, result.seconds.cutting)
  }

  claim if succeeds {
    has_known_settings(drawing, material) and burns_something(drawing, material)
  }

  claim if fails refusal {
    match refusal {
      :nothing_to_do => not burns_something(drawing, material)
      :too_long => takes_over_30_years(space, material, drawing, bounds)
      else => drawing.has_unknown_setting(refusal, material)
    }
  }

  tally = Tally(space, material, drawing, bounds)
  if not (drawing.has_cuts() or tally.has_engraved) { fail Refusal.nothing_to_do }
  if tally.total() > longest_job { fail Refusal.too_long }
  Estimate {
    seconds: tally.times(),
    cut_length: CutLengths {
      drawn: to_mm(tally.drawn_length),
      charged: to_mm(tally.charged_length),
    },
  }
}

pub spec fn has_known_settings(drawing: Drawing, material: Material) -> Bool {
  drawing.cut.all(layer => material.cut.has(layer.setting))
    and drawing.engrave.all(area => material.engrave.has(area.setting))
}

pub spec fn burns_something(drawing: Drawing, material: Material) -> Bool {
  any layer in drawing.cut {
    any line in layer.lines { line.from != line.to }
  }
    or any layer in drawing.cut {
      any arc in layer.arcs { arc.sweep != 0 }
    }
    or burns_an_area(drawing, material)
}

spec fn burns_an_area(drawing: Drawing, material: Material) -> Bool {
  any area in drawing.engrave {
    material.engrave.get(area.setting) is some(settings)
      and engraving.burns(area.outline, settings.line_spacing)
  }
}

pub spec fn takes_over_30_years(
  space: Space,
  material: Material,
  drawing: Drawing,
  bounds: Bounds,
) -> Bool {
  Tally(space, material, drawing, bounds) returns tally and tally.total() > 30.0 * 365.25 * 86_400.0
}

pub spec fn adds_up(times: Times) -> Bool {
  times.total == times.cutting + times.cornering + times.travel + times.engraving
}

// Whether the length and the cutting time are those of just these batches, once they're rounded.
pub spec fn charges_for(cuts: [Batch], length: Mm, time: Seconds) -> Bool {
  Mm.from_float(cut_length(cuts), :half_even) == length
    and Seconds.from_float(cutting_time(cuts), :half_even) == time
}

spec fn cut_length(cuts: [Batch]) -> F64 {
  cuts.sum(batch => total_length(batch.lines, batch.arcs))
}

spec fn cutting_time(cuts: [Batch]) -> F64 {
  cuts.sum(
    batch => total_length(batch.lines, batch.arcs) / F64(batch.settings.speed)
      * F64(batch.settings.passes)
  )
}

fn Tally.new(space: Space, material: Material, drawing: Drawing, bounds: Bounds) -> Tally {
  claim if fails refusal { drawing.has_unknown_setting(refusal, material) }
  claim if succeeds { has_known_settings(drawing, material) }
  claim if succeeds { result.has_engraved == burns_an_area(drawing, material) }
  claim if succeeds {
    batches.of(drawing, material) returns cuts
      and batches.has_each_cut_once(cuts, drawing, material)
      and identical(result.charged_length, cut_length(cuts))
      and identical(result.cutting, cutting_time(cuts))
  }

  (areas, cuts) = (areas_in_order(drawing, material), batches.of(drawing, material))
  var tally = Tally { head: Head(space) }
  for at, (outline, settings) in areas {
    invariant tally.has_engraved
      == areas[..at].any(each => engraving.burns(each.0, each.1.line_spacing))

    tally.engrave(outline, settings, bounds)
  }

  for at, batch in cuts {
    invariant identical(tally.charged_length, cut_length(cuts[..at]))
    invariant identical(tally.cutting, cutting_time(cuts[..at]))

    tally.cut(batch, bounds)
  }

  tally.head.go_home()
  tally
}

// Areas are engraved from the bottom up, whatever order they were drawn in.
fn areas_in_order(drawing: Drawing, material: Material) -> List<(Outline, EngraveSettings)> {
  claim if fails refusal { drawing.has_unknown_setting(refusal, material) }
  claim if succeeds {
    drawing.engrave.all(area => material.engrave.has(area.setting))
  }

  claim if succeeds {
    result.any(each => engraving.burns(each.0, each.1.line_spacing))
      == burns_an_area(drawing, material)
  }

  var areas = List<(Outline, EngraveSettings)>()
  for area in drawing.engrave {
    settings =
      material.engrave.get(area.setting) else fail Refusal.unknown_engrave_setting(area.setting)
    areas.push((area.outline, settings))
  }

  areas.sorted_by(((outline, settings)) => {
    bounds = outline_bounds(outline)
    (bounds.bottom, bounds.left, bounds.top, bounds.right, settings)
  })
}

fn Tally.engrave(edit self, outline: Outline, settings: EngraveSettings, bounds: Bounds) {
  found = engraving.estimate(edit @head, outline, settings, bounds)
  @engraving += found.sweeping
  @has_engraved = @has_engraved or found.has_burned
  @burn(found.burning, settings.power)
}

fn Tally.cut(edit self, batch: Batch, bounds: Bounds) {
  found = cutting.estimate(edit @head, batch.lines, batch.arcs, batch.settings, bounds)
  @cutting += found.cutting
  @cornering += found.cornering
  @burn(found.cutting + found.cornering, batch.settings.power)
  @drawn_length += batch.drawn_length
  @charged_length += found.length
}

fn Tally.burn(edit self, seconds: F64, power: Power) { @full_power += seconds * F64(power) / 100.0 }

fn Tally.total(self) -> F64 { @cutting + @cornering + @head.travel_time + @engraving }

// Each part is rounded before they're added, so that the total is the sum of what's shown.
fn Tally.times(self) -> Times {
  (cuts, corners) = (to_seconds(@cutting), to_seconds(@cornering))
  (travel, sweeps) = (to_seconds(@head.travel_time), to_seconds(@engraving))
  Times {
    cutting: cuts,
    cornering: corners,
    travel,
    engraving: sweeps,
    total: cuts + corners + travel + sweeps,
    full_power: to_seconds(@full_power),
  }
}

fn to_seconds(exact: F64) -> JobSeconds {
  Seconds.from_float(exact, :half_even) else panic("no part takes longer than the longest job")
}

fn to_mm(exact: F64) -> Mm {
  Mm.from_float(exact, :half_even) else panic("it would take over a billion of the longest cuts")
}
