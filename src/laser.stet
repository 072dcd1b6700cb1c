// The library's entry point: prices a laser job from its drawing.
import json { Json }
import ./batches
import ./billing { Allowance, Cost, Minutes, Usage }
import ./blanks { without_blanks }
import ./drawings { Drawing }
import ./jobs { as_laid, work_in }
import ./makerspace { Material, Space }
import ./refusals { Refusal }
import ./repeats
import ./setting_names
import ./sheet { Piece }
import ./timing { CutLengths, Engraved, Times }

pub data Quote is Json {
  material: Text,
  turned: Bool = false,  // whether the job was given a quarter turn to fit the bed
  sheet_used: Piece,
  cut_length: CutLengths,
  engraved: Engraved,
  seconds: Times,
  minutes: Minutes,
  cost: Cost,
}

// `free_minutes` is what the member has left. Nothing is stored, so a caller that runs the job
// should save the quote's `minutes.free_left`.
pub fn quote(space: Space, drawing: Drawing, material: Str, free_minutes: Allowance = 0) -> Quote
    fails Refusal {
  // Only a job that can be done is quoted, and the only reason to refuse one is its time.
  claim if can_be_done(space, drawing, material) { succeeds or fails :too_long } else { fails }
  claim if fails refusal { is_true_reason(refusal, space, drawing, material) }
  claim if succeeds {
    jobs.is_laid_to_fit(result.turned, drawing, space.materials[material], space.bed)
  }

  claim if succeeds {
    charges_for_the_work(result, space, drawing, space.materials[material])
  }

  claim if succeeds { is_billed_at_the_rates(result, space, free_minutes) }

  stock = space.materials.get(material) else fail Refusal.unapproved_material(material)
  job = jobs.lay_out(drawing, stock, space.bed)
  portion = sheet.portion(job.bounds, stock, space.sheet_margin)
    else fail Refusal.larger_than_sheet(job.bounds_as_drawn(), stock.sheet)

  timing.Estimate { seconds, cut_length, engraved } =
    timing.estimate(space, stock, job.work, job.bounds)
  usage = Usage {
    time: seconds.total,
    full_power_time: seconds.full_power,
    sheet_cost: portion.cost,
  }

  billing.Bill { minutes, cost } = billing.bill(space, usage, free_minutes)
  Quote {
    material,
    turned: job.turned,
    sheet_used: portion.piece,
    cut_length,
    engraved,
    seconds,
    minutes,
    cost,
  }
}

spec fn can_be_done(space: Space, drawing: Drawing, material: Str) -> Bool {
  space.materials.get(material) is some(stock)
    and jobs.is_within_either_way(drawing, space.bed)
    and setting_names.are_known(drawing, stock)
    and blanks.burns(as_laid(drawing, stock, space.bed), stock)
    and work_in(drawing, stock, space.bed).bounds() is some(burned)
    and sheet.fits_either_way(burned, stock.sheet)
}

spec fn is_true_reason(refusal: Refusal, space: Space, drawing: Drawing, material: Str) -> Bool {
  stock = space.materials.get(material) else return refusal is :unapproved_material(_)
  match refusal {
    :unapproved_material(_) => false
    :larger_than_bed(shown, bed) => bed == space.bed
      and drawing.bounds_with_holes() == shown
      and not sheet.fits_either_way(shown, bed)
      and not jobs.is_within_either_way(drawing, bed)
    :larger_than_sheet(shown, size) => size == stock.sheet
      and jobs.is_size_as_drawn(shown, drawing, stock, space.bed)
      and not sheet.fits_either_way(shown, size)
    :unknown_cut_setting(_) | :unknown_engrave_setting(_) =>
      setting_names.has_unknown(drawing, refusal, stock)
    :nothing_to_do => not blanks.burns(as_laid(drawing, stock, space.bed), stock)
    :too_long => {
      work = work_in(drawing, stock, space.bed)
      work.bounds() is some(outer) and timing.takes_over_30_years(space, stock, work, outer)
    }
  }
}

// What's charged for is each cut that was drawn, once for each of its settings, and the piece of
// sheet around what burns.
spec fn charges_for_the_work(
  quoted: Quote,
  space: Space,
  drawing: Drawing,
  stock: Material,
) -> Bool {
  work = work_in(drawing, stock, space.bed)
  cuts = batches.of(work, stock)
  batches.has_each_cut_once(cuts, work, stock)
    and timing.charges_for(cuts, quoted.cut_length.charged, quoted.seconds.cutting)
    and work.bounds() is some(outer)
    and sheet.is_used_up(quoted.sheet_used, outer, stock.sheet, space.sheet_margin)
    and sheet.is_price_of(quoted.sheet_used, quoted.cost.sheet, stock)
}

spec fn is_billed_at_the_rates(quoted: Quote, space: Space, free_minutes: Allowance) -> Bool {
  Quote { seconds, minutes, cost, .. } = quoted
  timing.adds_up(seconds)
    and billing.is_split_fairly(minutes, seconds.total, free_minutes)
    and cost.machine_time == space.price_per_minute * minutes.paid
    and billing.is_wear(cost.tube_wear, seconds.full_power, space.tube_wear_per_hour)
    and billing.adds_up(cost)
}

// A turned job has the figures that its member would get by turning the drawing.
pub proof fn turning_by_hand_changes_no_figure(
  space: Space,
  drawing: Drawing,
  material: Str,
  free_minutes: Allowance,
) {
  claim if quote(space, drawing, material, free_minutes) returns a and a.turned {
    can_be_done(space, drawing.turned(), material)
      and if quote(space, drawing.turned(), material, free_minutes) returns b {
        b == Quote { ..a, turned: false }
      }
  }
}

// If a job is quoted both with and without something that burns nothing as drawn, the quotes are
// the same. But in a turned job, what matters of an area is whether it burns after the turn.
pub proof fn blank_changes_no_figure(
  space: Space,
  marked: Drawing,
  clean: Drawing,
  material: Str,
  free_minutes: Allowance,
) {
  require space.materials.has(material), blanks.adds_blank(marked, clean, space.materials[material])

  claim if quote(space, marked, material, free_minutes) returns a {
    if quote(space, clean, material, free_minutes) returns b {
      a == b or (a.turned and b.turned and marked.engrave != clean.engrave)
    }
  }

  stock = space.materials[material]
  blanks.blank_is_left_out(marked, clean, stock)
  if marked.engrave == clean.engrave {
    blanks.turned_dot_is_blank(marked, clean, stock)
    blanks.blank_is_left_out(marked.turned(), clean.turned(), stock)
  }
}

pub proof fn turned_blank_changes_no_figure(
  space: Space,
  marked: Drawing,
  clean: Drawing,
  material: Str,
  free_minutes: Allowance,
) {
  require space.materials.has(material)
  require blanks.adds_blank(marked.turned(), clean.turned(), space.materials[material])

  claim if quote(space, marked, material, free_minutes) returns a and a.turned {
    if quote(space, clean, material, free_minutes) returns b and b.turned { a == b }
  }

  blanks.blank_is_left_out(marked.turned(), clean.turned(), space.materials[material])
}

// Reordering areas or their holes, or drawing an area again, leaves the quote as it was.
pub proof fn order_and_repeats_change_no_figure(
  space: Space,
  drawing: Drawing,
  redrawn: Drawing,
  material: Str,
  free_minutes: Allowance,
) {
  require space.materials.has(material), repeats.have_same_marks(drawing, redrawn)

  claim if quote(space, drawing, material, free_minutes) returns a {
    if quote(space, redrawn, material, free_minutes) returns b { a == b }
  }

  stock = space.materials[material]
  repeats.same_marks_are_same_work(drawing, redrawn, stock)
  if without_blanks(drawing, stock) returns first {
    if without_blanks(redrawn, stock) returns second {
      repeats.same_marks_have_same_bounds(first, second)
    }
  }

  repeats.same_marks_turn_alike(drawing, redrawn)
  repeats.same_marks_are_same_work(drawing.turned(), redrawn.turned(), stock)
}
