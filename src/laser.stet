// The library's entry point: prices a laser job from its drawing.
import json { Json }
import ./billing { Allowance, Cost, Minutes, Usage }
import ./drawings { Drawing }
import ./makerspace { Space }
import ./refusals { Refusal }
import ./sheet { Piece }
import ./timing { CutLengths, Times }

pub data Quote is Json {
  material: Text,
  sheet_used: Piece,
  cut_length: CutLengths,
  seconds: Times,
  minutes: Minutes,
  cost: Cost,
}

// `free_minutes` is what the member has left. Nothing is stored, so a caller that runs the job
// should save the quote's `minutes.free_left`.
pub fn quote(space: Space, drawing: Drawing, material: Str, free_minutes: Allowance = 0) -> Quote
    fails Refusal {
  stock = space.materials.get(material) else fail Refusal.unapproved_material(material)
  bounds = drawing.bounds() else fail Refusal.nothing_to_do
  if not bounds.fits(space.bed) { fail Refusal.larger_than_bed(bounds, space.bed) }
  portion = sheet.portion(bounds, stock, space.sheet_margin)
    else fail Refusal.larger_than_sheet(bounds, stock.sheet)

  timing.Estimate { seconds, cut_length } = timing.estimate(space, stock, drawing, bounds)
  usage = Usage {
    time: seconds.total,
    full_power_time: seconds.full_power,
    sheet_cost: portion.cost,
  }

  billing.Bill { minutes, cost } = billing.bill(space, usage, free_minutes)
  Quote { material, sheet_used: portion.piece, cut_length, seconds, minutes, cost }
}
