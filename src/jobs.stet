// Decides which way round a drawing lies on the bed, and which of its marks are then priced.
import ./blanks { without_blanks }
import ./drawings { Drawing }
import ./geometry { Bounds, Dimensions }
import ./makerspace { Material }
import ./refusals { Refusal }
import ./repeats { without_repeats }
import ./setting_names

// `work` is what burns, as it lies on the bed, and `bounds` is the rectangle around it.
pub data Job { work: Drawing, bounds: Bounds, turned: Bool }

pub fn lay_out(drawing: Drawing, material: Material, bed: Dimensions) -> Job {
  claim if succeeds { is_laid_to_fit(result.turned, drawing, material, bed) }

  drawn = drawing.bounds_with_holes() else fail Refusal.nothing_to_do
  if not drawn.fits(bed) and not drawing.turned().fits(bed) {
    proof drawings.bounds_turn_with_the_drawing(drawing)
    fail Refusal.larger_than_bed(drawn, bed)
  }

  setting_names.check(drawing, material)

  // From here on, only what burns counts. A stray dot mustn't change the price by turning a job.
  burning = without_blanks(drawing, material)
  prove if burning.bounds_with_holes() is some(inner) { geometry.holds(drawn, inner) }
  turned = not drawn.fits(bed) and not burning.fits(bed)
  proof parts_fit_if_bounds_do(drawing, material, bed)
  proof parts_fit_if_bounds_do(drawing.turned(), material, bed)
  proof parts_fit_if_bounds_do(burning, material, bed)

  // Rows cross a turned area the other way, so it may not have the same blanks.
  work = without_repeats(if turned { without_blanks(drawing.turned(), material) } else { burning })
  bounds = work.bounds() else fail Refusal.nothing_to_do
  Job { work, bounds, turned }
}

pub fn Job.bounds_as_drawn(self) -> Bounds {
  if @turned { @bounds.turned_back() } else { @bounds }
}

// A job is turned just if what burns doesn't fit as drawn. It then fits the bed the way that it's
// priced, and with its blanks it fits one way or the other.
pub spec fn is_laid_to_fit(
  turned: Bool,
  drawing: Drawing,
  material: Material,
  bed: Dimensions,
) -> Bool {
  turned == needs_turn(drawing, material, bed)
    and (if without_blanks(drawing, material).fits(bed) returns fits_as_drawn {
      turned != fits_as_drawn
    })
    and (not turned or is_within(drawing.turned(), bed))
    and has_no_parts_too_far_apart(without_blanks(as_laid(drawing, material, bed), material), bed)
    and (has_no_parts_too_far_apart(drawing, bed)
      or has_no_parts_too_far_apart(drawing.turned(), bed))
}

// Whether `shown` is the size of what burns, the way round that it was drawn.
pub spec fn is_size_as_drawn(
  shown: Bounds,
  drawing: Drawing,
  material: Material,
  bed: Dimensions,
) -> Bool {
  work_in(drawing, material, bed).bounds() is some(outer)
    and if needs_turn(drawing, material, bed) {
      shown.width() == outer.height() and shown.height() == outer.width()
    } else {
      shown == outer
    }
}

// The part of the drawing that burns, as it lies on the bed.
pub spec fn work_in(drawing: Drawing, material: Material, bed: Dimensions) -> Drawing {
  without_repeats(without_blanks(as_laid(drawing, material, bed), material))
}

// The drawing as it lies on the bed.
pub spec fn as_laid(drawing: Drawing, material: Material, bed: Dimensions) -> Drawing {
  if needs_turn(drawing, material, bed) { drawing.turned() } else { drawing }
}

spec fn needs_turn(drawing: Drawing, material: Material, bed: Dimensions) -> Bool {
  not is_within(drawing, bed) and not is_within(without_blanks(drawing, material), bed)
}

pub spec fn is_within_either_way(drawing: Drawing, bed: Dimensions) -> Bool {
  is_within(drawing, bed) or is_within(drawing.turned(), bed)
}

spec fn is_within(drawing: Drawing, bed: Dimensions) -> Bool {
  drawing.bounds_with_holes() is some(outer)
    and outer.right - outer.left <= bed.width
    and outer.top - outer.bottom <= bed.height
}

spec fn has_no_parts_too_far_apart(drawing: Drawing, bed: Dimensions) -> Bool {
  every a: Bounds, b: Bounds {
    if drawing.has_part_or_hole(a) and drawing.has_part_or_hole(b) {
      a.right - b.left <= bed.width and a.top - b.bottom <= bed.height
    }
  }
}

proof fn parts_fit_if_bounds_do(drawing: Drawing, material: Material, bed: Dimensions) {
  claim if drawing.fits(bed) returns true {
    has_no_parts_too_far_apart(drawing, bed)
      and if without_blanks(drawing, material) returns burning {
        has_no_parts_too_far_apart(burning, bed)
      }
  }
}
