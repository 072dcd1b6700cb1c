// Takes repeated areas out of a drawing.
part proofs/repeats

import ./blanks { without_blanks }
import ./coverage
import ./drawings { Area, Drawing, turned_outline }
import ./geometry { Bounds, Outline, Shape }
import ./makerspace { Material }

// Sorts the areas and their holes, and keeps one of each area. So nothing that's worked out from
// the result can depend on their order, or on how often an area was drawn.
pub fn without_repeats(take drawing: Drawing) -> Drawing {
  claim have_same_marks(result, drawing) and are_in_order(result.engrave)
  claim result.has_anything() == drawing.has_anything()

  Drawing {
    cut: drawing.cut,
    engrave: each_once(drawing.engrave.map(area => with_sorted_holes(area))),
  }
}

// Whether the drawings differ only in the order of their areas and holes, and in repeats of an
// area.
pub spec fn have_same_marks(drawing: Drawing, other: Drawing) -> Bool {
  drawing.cut == other.cut
    and has_each_area(drawing.engrave, other.engrave)
    and has_each_area(other.engrave, drawing.engrave)
}

spec fn has_each_area(areas: [Area], wanted: [Area]) -> Bool {
  every a in wanted {
    any b in areas { is_same_area(a, b) }
  }
}

spec fn is_same_area(a: Area, b: Area) -> Bool {
  a.setting == b.setting and a.outline == b.outline and is_permutation(a.holes, b.holes)
}

fn with_sorted_holes(area: Area) -> Area {
  claim is_same_area(result, area) and is_same_area(area, result) and result.holes.is_sorted()

  Area { ..area, holes: area.holes.sorted() }
}

fn each_once(take areas: List<Area>) -> List<Area> {
  claim is_rising(result)
  claim every area in result { (old areas).has(area) }
  claim every area in old areas { result.has(area) }

  areas.sort()
  proof sorted_areas_rise_once_deduped(areas)
  areas.dedup()
  areas
}
