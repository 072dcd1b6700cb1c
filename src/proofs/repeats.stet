// Why repeated areas and the order of areas make no difference to the work that's priced, or to
// whether it's turned.
part of repeats

pub proof fn same_marks_are_same_work(a: Drawing, b: Drawing, material: Material) {
  require have_same_marks(a, b)

  claim if without_blanks(a, material) returns first {
    if without_blanks(b, material) returns second {
      without_repeats(first) == without_repeats(second) and have_same_marks(first, second)
    }
  }

  same_areas_burn(a.engrave, b.engrave, material)
  if without_blanks(a, material) returns first {
    if without_blanks(b, material) returns second { repeats_are_left_out(first, second) }
  }
}

proof fn same_areas_burn(areas: [Area], wanted: [Area], material: Material) {
  require has_each_area(areas, wanted)

  claim has_each_area(
    areas.filter(area => blanks.area_burns(area, material)),
    wanted.filter(area => blanks.area_burns(area, material)),
  )

  prove every a in wanted {
    every b in areas {
      if is_same_area(a, b) {
        blanks.area_burns(a, material) == blanks.area_burns(b, material)
      }
    }
  } by {
    if material.engrave.get(a.setting) is some(settings) {
      coverage.order_of_holes_is_ignored(
        Shape { outline: a.outline, holes: a.holes },
        Shape { outline: b.outline, holes: b.holes },
        settings.line_spacing,
      )
    }
  }
}

proof fn repeats_are_left_out(a: Drawing, b: Drawing) {
  require have_same_marks(a, b)

  claim without_repeats(a) == without_repeats(b)

  (first, second) = (without_repeats(a).engrave, without_repeats(b).engrave)
  there_is_one_order(first, second)
}

spec fn are_in_order(areas: [Area]) -> Bool {
  is_rising(areas) and every area in areas { area.holes.is_sorted() }
}

spec fn is_rising(areas: [Area]) -> Bool {
  every j in 0..areas.size {
    every i in 0..j { areas[i] < areas[j] }
  }
}

proof fn sorted_areas_rise_once_deduped(areas: [Area]) {
  require every at in 1..areas.size { not (areas[at] < areas[at - 1]) }

  claim is_rising(areas.deduped())

  if areas.size > 1 {
    (before, last) = (areas[..areas.size - 1], areas[areas.size - 1])
    sorted_areas_rise_once_deduped(before)
    kept = before.deduped()
    if last != kept[kept.size - 1] { one_more_rises(kept, last) }
  }
}

proof fn one_more_rises(areas: [Area], next: Area) {
  require areas.size > 0, is_rising(areas)
  require not (next < areas[areas.size - 1]), next != areas[areas.size - 1]

  claim is_rising(areas + [next])
}

proof fn there_is_one_order(first: [Area], second: [Area]) {
  require are_in_order(first), are_in_order(second)
  require has_each_area(first, second), has_each_area(second, first)

  claim first == second

  prove every a in first {
    every b in second {
      if is_same_area(a, b) or is_same_area(b, a) { a == b }
    }
  } by {
    sorted_holes_agree(a.holes, b.holes)
  }

  rising_lists_agree(first, second)
}

proof fn sorted_holes_agree(a: [Outline], b: [Outline]) {
  require a.is_sorted(), b.is_sorted(), is_permutation(a, b)

  claim a == b

  permutation_sorted(a, b, (x, y) => x < y)
}

proof fn rising_lists_agree(a: [Area], b: [Area]) {
  require is_rising(a),
    is_rising(b),
    every area in a { b.has(area) },
    every area in b { a.has(area) }

  claim a == b

  if a.size > 0 and b.size > 0 {
    prove a[a.size - 1] == b[b.size - 1]
    rising_lists_agree(a[..a.size - 1], b[..b.size - 1])
  }
}

pub proof fn same_marks_turn_alike(a: Drawing, b: Drawing) {
  require have_same_marks(a, b)

  claim have_same_marks(a.turned(), b.turned())

  same_areas_turn_alike(a, b)
  same_areas_turn_alike(b, a)  // Each drawing has to have the other's areas.
}

proof fn same_areas_turn_alike(drawing: Drawing, other: Drawing) {
  require has_each_area(drawing.engrave, other.engrave)

  claim has_each_area(drawing.turned().engrave, other.turned().engrave)

  prove every a in other.engrave {
    every b in drawing.engrave {
      if is_same_area(a, b) { is_same_area(a.turned(), b.turned()) }
    }
  } by {
    permutation_map(a.holes, b.holes, turned_outline)
  }
}

pub proof fn same_marks_have_same_bounds(a: Drawing, b: Drawing) {
  require have_same_marks(a, b)

  claim if a.bounds_with_holes() returns first {
    if b.bounds_with_holes() returns second { first == second }
  }

  prove every part: Bounds { a.has_part_or_hole(part) == b.has_part_or_hole(part) }
}
