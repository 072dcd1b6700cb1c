// Why blanks, repeated areas and the order of areas make no difference to the work that's priced,
// or to whether it's turned.
part of drawings

pub proof fn blank_is_left_out(marked: Drawing, clean: Drawing, material: Material) {
  require marked.adds_blank_to(clean, material)

  claim if marked.without_blanks(material) returns a {
    if clean.without_blanks(material) returns b { a == b }
  }

  if adds_blank_area(marked.engrave, clean.engrave, material) {
    blank_area_is_left_out(marked.engrave, clean.engrave, material)
  }

  if adds_blank_layer(marked.cut, clean.cut) { blank_layer_is_left_out(marked.cut, clean.cut) }
  if adds_dot_to_a_layer(marked.cut, clean.cut) { layers_lose_the_dot(marked.cut, clean.cut) }
}

proof fn blank_area_is_left_out(more: [Area], fewer: [Area], material: Material) {
  require adds_blank_area(more, fewer, material)

  claim more.filter(area => area.burns(material)) == fewer.filter(area => area.burns(material))
}

proof fn blank_layer_is_left_out(more: [CutLayer], fewer: [CutLayer]) {
  require adds_blank_layer(more, fewer)

  claim more.filter(layer => layer.has_cuts()) == fewer.filter(layer => layer.has_cuts())
}

proof fn layers_lose_the_dot(more: [CutLayer], fewer: [CutLayer]) {
  require adds_dot_to_a_layer(more, fewer)

  claim burning_cuts(more) == burning_cuts(fewer)

  prove every at in 0..more.size { more[at].without_dots() == fewer[at].without_dots() } by {
    if adds_dot(more[at], fewer[at]) { dot_is_left_out(more[at], fewer[at]) }
  }
}

proof fn dot_is_left_out(more: CutLayer, fewer: CutLayer) {
  require adds_dot(more, fewer)

  claim more.without_dots() == fewer.without_dots()
}

pub proof fn same_marks_are_same_work(a: Drawing, b: Drawing, material: Material) {
  require a.has_same_marks_as(b)

  claim if a.without_blanks(material) returns first {
    if b.without_blanks(material) returns second {
      first.without_repeats() == second.without_repeats() and first.has_same_marks_as(second)
    }
  }

  same_areas_burn(a.engrave, b.engrave, material)
  if a.without_blanks(material) returns first {
    if b.without_blanks(material) returns second { repeats_are_left_out(first, second) }
  }
}

proof fn same_areas_burn(areas: [Area], wanted: [Area], material: Material) {
  require has_each_area(areas, wanted)

  claim has_each_area(
    areas.filter(area => area.burns(material)),
    wanted.filter(area => area.burns(material)),
  )

  prove every a in wanted {
    every b in areas {
      if is_same_area(a, b) { a.burns(material) == b.burns(material) }
    }
  } by {
    if material.engrave.get(a.setting) is some(settings) {
      coverage.order_of_holes_is_ignored(
        Shape { outline: a.outline, holes: a.holes },
        Shape { outline: b.outline, holes: b.holes },
        settings.line_spacing,
      )
    }
  }
}

proof fn repeats_are_left_out(a: Drawing, b: Drawing) {
  require a.has_same_marks_as(b)

  claim a.without_repeats() == b.without_repeats()

  (first, second) = (a.without_repeats().engrave, b.without_repeats().engrave)
  there_is_one_order(first, second)
}

spec fn are_in_order(areas: [Area]) -> Bool {
  is_rising(areas) and every area in areas { area.holes.is_sorted() }
}

spec fn is_rising(areas: [Area]) -> Bool {
  every j in 0..areas.size {
    every i in 0..j { areas[i] < areas[j] }
  }
}

proof fn sorted_areas_rise_once_deduped(areas: [Area]) {
  require every at in 1..areas.size { not (areas[at] < areas[at - 1]) }

  claim is_rising(areas.deduped())

  if areas.size > 1 {
    (before, last) = (areas[..areas.size - 1], areas[areas.size - 1])
    sorted_areas_rise_once_deduped(before)
    kept = before.deduped()
    if last != kept[kept.size - 1] { one_more_rises(kept, last) }
  }
}

proof fn one_more_rises(areas: [Area], next: Area) {
  require areas.size > 0, is_rising(areas)
  require not (next < areas[areas.size - 1]), next != areas[areas.size - 1]

  claim is_rising(areas + [next])
}

proof fn there_is_one_order(first: [Area], second: [Area]) {
  require are_in_order(first), are_in_order(second)
  require has_each_area(first, second), has_each_area(second, first)

  claim first == second

  prove every a in first {
    every b in second {
      if is_same_area(a, b) or is_same_area(b, a) { a == b }
    }
  } by {
    sorted_holes_agree(a.holes, b.holes)
  }

  rising_lists_agree(first, second)
}

proof fn sorted_holes_agree(a: [Outline], b: [Outline]) {
  require a.is_sorted(), b.is_sorted(), is_permutation(a, b)

  claim a == b

  permutation_sorted(a, b, (x, y) => x < y)
}

proof fn rising_lists_agree(a: [Area], b: [Area]) {
  require is_rising(a),
    is_rising(b),
    every area in a { b.has(area) },
    every area in b { a.has(area) }

  claim a == b

  if a.size > 0 and b.size > 0 {
    prove a[a.size - 1] == b[b.size - 1]
    rising_lists_agree(a[..a.size - 1], b[..b.size - 1])
  }
}

pub proof fn turned_dot_is_blank(marked: Drawing, clean: Drawing, material: Material) {
  require marked.adds_blank_to(clean, material), marked.engrave == clean.engrave

  claim marked.turned().adds_blank_to(clean.turned(), material)
}

pub proof fn same_marks_turn_alike(a: Drawing, b: Drawing) {
  require a.has_same_marks_as(b)

  claim a.turned().has_same_marks_as(b.turned())

  same_areas_turn_alike(a, b)
  same_areas_turn_alike(b, a)  // Each drawing has to have the other's areas.
}

proof fn same_areas_turn_alike(drawing: Drawing, other: Drawing) {
  require has_each_area(drawing.engrave, other.engrave)

  claim has_each_area(drawing.turned().engrave, other.turned().engrave)

  prove every a in other.engrave {
    every b in drawing.engrave {
      if is_same_area(a, b) { is_same_area(a.turned(), b.turned()) }
    }
  } by {
    permutation_map(a.holes, b.holes, turned_outline)
  }
}

pub proof fn same_marks_have_same_bounds(a: Drawing, b: Drawing) {
  require a.has_same_marks_as(b)

  claim if a.bounds_with_holes() returns first {
    if b.bounds_with_holes() returns second { first == second }
  }

  prove every part: Bounds { a.has_part_or_hole(part) == b.has_part_or_hole(part) }
}

pub proof fn bounds_turn_with_the_drawing(drawing: Drawing) {
  claim if drawing.bounds_with_holes() returns some(drawn) {
    if drawing.turned().bounds_with_holes() returns turned {
      turned is some(outer) and outer.turned_back() == drawn
    }
  }

  if drawing.bounds_with_holes() returns some(drawn) {
    if drawing.turned().bounds_with_holes() returns some(outer) {
      parts_turn_with_the_drawing(drawing)
      prove every part: Bounds {
        if drawing.turned().has_part_or_hole(part) { holds(drawn, part.turned_back()) }
      }

      prove every part: Bounds {
        if drawing.has_part_or_hole(part) { holds(outer.turned_back(), part) }
      }

      prove holds(drawn, outer.turned_back())
      prove holds(outer.turned_back(), drawn)
    }
  }
}

proof fn parts_turn_with_the_drawing(drawing: Drawing) {
  require every layer in drawing.cut {
    every arc in layer.arcs { arc.bounds() returns _ and arc.turned().bounds() returns _ }
  }

  claim every part: Bounds {
    if drawing.turned().has_part_or_hole(part) { drawing.has_part_or_hole(part.turned_back()) }
  }

  claim every part: Bounds {
    turned = Bounds { left: -part.top, bottom: part.left, right: -part.bottom, top: part.right }
    if drawing.has_part_or_hole(part) { drawing.turned().has_part_or_hole(turned) }
  }

  prove every layer in drawing.cut {
    every arc in layer.arcs { arc.turned().bounds().turned_back() == arc.bounds() }
  } by {
    geometry.bounds_turn_with_the_arc(arc)
  }
}
