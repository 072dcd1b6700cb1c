// Why blanks, repeated areas and the order of areas make no difference to the work that's priced,
// or to whether it's turned.
part of drawings

pub proof fn blank_is_left_out(marked: Drawing, clean: Drawing, material: Material) {
  require marked.adds_blank_to(clean, material)

  claim if marked.without_blanks(material) returns a {
    if clean.without_blanks(material) returns b { a == b }
  }

  if adds_blank_area(marked.engrave, clean.engrave, material) {
    blank_area_is_left_out(marked.engrave, clean.engrave, material)
  }

  if adds_blank_layer(marked.cut, clean.cut) { blank_layer_is_left_out(marked.cut, clean.cut) }
  if adds_dot_to_a_layer(marked.cut, clean.cut) { layers_lose_the_dot(marked.cut, clean.cut) }
}

proof fn blank_area_is_left_out(more: [Area], fewer: [Area], material: Material) {
  require adds_blank_area(more, fewer, material)

  claim more.filter(area => area.burns(material)) == fewer.filter(area => area.burns(material))
}

proof fn blank_layer_is_left_out(more: [CutLayer], fewer: [CutLayer]) {
  require adds_blank_layer(more, fewer)

  claim more.filter(layer => layer.has_cuts()) == fewer.filter(layer => layer.has_cuts())
}

proof fn layers_lose_the_dot(more: [CutLayer], fewer: [CutLayer]) {
  require adds_dot_to_a_layer(more, fewer)

  claim burning_cuts(more) == burning_cuts(fewer)

  prove every at in 0..more.size { more[at].without_dots() == fewer[at].without_dots() } by {
    if adds_dot(more[at], fewer[at]) { dot_is_left_out(more[at], fewer[at]) }
  }
}

proof fn dot_is_left_out(more: CutLayer, fewer: CutLayer) {
  require adds_dot(more, fewer)

  claim more.without_dots() == fewer.without_dots()
}

pub proof fn turned_dot_is_blank(marked: Drawing, clean: Drawing, material: Material) {
  require marked.adds_blank_to(clean, material), marked.engrave == clean.engrave

  claim marked.turned().adds_blank_to(clean.turned(), material)
}

pub proof fn bounds_turn_with_the_drawing(drawing: Drawing) {
  claim if drawing.bounds_with_holes() returns some(drawn) {
    if drawing.turned().bounds_with_holes() returns turned {
      turned is some(outer) and outer.turned_back() == drawn
    }
  }

  if drawing.bounds_with_holes() returns some(drawn) {
    if drawing.turned().bounds_with_holes() returns some(outer) {
      parts_turn_with_the_drawing(drawing)
      prove every part: Bounds {
        if drawing.turned().has_part_or_hole(part) { holds(drawn, part.turned_back()) }
      }

      prove every part: Bounds {
        if drawing.has_part_or_hole(part) { holds(outer.turned_back(), part) }
      }

      prove holds(drawn, outer.turned_back())
      prove holds(outer.turned_back(), drawn)
    }
  }
}

proof fn parts_turn_with_the_drawing(drawing: Drawing) {
  require every layer in drawing.cut {
    every arc in layer.arcs { arc.bounds() returns _ and arc.turned().bounds() returns _ }
  }

  claim every part: Bounds {
    if drawing.turned().has_part_or_hole(part) { drawing.has_part_or_hole(part.turned_back()) }
  }

  claim every part: Bounds {
    turned = Bounds { left: -part.top, bottom: part.left, right: -part.bottom, top: part.right }
    if drawing.has_part_or_hole(part) { drawing.turned().has_part_or_hole(turned) }
  }

  prove every layer in drawing.cut {
    every arc in layer.arcs { arc.turned().bounds().turned_back() == arc.bounds() }
  } by {
    geometry.bounds_turn_with_the_arc(arc)
  }
}
