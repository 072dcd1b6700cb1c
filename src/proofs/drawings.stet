// Why one more blank makes no difference to what's left once the blanks are taken out.
part of drawings

pub proof fn blank_is_left_out(marked: Drawing, clean: Drawing, material: Material) {
  require marked.adds_blank_to(clean, material)

  claim if marked.without_blanks(material) returns a {
    if clean.without_blanks(material) returns b { a == b }
  }

  if adds_blank_area(marked.engrave, clean.engrave, material) {
    blank_area_is_left_out(marked.engrave, clean.engrave, material)
  }

  if adds_blank_layer(marked.cut, clean.cut) { blank_layer_is_left_out(marked.cut, clean.cut) }
  if adds_dot_to_a_layer(marked.cut, clean.cut) { layers_lose_the_dot(marked.cut, clean.cut) }
}

proof fn blank_area_is_left_out(more: [Area], fewer: [Area], material: Material) {
  require adds_blank_area(more, fewer, material)

  claim more.filter(area => area.burns(material)) == fewer.filter(area => area.burns(material))
}

proof fn blank_layer_is_left_out(more: [CutLayer], fewer: [CutLayer]) {
  require adds_blank_layer(more, fewer)

  claim more.filter(layer => layer.has_cuts()) == fewer.filter(layer => layer.has_cuts())
}

proof fn layers_lose_the_dot(more: [CutLayer], fewer: [CutLayer]) {
  require adds_dot_to_a_layer(more, fewer)

  claim burning_cuts(more) == burning_cuts(fewer)

  prove every at in 0..more.size { more[at].without_dots() == fewer[at].without_dots() } by {
    if adds_dot(more[at], fewer[at]) { dot_is_left_out(more[at], fewer[at]) }
  }
}

proof fn dot_is_left_out(more: CutLayer, fewer: CutLayer) {
  require adds_dot(more, fewer)

  claim more.without_dots() == fewer.without_dots()
}
