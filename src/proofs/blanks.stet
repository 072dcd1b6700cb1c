// Why one more blank makes no difference to the work that's priced.
part of blanks

pub proof fn blank_is_left_out(marked: Drawing, clean: Drawing, material: Material) {
  require adds_blank(marked, clean, material)

  claim if without_blanks(marked, material) returns a {
    if without_blanks(clean, material) returns b { a == b }
  }

  if adds_blank_area(marked.engrave, clean.engrave, material) {
    blank_area_is_left_out(marked.engrave, clean.engrave, material)
  }

  if adds_blank_layer(marked.cut, clean.cut) { blank_layer_is_left_out(marked.cut, clean.cut) }
  if adds_dot_to_a_layer(marked.cut, clean.cut) { layers_lose_the_dot(marked.cut, clean.cut) }
}

proof fn blank_area_is_left_out(more: [Area], fewer: [Area], material: Material) {
  require adds_blank_area(more, fewer, material)

  claim more.filter(area => area_burns(area, material))
    == fewer.filter(area => area_burns(area, material))
}

proof fn blank_layer_is_left_out(more: [CutLayer], fewer: [CutLayer]) {
  require adds_blank_layer(more, fewer)

  claim more.filter(layer => has_cuts(layer)) == fewer.filter(layer => has_cuts(layer))
}

proof fn layers_lose_the_dot(more: [CutLayer], fewer: [CutLayer]) {
  require adds_dot_to_a_layer(more, fewer)

  claim burning_cuts(more) == burning_cuts(fewer)

  prove every at in 0..more.size { without_dots(more[at]) == without_dots(fewer[at]) } by {
    if adds_dot(more[at], fewer[at]) { dot_is_left_out(more[at], fewer[at]) }
  }
}

proof fn dot_is_left_out(more: CutLayer, fewer: CutLayer) {
  require adds_dot(more, fewer)

  claim without_dots(more) == without_dots(fewer)
}

pub proof fn turned_dot_is_blank(marked: Drawing, clean: Drawing, material: Material) {
  require adds_blank(marked, clean, material), marked.engrave == clean.engrave

  claim adds_blank(marked.turned(), clean.turned(), material)
}
