// Why a drawing's bounds turn with it.
part of drawings

pub proof fn bounds_turn_with_the_drawing(drawing: Drawing) {
  claim if drawing.bounds_with_holes() returns some(drawn) {
    if drawing.turned().bounds_with_holes() returns turned {
      turned is some(outer) and outer.turned_back() == drawn
    }
  }

  if drawing.bounds_with_holes() returns some(drawn) {
    if drawing.turned().bounds_with_holes() returns some(outer) {
      parts_turn_with_the_drawing(drawing)
      prove every part: Bounds {
        if drawing.turned().has_part_or_hole(part) { holds(drawn, part.turned_back()) }
      }

      prove every part: Bounds {
        if drawing.has_part_or_hole(part) { holds(outer.turned_back(), part) }
      }

      prove holds(drawn, outer.turned_back())
      prove holds(outer.turned_back(), drawn)
    }
  }
}

proof fn parts_turn_with_the_drawing(drawing: Drawing) {
  require every layer in drawing.cut {
    every arc in layer.arcs { arc.bounds() returns _ and arc.turned().bounds() returns _ }
  }

  claim every part: Bounds {
    if drawing.turned().has_part_or_hole(part) { drawing.has_part_or_hole(part.turned_back()) }
  }

  claim every part: Bounds {
    turned = Bounds { left: -part.top, bottom: part.left, right: -part.bottom, top: part.right }
    if drawing.has_part_or_hole(part) { drawing.turned().has_part_or_hole(turned) }
  }

  prove every layer in drawing.cut {
    every arc in layer.arcs { arc.turned().bounds().turned_back() == arc.bounds() }
  } by {
    geometry.bounds_turn_with_the_arc(arc)
  }
}
