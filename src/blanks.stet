// Takes the blanks out of a drawing. A blank is a line, an arc, a layer or an area that burns
// nothing.
part proofs/blanks

import ./coverage
import ./drawings { Area, CutLayer, Drawing }
import ./geometry { Arc, Bounds, Line, Shape }
import ./makerspace { Material }

// The material has to have the drawing's settings.
pub fn without_blanks(drawing: Drawing, material: Material) -> Drawing {
  claim every setting: Text, line: Line {
    has_line(result, setting, line) == (has_line(drawing, setting, line) and line.from != line.to)
  }

  claim every setting: Text, arc: Arc {
    has_arc(result, setting, arc) == (has_arc(drawing, setting, arc) and arc.sweep != 0)
  }

  claim every part: Bounds {
    if result.has_part_or_hole(part) { drawing.has_part_or_hole(part) }
  }

  claim result.engrave == drawing.engrave.filter(area => area_burns(area, material))
  claim result.has_anything() == burns(drawing, material)

  Drawing {
    cut: burning_cuts(drawing.cut),
    engrave: drawing.engrave.filter(area => {
      coverage.burns_anything(area.shape(), material.engrave[area.setting].line_spacing)
    }),
  }
}

pub spec fn burns(drawing: Drawing, material: Material) -> Bool {
  drawing.cut.any(layer => layer_burns(layer))
    or drawing.engrave.any(area => area_burns(area, material))
}

spec fn layer_burns(layer: CutLayer) -> Bool {
  any line in layer.lines { line.from != line.to } or any arc in layer.arcs { arc.sweep != 0 }
}

pub spec fn area_burns(area: Area, material: Material) -> Bool {
  material.engrave.get(area.setting) is some(settings)
    and coverage.burns(Shape { outline: area.outline, holes: area.holes }, settings.line_spacing)
}

spec fn has_line(drawing: Drawing, setting: Text, line: Line) -> Bool {
  drawing.cut.any(layer => layer.setting == setting and layer.lines.has(line))
}

spec fn has_arc(drawing: Drawing, setting: Text, arc: Arc) -> Bool {
  drawing.cut.any(layer => layer.setting == setting and layer.arcs.has(arc))
}

fn burning_cuts(layers: [CutLayer]) -> List<CutLayer> {
  layers.filter(layer => has_cuts(layer)).map(layer => without_dots(layer))
}

// A dot is a line of no length, or an arc of no sweep.
fn without_dots(layer: CutLayer) -> CutLayer {
  CutLayer {
    setting: layer.setting,
    lines: layer.lines.filter(line => line.from != line.to),
    arcs: layer.arcs.filter(arc => arc.sweep != 0),
  }
}

fn has_cuts(layer: CutLayer) -> Bool {
  layer.lines.any(line => line.from != line.to) or layer.arcs.any(arc => arc.sweep != 0)
}

// Whether the drawing is `other` with one more thing in it, anywhere, that burns nothing.
pub spec fn adds_blank(drawing: Drawing, other: Drawing, material: Material) -> Bool {
  (drawing.cut == other.cut and adds_blank_area(drawing.engrave, other.engrave, material))
    or (drawing.engrave == other.engrave and adds_blank_layer(drawing.cut, other.cut))
    or (drawing.engrave == other.engrave and adds_dot_to_a_layer(drawing.cut, other.cut))
}

spec fn adds_blank_area(more: [Area], fewer: [Area], material: Material) -> Bool {
  any at in 0..more.size {
    fewer == more[..at] + more[at + 1..] and not area_burns(more[at], material)
  }
}

spec fn adds_blank_layer(more: [CutLayer], fewer: [CutLayer]) -> Bool {
  any at in 0..more.size {
    fewer == more[..at] + more[at + 1..] and not layer_burns(more[at])
  }
}

spec fn adds_dot_to_a_layer(more: [CutLayer], fewer: [CutLayer]) -> Bool {
  more.size == fewer.size and any at in 0..more.size {
    fewer == more[..at] + [fewer[at]] + more[at + 1..] and adds_dot(more[at], fewer[at])
  }
}

spec fn adds_dot(more: CutLayer, fewer: CutLayer) -> Bool {
  (lines, arcs) = (more.lines, more.arcs)
  adds_line = any at in 0..lines.size {
    fewer.lines == lines[..at] + lines[at + 1..] and lines[at].from == lines[at].to
  }

  adds_arc = any at in 0..arcs.size {
    fewer.arcs == arcs[..at] + arcs[at + 1..] and arcs[at].sweep == 0
  }

  more.setting == fewer.setting
    and ((adds_line and arcs == fewer.arcs) or (adds_arc and lines == fewer.lines))
}
