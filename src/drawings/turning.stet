// Turns a drawing on the page.
part of drawings

// Gives everything a quarter turn, so that (x, y) goes to (-y, x).
pub fn Drawing.turned(self) -> Drawing {
  Drawing { cut: @cut.map(layer => layer.turned()), engrave: @engrave.map(area => area.turned()) }
}

fn CutLayer.turned(self) -> CutLayer {
  CutLayer {
    setting: @setting,
    lines: @lines.map(line => line.turned()),
    arcs: @arcs.map(arc => arc.turned()),
  }
}

internal fn Area.turned(self) -> Area {
  Area { setting: @setting, outline: turned_outline(@outline), holes: @holes.map(turned_outline) }
}

internal fn turned_outline(outline: Outline) -> Outline { outline.map(corner => corner.turned()) }
