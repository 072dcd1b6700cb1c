// How much room a drawing takes up.
part of drawings

// Returns the rectangle around the lines, arcs and outlines, or none if there aren't any.
pub fn Drawing.bounds(self) -> Bounds? {
  claim (result is not none) == @has_anything()
  claim every part: Bounds {
    if @has_part(part) { result is some(outer) and holds(outer, part) }
  }

  claim if result is some(outer) {
    any part: Bounds { @has_part(part) and part.left == outer.left }
      and any part: Bounds { @has_part(part) and part.bottom == outer.bottom }
      and any part: Bounds { @has_part(part) and part.right == outer.right }
      and any part: Bounds { @has_part(part) and part.top == outer.top }
  }

  lines = @cut.flat_map(layer => layer.lines.map(line => line.bounds()))
  arcs = @cut.flat_map(layer => layer.arcs.map(arc => arc.bounds()))
  corners = @engrave.flat_map(area => area.outline.map(point => point.bounds()))
  bounds_around(lines + arcs + corners)
}

// Returns the rectangle that has to fit the bed. Holes may stick out of their outlines.
internal fn Drawing.bounds_with_holes(self) -> Bounds? {
  claim (result is not none) == @has_anything()
  claim every part: Bounds {
    if @has_part_or_hole(part) { result is some(outer) and holds(outer, part) }
  }

  claim if result is some(outer) {
    any part: Bounds { @has_part_or_hole(part) and part.left == outer.left }
      and any part: Bounds { @has_part_or_hole(part) and part.bottom == outer.bottom }
      and any part: Bounds { @has_part_or_hole(part) and part.right == outer.right }
      and any part: Bounds { @has_part_or_hole(part) and part.top == outer.top }
  }

  solid = try @bounds()
  holes = @engrave.flat_map(area => area.holes)
  corners = holes.flat_map(hole => hole.map(point => point.bounds()))
  solid.union(bounds_around(corners) else solid)
}

// Whether there's anything in the drawing, and it all fits the bed as it lies.
internal fn Drawing.fits(self, bed: Dimensions) -> Bool {
  @bounds_with_holes() is some(outer) and outer.fits(bed)
}

internal spec fn Drawing.has_anything(self) -> Bool {
  @cut.any(layer => layer.lines.size + layer.arcs.size > 0) or not @engrave.is_empty()
}

// Whether `part` is the bounds of a line, an arc or an area's corner.
pub spec fn Drawing.has_part(self, part: Bounds) -> Bool {
  @cut.any(layer => layer.lines.any(line => is_between(part, line.from, line.to)))
    or @cut.any(layer => layer.arcs.any(arc => part == arc.bounds()))
    or @engrave.any(area => area.outline.any(corner => is_between(part, corner, corner)))
}

pub spec fn Drawing.has_part_or_hole(self, part: Bounds) -> Bool {
  @has_part(part) or any area in @engrave {
    area.holes.any(hole => hole.any(corner => is_between(part, corner, corner)))
  }
}

spec fn is_between(part: Bounds, a: Point, b: Point) -> Bool {
  part.left == min(a.x, b.x)
    and part.right == max(a.x, b.x)
    and part.bottom == min(a.y, b.y)
    and part.top == max(a.y, b.y)
}
