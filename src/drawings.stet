// What a member supplies.
import json { Json }
import ./geometry { Arc, Bounds, Line, Outline, bounds_around }

// Each `setting` names one of the material's settings.
pub data CutLayer { setting: Text, lines: List<Line> = [], arcs: List<Arc> = [] }
pub data Area { setting: Text, outline: Outline }
pub data Drawing is Json { cut: List<CutLayer> = [], engrave: List<Area> = [] }

// Returns the rectangle around everything that's drawn, or none if nothing is.
pub fn Drawing.bounds(self) -> Bounds? {
  lines = @cut.flat_map(layer => layer.lines.map(line => line.bounds()))
  arcs = @cut.flat_map(layer => layer.arcs.map(arc => arc.bounds()))
  corners = @engrave.flat_map(area => area.outline.map(point => point.bounds()))
  bounds_around(lines + arcs + corners)
}
