// What a member supplies.
part drawings/bounds, drawings/turning, proofs/drawings

import json { Json }
import ./geometry { Arc, Bounds, Dimensions, Line, Outline, Point, Shape, bounds_around, holds }

// Each `setting` names one of the material's settings.
pub data CutLayer { setting: Text, lines: List<Line> = [], arcs: List<Arc> = [] }
pub data Area { setting: Text, outline: Outline, holes: List<Outline> = [] }
pub data Drawing is Json { cut: List<CutLayer> = [], engrave: List<Area> = [] }

Area is Ordered

internal fn Area.shape(self) -> Shape { Shape { outline: @outline, holes: @holes } }
