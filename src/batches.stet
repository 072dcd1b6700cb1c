// Gathers a drawing's cuts by their settings, and removes the duplicates.
import ./curved_cuts
import ./drawings { CutLayer, Drawing }
import ./geometry { Arc, Line, total_length }
import ./makerspace { CutSettings, Material }
import ./straight_cuts

// What's cut with one set of settings. `drawn_length` includes the duplicates.
pub data Batch { settings: CutSettings, lines: List<Line>, arcs: List<Arc>, drawn_length: F64 }

type Paths { lines: List<Line> = [], arcs: List<Arc> = [] }

// The fastest go first, so that a part is scored before it's cut loose.
pub fn of(drawing: Drawing, material: Material) -> List<Batch> {
  claim has_each_cut_once(result, drawing, material)

  groups = by_settings(drawing.cut, material)
  slowest_first = groups.keys().sorted()
  prove every j in 0..slowest_first.size {
    every i in 0..j { slowest_first[i] != slowest_first[j] }
  }

  order = slowest_first.reversed()
  prove every j in 0..order.size {
    every i in 0..j { order[i] != order[j] }
  }

  prove every settings, _ in groups { order.has(settings) }
  var batches = List<Batch>()
  for at, settings in order {
    invariant batches.size == at and every i in 0..at {
      batches[i].settings == order[i] and is_merged(batches[i], drawing.cut, material)
    }

    Paths { lines, arcs } = groups[settings]
    batches.push(Batch {
      settings,
      lines: merged_in_order(lines),
      arcs: curved_cuts.merge(arcs),
      drawn_length: total_length(lines, arcs),
    })
  }

  batches
}

// Each layer has just one batch with its settings. That has all the cuts that were drawn with those
// settings, once each, and no others.
pub spec fn has_each_cut_once(batches: [Batch], drawing: Drawing, material: Material) -> Bool {
  every j in 0..batches.size {
    every i in 0..j { batches[i].settings != batches[j].settings }
  }
    and every layer in drawing.cut {
      any batch in batches { uses_settings(layer, batch.settings, material) }
    }
    and every batch in batches { is_merged(batch, drawing.cut, material) }
}

spec fn is_merged(batch: Batch, layers: [CutLayer], material: Material) -> Bool {
  straight_cuts.has_each_cut_once(batch.lines, lines_with(batch.settings, layers, material))
    and curved_cuts.has_each_cut_once(batch.arcs, arcs_with(batch.settings, layers, material))
}

spec fn uses_settings(layer: CutLayer, settings: CutSettings, material: Material) -> Bool {
  material.cut.get(layer.setting) == settings
}

spec fn lines_with(settings: CutSettings, layers: [CutLayer], material: Material) -> [Line] {
  layers.filter(layer => uses_settings(layer, settings, material)).flat_map(layer => layer.lines)
}

spec fn arcs_with(settings: CutSettings, layers: [CutLayer], material: Material) -> [Arc] {
  layers.filter(layer => uses_settings(layer, settings, material)).flat_map(layer => layer.arcs)
}

// Sorting makes ties in the route, and the rounding of sums, fall the same way wherever the drawing
// is on the page.
fn merged_in_order(lines: [Line]) -> List<Line> {
  claim straight_cuts.has_each_cut_once(result, lines)

  var merged = straight_cuts.merge(lines)
  spec before = merged
  merged.sort_by(line => (line.from, line.to))
  proof straight_cuts.order_is_ignored(before, merged, lines)
  merged
}

// Layers are grouped by their settings' values, since two names may stand for the same ones.
fn by_settings(layers: [CutLayer], material: Material) -> Map<CutSettings, Paths> {
  claim is_grouped(result, layers, material)

  var groups = Map<CutSettings, Paths>()
  for at, layer in layers {
    invariant is_grouped(groups, layers[..at], material)

    edit paths = groups.get_or_insert(material.cut[layer.setting], Paths {})
    paths.lines.extend(layer.lines)
    paths.arcs.extend(layer.arcs)
  }

  groups
}

spec fn is_grouped(
  groups: Map<CutSettings, Paths>,
  layers: [CutLayer],
  material: Material,
) -> Bool {
  every layer in layers {
    material.cut.get(layer.setting) is some(settings) and groups.has(settings)
  }
    and every settings: CutSettings {
      (lines, arcs) =
        (lines_with(settings, layers, material), arcs_with(settings, layers, material))
      if groups.get(settings) is some(paths) {
        paths.lines == lines and paths.arcs == arcs
      } else {
        lines.is_empty() and arcs.is_empty()
      }
    }
}
