import ./samples { box, sample_space }

expect widest_gap(300, 3000) == 60
expect widest_gap(350, 3000) == 81.666
expect widest_gap(0.001, 3000) == 0
expect widest_gap(Mm.units(Int.max_value()), 0.001) == page_width

fn count_with_copy_in(settings: EngraveSettings) -> Size {
  var material = copy sample_space().materials["plywood"]
  material.engrave["logo"] = settings
  outline = box(9, 9, 0, 0)
  of([Area { setting: "fill", outline }, Area { setting: "logo", outline }], material, 1000).size
}

test "areas share a patch only if all their settings are the same, whatever they're called" {
  fill = sample_space().materials["plywood"].engrave["fill"]
  other = each(
    EngraveSettings { ..fill, speed: 100.001 },
    EngraveSettings { ..fill, power: 51 },
    EngraveSettings { ..fill, passes: 2 },
    EngraveSettings { ..fill, line_spacing: 0.101 },
  )

  expect count_with_copy_in(fill) == 1
  expect count_with_copy_in(other) == 2
}

test "a hole that sticks out doesn't link its area to another" {
  areas = [
    Area { setting: "fill", outline: box(9, 9, 0, 0), holes: [box(200, 200, 5, 5)] },
    Area { setting: "fill", outline: box(9, 9, 100, 100) },
  ]

  expect of(areas, sample_space().materials["plywood"], 1000).map(patch => patch.bounds)
    == areas.map(area => outline_bounds(area.outline))
}
