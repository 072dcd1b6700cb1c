// Checks that a material has each setting that a drawing names.
import ./drawings { Drawing }
import ./makerspace { Material }
import ./refusals { Refusal }

pub fn check(drawing: Drawing, material: Material) {
  claim succeeds == are_known(drawing, material)
  claim if fails refusal { has_unknown(drawing, refusal, material) }

  for area in drawing.engrave {
    if not material.engrave.has(area.setting) { fail Refusal.unknown_engrave_setting(area.setting) }
  }

  for layer in drawing.cut {
    if not material.cut.has(layer.setting) { fail Refusal.unknown_cut_setting(layer.setting) }
  }
}

pub spec fn are_known(drawing: Drawing, material: Material) -> Bool {
  drawing.cut.all(layer => material.cut.has(layer.setting))
    and drawing.engrave.all(area => material.engrave.has(area.setting))
}

// Whether the refusal names a setting that the drawing asks for, and that the material lacks.
pub spec fn has_unknown(drawing: Drawing, refusal: Refusal, material: Material) -> Bool {
  match refusal {
    :unknown_cut_setting(name) =>
      drawing.cut.any(layer => layer.setting == name) and not material.cut.has(name)
    :unknown_engrave_setting(name) =>
      drawing.engrave.any(area => area.setting == name) and not material.engrave.has(name)
    else => false
  }
}
