// The ways in which tests ask for a whole quote. None of them has any free minutes.
import ./drawings { Area, Drawing }
import ./geometry { Arc, Dimensions, Line }
import ./laser { Quote }
import ./makerspace { EngraveSettings, Space }
import ./samples { cuts, demo_space, sample_space }

pub fn in_sample(drawing: Drawing) -> Quote { laser.quote(sample_space(), drawing, "plywood") }

pub fn in_demo(drawing: Drawing, material: Str = "plywood-3mm") -> Quote {
  laser.quote(demo_space(), drawing, material)
}

// Returns none if the job is quoted.
pub fn refusal_in_demo(drawing: Drawing, material: Str = "plywood-3mm") -> Text? {
  _ = in_demo(drawing, material) catch refusal { return "{refusal}" }
  none
}

pub fn scored_in_demo(lines: [Line], arcs: [Arc] = []) -> Quote {
  in_demo(cuts(lines, arcs, "score"))
}

// The material gains "logo", with the values of "fill", and "dark", which differs only in power.
pub fn engraved_in_demo(areas: [Area], material: Str = "plywood-3mm") -> Quote {
  var space = demo_space()
  edit settings = space.materials[material].engrave
  settings["logo"] = settings["fill"]
  settings["dark"] = EngraveSettings { ..settings["fill"], power: 50 }
  laser.quote(space, Drawing { engrave: areas }, material)
}

// This is in the sample space, with a bed and a sheet of 3 x 3 m.
pub fn scored_on_large_bed(lines: [Line]) -> Quote {
  var space = Space { ..sample_space(), bed: Dimensions { width: 3000, height: 3000 } }
  space.materials["plywood"].sheet = space.bed
  laser.quote(space, cuts(lines, setting: "score"), "plywood")
}
