import ./drawings { Area, CutLayer }
import ./geometry { Point }
import ./samples { line, rectangle, sample_space }

fn estimate_of(drawing: Drawing) -> Estimate {
  bounds = drawing.bounds() else panic("the drawing is empty")
  estimate(sample_space(), sample_space().materials["plywood"], drawing, bounds)
}

fn one_line(setting: Str) -> CutLayer { CutLayer { setting, lines: [line(0, 0, 100, 0)] } }

test "a job's times are as worked out by hand" {
  area = Area {
    setting: "fill",
    outline: [Point(30, 40), Point(70, 40), Point(70, 60), Point(30, 60)],
  }

  square = CutLayer { setting: "through", lines: rectangle(0, 0, 100, 100) }

  // It travels 50 mm to the area, 50 mm to the square's far corner, and 141.4 mm home.
  expect estimate_of(Drawing { cut: [square], engrave: [area] }).seconds == Times {
    cutting: 40,
    cornering: 0.04,
    travel: 2.714,
    engraving: 120,
    total: 162.754,
    full_power: 80.04,
  }
}

test "layers with the same settings are merged, even under different names" {
  found = estimate_of(Drawing { cut: [one_line("through"), one_line(each("through", "outline"))] })
  expect found.cut_length == CutLengths { drawn: 200, charged: 100 }
  expect found.seconds.cutting == 10
}

test "a line is charged for each different setting" {
  found = estimate_of(Drawing { cut: [one_line("through"), one_line("score"), one_line("twice")] })
  expect found.cut_length == CutLengths { drawn: 300, charged: 300 }
  expect found.seconds.cutting == 32
}
