import ./drawings { Area, CutLayer }
import ./geometry { Point }
import ./samples { line, one_line, rectangle, sample_space }

fn estimate_of(drawing: Drawing) -> Estimate {
  bounds = drawing.bounds() else panic("the drawing is empty")
  estimate(sample_space(), sample_space().materials["plywood"], drawing, bounds)
}

test "a job's times are as worked out by hand" {
  area = Area {
    setting: "fill",
    outline: [Point(30, 40), Point(70, 40), Point(70, 60), Point(30, 60)],
  }

  square = CutLayer { setting: "through", lines: rectangle(0, 0, 100, 100) }

  // It travels 50 mm to the area, 50 mm to the square's far corner, and 141.4 mm home.
  expect estimate_of(Drawing { cut: [square], engrave: [area] }).seconds == Times {
    cutting: 40,
    cornering: 0.04,
    travel: 2.714,
    engraving: 120,
    total: 162.754,
    full_power: 80.04,
  }
}

test "layers with the same settings are merged, even under different names" {
  found = estimate_of(Drawing { cut: [one_line("through"), one_line(each("through", "outline"))] })
  expect found.cut_length == CutLengths { drawn: 200, charged: 100 }
  expect found.seconds.cutting == 10
}

test "a line is charged for each different setting" {
  found = estimate_of(Drawing { cut: [one_line("through"), one_line("score"), one_line("twice")] })
  expect found.cut_length == CutLengths { drawn: 300, charged: 300 }
  expect found.seconds.cutting == 32
}

fn square_area(left: Mm, bottom: Mm) -> Area {
  corners = rectangle(left, bottom, left + 30, bottom + 40).map(side => side.from)
  Area { setting: "fill", outline: corners }
}

test "areas are engraved from the bottom up, whatever order they were drawn in" {
  (low, middle, high) = (square_area(0, 0), square_area(60, 80), square_area(0, 160))
  areas = each([low, middle, high], [high, middle, low], [middle, low, high])

  // It travels 50 mm to the middle one, 98.5 mm to the high one, and 202.2 mm home.
  expect estimate_of(Drawing { engrave: areas }).seconds.travel == 3.807
}

test "an area that's drawn twice is swept once" {
  (once, twice) = ([square_area(0, 0)], [square_area(0, 0), square_area(0, 0)])
  expect estimate_of(Drawing { engrave: once }).seconds.engraving == 200
  expect estimate_of(Drawing { engrave: twice }).seconds.engraving == 200
}

test "the beam's time is weighted by each setting's power and passes" {
  drawing = Drawing { cut: [one_line("score"), one_line("twice")], engrave: [square_area(0, 0)] }

  // That's 2.05 s at 20%, twice 10.01 s at 100%, and 120 s at 50%.
  expect estimate_of(drawing).seconds.full_power == 80.43
}
