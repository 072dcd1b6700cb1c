import ./geometry { Point }
import ./samples { line, one_line, sample_space }

fn batches_of(layers: [CutLayer]) -> List<Batch> {
  of(Drawing { cut: layers }, sample_space().materials["plywood"])
}

test "the fastest settings go first, wherever their layer is" {
  names = each(["score", "through"], ["through", "score"])
  expect batches_of(names.map(name => one_line(name))).map(batch => batch.settings.speed)
    == [50, 10]
}

test "lines and arcs are merged across layers that aren't next to each other" {
  circle = Arc { center: Point(0, 0), radius: 10 }
  layers = [
    CutLayer { ..one_line("through"), arcs: [Arc { ..circle, sweep: 200 }] },
    one_line("score"),
    CutLayer {
      setting: "outline",
      lines: [line(150, 0, 50, 0)],
      arcs: [Arc { ..circle, sweep: -200 }],
    },
  ]

  expect batches_of(layers).map(batch => (batch.lines, batch.arcs))
    == [([line(0, 0, 100, 0)], []), ([line(0, 0, 150, 0)], [circle])]
}
