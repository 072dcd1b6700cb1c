import ./samples { filled, line }

test "lines, arcs, outlines and holes all turn together" {
  arc = Arc { center: Point(5, -6), radius: 7, start: 330, sweep: -45 }
  drawing = Drawing {
    cut: [CutLayer { setting: "score", lines: [line(1, 2, 3, 4)], arcs: [arc] }],
    engrave: [
      filled([Point(0, 0), Point(9, 0), Point(0, 8)], [[Point(1, 1), Point(3, 1), Point(1, 2)]]),
    ],
  }

  turned_arc = Arc { center: Point(6, 5), radius: 7, start: 60, sweep: -45 }
  expect drawing.turned() == Drawing {
    cut: [CutLayer { setting: "score", lines: [line(-2, 1, -4, 3)], arcs: [turned_arc] }],
    engrave: [
      filled(
        [Point(0, 0), Point(0, 9), Point(-8, 0)],
        [[Point(-1, 1), Point(-1, 3), Point(-2, 1)]],
      ),
    ],
  }
}
