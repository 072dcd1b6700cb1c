// A quote by hand, the refusals, and what holds of any job. Other whole quotes are in tests/.
import ./billing { Seconds }
import ./drawings { Area, CutLayer }
import ./geometry { Angle, Arc, Dimensions, Line, Mm, Point }
import ./makerspace { Acceleration, CutSettings, Price, Speed }
import ./quoting { in_demo, in_sample, scored_in_demo }
import ./samples { Cell, GridLine, cuts, frame, line, moved, moved_point, rectangle, sample_space }

test "a rectangle's quote is as worked out by hand" {
  expect quote(sample_space(), cuts(rectangle(0, 0, 490, 190)), "plywood", 1) == Quote {
    material: "plywood",
    turned: false,
    sheet_used: Piece { width: 500, height: 200 },
    cut_length: CutLengths { drawn: 1360, charged: 1360 },
    engraved: Engraved { patches: 0, rows: 0 },
    seconds: Times {
      cutting: 136,
      cornering: 0.04,
      travel: 0,
      engraving: 0,
      total: 136.04,
      full_power: 136.04,
    },
    minutes: Minutes { job: 3, free: 1, paid: 2, free_left: 0 },
    cost: Cost { machine_time: 1, sheet: 10, tube_wear: 0.14, total: 11.14 },
  }
}

test "a material that isn't in the table gets no quote" {
  name = each("pvc", "Plywood", "")
  expect quote(sample_space(), cuts(rectangle(0, 0, 9, 9)), name) fails :unapproved_material(_)
}

test "a drawing that's larger than the bed gets no quote" {
  far_area = Area { setting: "fill", outline: [Point(0, 390), Point(9, 390), Point(0, 600.001)] }
  drawing = each(
    cuts([line(0, 0, 600.001, 0)]),
    cuts([line(0, 0, 0, 600.001)]),
    cuts([line(-300, 0, -299, 0), line(300, 0, 301, 0)]),
    cuts([], [Arc { center: Point(0, 0), radius: 200.001 }]),
    Drawing { ..cuts([line(0, 0, 1, 0)]), engrave: [far_area] },
  )

  expect in_sample(drawing) fails :larger_than_bed(_, _)
}

test "a drawing as wide as the bed is quoted, and so is a shallow arc of a huge circle" {
  expect in_sample(cuts(rectangle(1000, 1000, 1600, 1300))).cost.sheet == 18
  arc = Arc { center: Point(0, -5000), radius: 5000, start: 89, sweep: 2 }
  expect in_sample(cuts([], [arc])).cut_length.charged == 174.533
}

expect in_sample(cuts(rectangle(0, 0, 350, 350))) fails :larger_than_sheet(_, _)

test "a job is quoted as drawn, although its sheet overhangs the bed" {
  found = in_demo(cuts(rectangle(0, 0, 290, 400)), "acrylic-6mm")
  expect not found.turned
  expect found.sheet_used == Piece { width: 300, height: 410 }
  expect (found.cost.sheet, found.cost.total) == (16.4, 19.66)
}

test "a whole circle's start is ignored" (start: Angle) {
  circle = Arc { center: Point(0, 0), radius: 100 }
  expect in_sample(cuts([], [Arc { ..circle, start }])) == in_sample(cuts([], [circle]))
}

test "the head stops at a gap of over 0.02 mm, but not at a smaller one" {
  (start, cornering) = each((Mm(50.019), Seconds(0.033)), (Mm(50.021), Seconds(0.067)))
  expect scored_in_demo([line(0, 0, 50, 0), line(start, 0, 100, 0)]).seconds.cornering == cornering
}

test "a setting that the material doesn't have gets no quote" {
  layer = CutLayer { setting: "fill", lines: [line(0, 0, 1, 1)] }
  area = Area { setting: "through", outline: [Point(0, 0), Point(9, 0), Point(0, 9)] }
  expect in_sample(Drawing { cut: [layer] }) fails :unknown_cut_setting("fill")
  expect in_sample(Drawing { engrave: [area] }) fails :unknown_engrave_setting("through")
}

test "a job that would never end gets no quote" {
  var space = sample_space()
  space.materials["plywood"].cut["through"].passes = Int.max_value()
  expect quote(space, cuts([line(0, 0, 1, 0)]), "plywood") fails :too_long
}

test "a job is quoted right up to the longest time" {
  var space = sample_space()
  space.materials["plywood"].cut["through"].speed = 0.001
  space.materials["plywood"].cut["through"].passes = 2499
  square = cuts(rectangle(0, 0, 100, 100))
  expect quote(space, square, "plywood").seconds.cutting == 999_600_000

  space.materials["plywood"].cut["through"].passes = 2500
  expect quote(space, square, "plywood") fails :too_long
}

fn drawing_at(origin: Point, lines: [Line], arcs: [(Cell, Cell, Angle, Angle)]) -> Drawing {
  cuts(
    moved(lines, origin),
    arcs.map(((x, y, start, sweep)) => {
      Arc { center: moved_point(Point(Mm(25 * x), Mm(25 * y)), origin), radius: 25, start, sweep }
    }),
  )
}

test "moving a drawing on the page doesn't change its quote" (
  grid: List<GridLine>,
  arcs: List<(Cell, Cell, Angle, Angle)>,
  x: i16,
  y: i16,
) {
  lines = frame + grid.map(each => each.scaled(25))
  origin = Point(Mm.units(1001 * Int(x)), Mm.units(1001 * Int(y)))
  expect in_sample(drawing_at(origin, lines, arcs))
    == in_sample(drawing_at(Point(0, 0), lines, arcs))
}

test "extreme shapes, speeds and prices are quoted or refused, with no panic" (
  lines: List<Line>,
  arc: Arc?,
  settings: CutSettings,
  travel_speed: Speed,
  acceleration: Acceleration,
  price: Price,
) {
  bed = Dimensions { width: 1_000_000, height: 1_000_000 }
  var space = Space {
    ..sample_space(),
    bed,
    travel_speed,
    acceleration,
    price_per_minute: price,
    tube_wear_per_hour: price,
  }

  edit plywood = space.materials["plywood"]
  plywood.sheet = bed
  plywood.sheet_price = price
  plywood.cut["through"] = settings
  found = quote(space, cuts(lines, [arc].filter_map(each => each)), "plywood") catch _ { return }
  expect found.seconds.full_power <= found.seconds.total + 0.001
}
