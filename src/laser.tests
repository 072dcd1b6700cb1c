import ./billing { Seconds }
import ./drawings { Area, CutLayer }
import ./geometry { Angle, Arc, Dimensions, Length, Line, Mm, Outline, Point }
import ./makerspace { Acceleration, CutSettings, Price, Speed }
import ./quoting { engraved_in_demo, in_demo, in_sample, refusal_in_demo, scored_on_large_bed }
import ./samples {
  Cell, GridLine, NearLine, Places, box, cuts, filled, line, moved, moved_point, rectangle, ring,
  rounded, sample_space, touches,
}

test "a rectangle's quote is as worked out by hand" {
  expect quote(sample_space(), cuts(rectangle(0, 0, 490, 190)), "plywood", 1) == Quote {
    material: "plywood",
    turned: false,
    sheet_used: Piece { width: 500, height: 200 },
    cut_length: CutLengths { drawn: 1360, charged: 1360 },
    engraved: Engraved { patches: 0, rows: 0 },
    seconds: Times {
      cutting: 136,
      cornering: 0.04,
      travel: 0,
      engraving: 0,
      total: 136.04,
      full_power: 136.04,
    },
    minutes: Minutes { job: 3, free: 1, paid: 2, free_left: 0 },
    cost: Cost { machine_time: 1, sheet: 10, tube_wear: 0.14, total: 11.14 },
  }
}

test "a material that isn't in the table gets no quote" {
  name = each("pvc", "Plywood", "")
  expect quote(sample_space(), cuts(rectangle(0, 0, 9, 9)), name) fails :unapproved_material(_)
}

test "a drawing that's larger than the bed gets no quote" {
  far_area = Area { setting: "fill", outline: [Point(0, 390), Point(9, 390), Point(0, 600.001)] }
  drawing = each(
    cuts([line(0, 0, 600.001, 0)]),
    cuts([line(0, 0, 0, 600.001)]),
    cuts([line(-300, 0, -299, 0), line(300, 0, 301, 0)]),
    cuts([], [Arc { center: Point(0, 0), radius: 200.001 }]),
    Drawing { ..cuts([line(0, 0, 1, 0)]), engrave: [far_area] },
  )

  expect in_sample(drawing) fails :larger_than_bed(_, _)
}

test "a drawing as wide as the bed is quoted, and so is a shallow arc of a huge circle" {
  expect in_sample(cuts(rectangle(1000, 1000, 1600, 1300))).cost.sheet == 18
  arc = Arc { center: Point(0, -5000), radius: 5000, start: 89, sweep: 2 }
  expect in_sample(cuts([], [arc])).cut_length.charged == 174.533
}

expect in_sample(cuts(rectangle(0, 0, 350, 350))) fails :larger_than_sheet(_, _)

test "a whole circle's start is ignored" (start: Angle) {
  circle = Arc { center: Point(0, 0), radius: 100 }
  expect in_sample(cuts([], [Arc { ..circle, start }])) == in_sample(cuts([], [circle]))
}

test "a setting that the material doesn't have gets no quote" {
  layer = CutLayer { setting: "fill", lines: [line(0, 0, 1, 1)] }
  area = Area { setting: "through", outline: [Point(0, 0), Point(9, 0), Point(0, 9)] }
  expect in_sample(Drawing { cut: [layer] }) fails :unknown_cut_setting("fill")
  expect in_sample(Drawing { engrave: [area] }) fails :unknown_engrave_setting("through")
}

test "a drawing that burns nothing gets no quote" {
  expect in_sample(each(Drawing {}, cuts([]), cuts([line(1, 1, 1, 1)]))) fails :nothing_to_do
}

fn engraved(outline: Outline, line_spacing: Length) -> Quote {
  var space = sample_space()
  space.materials["plywood"].engrave["fill"].line_spacing = line_spacing
  quote(space, Drawing { engrave: [Area { setting: "fill", outline }] }, "plywood")
}

test "a flat outline gets no quote, at any slant" {
  outline: Outline = each(
    [Point(0, 0), Point(5, 0), Point(9, 0)],
    [Point(0, 0), Point(0, 5), Point(0, 9)],
    [Point(14.25, 7.125), Point(0, 21.375), Point(7.125, 14.25)],
    [Point(3, 3), Point(3, 3), Point(3, 3)],
  )

  expect engraved(outline, each(Mm(0.5), Mm(0.1), Mm(0.085))) fails :nothing_to_do
}

test "an outline that comes back the way it went gets no quote" (
  corners: List<(Cell, Cell)>,
  width: u8,
  height: u8,
) {
  (across, up) = (Mm.units(123 * Int(width)), Mm.units(77 * Int(height)))
  out = ([(0, 0)] + corners.map(((x, y)) => (Int(x), Int(y))) + [(1, 1)])

  // The way back also stops halfway along each edge.
  var outline = out.map(((x, y)) => Point(across * 2 * x, up * 2 * y))
  for at in reverse 1..out.size {
    outline.push(Point(across * (out[at].0 + out[at - 1].0), up * (out[at].1 + out[at - 1].1)))
    outline.push(outline[at - 1])
  }

  expect engraved(outline, 0.5) fails :nothing_to_do
}

test "an outline that's a micron from being flat is quoted" {
  sliver: Outline = [Point(14.25, 7.125), Point(0, 21.375), Point(7.126, 14.25)]
  expect engraved(sliver, 0.5).seconds.engraving == 5.8
}

test "a job that would never end gets no quote" {
  var space = sample_space()
  space.materials["plywood"].cut["through"].passes = Int.max_value()
  expect quote(space, cuts([line(0, 0, 1, 0)]), "plywood") fails :too_long
}

test "a job is quoted right up to the longest time" {
  var space = sample_space()
  space.materials["plywood"].cut["through"].speed = 0.001
  space.materials["plywood"].cut["through"].passes = 2499
  square = cuts(rectangle(0, 0, 100, 100))
  expect quote(space, square, "plywood").seconds.cutting == 999_600_000

  space.materials["plywood"].cut["through"].passes = 2500
  expect quote(space, square, "plywood") fails :too_long
}

const small_square = rectangle(0, 0, 50, 50)

fn dot(x: Mm, y: Mm) -> Line { line(x, y, x, y) }

fn square_and_flat_area(setting: Str) -> Drawing {
  flat = Area { setting, outline: [Point(25, 0), Point(25, 200), Point(25, 390)] }
  Drawing { ..cuts(small_square), engrave: [flat] }
}

test "a dot or an arc of no sweep doesn't change a square's quote" {
  alone = in_demo(cuts(small_square))
  expect alone.seconds.total == 13.353
  expect alone.sheet_used == Piece { width: 60, height: 60 }
  expect alone.cost == Cost { machine_time: 0.5, sheet: 0.12, tube_wear: 0.01, total: 0.63 }

  drawing = each(
    cuts(small_square + [dot(550, 350)]),
    cuts(small_square + [dot(-200, -100)]),
    cuts(small_square, [Arc { center: Point(300, 300), radius: 10, sweep: 0 }]),
  )

  expect in_demo(drawing) == alone
}

test "a flat area doesn't change a square's quote" {
  expect in_demo(square_and_flat_area("fill")) == in_demo(cuts(small_square))
}

test "a dot doesn't have to fit the sheet" {
  expect in_demo(cuts(small_square + [dot(550, 350)]), "acrylic-6mm").cost
    == Cost { machine_time: 0.5, sheet: 0.48, tube_wear: 0.04, total: 1.02 }
  expect in_demo(cuts([dot(0, 0), dot(550, 350)]), "acrylic-6mm") fails :nothing_to_do
}

test "what burns nothing still has to fit the bed, and to name a known setting" {
  expect refusal_in_demo(cuts(small_square + [dot(700, 0)]))
    == "the drawing is 700 x 50 mm, but the bed is 600 x 400 mm"

  material = each("plywood-3mm", "acrylic-6mm")
  expect in_demo(square_and_flat_area("deep"), material) fails :unknown_engrave_setting("deep")

  var drawing = cuts(small_square)
  drawing.cut.push(CutLayer { setting: "deep", lines: [dot(550, 350)] })
  expect in_demo(drawing, material) fails :unknown_cut_setting("deep")
}

type Blank = dot | arc | layer | flat_area | all_hole | between_rows

test "marks that burn nothing change no figure, wherever they are" (
  grid: List<GridLine>,
  blanks: List<(Blank, GridLine)>,
) {
  triangle = Area { setting: "fill", outline: [Point(0, 0), Point(9, 0), Point(0, 2)] }
  clean = Drawing { ..cuts(grid.map(each => each.scaled(5))), engrave: [triangle] }
  var marked = copy clean
  for (blank, place) in blanks {
    Line { from, to } = place.scaled(25)

    // Its only row passes through the point where its two halves meet.
    hourglass = [Point(0, 0), Point(9, 0), Point(0, 0.1), Point(9, 0.1)]
    match blank {
      :dot => marked.cut[0].lines.insert(0, dot(from.x, from.y))
      :arc => marked.cut[0].arcs.push(Arc { center: from, radius: 140, start: 90, sweep: 0 })
      :layer => marked.cut.push(CutLayer { setting: "twice", lines: [dot(to.x, to.y)] })
      :flat_area => marked.engrave.insert(0, Area { setting: "fill", outline: [from, to, to] })
      :all_hole => marked.engrave.push(filled(box(9, 2, to.x, to.y), [box(10, 3, to.x, to.y)]))
      :between_rows => marked.engrave.push(Area {
        setting: "fill",
        outline: hourglass.map(corner => moved_point(corner, from)),
      })
    }
  }

  expect in_sample(marked) == in_sample(clean)
}

test "an area that burns anything counts with its whole outline" {
  flag_on_a_pole: Outline = [Point(0, 0), Point(0, 90), Point(20, 90), Point(0, 89)]
  found = engraved(flag_on_a_pole, 0.5)
  expect found.sheet_used == Piece { width: 30, height: 100 }
  expect found.seconds.engraving == 36.2
}

test "an area that its holes take out burns nothing" {
  outline = box(50, 50, 60, 0)
  [a, b, c, d] = outline else panic("it has four corners")
  blank = each(filled(outline, [outline]), filled(outline, [[a, b, c], [c, d, a]]))
  expect engraved_in_demo([blank]) fails :nothing_to_do

  square = filled(box(50, 50, 0, 0))
  expect engraved_in_demo([square, blank]) == engraved_in_demo([square])
}

// The first two have the same settings. `seconds` is for cutting 10 mm, in all its passes.
table Setting | group: Int | seconds: Seconds {
  through     | 0          | 1
  outline     | 0          | 1
  twice       | 1          | 2
  score       | 2          | 0.2
}

// A cut from one mark to another, along one of a few lines that are ruled every 10 mm.
type Ruler = Int where 0 <= it <= 2
data RuledCut { setting: Setting, ruler: Ruler, from: Cell, to: Cell }

fn RuledCut.layer(self, angle: Angle, places: Places) -> CutLayer {
  along = geometry.direction(angle).scale(10.0)
  ends = [@from, @to].map(mark => {
    x = along.x * F64(mark) - along.y * F64(@ruler) + 100.1234
    y = along.y * F64(mark) + along.x * F64(@ruler) - 7.6545
    Point(rounded(x, places), rounded(y, places))
  })

  CutLayer { setting: @setting.name, lines: [Line { from: ends[0], to: ends[1] }] }
}

test "at any slant, each stretch is charged once for each of its settings" (
  drawn: List<RuledCut>,
  angle: Angle,
) {
  var stretches = Map<(Int, Int, Int), Seconds>()
  for cut in drawn {
    for mark in min(cut.from, cut.to)..max(cut.from, cut.to) {
      stretches[(cut.setting.group, cut.ruler, mark)] = cut.setting.seconds
    }
  }

  // Rounding its ends can change a stretch by up to one and a half of the last place.
  (places, mm, seconds) = each((3, Mm(0.002), Seconds(0.001)), (2, Mm(0.02), Seconds(0.002)))
  drawing = Drawing { cut: drawn.map(cut => cut.layer(angle, places)) }
  if stretches.is_empty() {
    expect in_sample(drawing) fails :nothing_to_do
    return
  }

  found = in_sample(drawing)
  expect (found.cut_length.charged - Mm(10) * stretches.size).abs() <= mm * stretches.size
  expect (found.seconds.cutting - stretches.values().sum()).abs() <= seconds * stretches.size
}

test "a shared slanted edge is charged once, though its ends have two decimal places" {
  found = in_demo(cuts([line(0, 0, 95.63, 29.24), line(9.56, 2.92, 86.07, 26.31)]))
  expect found.cut_length == CutLengths { drawn: 180.006, charged: 100 }
  expect found.seconds.cutting == 6.667
}

const frame = rectangle(-50, -50, 50, 50)

test "reordering, reversing, halving or repeating cuts changes only the drawn length" (
  grid: List<GridLine>,
) {
  lines = frame + grid.map(each => each.scaled(25))
  var messy = List<Line>()
  for at, cut in reverse lines {
    middle = Point((cut.from.x + cut.to.x).div(2, :down), (cut.from.y + cut.to.y).div(2, :down))
    messy.push(Line { from: cut.to, to: middle })
    messy.push(if at % 2 == 0 { cut } else { Line { from: cut.from, to: middle } })
  }

  (clean, found) = (in_sample(cuts(lines)), in_sample(cuts(messy)))
  expect found == Quote {
    ..clean,
    cut_length: CutLengths { ..clean.cut_length, drawn: found.cut_length.drawn },
  }
}

fn drawing_at(origin: Point, lines: [Line], arcs: [(Cell, Cell, Angle, Angle)]) -> Drawing {
  cuts(
    moved(lines, origin),
    arcs.map(((x, y, start, sweep)) => {
      Arc { center: moved_point(Point(Mm(25 * x), Mm(25 * y)), origin), radius: 25, start, sweep }
    }),
  )
}

test "moving a drawing on the page doesn't change its quote" (
  grid: List<GridLine>,
  arcs: List<(Cell, Cell, Angle, Angle)>,
  x: i16,
  y: i16,
) {
  lines = frame + grid.map(each => each.scaled(25))
  origin = Point(Mm.units(1001 * Int(x)), Mm.units(1001 * Int(y)))
  expect in_sample(drawing_at(origin, lines, arcs))
    == in_sample(drawing_at(Point(0, 0), lines, arcs))
}

test "cuts 0.03 mm apart are one, and 0.031 mm apart are two, anywhere on the page" {
  (gap, charged) = each((Mm(0.03), Mm(100)), (Mm(-0.03), Mm(100)), (Mm(0.031), Mm(200)))
  place = each(Mm(0), Mm(7), Mm(100.1), Mm(-333.333), Mm(999_899.9))
  level = [line(0, 0, 100, 0), line(0, gap, 100, gap)]
  upright = [line(0, 0, 0, 100), line(gap, 0, gap, 100)]
  drawn = moved(each(level, upright), Point(place, place))
  expect in_sample(cuts(drawn)).cut_length == CutLengths { drawn: 200, charged }
}

test "in a stack of level cuts, only one that's kept stands in for another" {
  (count, gap, charged) = each((3, Mm(0.03), Mm(200)), (21, Mm(0.05), Mm(2100)))
  stack = List.filled_by(count, n => line(0, gap * n, 100, gap * n))
  expect in_demo(cuts(stack)).cut_length.charged == charged
}

test "cuts that start together are one, unless they drift more than 0.03 mm apart" {
  close = [line(0, 0, 100, 0.006), line(0, 0, 80, 0), line(-50, 0, 0, 0)]
  expect in_demo(cuts(close)).cut_length.charged == 150
  expect in_demo(cuts([line(0, 0, 100, 0), line(0, 0, 80, 0.1)])).cut_length.charged == 180
}

test "moving cuts that are nearly in line doesn't change their quote" (
  near: List<NearLine>,
  rise: Cell,
  x: i16,
  y: i16,
) {
  lines = frame + near.map(each => each.along(20, Mm(7.501) * rise))
  origin = Point(Mm.units(30_001 * Int(x)), Mm.units(30_001 * Int(y)))
  expect in_sample(cuts(moved(lines, origin))) == in_sample(cuts(lines))
}

// Rounding can move the end of a cut this many microns, in x and in y.
type Slip = Int where -2 <= it <= 2

// One step to the right along a path, and how the cut that it makes is drawn the second time.
data Step { rise: Cell, slips: [(Slip, Slip); 4], is_halved: Bool }

fn Step.redrawn(self, cut: Line) -> List<Line> {
  middle = Point((cut.from.x + cut.to.x).div(2, :down), (cut.from.y + cut.to.y).div(2, :down))
  ends = List.filled_by(4, at => {
    (x, y) = @slips[at]
    moved_point([cut.from, middle, middle, cut.to][at], Point(Mm.units(x), Mm.units(y)))
  })

  if not @is_halved { return [Line { from: ends[0], to: ends[3] }] }
  [Line { from: ends[0], to: ends[1] }, Line { from: ends[2], to: ends[3] }]
}

test "drawing a path again, with its ends rounded differently, adds no time of any kind" (
  steps: [Step; 8],
) {
  unit = each(Mm(1), Mm(10))

  // The path begins at the head's home, or a slip could settle a tie for the nearest cut.
  var path: List<Line> = [line(-50, -100, 0, 0)]
  var again = List<Line>(), from = Point(0, 0)
  for step in steps {
    cut = Line { from, to: moved_point(from, Point(unit * 3, unit * (step.rise + 1))) }
    path.push(cut)
    again.extend(step.redrawn(cut))
    from = cut.to
  }

  // A single needless stop would take 0.05 s.
  (once, twice) = (scored_on_large_bed(path), scored_on_large_bed(path + again))
  expect (twice.seconds.total - once.seconds.total).abs() <= 0.005
}

test "extreme shapes, speeds and prices are quoted or refused, with no panic" (
  lines: List<Line>,
  arc: Arc?,
  settings: CutSettings,
  travel_speed: Speed,
  acceleration: Acceleration,
  price: Price,
) {
  bed = Dimensions { width: 1_000_000, height: 1_000_000 }
  var space = Space {
    ..sample_space(),
    bed,
    travel_speed,
    acceleration,
    price_per_minute: price,
    tube_wear_per_hour: price,
  }

  edit plywood = space.materials["plywood"]
  plywood.sheet = bed
  plywood.sheet_price = price
  plywood.cut["through"] = settings
  found = quote(space, cuts(lines, [arc].filter_map(each => each)), "plywood") catch _ { return }
  expect found.seconds.full_power <= found.seconds.total + 0.001
}
