// Whole quotes for jobs that only fit the bed sideways, in the demo's space.
import json
import /src/billing { Cost }
import /src/drawings { Area, Drawing }
import /src/geometry { Angle, Arc, Bounds, Degrees, Line, Mm, Outline, Point }
import /src/laser { Quote }
import /src/quoting { in_demo, refusal_in_demo }
import /src/samples {
  Cell, Corners, GridLine, box, cuts, demo_space, filled, line, moved_point, rectangle,
}
import /src/sheet { Piece }
import /src/timing { Engraved }

fn panel(width: Mm, height: Mm) -> Drawing { cuts(rectangle(0, 0, width, height)) }

test "an upright panel is turned, and has the figures of a level one" {
  found = in_demo(panel(300, 500))
  expect found.turned
  expect found.cut_length.charged == 1600
  expect found.seconds.total == 106.687
  expect found.sheet_used == Piece { width: 510, height: 310 }
  expect found.cost == Cost { machine_time: 1, sheet: 5.27, tube_wear: 0.08, total: 6.35 }
  expect in_demo(panel(500, 300)) == Quote { ..found, turned: false }
}

test "exactly the bed's size fits, either way round" {
  found = in_demo(panel(400, 600))
  expect found.turned
  expect found.cost == Cost { machine_time: 1.5, sheet: 8, tube_wear: 0.09, total: 9.59 }
  expect in_demo(panel(600, 400)) == Quote { ..found, turned: false }
}

test "a drawing that fits neither way is refused, with its size as drawn" {
  (drawing, size) = each(
    (panel(400.001, 600), "400.001 x 600"),
    (panel(400, 600.001), "400 x 600.001"),
    (panel(450, 450), "450 x 450"),
  )

  expect refusal_in_demo(drawing) == "the drawing is {size} mm, but the bed is 600 x 400 mm"
}

test "a job whose arc ends half a micron past the bed's size is turned" {
  arc = Arc { center: Point(0, 0), radius: 100.001, start: 90, sweep: 30 }
  drawing = cuts([line(0, -250, 350, 250)], [arc])
  expect refusal_in_demo(drawing) == none
  expect in_demo(drawing).turned
}

test "a turned job that's larger than the sheet is refused, with its size as drawn" {
  expect refusal_in_demo(panel(350, 500), "acrylic-6mm")
    == "the drawing is 350 x 500 mm, but the sheet is 600 x 300 mm"

  with_dot = cuts(rectangle(10, 20, 360, 520) + [line(0, 0, 0, 0)])
  expect in_demo(with_dot, "acrylic-6mm") fails :larger_than_sheet(
    Bounds { left: 10, bottom: 20, right: 360, top: 520 },
    _,
  )
}

test "a job that fits as drawn isn't turned, even if that would be cheaper" {
  upright = in_demo(Drawing { engrave: [filled(box(10, 400, 0, 0))] })
  expect not upright.turned
  expect upright.engraved == Engraved { patches: 1, rows: 4000 }
  expect (upright.seconds.engraving, upright.cost.total) == (933.333, 8.3)

  taller = in_demo(Drawing { engrave: [filled(box(10, 400.001, 0, 0))] })
  expect taller.turned
  expect taller.engraved == Engraved { patches: 1, rows: 100 }
  expect (taller.seconds.engraving, taller.cost.total) == (153.334, 1.81)
}

test "a column of letters is swept as one line, holes and all" {
  letters = List.filled_by(20, n => {
    filled(box(30, 20, 0, Mm(25 * n)), [box(20, 10, 5, Mm(25 * n + 5))])
  })

  found = in_demo(Drawing { engrave: letters })
  expect found.turned
  expect found.engraved == Engraved { patches: 1, rows: 300 }
  expect (found.seconds.engraving, found.seconds.travel) == (555, 1.753)
  expect found.seconds.full_power == 66.667
  expect found.sheet_used == Piece { width: 505, height: 40 }
  expect found.cost == Cost { machine_time: 5, sheet: 0.68, tube_wear: 0.06, total: 5.74 }
}

test "the turn is from the x axis toward the y axis" {
  corners = [Point(0, 0), Point(0, 490), Point(200, 490)]
  found = in_demo(Drawing { engrave: corners.map(at => filled(box(10, 10, at.x, at.y))) })
  expect found.turned
  expect found.engraved == Engraved { patches: 3, rows: 300 }
  expect found.seconds.travel == 4.384
}

test "a turned half disc is still one path" {
  arc = Arc { center: Point(0, 0), radius: 250, start: 270, sweep: 60 }
  found = in_demo(cuts([line(0, -250, 0, 250)], [arc, Arc { ..arc, start: 330, sweep: 120 }]))
  expect found.turned
  expect found.cut_length.charged == 1285.398
  expect (found.seconds.travel, found.seconds.total) == (0, 85.703)
  expect found.sheet_used == Piece { width: 510, height: 260 }
  expect found.cost == Cost { machine_time: 1, sheet: 4.42, tube_wear: 0.06, total: 5.48 }
}

test "a job is turned if a line, a far area or a hole makes it too tall" {
  far_area = filled([Point(0, 390), Point(9, 390), Point(0, 400.001)])
  drawing = each(
    cuts([line(0, 0, 0, 500)]),
    Drawing { ..cuts([line(0, 0, 1, 0)]), engrave: [far_area] },
    Drawing { engrave: [filled(box(50, 50, 0, 0), [box(10, 500, 0, 0)])] },
  )

  expect in_demo(drawing).turned
}

test "on an upright bed, it's a wide job that's turned" {
  var space = demo_space()
  swap(edit space.bed.width, edit space.bed.height)
  expect laser.quote(space, panel(500, 300), "plywood-3mm").turned
  expect not laser.quote(space, panel(300, 500), "plywood-3mm").turned
}

test "a mark that burns nothing doesn't turn a job" {
  strip = filled(box(10, 400, 0, 0))
  far = box(10, 10, 0, 490)
  var marked = each(
    cuts([line(0, 500, 0, 500)]),
    cuts([], [Arc { center: Point(0, 500), radius: 5, sweep: 0 }]),
    Drawing { engrave: [filled([Point(0, 0), Point(1, 250), Point(2, 500)])] },
    Drawing { engrave: [filled(far, [far])] },
  )

  marked.engrave.push(strip)
  expect in_demo(marked) == in_demo(Drawing { engrave: [strip] })
}

test "a mark that burns nothing changes no figure of a turned job, but has to fit the bed" {
  sides = rectangle(0, 0, 300, 500)
  expect in_demo(cuts(sides + [line(400, -100, 400, -100)])) == in_demo(cuts(sides))
  expect refusal_in_demo(cuts(sides + [line(450, 0, 450, 0)]))
    == "the drawing is 450 x 500 mm, but the bed is 600 x 400 mm"
}

// Its only row passes through the point where its two halves meet, until it's turned.
fn level_hourglass(y: Mm) -> Area {
  filled([Point(0, y), Point(9, y), Point(0, y + 0.1), Point(9, y + 0.1)])
}

test "a sliver is charged if it burns as the job lies on the bed" {
  tall = panel(300, 500)
  expect in_demo(Drawing { ..tall, engrave: [level_hourglass(0)] }).engraved
    == Engraved { patches: 1, rows: 90 }

  upright_hourglass = filled([Point(0, 0), Point(0, 9), Point(0.1, 0), Point(0.1, 9)])
  expect in_demo(Drawing { ..tall, engrave: [upright_hourglass] }) == in_demo(tall)

  small = panel(50, 50)
  expect in_demo(Drawing { ..small, engrave: [level_hourglass(500)] }) == in_demo(small)
}

test "a sliver that burns as drawn turns a job, even if the rows then miss it" {
  far_hourglass = filled([Point(0, 491), Point(0, 500), Point(0.1, 491), Point(0.1, 500)])
  found = in_demo(Drawing { ..panel(50, 50), engrave: [far_hourglass] })
  expect found == Quote { ..in_demo(panel(50, 50)), turned: true }
}

test "a tall drawing that burns only once it's turned is quoted" {
  found = in_demo(Drawing { engrave: [level_hourglass(0), level_hourglass(500)] })
  expect found.turned
  expect found.engraved == Engraved { patches: 2, rows: 180 }
  expect in_demo(cuts([line(0, 0, 0, 0), line(0, 500, 0, 500)])) fails :nothing_to_do
}

data Sketch {
  lines: List<GridLine>,
  arcs: List<(Cell, Cell, Angle, Angle)>,
  areas: List<(Corners, Corners)>,
}

// A line of 500 mm makes it too tall for the bed. Each point is put through `place`.
fn Sketch.drawn(self, place: fn(Point) -> Point, added_angle: Degrees = 0) -> Drawing {
  lines = [line(0, -250, 0, 250)] + @lines.map(each => each.scaled(50))
  arcs = @arcs.map(((x, y, start, sweep)) => Arc {
    center: place(Point(Mm(50 * x), Mm(50 * y))),
    radius: 50.001,
    start: Degrees.units((start + added_angle).units.floor_mod(360_000)),
    sweep,
  })

  Drawing {
    ..cuts(lines.map(cut => Line { from: place(cut.from), to: place(cut.to) }), arcs),
    engrave: @areas.map(((outline, hole)) => filled(placed(outline, place), [placed(hole, place)])),
  }
}

fn placed(corners: Corners, place: fn(Point) -> Point) -> Outline {
  corners[..].map(((x, y)) => place(Point(Mm(0.175) * x, Mm(70 * y))))
}

test "a turned job has the figures of one that's turned by hand" (sketch: Sketch) {
  by_hand = in_demo(sketch.drawn(point => Point(-point.y, point.x), added_angle: 90))
  expect not by_hand.turned
  expect in_demo(sketch.drawn(point => point)) == Quote { ..by_hand, turned: true }
}

test "moving a turned job on the page changes no figure" (sketch: Sketch, x: i16, y: i16) {
  offset = Point(Mm.units(30_001 * Int(x)), Mm.units(30_001 * Int(y)))
  expect in_demo(sketch.drawn(point => moved_point(point, offset)))
    == in_demo(sketch.drawn(point => point))
}

test "a quote that was saved with no `turned` is read as not turned" {
  found = in_demo(panel(500, 300))
  saved = json.encode(found)
  expect saved.contains(`"turned":false,`)
  expect json.decode<Quote>(saved.replace(`"turned":false,`, "")) == found
}
