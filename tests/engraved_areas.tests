// Whole quotes for engraved areas, with their patches and holes, in the demo's space.
import random
import /src/billing { Cost, Seconds }
import /src/drawings { Area, Drawing }
import /src/geometry { Mm, Outline, Point }
import /src/laser { Quote }
import /src/quoting { engraved_in_demo, in_demo, refusal_in_demo }
import /src/samples { Cell, Corners, box, demo_space, filled, moved_point }
import /src/sheet { Piece }
import /src/timing { Engraved, Times }

fn Quote.beam_times(self) -> (Seconds, Seconds) { (@seconds.engraving, @seconds.full_power) }

const square = filled(box(50, 50, 0, 0))

test "a line of letters is swept straight across" {
  found = engraved_in_demo(List.filled_by(20, n => filled(box(7, 10, Mm(10 * n), 0))))
  expect found.engraved == Engraved { patches: 1, rows: 100 }
  expect found.beam_times() == (85.667, 11.667)
  expect found.seconds.travel == 0.758
  expect found.cost == Cost { machine_time: 1, sheet: 0.14, tube_wear: 0.01, total: 1.15 }
}

test "areas are neighbors up to exactly the widest gap in x, and if they touch in y" {
  (corner, patches, rows, travel) = each(
    (Point(70, 0), 1, 100, Seconds(0.369)),
    (Point(70.001, 0), 2, 200, Seconds(0.672)),
    (Point(0, 10), 1, 200, Seconds(0.173)),
    (Point(0, 10.001), 2, 200, Seconds(0.288)),
  )

  found = engraved_in_demo([filled(box(10, 10, 0, 0)), filled(box(10, 10, corner.x, corner.y))])
  expect found.engraved == Engraved { patches, rows }
  expect found.seconds.travel == travel
  expect found.seconds.engraving == 46.667
}

test "a neighbor's neighbor is in the same patch" {
  found = engraved_in_demo(
    [Point(0, 0), Point(140, 0), Point(70, 5)].map(at => filled(box(10, 10, at.x, at.y)))
  )
  expect found.engraved == Engraved { patches: 1, rows: 150 }
  expect found.seconds.engraving == 81.667
}

test "an overlap is charged once for each of its settings" {
  alone = engraved_in_demo([square])
  expect alone.engraved == Engraved { patches: 1, rows: 500 }
  expect alone.beam_times() == (183.333, 20.833)
  expect alone.cost.total == 2.14
  expect engraved_in_demo([square, square]) == alone
  expect engraved_in_demo([square, Area { ..square, setting: "logo" }]) == alone

  darkened = engraved_in_demo([square, Area { ..square, setting: "dark" }])
  expect darkened.engraved == Engraved { patches: 2, rows: 1000 }
  expect darkened.beam_times() == (366.667, 62.5)

  staggered = engraved_in_demo([square, filled(box(50, 50, 25, 25))])
  expect staggered.engraved == Engraved { patches: 1, rows: 750 }
  expect staggered.beam_times() == (295.833, 36.458)
}

test "a hole turns the beam off, and changes neither the time nor the sheet" {
  middle = box(30, 30, 10, 10)
  (area, full_power) = each(
    (filled(square.outline, [middle]), Seconds(13.333)),
    (filled(square.outline, [middle, middle]), Seconds(13.333)),
    (filled(square.outline, [middle, box(20, 30, 30, 10)]), Seconds(10.833)),
    (filled(square.outline, [box(60, 50, 40, 0)]), Seconds(16.667)),
    (filled(square.outline, [box(110, 300, -100, -100)]), Seconds(16.667)),
    (filled(square.outline, [box(10, 10, -100, 20)]), Seconds(20.833)),
  )

  (solid, found) = (engraved_in_demo([square]), engraved_in_demo([area]))
  expect found.seconds == Times { ..solid.seconds, engraving: 183.333, full_power }
  expect found.sheet_used == Piece { width: 60, height: 60 }
}

test "a hole has to fit the bed, but not the sheet" {
  wide = filled(square.outline, [box(660, 50, 40, 0)])
  expect refusal_in_demo(Drawing { engrave: [wide] })
    == "the drawing is 700 x 50 mm, but the bed is 600 x 400 mm"

  large = Drawing { engrave: [filled(square.outline, [box(560, 400, 40, 0)])] }
  expect in_demo(large, "acrylic-6mm").sheet_used == Piece { width: 60, height: 60 }
}

test "another area may fill part of a hole" {
  found =
    engraved_in_demo([Area { ..square, holes: [box(30, 30, 10, 10)] }, filled(box(10, 10, 20, 20))])
  expect found.beam_times() == (183.333, 14.167)
  expect (found.sheet_used.width, found.sheet_used.height) == (60, 60)
}

test "a frame costs the same with a hole or as four bars" {
  frame = engraved_in_demo([filled(box(200, 100, 0, 0), [box(190, 90, 5, 5)])])
  expect frame.engraved == Engraved { patches: 1, rows: 1000 }
  expect frame.beam_times() == (866.667, 24.167)
  expect frame.seconds.travel == 0.845
  expect frame.cost == Cost { machine_time: 7.5, sheet: 0.77, tube_wear: 0.03, total: 8.3 }

  bars = [box(200, 5, 0, 0), box(200, 5, 0, 95), box(5, 90, 0, 5), box(5, 90, 195, 5)]
  expect engraved_in_demo(bars.map(bar => filled(bar))) == frame
}

test "the rows are those of the patch, and not of each area" {
  found = engraved_in_demo(List.filled_by(10, n => filled(box(35, 1, 0, Mm(n)))), "acrylic-6mm")
  expect found.engraved == Engraved { patches: 1, rows: 118 }
  expect found.beam_times() == (39.333, 2.36)
}

test "a row along the seam between two areas meets only the upper one" {
  found = engraved_in_demo([filled(box(300, 0.05, 0, 0)), filled(box(120, 0.05, 0, 0.05))])
  expect found.engraved == Engraved { patches: 1, rows: 1 }
  expect found.beam_times() == (0.6, 0.1)
}

test "an area that burns nothing links no others, but one that only its patch's rows miss does" {
  apart: List<Area> = [square, filled(box(50, 50, 150, 0))]
  sliver = box(10, 0.01, 95, 0)
  expect engraved_in_demo(apart + [filled(sliver, [sliver])]) == engraved_in_demo(apart)

  linked = engraved_in_demo(apart + [filled(sliver)])
  expect linked.engraved == Engraved { patches: 1, rows: 500 }
  expect linked.seconds.full_power == engraved_in_demo(apart).seconds.full_power
}

test "a patch's rows can miss thin areas, so that linking them lowers the price" {
  bars = List.filled_by(100, n => filled(box(500, 0.04, 0, Mm(n))))
  apart = engraved_in_demo(bars)
  expect apart.engraved == Engraved { patches: 100, rows: 100 }
  expect (apart.seconds.full_power, apart.cost.total) == (41.667, 5.4)

  linked = engraved_in_demo(bars + [filled(box(1, 100, 0, 0))])
  expect linked.engraved == Engraved { patches: 1, rows: 1000 }
  expect (linked.seconds.full_power, linked.cost.total) == (0.833, 3.88)
}

test "a row waits for the step to the next, if that's slower than turning round" {
  var space = demo_space()
  edit fill = space.materials["plywood-3mm"].engrave["fill"]
  fill.speed = 30
  fill.line_spacing = 1
  found = laser.quote(space, Drawing { engrave: [filled(box(10, 10, 0, 0))] }, "plywood-3mm")
  expect (found.engraved.rows, found.seconds.engraving) == (10, 3.698)
}

type Setting = fill | logo | dark

// These often overlap, touch, or are exactly the widest gap apart.
data Mark { setting: Setting, place: (Cell, Cell), outline: Corners, holes: [Corners?; 3] }

fn Mark.outline_of(self, corners: Corners) -> Outline {
  corners[..].map(((x, y)) => Point(Mm(10 * x + 50 * @place.0), Mm(0.175) * (y + 3 * @place.1)))
}

// One more area makes sure that something burns.
fn areas_of(marks: [Mark]) -> List<Area> {
  marks.map(mark => Area {
    setting: mark.setting.name,
    outline: mark.outline_of(mark.outline),
    holes: mark.holes.filter_map(hole => hole.map(corners => mark.outline_of(corners))),
  }) + [filled(box(1, 0.1, 0, 0))]
}

test "the order of the areas, or of their holes, changes no figure" (marks: List<Mark>, seed: u32) {
  var rng = random.new(seed), shuffled = areas_of(marks)
  rng.shuffle(edit shuffled)
  for edit area in shuffled { rng.shuffle(edit area.holes) }
  expect engraved_in_demo(shuffled) == engraved_in_demo(areas_of(marks))
}

test "drawing areas again changes no figure, from any corner and either way round" (
  marks: List<Mark>,
) {
  areas = areas_of(marks)
  again = List.filled_by(areas.size, at => {
    outline = areas[at].outline[at % 4..] + areas[at].outline[..at % 4]
    Area { ..areas[at], outline: if at % 3 == 1 { outline.reversed() } else { outline } }
  })

  expect engraved_in_demo(areas + again) == engraved_in_demo(areas)
}

test "moving areas and their holes on the page changes no figure" (
  marks: List<Mark>,
  x: i16,
  y: i16,
) {
  offset = Point(Mm.units(30_001 * Int(x)), Mm.units(30_001 * Int(y)))
  moved = areas_of(marks).map(area => Area {
    setting: area.setting,
    outline: area.outline.map(corner => moved_point(corner, offset)),
    holes: area.holes.map(hole => hole.map(corner => moved_point(corner, offset))),
  })

  expect engraved_in_demo(moved) == engraved_in_demo(areas_of(marks))
}
