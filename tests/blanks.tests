// Whole quotes for drawings with marks that burn nothing, or next to nothing.
import /src/billing { Cost }
import /src/drawings { Area, CutLayer, Drawing }
import /src/geometry { Arc, Length, Line, Mm, Outline, Point }
import /src/laser { Quote }
import /src/quoting { engraved_in_demo, in_demo, in_sample, refusal_in_demo }
import /src/samples {
  Cell, GridLine, box, cuts, filled, line, moved_point, rectangle, sample_space,
}
import /src/sheet { Piece }

test "a drawing that burns nothing gets no quote" {
  expect in_sample(each(Drawing {}, cuts([]), cuts([line(1, 1, 1, 1)]))) fails :nothing_to_do
}

fn engraved_with_spacing(outline: Outline, line_spacing: Length) -> Quote {
  var space = sample_space()
  space.materials["plywood"].engrave["fill"].line_spacing = line_spacing
  laser.quote(space, Drawing { engrave: [Area { setting: "fill", outline }] }, "plywood")
}

test "a flat outline gets no quote, at any slant" {
  outline: Outline = each(
    [Point(0, 0), Point(5, 0), Point(9, 0)],
    [Point(0, 0), Point(0, 5), Point(0, 9)],
    [Point(14.25, 7.125), Point(0, 21.375), Point(7.125, 14.25)],
    [Point(3, 3), Point(3, 3), Point(3, 3)],
  )

  expect engraved_with_spacing(outline, each(Mm(0.5), Mm(0.1), Mm(0.085))) fails :nothing_to_do
}

test "an outline that comes back the way it went gets no quote" (
  corners: List<(Cell, Cell)>,
  width: u8,
  height: u8,
) {
  (across, up) = (Mm.units(123 * Int(width)), Mm.units(77 * Int(height)))
  out = ([(0, 0)] + corners.map(((x, y)) => (Int(x), Int(y))) + [(1, 1)])

  // The way back also stops halfway along each edge.
  var outline = out.map(((x, y)) => Point(across * 2 * x, up * 2 * y))
  for at in reverse 1..out.size {
    outline.push(Point(across * (out[at].0 + out[at - 1].0), up * (out[at].1 + out[at - 1].1)))
    outline.push(outline[at - 1])
  }

  expect engraved_with_spacing(outline, 0.5) fails :nothing_to_do
}

test "an outline that's a micron from being flat is quoted" {
  sliver: Outline = [Point(14.25, 7.125), Point(0, 21.375), Point(7.126, 14.25)]
  expect engraved_with_spacing(sliver, 0.5).seconds.engraving == 5.8
}

const small_square = rectangle(0, 0, 50, 50)

fn dot(x: Mm, y: Mm) -> Line { line(x, y, x, y) }

fn square_and_flat_area(setting: Str) -> Drawing {
  flat = Area { setting, outline: [Point(25, 0), Point(25, 200), Point(25, 390)] }
  Drawing { ..cuts(small_square), engrave: [flat] }
}

test "a dot or an arc of no sweep doesn't change a square's quote" {
  alone = in_demo(cuts(small_square))
  expect alone.seconds.total == 13.353
  expect alone.sheet_used == Piece { width: 60, height: 60 }
  expect alone.cost == Cost { machine_time: 0.5, sheet: 0.12, tube_wear: 0.01, total: 0.63 }

  drawing = each(
    cuts(small_square + [dot(550, 350)]),
    cuts(small_square + [dot(-200, -100)]),
    cuts(small_square, [Arc { center: Point(300, 300), radius: 10, sweep: 0 }]),
  )

  expect in_demo(drawing) == alone
}

test "a flat area doesn't change a square's quote" {
  expect in_demo(square_and_flat_area("fill")) == in_demo(cuts(small_square))
}

test "a dot doesn't have to fit the sheet" {
  expect in_demo(cuts(small_square + [dot(550, 350)]), "acrylic-6mm").cost
    == Cost { machine_time: 0.5, sheet: 0.48, tube_wear: 0.04, total: 1.02 }
  expect in_demo(cuts([dot(0, 0), dot(550, 350)]), "acrylic-6mm") fails :nothing_to_do
}

test "what burns nothing still has to fit the bed, and to name a known setting" {
  expect refusal_in_demo(cuts(small_square + [dot(700, 0)]))
    == "the drawing is 700 x 50 mm, but the bed is 600 x 400 mm"

  material = each("plywood-3mm", "acrylic-6mm")
  expect in_demo(square_and_flat_area("deep"), material) fails :unknown_engrave_setting("deep")

  var drawing = cuts(small_square)
  drawing.cut.push(CutLayer { setting: "deep", lines: [dot(550, 350)] })
  expect in_demo(drawing, material) fails :unknown_cut_setting("deep")
}

type Blank = dot | arc | layer | flat_area | all_hole | between_rows

test "marks that burn nothing change no figure, wherever they are" (
  grid: List<GridLine>,
  blanks: List<(Blank, GridLine)>,
) {
  triangle = Area { setting: "fill", outline: [Point(0, 0), Point(9, 0), Point(0, 2)] }
  clean = Drawing { ..cuts(grid.map(each => each.scaled(5))), engrave: [triangle] }
  var marked = copy clean
  for (blank, place) in blanks {
    Line { from, to } = place.scaled(25)

    // Its only row passes through the point where its two halves meet.
    hourglass = [Point(0, 0), Point(9, 0), Point(0, 0.1), Point(9, 0.1)]
    match blank {
      :dot => marked.cut[0].lines.insert(0, dot(from.x, from.y))
      :arc => marked.cut[0].arcs.push(Arc { center: from, radius: 140, start: 90, sweep: 0 })
      :layer => marked.cut.push(CutLayer { setting: "twice", lines: [dot(to.x, to.y)] })
      :flat_area => marked.engrave.insert(0, Area { setting: "fill", outline: [from, to, to] })
      :all_hole => marked.engrave.push(filled(box(9, 2, to.x, to.y), [box(10, 3, to.x, to.y)]))
      :between_rows => marked.engrave.push(Area {
        setting: "fill",
        outline: hourglass.map(corner => moved_point(corner, from)),
      })
    }
  }

  expect in_sample(marked) == in_sample(clean)
}

test "an area that burns anything counts with its whole outline" {
  flag_on_a_pole: Outline = [Point(0, 0), Point(0, 90), Point(20, 90), Point(0, 89)]
  found = engraved_with_spacing(flag_on_a_pole, 0.5)
  expect found.sheet_used == Piece { width: 30, height: 100 }
  expect found.seconds.engraving == 36.2
}

test "an area that its holes take out burns nothing" {
  outline = box(50, 50, 60, 0)
  [a, b, c, d] = outline else panic("it has four corners")
  blank = each(filled(outline, [outline]), filled(outline, [[a, b, c], [c, d, a]]))
  expect engraved_in_demo([blank]) fails :nothing_to_do

  square = filled(box(50, 50, 0, 0))
  expect engraved_in_demo([square, blank]) == engraved_in_demo([square])
}
