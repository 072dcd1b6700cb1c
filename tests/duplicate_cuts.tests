// Whole quotes for straight cuts that overlap. Those for curves are in fine_curves.tests.
import /src/billing { Seconds }
import /src/drawings { CutLayer, Drawing }
import /src/geometry { Angle, Line, Mm, Point }
import /src/laser { Quote }
import /src/quoting { in_demo, in_sample, scored_on_large_bed }
import /src/samples {
  Cell, GridLine, NearLine, Places, cuts, frame, line, moved, moved_point, rounded,
}
import /src/timing { CutLengths }

// The first two have the same settings. `seconds` is for cutting 10 mm, in all its passes.
table Setting | group: Int | seconds: Seconds {
  through     | 0          | 1
  outline     | 0          | 1
  twice       | 1          | 2
  score       | 2          | 0.2
}

// A cut from one mark to another, along one of a few lines that are ruled every 10 mm.
type Ruler = Int where 0 <= it <= 2
data RuledCut { setting: Setting, ruler: Ruler, from: Cell, to: Cell }

fn RuledCut.layer(self, angle: Angle, places: Places) -> CutLayer {
  along = geometry.direction(angle).scale(10.0)
  ends = [@from, @to].map(mark => {
    x = along.x * F64(mark) - along.y * F64(@ruler) + 100.1234
    y = along.y * F64(mark) + along.x * F64(@ruler) - 7.6545
    Point(rounded(x, places), rounded(y, places))
  })

  CutLayer { setting: @setting.name, lines: [Line { from: ends[0], to: ends[1] }] }
}

test "at any slant, each stretch is charged once for each of its settings" (
  drawn: List<RuledCut>,
  angle: Angle,
) {
  var stretches = Map<(Int, Int, Int), Seconds>()
  for cut in drawn {
    for mark in min(cut.from, cut.to)..max(cut.from, cut.to) {
      stretches[(cut.setting.group, cut.ruler, mark)] = cut.setting.seconds
    }
  }

  // Rounding its ends can change a stretch by up to one and a half of the last place.
  (places, mm, seconds) = each((3, Mm(0.002), Seconds(0.001)), (2, Mm(0.02), Seconds(0.002)))
  drawing = Drawing { cut: drawn.map(cut => cut.layer(angle, places)) }
  if stretches.is_empty() {
    expect in_sample(drawing) fails :nothing_to_do
    return
  }

  found = in_sample(drawing)
  expect (found.cut_length.charged - Mm(10) * stretches.size).abs() <= mm * stretches.size
  expect (found.seconds.cutting - stretches.values().sum()).abs() <= seconds * stretches.size
}

test "a shared slanted edge is charged once, though its ends have two decimal places" {
  found = in_demo(cuts([line(0, 0, 95.63, 29.24), line(9.56, 2.92, 86.07, 26.31)]))
  expect found.cut_length == CutLengths { drawn: 180.006, charged: 100 }
  expect found.seconds.cutting == 6.667
}

test "reordering, reversing, halving or repeating cuts changes only the drawn length" (
  grid: List<GridLine>,
) {
  lines = frame + grid.map(each => each.scaled(25))
  var messy = List<Line>()
  for at, cut in reverse lines {
    middle = Point((cut.from.x + cut.to.x).div(2, :down), (cut.from.y + cut.to.y).div(2, :down))
    messy.push(Line { from: cut.to, to: middle })
    messy.push(if at % 2 == 0 { cut } else { Line { from: cut.from, to: middle } })
  }

  (clean, found) = (in_sample(cuts(lines)), in_sample(cuts(messy)))
  expect found == Quote {
    ..clean,
    cut_length: CutLengths { ..clean.cut_length, drawn: found.cut_length.drawn },
  }
}

test "cuts 0.03 mm apart are one, and 0.031 mm apart are two, anywhere on the page" {
  (gap, charged) = each((Mm(0.03), Mm(100)), (Mm(-0.03), Mm(100)), (Mm(0.031), Mm(200)))
  place = each(Mm(0), Mm(7), Mm(100.1), Mm(-333.333), Mm(999_899.9))
  level = [line(0, 0, 100, 0), line(0, gap, 100, gap)]
  upright = [line(0, 0, 0, 100), line(gap, 0, gap, 100)]
  drawn = moved(each(level, upright), Point(place, place))
  expect in_sample(cuts(drawn)).cut_length == CutLengths { drawn: 200, charged }
}

test "in a stack of level cuts, only one that's kept stands in for another" {
  (count, gap, charged) = each((3, Mm(0.03), Mm(200)), (21, Mm(0.05), Mm(2100)))
  stack = List.filled_by(count, n => line(0, gap * n, 100, gap * n))
  expect in_demo(cuts(stack)).cut_length.charged == charged
}

test "cuts that start together are one, unless they drift more than 0.03 mm apart" {
  close = [line(0, 0, 100, 0.006), line(0, 0, 80, 0), line(-50, 0, 0, 0)]
  expect in_demo(cuts(close)).cut_length.charged == 150
  expect in_demo(cuts([line(0, 0, 100, 0), line(0, 0, 80, 0.1)])).cut_length.charged == 180
}

test "moving cuts that are nearly in line doesn't change their quote" (
  near: List<NearLine>,
  rise: Cell,
  x: i16,
  y: i16,
) {
  lines = frame + near.map(each => each.along(20, Mm(7.501) * rise))
  origin = Point(Mm.units(30_001 * Int(x)), Mm.units(30_001 * Int(y)))
  expect in_sample(cuts(moved(lines, origin))) == in_sample(cuts(lines))
}

// Rounding can move the end of a cut this many microns, in x and in y.
type Slip = Int where -2 <= it <= 2

// One step to the right along a path, and how the cut that it makes is drawn the second time.
data Step { rise: Cell, slips: [(Slip, Slip); 4], is_halved: Bool }

fn Step.redrawn(self, cut: Line) -> List<Line> {
  middle = Point((cut.from.x + cut.to.x).div(2, :down), (cut.from.y + cut.to.y).div(2, :down))
  ends = List.filled_by(4, at => {
    (x, y) = @slips[at]
    moved_point([cut.from, middle, middle, cut.to][at], Point(Mm.units(x), Mm.units(y)))
  })

  if not @is_halved { return [Line { from: ends[0], to: ends[3] }] }
  [Line { from: ends[0], to: ends[1] }, Line { from: ends[2], to: ends[3] }]
}

test "drawing a path again, with its ends rounded differently, adds no time of any kind" (
  steps: [Step; 8],
) {
  unit = each(Mm(1), Mm(10))

  // The path begins at the head's home, or a slip could settle a tie for the nearest cut.
  var path: List<Line> = [line(-50, -100, 0, 0)]
  var again = List<Line>(), from = Point(0, 0)
  for step in steps {
    cut = Line { from, to: moved_point(from, Point(unit * 3, unit * (step.rise + 1))) }
    path.push(cut)
    again.extend(step.redrawn(cut))
    from = cut.to
  }

  // A single needless stop would take 0.05 s.
  (once, twice) = (scored_on_large_bed(path), scored_on_large_bed(path + again))
  expect (twice.seconds.total - once.seconds.total).abs() <= 0.005
}
