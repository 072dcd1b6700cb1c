import ./geometry { Mm, Outline, Point, Shape, outline_bounds }
import ./makerspace { EngraveSettings }
import ./samples { Cell, Corners, sample_space, vector_to }

// At this speed, turning round at the end of a row takes 0.2 s.
const fill = EngraveSettings { speed: 100, power: 50, line_spacing: 0.1 }
const strip: Outline = [Point(0, 0), Point(50, 0), Point(50, 10), Point(0, 10)]

// Returns the times for sweeping and for burning.
fn times(outline: Outline, settings: EngraveSettings = fill) -> (F64, F64) {
  var head = Head(sample_space())
  found = estimate(edit head, Patch(settings, [Shape { outline }]), outline_bounds(outline))
  (found.sweeping.round_to(4), found.burning.round_to(4))
}

test "a wide area is quicker than the same one on end" {
  expect times(strip) == (70.0, 50.0)
  expect times(strip.map(point => Point(point.y, point.x))) == (150.0, 50.0)
}

expect times(strip, EngraveSettings { ..fill, passes: 2 }) == (140.0, 100.0)
expect times([Point(0, 0), Point(5, 0), Point(9, 0)]) == (0.0, 0.0)

test "a part of a row takes a whole sweep" {
  expect times(strip, EngraveSettings { ..fill, line_spacing: 3 }) == (2.8, 2.0)
}

test "the head crosses a notch with the beam off" {
  notch: List<Point> = [Point(40, 10), Point(40, 5), Point(10, 5), Point(10, 10)]
  expect times(strip[..3] + notch + strip[3..]) == (70.0, 35.0)
}

test "a triangle's burning time follows its area" (corners: [(i8, i8); 3]) {
  outline = corners.map(((x, y)) => Point(geometry.Mm(x), geometry.Mm(y)))
  [a, b, c] = outline.map(vector_to) else panic("it has three corners")
  area = (b - a).cross(c - a).abs() / 2.0
  expect (times(outline).1 - area / 10.0).abs() < 0.001
}

// Counts the edges to the right of a spot, in millimeters, to see if it's inside.
fn is_inside(outline: Outline, x: F64, y: F64) -> Bool {
  var is_odd = false
  for at, corner in outline {
    (a, b) = (vector_to(corner), vector_to(outline[(at + 1) % outline.size]))
    if (a.y > y) != (b.y > y) and x < a.x + (b.x - a.x) * (y - a.y) / (b.y - a.y) {
      is_odd = not is_odd
    }
  }

  is_odd
}

test "any outline burns what's inside it by the even-odd rule, and nothing if it has no inside" (
  cells: [(Cell, Cell); 6],
) {
  outline = cells.map(((x, y)) => Point(geometry.Mm(5 * x), geometry.Mm(5 * y)))
  var inside = 0
  for row in 0..20 {
    for column in 0..200 {
      if is_inside(outline, F64(column) / 10.0 - 9.9499, F64(row) - 9.5) { inside += 1 }
    }
  }

  // At a millimeter a second, each spot stands for 0.1 s. A crossing is within half a spot.
  (_, burning) = times(outline, EngraveSettings { ..fill, speed: 1, line_spacing: 1 })
  expect (burning - F64(inside) / 10.0).abs() <= 20.0 * 6.0 * 0.05
  expect (burning == 0.0) == (inside == 0)
}

test "the largest outline is measured without overflow" {
  corner: geometry.Coordinate = 1_000_000
  outline = [Point(-corner, -corner), Point(corner, -corner), Point(corner, corner)]
  expect times(outline, EngraveSettings { ..fill, line_spacing: 1000 }).1 == 20_000_000.0
}

// Corners are 6 mm apart, and a row's middle is often level with one.
fn outline_of(corners: Corners) -> Outline {
  corners[..].map(((x, y)) => Point(Mm(6 * x), Mm(6 * y)))
}

fn xs_at(outline: Outline, y: F64) -> List<F64> {
  var xs = List<F64>()
  for at, corner in outline {
    (a, b) = (vector_to(corner), vector_to(outline[(at + 1) % outline.size]))
    if (a.y > y) != (b.y > y) { xs.push(a.x + (b.x - a.x) * (y - a.y) / (b.y - a.y)) }
  }

  xs
}

// Returns a row's swept and burned lengths, by trying a spot between each two crossings.
fn plain_row(shapes: [Shape], y: F64) -> (F64, F64) {
  outer = shapes.flat_map(shape => xs_at(shape.outline, y)).sorted()
  xs = (outer + shapes.flat_map(shape => shape.holes.flat_map(hole => xs_at(hole, y)))).sorted()
  var burned = 0.0
  for at in 1..xs.size {
    x = (xs[at - 1] + xs[at]) / 2.0
    is_on = shapes.any(shape => {
      is_inside(shape.outline, x, y) and not shape.holes.any(hole => is_inside(hole, x, y))
    })

    if is_on { burned += xs[at] - xs[at - 1] }
  }

  (if outer.is_empty() { 0.0 } else { outer[outer.size - 1] - outer[0] }, burned)
}

test "a patch's times are those of trying each shape and hole on each row" (
  first: Corners,
  more: List<(Corners, [Corners?; 3])>,
) {
  shapes = [Shape { outline: outline_of(first) }] + more.first_items(5).map(((outline, holes)) => {
    Shape {
      outline: outline_of(outline),
      holes: holes.filter_map(hole => hole.map(corners => outline_of(corners))),
    }
  })

  spacing = each(1, 5, 12)
  patch =
    Patch(EngraveSettings { speed: 100, power: 50, line_spacing: Mm(spacing), passes: 2 }, shapes)
  (bottom, height) = (F64(patch.bounds.bottom), F64(patch.bounds.height()))
  var swept = 0.0, burned = 0.0, rows = 0
  while F64(rows * spacing) < height { rows += 1 }
  for row in 0..rows {
    lengths = plain_row(shapes, bottom + height * (F64(row) + 0.5) / F64(rows))
    swept += lengths.0
    burned += lengths.1
  }

  // At this acceleration, turning round takes 2 s.
  var head = Head(makerspace.Space { ..sample_space(), acceleration: 100 })
  found = estimate(edit head, patch, patch.bounds)
  expect (found.sweeping - 2.0 * (swept / 100.0 + 2.0 * F64(rows))).abs() < 1e-5
  expect (found.burning - 2.0 * burned / 100.0).abs() < 1e-5
}
