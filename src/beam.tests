// The part of a row that's inside one border.
type Few = Int where 0 <= it <= 2
type Spot = Int where -8 <= it <= 8
data Stretch { shape: Few, number: Few, from: Spot, to: Spot }

fn Stretch.border(self) -> Border { Border { shape: @shape, number: @number } }

fn is_within(stretches: [Stretch], border: Border, x: Int) -> Bool {
  stretches.count(each => each.border() == border and (each.from <= x) != (each.to <= x)) % 2 == 1
}

test "row after row, the beam is on inside any outline that has no hole there" (
  rows: [List<Stretch>; 3],
) {
  var beam = Beam([2, 2, 2])
  for stretches in rows {
    var expected = 0
    for x in -8..8 {
      is_on = [0, 1, 2].any(shape => {
        [0, 1, 2].all(number => is_within(stretches, Border { shape, number }, x) == (number == 0))
      })

      if is_on { expected += 1 }
    }

    crossings = stretches.flat_map(each => {
      [each.from, each.to].map(x => Crossing { x, border: each.border() })
    })

    expect beam.sweep(crossings.sorted_by(each => each.x)) == expected
  }
}
