// A square centimeter of this costs a cent.
const plywood = Material { sheet: Dimensions { width: 600, height: 300 }, sheet_price: 18 }

fn portion_for(width: Side, height: Side) -> Portion? {
  portion(Bounds { left: -7, bottom: 7, right: width - 7, top: height + 7 }, plywood, 5)
}

test "a drawing pays for its rectangle and margins, rounded up to a cent" {
  expect portion_for(90, 40) == Portion { piece: Piece { width: 100, height: 50 }, cost: 0.5 }
  expect portion_for(90.001, 40)?.cost == 0.51
}

test "margins stop at the sheet's edges" {
  expect portion_for(598, 10)?.piece == Piece { width: 600, height: 20 }
  expect portion_for(600, 300)?.cost == 18
}

test "the sheet is turned if that's the only way, or the cheaper one" {
  expect portion_for(90, 390)?.cost == 4
  expect portion_for(298, 90)?.piece == Piece { width: 300, height: 100 }
}

expect portion_for(300.001, 300.001) is none
expect portion_for(600.001, 1) is none
