// Charges for the portion of a sheet that a drawing uses up.
import json { Json }
import ./geometry { Bounds, Dimensions, Mm }
import ./makerspace { Margin, Material, Money, Price }

type Side = Mm where 0 <= it <= 1_000_000

pub data Piece is Json { width: Side, height: Side }
pub data Portion { piece: Piece, cost: Price }

// The sheet is laid whichever way round uses less of it. Returns none if the drawing won't fit.
pub fn portion(bounds: Bounds, material: Material, margin: Margin) -> Portion? {
  claim (result is not none) == fits_either_way(bounds, material.sheet)
  claim if result is some(used) {
    is_used_up(used.piece, bounds, material.sheet, margin)
      and is_price_of(used.piece, used.cost, material)
  }

  sheet = material.sheet
  upright = piece_of(sheet, bounds, margin)
  turned = piece_of(Dimensions { width: sheet.height, height: sheet.width }, bounds, margin)
  var piece = try (upright else turned)
  if turned is some(other) and other.area() < piece.area() { piece = other }

  cost = share(material.sheet_price, piece.area(), sheet.width.units * sheet.height.units)
  Portion { piece, cost }
}

pub spec fn fits_either_way(bounds: Bounds, sheet: Dimensions) -> Bool {
  max(bounds.width(), bounds.height()) <= max(sheet.width, sheet.height)
    and min(bounds.width(), bounds.height()) <= min(sheet.width, sheet.height)
}

// The piece is the drawing with its margins, as far as the sheet reaches. Laying the sheet the
// other way round wouldn't use less.
pub spec fn is_used_up(piece: Piece, bounds: Bounds, sheet: Dimensions, margin: Mm) -> Bool {
  (width, height) = (bounds.width().units, bounds.height().units)
  ways = [(sheet.width.units, sheet.height.units), (sheet.height.units, sheet.width.units)]
  (wider, higher) = (width + 2 * margin.units, height + 2 * margin.units)
  any (across, up) in ways {
    width <= across
      and height <= up
      and piece.width.units == min(wider, across)
      and piece.height.units == min(higher, up)
  }
    and every (across, up) in ways {
      if width <= across and height <= up {
        piece.width.units * piece.height.units <= min(wider, across) * min(higher, up)
      }
    }
}

// The cost is the piece's share of the sheet's price, rounded up to a cent.
pub spec fn is_price_of(piece: Piece, cost: Money, material: Material) -> Bool {
  whole = material.sheet.width.units * material.sheet.height.units
  owed = material.sheet_price.units * (piece.width.units * piece.height.units)
  (cost.units - 1) * whole < owed <= cost.units * whole
}

// So a claim about the piece and its price also says that the member isn't over- or undercharged.
pub proof fn price_of_piece_is_fair(
  piece: Piece,
  cost: Money,
  bounds: Bounds,
  material: Material,
  margin: Margin,
) {
  require is_used_up(piece, bounds, material.sheet, margin), is_price_of(piece, cost, material)

  claim is_fair(cost, bounds, material, margin)

  (width, height) = (bounds.width().units, bounds.height().units)
  price = material.sheet_price.units
  larger_costs_more(price, width, height, piece.width.units, piece.height.units)
  larger_costs_more(
    price,
    piece.width.units,
    piece.height.units,
    width + 2 * margin.units,
    height + 2 * margin.units,
  )
}

// The cost pays for the drawing's rectangle. It's never more than a sheet's price, and is less than
// a cent over that of the rectangle with its margins.
spec fn is_fair(cost: Money, bounds: Bounds, material: Material, margin: Mm) -> Bool {
  price = material.sheet_price.units
  whole = material.sheet.width.units * material.sheet.height.units
  (width, height) = (bounds.width().units, bounds.height().units)
  with_margins = (width + 2 * margin.units) * (height + 2 * margin.units)
  cost.units <= price
    and cost.units * whole >= price * (width * height)
    and (cost.units - 1) * whole < price * with_margins
}

// The margins stop at the sheet's edges.
fn piece_of(sheet: Dimensions, bounds: Bounds, margin: Margin) -> Piece? {
  if not bounds.fits(sheet) { return none }
  Piece {
    width: min(bounds.width() + margin * 2, sheet.width),
    height: min(bounds.height() + margin * 2, sheet.height),
  }
}

fn Piece.area(self) -> Int { @width.units * @height.units }

// Rounds up to a cent.
fn share(price: Price, part: Int, whole: Int) -> Price {
  require 0 <= part <= whole, whole > 0

  claim result <= price
  claim (result.units - 1) * whole < price.units * part <= result.units * whole

  Money.units(Int((i128(price.units) * part + whole - 1) / whole))
}

proof fn larger_costs_more(price: Int, width: Int, height: Int, wider: Int, higher: Int) {
  require price >= 0, 0 <= width <= wider, 0 <= height <= higher

  claim price * (width * height) <= price * (wider * higher)
}
