// Follows the head along a row, to see where the beam is on.

// No outline is over a kilometer from the page's origin.
pub const farthest = 1_000_000_000_000

pub type Nanometers = Int where -farthest <= it <= farthest

// Names one of a shape's outlines. Number 0 is the shape's own, and its holes follow.
pub data Border { shape: Size, number: Size }

// Where the middle of a row meets a border.
pub data Crossing { x: Nanometers, border: Border }

// Which of one shape's borders the head is inside.
type Place { is_inside: List<Bool>, depth: Int = 0 }

// `covering` is the number of shapes that cover the spot under the head.
pub type Beam { places: List<Place>, covering: Int = 0 }

// Takes the number of holes in each shape. The head starts outside them all.
pub fn Beam.new(hole_counts: [Size]) -> Beam {
  Beam { places: hole_counts.map(holes => Place { is_inside: List.filled(holes + 1, false) }) }
}

// Returns the length with the beam on. The crossings are those of a whole row, from left to right,
// so the head ends outside every border, ready for the next row.
pub fn Beam.sweep(edit self, crossings: [Crossing]) -> Int {
  var burned = 0, x = -farthest
  for next in crossings {
    if @covering > 0 { burned += next.x - x }
    x = next.x
    @cross(next.border)
  }

  burned
}

fn Beam.cross(edit self, border: Border) {
  edit place = @places[border.shape]
  if place.is_covered() { @covering -= 1 }
  place.cross(border.number)
  if place.is_covered() { @covering += 1 }
}

fn Place.cross(edit self, number: Size) {
  @is_inside[number] = not @is_inside[number]
  @depth += if @is_inside[number] { 1 } else { -1 }
}

fn Place.is_covered(self) -> Bool { @depth == 1 and @is_inside.first() == true }
