// Follows the head along a row, to see where the beam is on.
part proofs/beam

// No outline is over a kilometer from the page's origin.
pub const farthest = 1_000_000_000_000

pub type Nanometers = Int where -farthest <= it <= farthest

// Names one of a shape's outlines. Number 0 is the shape's own, and its holes follow.
pub data Border { shape: Size, number: Size }

// Where the middle of a row meets a border.
pub data Crossing { x: Nanometers, border: Border }

// Which of one shape's borders the head is inside.
type Place { is_inside: List<Bool>, depth: Int = 0 }
  claim @depth == @is_inside.count(is_in => is_in)

// `covering` is the number of shapes that cover the spot under the head.
pub type Beam { places: List<Place>, covering: Int = 0 }
  claim @covering == @places.count(place => place.is_covered())

// Takes the number of holes in each shape. The head starts outside them all.
pub fn Beam.new(hole_counts: [Size]) -> Beam {
  claim result.is_outside()

  Beam { places: hole_counts.map(holes => Place { is_inside: List.filled(holes + 1, false) }) }
}

// Returns the length with the beam on. The crossings are those of a whole row, from left to right,
// so the head ends outside every border, ready for the next row.
pub fn Beam.sweep(edit self, crossings: [Crossing]) -> Int {
  proved require @is_outside(), is_whole_row(crossings)

  claim @is_outside()
  claim result == length_on(crossings, farthest)

  var burned = 0, x = -farthest
  for at, next in crossings {
    // The head is inside just the borders that it has crossed an odd number of times.
    invariant @has_crossed(crossings[..at])
    invariant burned == length_on(crossings, x)

    proof gap_is_all_on_or_off(self, crossings, at, x, next.x)
    if @covering > 0 { burned += next.x - x }
    x = next.x
    @cross(next.border)
  }

  proof gap_is_all_on_or_off(self, crossings, crossings.size, x, farthest)
  burned
}

// Counts the nanometers before `end` that have the beam on.
pub spec fn length_on(crossings: [Crossing], end: Int) -> Int {
  range_list(-farthest, end).count(x => is_on(crossings, x))
}

// Whether x is inside some shape's own outline, and none of that shape's holes.
pub spec fn is_on(crossings: [Crossing], x: Int) -> Bool {
  any shape: Int {
    is_within(crossings, shape, 0, x) and is_in_no_hole(crossings, shape, x)
  }
}

pub spec fn is_in_no_hole(crossings: [Crossing], shape: Int, x: Int) -> Bool {
  every number: Int {
    if number > 0 { not is_within(crossings, shape, number, x) }
  }
}

pub spec fn is_within(crossings: [Crossing], shape: Int, number: Int, x: Int) -> Bool {
  passed(crossings, shape, number, x) % 2 == 1
}

pub spec fn passed(crossings: [Crossing], shape: Int, number: Int, x: Int) -> Int {
  crossings.count(each => each.border.is_named(shape, number) and each.x <= x)
}

pub spec fn is_whole_row(crossings: [Crossing]) -> Bool {
  is_left_to_right(crossings)
    and every shape: Int, number: Int { not is_within(crossings, shape, number, farthest) }
}

pub spec fn is_left_to_right(crossings: [Crossing]) -> Bool {
  every j in 0..crossings.size {
    every i in 0..j { crossings[i].x <= crossings[j].x }
  }
}

pub spec fn Border.is_named(self, shape: Int, number: Int) -> Bool {
  @shape == shape and @number == number
}

pub spec fn Beam.is_outside(self) -> Bool {
  every shape: Int, number: Int { not @is_inside(shape, number) }
}

fn Beam.cross(edit self, border: Border) {
  claim every shape: Int, number: Int {
    @is_inside(shape, number)
      == ((old self).is_inside(shape, number) != border.is_named(shape, number))
  }

  edit place = @places[border.shape]
  if place.is_covered() { @covering -= 1 }
  place.cross(border.number)
  if place.is_covered() { @covering += 1 }
}

fn Place.cross(edit self, number: Size) {
  @is_inside[number] = not @is_inside[number]
  @depth += if @is_inside[number] { 1 } else { -1 }
}

fn Place.is_covered(self) -> Bool { @depth == 1 and @is_inside.first() == true }
