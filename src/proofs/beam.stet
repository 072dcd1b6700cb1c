// Why the beam's counts say just when it's on.
part of beam

spec fn Beam.is_inside(self, shape: Int, number: Int) -> Bool {
  0 <= shape < @places.size
    and 0 <= number < @places[shape].is_inside.size
    and @places[shape].is_inside[number]
}

spec fn Beam.is_covered_by(self, shape: Int) -> Bool {
  @is_inside(shape, 0) and every number: Int {
    if number > 0 { not @is_inside(shape, number) }
  }
}

spec fn Beam.has_crossed(self, crossings: [Crossing]) -> Bool {
  every shape: Int, number: Int {
    @is_inside(shape, number) == is_within(crossings, shape, number, farthest)
  }
}

proof fn gap_is_all_on_or_off(beam: Beam, crossings: [Crossing], at: Int, from: Int, to: Int) {
  require 0 <= at <= crossings.size, beam.has_crossed(crossings[..at]), -farthest <= from <= to
  require every i in 0..at { crossings[i].x <= from }
  require every i in at..crossings.size { crossings[i].x >= to }

  claim length_on(crossings, to)
    == length_on(crossings, from) + if beam.covering > 0 { to - from } else { 0 }

  prove every x in from..to { is_on(crossings, x) == (beam.covering > 0) } by {
    spot_is_on_or_off(beam, crossings, at, x)
  }
}

proof fn spot_is_on_or_off(beam: Beam, crossings: [Crossing], at: Int, x: Int) {
  require 0 <= at <= crossings.size, beam.has_crossed(crossings[..at])
  require every i in 0..crossings.size { (crossings[i].x <= x) == (i < at) }

  claim is_on(crossings, x) == (beam.covering > 0)

  prove every shape: Int, number: Int {
    is_within(crossings, shape, number, x) == beam.is_inside(shape, number)
  }

  counts_say_when_on(beam)
}

proof fn counts_say_when_on(beam: Beam) {
  claim (beam.covering > 0) == any shape: Int { beam.is_covered_by(shape) }
}
