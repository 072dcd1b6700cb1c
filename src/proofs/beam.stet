// Why the beam's counts say just when it's on.
part of beam

spec fn Beam.is_inside(self, shape: Int, number: Int) -> Bool {
  0 <= shape < @places.size
    and 0 <= number < @places[shape].is_inside.size
    and @places[shape].is_inside[number]
}

spec fn Beam.is_covered_by(self, shape: Int) -> Bool {
  @is_inside(shape, 0) and every number: Int {
    if number > 0 { not @is_inside(shape, number) }
  }
}

spec fn Beam.has_crossed(self, crossings: [Crossing]) -> Bool {
  every shape: Int, number: Int {
    @is_inside(shape, number) == is_within(crossings, shape, number, farthest)
  }
}

proof fn gap_is_all_on_or_off(beam: Beam, crossings: [Crossing], at: Int, from: Int, to: Int) {
  require 0 <= at <= crossings.size, beam.has_crossed(crossings[..at]), -farthest <= from <= to
  require every i in 0..at { crossings[i].x <= from }
  require every i in at..crossings.size { crossings[i].x >= to }

  claim length_on(crossings, to)
    == length_on(crossings, from) + if beam.covering > 0 { to - from } else { 0 }

  prove every x in from..to { is_on(crossings, x) == (beam.covering > 0) } by {
    spot_is_on_or_off(beam, crossings, at, x)
  }

  even_stretch(crossings, from, to, beam.covering > 0)
}

proof fn even_stretch(crossings: [Crossing], from: Int, to: Int, is_lit: Bool) {
  require -farthest <= from <= to, every x in from..to { is_on(crossings, x) == is_lit }
  decreases to - from

  claim length_on(crossings, to) == length_on(crossings, from) + if is_lit { to - from } else { 0 }

  if from < to { even_stretch(crossings, from, to - 1, is_lit) }
}

proof fn spot_is_on_or_off(beam: Beam, crossings: [Crossing], at: Int, x: Int) {
  require 0 <= at <= crossings.size, beam.has_crossed(crossings[..at])
  require every i in 0..crossings.size { (crossings[i].x <= x) == (i < at) }

  claim is_on(crossings, x) == (beam.covering > 0)

  prove every shape: Int, number: Int {
    is_within(crossings, shape, number, x) == beam.is_inside(shape, number)
  } by {
    passed_ones_come_first(crossings, at, x, shape, number)
  }

  counts_say_when_on(beam)
}

proof fn passed_ones_come_first(crossings: [Crossing], at: Int, x: Int, shape: Int, number: Int) {
  require 0 <= at <= crossings.size
  require every i in 0..crossings.size { (crossings[i].x <= x) == (i < at) }

  claim is_within(crossings, shape, number, x)
    == is_within(crossings[..at], shape, number, farthest)

  prove crossings == crossings[..at] + crossings[at..]
  prove crossings[at..].count(each => each.border.is_named(shape, number) and each.x <= x) == 0

  count_same(
    crossings[..at],
    each => each.border.is_named(shape, number) and each.x <= x,
    each => each.border.is_named(shape, number) and each.x <= farthest,
  )
}

proof fn counts_say_when_on(beam: Beam) {
  claim (beam.covering > 0) == any shape: Int { beam.is_covered_by(shape) }

  prove every shape in 0..beam.places.size {
    beam.places[shape].is_covered() == beam.is_covered_by(shape)
  } by {
    only_the_first(beam.places[shape].is_inside)
  }
}

proof fn only_the_first(flags: [Bool]) {
  claim if flags.size > 0 and flags[0] {
    (flags.count(is_in => is_in) == 1) == every at in 1..flags.size { not flags[at] }
  }

  if flags.size > 1 { only_the_first(flags[..flags.size - 1]) }
}
