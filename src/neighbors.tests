import random

type Spot = Int where 0 <= it <= 30
type Side = Int where 0 <= it <= 9

fn are_neighbors(a: Bounds, b: Bounds, widest_gap: Mm) -> Bool {
  max(a.bottom, b.bottom) <= min(a.top, b.top)
    and max(a.left, b.left) - min(a.right, b.right) <= widest_gap
}

fn by_every_pair(rectangles: [Bounds], widest_gap: Mm) -> List<Size> {
  var numbers: List<Size> = List.filled_by(rectangles.size, at => at)
  for i, a in rectangles {
    for j, b in rectangles {
      (kept, dropped) = (min(numbers[i], numbers[j]), max(numbers[i], numbers[j]))
      if kept != dropped and are_neighbors(a, b, widest_gap) {
        numbers = numbers.map(number => if number == dropped { kept } else { number })
      }
    }
  }

  numbers
}

fn bounds(x: Int, y: Int, width: Int, height: Int) -> Bounds {
  Bounds { left: Mm(x), bottom: Mm(y), right: Mm(x + width), top: Mm(y + height) }
}

expect group_numbers([], 0).is_empty()

test "a dot between the arms of a C isn't linked to it" {
  letter = [bounds(0, 0, 1, 9), bounds(0, 0, 20, 1), bounds(0, 8, 20, 1), bounds(10, 4, 1, 1)]
  expect group_numbers(letter, 8.999) == [0, 0, 0, 3]
  expect group_numbers(letter, 9) == [0, 0, 0, 0]
}

test "the groups are those found by comparing every pair" (
  drawn: List<(Spot, Spot, Side, Side)>,
  gap: Side,
) {
  rectangles = drawn.sorted().map(((x, y, width, height)) => bounds(x, y, width, height))
  expect group_numbers(rectangles, Mm(gap)) == by_every_pair(rectangles, Mm(gap))
}

test "so are those of a large scatter of wide and tall bars" (seed: u32, count: u8) {
  var rng = random.new(seed)
  var rectangles = List<Bounds>()
  for at in 0..count {
    (x, y, long, short) = (rng.below(300), rng.below(300), rng.below(80), rng.below(3))
    rectangles.push(if at % 2 == 0 { bounds(x, y, long, short) } else { bounds(x, y, short, long) })
  }

  rectangles.sort_by(each => each.left)
  expect group_numbers(rectangles, 2) == by_every_pair(rectangles, 2)
}
