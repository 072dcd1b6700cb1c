data Spot { x: i8, y: i8, is_removed: Bool }

fn Spot.vector(self) -> Vector { vec2(F64(@x), F64(@y)) }

fn index_of(spots: [Spot]) -> PointIndex {
  var index = PointIndex(spots.map(spot => spot.vector()))
  for id, spot in spots {
    if spot.is_removed { index.remove(id) }
  }

  index
}

test "the nearest point is as close as any that's left" (spots: List<Spot>, target: Spot) {
  distances = spots
    .filter(spot => not spot.is_removed)
    .map(spot => (spot.vector() - target.vector()).length())
  found = index_of(spots).nearest(target.vector())
  expect found.map(id => (spots[id].vector() - target.vector()).length()) == distances.min()
  if found is some(id) { expect not spots[id].is_removed }
}

test "the points along a line are found, and no distant ones" (
  spots: List<Spot>,
  from: Spot,
  to: Spot,
) {
  found = index_of(spots).along(from.vector(), to.vector(), 10.0)
  run = to.vector() - from.vector()
  for id, spot in spots {
    offset = spot.vector() - from.vector()
    share = (offset.dot(run) / max(run.length_squared(), 1.0)).clamp(0.0, 1.0)
    distance = (offset - run.scale(share)).length()
    if spot.is_removed or distance > 20.0 {
      expect not found.has(id)
    } else if distance < 9.999 {
      expect found.has(id)
    }
  }
}
