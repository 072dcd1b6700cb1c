import vectors { vec2 }
import ./geometry { Angle, Point, direction }
import ./samples { ring, rounded, vector_to }

test "each line of a ring has the ring's radius" {
  (radius, sides) = each((0.5, 12), (0.5, 24), (0.5, 500), (2.0, 24), (20.0, 1000))
  points = ring(radius, sides).map(side => vector_to(side.from))
  expect radii(points + [points[0]]).all(found => 0.99 <= found / radius <= 1.06)
}

test "a straight line has no bend, however it's divided and rounded" (angle: Angle, tenths: u8) {
  points = List.filled_by(50, n => {
    exact = direction(angle).scale(F64(n) * (F64(tenths) + 1.0) / 10.0)
    vector_to(Point(rounded(exact.x, 2), rounded(exact.y, 2)))
  })

  expect radii(points).all(found => found == F64.infinity())
}

test "a tight bend doesn't tighten the straight that leads to it" {
  straight = List.filled_by(100, n => vec2(0.5, F64(n - 100) / 10.0))
  found = radii(straight + ring(0.5, 24)[..13].map(side => vector_to(side.from)))
  expect found[..80].all(radius => radius > 2.0)
  expect found[100..].all(radius => radius < 0.55)
}
