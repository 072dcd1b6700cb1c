// Whole quotes for curves that are drawn as short lines, in the demo's space.
import json
import math { tau }
import vectors { vec2 }
import ./drawings { CutLayer, Drawing }
import ./geometry { Arc, Degrees, Line, Point, Vector, direction }
import ./laser { Quote }
import ./makerspace { Space }
import ./samples { Places, ring, rounded }

const demo_text: Str = embed "../demo/space.json"

fn demo_space() -> Space { json.try_decode<Space>(demo_text) else panic("it's valid") }

fn quoted(setting: Str, lines: [Line], arcs: [Arc] = []) -> Quote {
  laser.quote(demo_space(), Drawing { cut: [CutLayer { setting, lines, arcs }] }, "plywood-3mm")
}

fn scored(lines: [Line]) -> Quote { quoted("score", lines) }

fn path(corners: [Vector], places: Places = 3) -> List<Line> {
  points = corners.map(at => Point(rounded(at.x, places), rounded(at.y, places)))
  List.filled_by(points.size - 1, n => Line { from: points[n], to: points[n + 1] })
}

// Joins the points that `place` gives for even steps from 0 to 1.
fn curve(lines: Int, places: Places, place: fn(F64) -> Vector) -> List<Line> {
  path(List.filled_by(lines + 1, n => place(F64(n) / F64(lines))), places)
}

fn polar(radius: F64, radians: F64) -> Vector { vec2(radians.cos(), radians.sin()).scale(radius) }

test "a rosette that crosses itself is cut whole" {
  set_time_limit(120s)
  found = scored(curve(90_000, 3, t => polar(40.0 + 8.0 * (151.0 * tau * t).sin(), 50.0 * tau * t)))
  expect 13_640 <= found.cut_length.charged <= 13_654
  expect found.seconds.total <= 150
  expect found.cost.total == 1.9
}

test "rings that cross each other are cut whole" {
  set_time_limit(120s)
  centers = List.filled_by(120, n => direction(Degrees(3 * n)).scale(20.0))
  found = scored(centers.flat_map(center => curve(600, 3, t => center + polar(25.0, tau * t))))
  expect 18_830 <= found.cut_length.charged <= 18_850
  expect found.seconds.total <= 205
}

test "the bricks of a slanted wall share their sides" {
  var wall = List<Line>()
  for row in 0..10 {
    for brick in 0..10 {
      origin = vec2(F64(4 * brick + 2 * (row % 2)), F64(2 * row))
      corners = [(0.0, 0.0), (4.0, 0.0), (4.0, 2.0), (0.0, 2.0), (0.0, 0.0)]
      wall.append(path(corners.map(((x, y)) => (origin + vec2(x, y)).rotate(direction(17))), 2))
    }
  }

  expect 677 <= quoted("through", wall).cut_length.charged <= 679
}
