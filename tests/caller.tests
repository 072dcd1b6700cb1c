// Importing the library by its name shows these tests only what another program would see.
import json
import laser { Arc, CutLayer, Drawing, Line, Point, Space }

const demo_space: Str = embed "../demo/space.json"

fn drawing() -> Drawing {
  lines = [Line { from: Point(0, 0), to: Point(100, 0) }]
  arcs = [Arc { center: Point(50, 0), radius: 50, sweep: 180 }]
  Drawing { cut: [CutLayer { setting: "through", lines, arcs }] }
}

test "another program can build a drawing and read its quote" {
  quote = laser.quote(json.decode<Space>(demo_space), drawing(), "plywood-3mm", free_minutes: 30)
  expect quote.cut_length.charged == 257.08
  expect quote.minutes.free_left == 29
  expect quote.cost == laser.Cost { machine_time: 0, sheet: 0.22, tube_wear: 0.02, total: 0.24 }
}

test "another program can tell why a job is refused" {
  expect laser.quote(json.decode<Space>(demo_space), drawing(), "pvc") fails :unapproved_material(
    "pvc"
  )
}
