// Importing the library by its name shows these tests only what another program would see.
import json
import laser { Arc, Area, CutLayer, Drawing, Line, Point, Space }

const demo_space: Str = embed "../demo/space.json"

fn drawing() -> Drawing {
  lines = [Line { from: Point(0, 0), to: Point(100, 0) }]
  arcs = [Arc { center: Point(50, 0), radius: 50, sweep: 180 }]
  Drawing { cut: [CutLayer { setting: "through", lines, arcs }] }
}

test "another program can build a drawing and read its quote" {
  quote = laser.quote(json.decode<Space>(demo_space), drawing(), "plywood-3mm", free_minutes: 30)
  expect quote.cut_length.charged == 257.08
  expect quote.minutes.free_left == 29
  expect quote.cost == laser.Cost { machine_time: 0, sheet: 0.22, tube_wear: 0.02, total: 0.24 }
}

test "another program can tell why a job is refused" {
  expect laser.quote(json.decode<Space>(demo_space), drawing(), "pvc") fails :unapproved_material(
    "pvc"
  )
}

test "another program can give an area a hole, and read what's engraved" {
  area = Area {
    setting: "fill",
    outline: [Point(0, 0), Point(60, 0), Point(0, 60)],
    holes: [[Point(0, 0), Point(30, 0), Point(0, 30)]],
  }

  quote = laser.quote(json.decode<Space>(demo_space), Drawing { engrave: [area] }, "plywood-3mm")
  expect quote.engraved == laser.Engraved { patches: 1, rows: 600 }
  expect quote.seconds.full_power == 11.25
}

test "another program can tell that a job was turned" {
  lines = [Line { from: Point(0, 0), to: Point(0, 500) }]
  upright = Drawing { cut: [CutLayer { setting: "through", lines }] }
  expect laser.quote(json.decode<Space>(demo_space), upright, "plywood-3mm").turned
}

test "another program can read a drawing with computed numbers" {
  source = `{"cut": [{"setting": "through", "lines": [{"from": [6.1e-17, 0], "to": [99.9995, 0]}], `
    + `"arcs": [{"center": [50, 0], "radius": 50.00000000000001, "sweep": 179.99999999999997}]}]}`
  expect laser.read_drawing(source) == drawing()
}
