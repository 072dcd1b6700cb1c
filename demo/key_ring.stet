import io
import json
import laser { Arc, CutLayer, Drawing, Point, Space }

fn main() {
  space = json.decode_strict<Space>(io.read("demo/space.json"))
  ring = [Arc { center: Point(0, 0), radius: 20 }, Arc { center: Point(0, 14), radius: 2 }]
  drawing = Drawing { cut: [CutLayer { setting: "through", arcs: ring }] }
  quote = laser.quote(space, drawing, "plywood-3mm", free_minutes: 30)
  Console.print("{quote.cost.total}, with {quote.minutes.free_left} free minutes left")
}
