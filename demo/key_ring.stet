import io
import json
import /src/drawings { CutLayer, Drawing }
import /src/geometry { Arc, Point }
import /src/laser
import /src/makerspace { Space }

fn main() {
  space = json.decode_strict<Space>(io.read("demo/space.json"))
  ring = [Arc { center: Point(0, 0), radius: 20 }, Arc { center: Point(0, 14), radius: 2 }]
  drawing = Drawing { cut: [CutLayer { setting: "through", arcs: ring }] }
  quote = laser.quote(space, drawing, "plywood-3mm", free_minutes: 30)
  Console.print("{quote.cost.total}, with {quote.minutes.free_left} free minutes left")
}
