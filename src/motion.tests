import vectors { vec2 }
import ./samples { sample_space }

test "a long move loses speed / acceleration by starting and stopping" {
  expect path_time([Move { length: 200.0, top_speed: 100.0 }], 1000.0).is_near(2.1, 1e-9)
}

test "a short move never reaches its top speed" {
  expect path_time([Move { length: 2.5, top_speed: 100.0 }], 1000.0).is_near(0.1, 1e-9)
}

test "a corner costs less the faster it can be taken" {
  (corner_speed, time) = each((0.0, 4.2), (50.0, 4.125), (100.0, 4.1))
  move = Move { length: 200.0, top_speed: 100.0, corner_speed }
  expect path_time([move, move], 1000.0).is_near(time, 1e-9)
}

test "dividing a straight move doesn't change its time" (tenths: List<u8>) {
  parts = tenths.map(n => Move { length: F64(n) / 10.0, top_speed: 100.0, corner_speed: 100.0 })
  whole = Move { length: parts.sum(part => part.length), top_speed: 100.0 }
  expect (path_time(parts, 1000.0) - path_time([whole], 1000.0)).abs() < 1e-9
}

test "the head travels to the work, back between passes, and home" {
  var head = Head(sample_space())
  head.visit(vec2(300.0, 0.0), vec2(300.0, 400.0), passes: 3, hops_time: 10.0)
  head.go_home()
  expect head.travel_time.is_near(3.1 + 2.0 * 4.1 + 30.0 + 5.1, 1e-9)
}
