import ./samples { sample_space }

expect split_minutes(60, 0) == Minutes { job: 1, free: 0, paid: 1, free_left: 0 }
expect split_minutes(60.001, 1) == Minutes { job: 2, free: 1, paid: 1, free_left: 0 }
expect split_minutes(0.001, 30) == Minutes { job: 1, free: 1, paid: 0, free_left: 29 }

test "tube wear is rounded up to a cent" {
  expect wear(10, 3.6) == 0.01
  expect wear(10.001, 3.6) == 0.02
}

test "free minutes cover machine time, but not the sheet or the tube" {
  usage = Usage { time: 290, full_power_time: 200, sheet_cost: 3 }
  expect bill(sample_space(), usage, 2).cost
    == Cost { machine_time: 1.5, sheet: 3, tube_wear: 0.2, total: 4.7 }
  expect bill(sample_space(), usage, Int.max_value()).cost.total == 3.2
}

test "the longest job can be billed at the highest prices" {
  space = Space {
    ..sample_space(),
    price_per_minute: 1_000_000_000,
    tube_wear_per_hour: 1_000_000_000,
  }

  usage = Usage { time: 1_000_000_000, full_power_time: 1_000_000_000, sheet_cost: 1_000_000_000 }
  expect bill(space, usage, 0).cost.total == 16_944_445_777_777_777.78
}
