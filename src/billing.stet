// Turns a job's time and share of a sheet into money. Nothing here uses floats.
import ./makerspace { Money, Price, Space }

pub type Seconds = Decimal(3)

// The limit is over 30 years. It lets the bill fit in a Money at any Price.
pub type JobSeconds = Seconds where 0 <= it <= 1_000_000_000

// The free minutes that a member has left.
pub type Allowance = Int where it >= 0

pub data Minutes { job: Int, free: Int, paid: Int, free_left: Int }
pub data Cost { machine_time: Money, sheet: Money, tube_wear: Money, total: Money }
pub data Bill { minutes: Minutes, cost: Cost }

// What a job uses up. The beam's time is weighted by its power.
pub data Usage { time: JobSeconds, full_power_time: JobSeconds, sheet_cost: Price }

pub fn bill(space: Space, usage: Usage, allowance: Allowance) -> Bill {
  claim is_split_fairly(result.minutes, usage.time, allowance)
  claim adds_up(result.cost)
  claim result.cost.machine_time == space.price_per_minute * result.minutes.paid
  claim result.cost.sheet == usage.sheet_cost
  claim is_wear(result.cost.tube_wear, usage.full_power_time, space.tube_wear_per_hour)

  minutes = split_minutes(usage.time, allowance)
  machine_time = space.price_per_minute * minutes.paid
  sheet = usage.sheet_cost
  tube_wear = wear(usage.full_power_time, space.tube_wear_per_hour)
  Bill {
    minutes,
    cost: Cost { machine_time, sheet, tube_wear, total: machine_time + sheet + tube_wear },
  }
}

// The time is rounded up to whole minutes, each of which is either free or paid. None is paid
// while a free one is left, and the member's allowance goes down by just those that were free.
pub spec fn is_split_fairly(minutes: Minutes, time: Seconds, allowance: Int) -> Bool {
  (minutes.job - 1) * 60_000 < time.units <= minutes.job * 60_000
    and minutes.free + minutes.paid == minutes.job
    and minutes.free + minutes.free_left == allowance
    and minutes.free >= 0
    and minutes.paid >= 0
    and minutes.free_left >= 0
    and (minutes.paid == 0 or minutes.free_left == 0)
}

pub spec fn adds_up(cost: Cost) -> Bool {
  cost.total == cost.machine_time + cost.sheet + cost.tube_wear
    and cost.machine_time >= 0
    and cost.sheet >= 0
    and cost.tube_wear >= 0
}

// The cost is that time at the hourly rate, rounded up to a cent.
pub spec fn is_wear(cost: Money, full_power_time: Seconds, per_hour: Money) -> Bool {
  (cost.units - 1) * 3_600_000 < per_hour.units * full_power_time.units <= cost.units * 3_600_000
}

fn split_minutes(time: JobSeconds, allowance: Allowance) -> Minutes {
  job = time.units.ceil_div(Seconds(60).units)
  free = min(job, allowance)
  Minutes { job, free, paid: job - free, free_left: allowance - free }
}

fn wear(full_power_time: JobSeconds, per_hour: Price) -> Money {
  per_hour.mul_div(full_power_time.units, Seconds(3600).units, :up)
    else panic("the ranges of a price and a time keep this in range")
}
