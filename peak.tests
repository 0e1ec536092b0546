import random
import ./units { PerHour, Percent, Rate }

// With this, a peak may carry any flow, so only the shape of the readings holds an estimate up.
const any_flow: Rate = 0

type Shape = triangle | parabola | drop | plateau

// The flow at an occupancy, on a curve that first reaches 6,000 an hour at `peak`.
fn flow_at(shape: Shape, peak: F64, occupancy: F64) -> F64 {
  x = occupancy / peak
  6000.0 * max(0.0, match shape {
    :parabola => x * (2.0 - x)
    _ if x <= 1.0 => x
    :triangle => (5.0 - x) / 4.0
    :drop => 0.85
    :plateau => 1.0
  })
}

fn reading_of(occupancy: F64, flow: F64) -> Reading {
  Reading {
    occupancy: Hundredths.from_float(occupancy, :half_even) else panic("it's finite"),
    flow: PerHour.from_float(flow, :half_even) else panic("it's finite"),
  }
}

// Shows the estimator occupancies from 0 up to `busiest`, with flows that are up to 5% out.
fn watch(edit estimator: Estimator, shape: Shape, peak: F64, busiest: F64, count: Int = 1500) {
  var rng = random.new(7)
  min_flow = least_flow(6000, each(0, 85))
  for _ in 0..count {
    occupancy = rng.float() * busiest
    flow = flow_at(shape, peak, occupancy) * (0.95 + 0.1 * rng.float())
    estimator.observe(reading_of(occupancy, flow), 480, min_flow)
  }
}

test "the peak is found from a guess that's too low or too high" {
  var estimator = Estimator.new(each(10, 20, 35))
  watch(edit estimator, each(:triangle, :drop, :plateau), 20.0, 50.0)
  expect 18.5 <= estimator.critical <= 21.5
}

test "a rounded peak is found to within 3% of its flow, and not overshot" {
  var estimator = Estimator.new(each(20, 70))
  watch(edit estimator, :parabola, 40.0, 80.0)
  expect 33 <= estimator.critical <= 40
}

test "a peak is found at either end of the scale" {
  var low = Estimator.new(3), high = Estimator.new(60)
  watch(edit low, :triangle, 2.0, 5.0)
  watch(edit high, :triangle, 90.0, 100.0)
  expect 1.85 <= low.critical <= 2.15
  expect 84 <= high.critical <= 96
}

test "the estimate follows a peak that moves" {
  var estimator = Estimator.new(20)
  watch(edit estimator, :triangle, 15.0, 40.0)
  expect 14 <= estimator.critical <= 16.5
  watch(edit estimator, :triangle, 25.0, 40.0)
  expect 23 <= estimator.critical <= 27
}

test "traffic that stays well under the peak doesn't lower the estimate" {
  var estimator = Estimator.new(20)
  for _ in 0..30 {
    for occupancy in 0..=15 {
      estimator.observe(reading_of(F64(occupancy), F64(occupancy * 300)), 480, any_flow)
    }
  }

  expect estimator.critical == 20
}

test "a blockage on a quiet day doesn't move the estimate" {
  var estimator = Estimator.new(20)
  for _ in 0..50 {
    estimator.observe(Reading { occupancy: 11, flow: 3300 }, 480, any_flow)
  }

  for _ in 0..600 {
    estimator.observe(Reading { occupancy: 70, flow: 500 }, 480, any_flow)
  }

  expect estimator.critical == 20
}

test "a jam that sits just over the estimate doesn't raise it" {
  var estimator = Estimator.new(20)
  for _ in 0..600 {
    estimator.observe(Reading { occupancy: 24, flow: 4000 }, 480, any_flow)
  }

  expect estimator.critical == 20
}

test "one wild reading isn't taken for the peak" {
  var estimator = Estimator.new(20)
  for _ in 0..50 {
    estimator.observe(Reading { occupancy: 18, flow: 5400 }, 480, any_flow)
  }

  estimator.observe(Reading { occupancy: 12, flow: 90_000 }, 480, any_flow)
  expect estimator.critical == 20
}

type Busiest = Int where 12 <= it <= 30
type Turn = Int where 0 <= it < 200

test "no one reading takes the estimate more than a band from the peak" (
  busiest: Busiest,
  turn: Turn,
  wild_flow: Rate,
) {
  // Traffic builds from 10% over and over, half a point at a time, on a line that peaks at 20%.
  var estimator = Estimator.new(20)
  for now in 0..250 {
    occupancy = 10.0 + F64(now % (2 * (busiest - 10) + 1)) / 2.0
    reading = reading_of(occupancy, flow_at(:triangle, 20.0, occupancy))
    estimator.observe(
      if now == turn { Reading { ..reading, flow: wild_flow } } else { reading },
      480,
      any_flow,
    )
    expect 19 <= estimator.critical <= 21
  }
}

fn repeat(edit estimator: Estimator, count: Int, occupancy: Percent, flow: Rate) {
  for _ in 0..count {
    estimator.observe(Reading { occupancy, flow }, 480, any_flow)
  }
}

test "a quiet night doesn't push out what the rush hour taught" {
  var rested = Estimator.new(20)
  repeat(edit rested, 10, 16, 4800)
  var unrested = copy rested
  repeat(edit rested, 1000, each(0, 0.01, 9.99), 1000)

  // The fall in flow only shows against what was carried the day before.
  repeat(edit rested, 40, 19, 4000)
  repeat(edit unrested, 40, 19, 4000)
  expect rested.critical < 16.1 and rested.critical == unrested.critical
}

// Whether an estimate of 20 comes down when flow is seen to fall between two occupancies.
fn sees_fall(from: Percent, to: Percent) -> Bool {
  var estimator = Estimator.new(20)
  repeat(edit estimator, 3, from, 4000)
  repeat(edit estimator, 3, to, 3000)
  estimator.critical < 20
}

test "readings count from half of the estimate up to 130% of it" {
  expect sees_fall(10, 15) and not sees_fall(9.99, 15)
  expect sees_fall(15, 25.99) and not sees_fall(15, 26)
}

test "the third reading in a band moves the estimate, by an eighth of the way" {
  var estimator = Estimator.new(20)
  repeat(edit estimator, 3, 18, 5400)
  repeat(edit estimator, 2, 12, 6000)
  expect estimator.critical == 20
  repeat(edit estimator, 1, 12, 6000)
  expect estimator.critical == 19
}

test "a band within 2% of the highest flow is where a flat top starts" {
  flow: Rate = each(4900, 4899.999)
  var estimator = Estimator.new(20)
  repeat(edit estimator, 3, 16, flow)
  repeat(edit estimator, 3, 20, 5000)
  expect (estimator.critical < 20) == (flow == 4900)
}

test "a sensor that counts no flow doesn't move the estimate" {
  var estimator = Estimator.new(20)
  repeat(edit estimator, 10, 12, 0)
  repeat(edit estimator, 10, 18, 0)
  expect estimator.critical == 20
}

test "with no memory, the guess stands" (guess: CriticalOccupancy, readings: List<Reading>) {
  var estimator = Estimator.new(guess)
  for reading in readings { estimator.observe(reading, 0, any_flow) }
  expect estimator.critical == guess
}

test "the estimate stays between the guess and the occupancies seen" (
  guess: CriticalOccupancy,
  readings: List<Reading>,
) {
  var estimator = Estimator.new(guess), low: Percent = guess, high: Percent = guess
  for reading in readings {
    low = min(low, reading.occupancy)
    high = max(high, reading.occupancy)
    for _ in 0..4 { estimator.observe(reading, 20, any_flow) }
    expect low <= estimator.critical <= high
    expect estimator.recent.size <= 20
  }
}

test "to lower an estimate, the highest band has to carry enough, and not a flat top's start" {
  min_flow: Rate = each(5000, 5000.001)
  var estimator = Estimator.new(20)
  for _ in 0..3 {
    estimator.observe(Reading { occupancy: 16, flow: 4900 }, 480, min_flow)
    estimator.observe(Reading { occupancy: 20, flow: 5000 }, 480, min_flow)
  }

  expect (estimator.critical < 20) == (min_flow == 5000)
}
