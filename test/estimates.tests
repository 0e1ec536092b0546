// Checks which readings reach each section's estimate. peak.tests checks what it makes of them.
import metering { Hundredths, Line, Meter, PerHour, Percent, Rate, Reading, Section, Tuning }
import random
import ./helpers { inlet_at, meter_for, meter_over, section }

// The first of two sections carries less at 24% than at 15%, while the second stays as it's given.
fn show_early_peak(edit meter: Meter, next_occupancy: Percent) {
  next = Reading { occupancy: next_occupancy, flow: 4000 }
  for _ in 0..40 {
    _ = meter.update([Reading { occupancy: 15, flow: 5400 }, next], [0])
    _ = meter.update([Reading { occupancy: 24, flow: 4000 }, next], [0])
  }
}

test "a section learns its peak unless the next one is past its own" {
  var clear = meter_for(2, [inlet_at(0)]), blocked = meter_for(2, [inlet_at(0)])
  show_early_peak(edit clear, each(0, 20))
  show_early_peak(edit blocked, each(20.01, 100))
  expect clear.critical_occupancy(0) < 19
  expect blocked.critical_occupancy(0) == 20
}

test "a section that a jam has backed up into is still metered" {
  var meter = meter_for(2, [inlet_at(0), inlet_at(1)])
  jam = [Reading { occupancy: 20.4, flow: 4000 }, Reading { occupancy: 60, flow: 4000 }]
  expect meter.update(jam, [0, 0])[0].rate == 1650
}

test "the meter remembers as many readings as its tuning says" {
  // It takes three readings at each of two occupancies to see that flow has stopped rising.
  memory = each(0, 5, 6)
  var meter = meter_for(2, [inlet_at(0)], Tuning { memory })
  show_early_peak(edit meter, 0)
  expect (meter.critical_occupancy(0) < 20) == (memory == 6)
}

test "one wild count in free flow doesn't get an inlet held back" {
  var meter = meter_for(1, [inlet_at(0)])
  for _ in 0..3 {
    _ = meter.update([Reading { occupancy: 11, flow: 3300 }], [0])
  }

  _ = meter.update([Reading { occupancy: 11, flow: 12_000 }], [0])
  busy = [Reading { occupancy: 17, flow: 5100 }]
  for _ in 0..1000 { _ = meter.update(busy, [0]) }
  expect meter.critical_occupancy(0) == 20
  expect meter.update(busy, [0])[0].rate == 1800
}

test "a jam that slowly gets worse doesn't drag the estimate up with it" {
  var meter = meter_for(1, [inlet_at(0)])
  for start in 22..60 {
    for _ in 0..15 {
      for occupancy in start..start + 5 {
        jam = Reading { occupancy: Hundredths(occupancy), flow: PerHour(75 * (100 - occupancy)) }
        _ = meter.update([jam], [0])
      }
    }
  }

  expect meter.critical_occupancy(0) == 20

  // The section is still congested at 30%, so its inlet stays at its lowest rate.
  for _ in 0..20 {
    _ = meter.update([Reading { occupancy: 30, flow: 5250 }], [0])
  }

  expect meter.update([Reading { occupancy: 30, flow: 5250 }], [0])[0].rate == 240
}

// Gives a lone section 120 reports of one flow, at occupancies that a noisy sensor might read.
fn show_steady_traffic(edit meter: Meter, flow: Rate) {
  occupancies: [Percent; 3] = [12.5, 14, 15.5]
  for now in 0..120 {
    _ = meter.update([Reading { occupancy: occupancies[now % 3], flow }], [0])
  }
}

test "steady traffic with noisy occupancies doesn't pass for a peak" {
  var meter = meter_for(1, [inlet_at(0)])
  flow: Rate = each(4200, 5099.999)
  show_steady_traffic(edit meter, flow)
  expect meter.critical_occupancy(0) == 20
  expect meter.update([Reading { occupancy: 14, flow }], [0])[0].rate == 1800
}

test "a flat top is a peak once it carries the tuned share of the capacity" {
  (min_peak_flow, flow): (Percent, Rate) = each((85, 5100), (70, 4200), (0, 4200))
  var meter = meter_for(1, [inlet_at(0)], Tuning { min_peak_flow })
  show_steady_traffic(edit meter, flow)
  expect meter.critical_occupancy(0) == 12.5
}

test "by default a peak has to carry 85% of its own section's capacity, unrounded" {
  sections: List<Section> = [section, Section { ..section, capacity: 6000.001 }]
  var meter = Meter.new(Line { period: 30s, sections, inlets: [] })
  occupancies: [Percent; 3] = [12.5, 14, 15.5]
  for now in 0..120 {
    steady = Reading { occupancy: occupancies[now % 3], flow: 5100 }
    _ = meter.update([steady, steady], [])
  }

  expect meter.critical_occupancy(0) == 12.5 and meter.critical_occupancy(1) == 20
}

test "one wild count doesn't make steady traffic a peak" {
  var meter = meter_for(1, [inlet_at(0)])
  _ = meter.update([Reading { occupancy: 12.5, flow: 65_535 }], [0])
  show_steady_traffic(edit meter, 4200)
  expect meter.critical_occupancy(0) == 20
}

test "a peak that has been forgotten doesn't let steady traffic lower the estimate" {
  var meter = meter_for(1, [inlet_at(0)], Tuning { memory: 30 })
  for _ in 0..30 {
    _ = meter.update([Reading { occupancy: 20, flow: 6000 }], [0])
  }

  show_steady_traffic(edit meter, 4200)
  expect meter.critical_occupancy(0) == 20
}

test "an estimate rises on flows that are far under capacity" {
  sections: List<Section> = [Section { capacity: 6000, critical_occupancy: 14 }]
  var meter = Meter.new(Line { period: 30s, sections, inlets: [] })
  for _ in 0..60 {
    _ = meter.update([Reading { occupancy: 14, flow: 3000 }], [])
    _ = meter.update([Reading { occupancy: 16, flow: 3400 }], [])
  }

  expect meter.critical_occupancy(0) == 16
}

// Returns the rate after the last of these reports.
fn repeat(edit meter: Meter, count: Int, occupancy: Percent, flow: Rate) -> Rate {
  for _ in 1..count { _ = meter.update([Reading { occupancy, flow }], [10]) }

  meter.update([Reading { occupancy, flow }], [10])[0].rate
}

test "a jam after light traffic doesn't pass for a higher peak" {
  var meter = meter_over([section])
  _ = repeat(edit meter, 60, 11, 3300)
  _ = repeat(edit meter, 60, 25, each(4000, 4999, 4999.999))
  expect meter.critical_occupancy(0) == 20
  expect repeat(edit meter, 30, 22, 3900) == 200
}

test "a band is a higher peak at two-thirds of the flow for each point, or near capacity" {
  (flow, min_peak_flow): (Rate, Percent) = each((5000, 85), (4000, 0), (4200, 70))
  var meter = meter_over([section], Tuning { min_peak_flow })
  _ = repeat(edit meter, 60, 11, 3300)
  _ = repeat(edit meter, 60, 25, flow)
  expect meter.critical_occupancy(0) == 25
}

test "one wild count in a band is ignored, but two aren't" {
  (second_flow, estimate): (Rate, Percent) = each((3600, 20), (9000, 19))
  var meter = meter_over([section])
  _ = repeat(edit meter, 3, 18, 5400)
  for flow in [3600, second_flow, 9000] { _ = repeat(edit meter, 1, 12, flow) }
  expect meter.critical_occupancy(0) == estimate
}

type Guess = Int where 8 <= it <= 60
type FreeFlow = Int where 3000 <= it <= 9000

// Traffic flows freely up to the guess, where it would carry `free_flow`. Past it, items move at
// under two-thirds of that speed, and the flow is under 85% of the capacity.
test "slow traffic that's well under capacity never raises an estimate that has seen free flow" (
  seed: Int,
  guess: Guess,
  free_flow: FreeFlow,
) {
  var meter = meter_over([Section { ..section, critical_occupancy: Hundredths(guess) }])
  var rng = random.new(seed)
  for spell in 0..8 {
    is_slow = spell > 0 and rng.below(2) == 0
    percent = if is_slow { 106 + rng.below(24) } else { 50 + rng.below(30) }
    free = free_flow * percent / 100
    flow = if is_slow { min(free * (40 + rng.below(26)) / 100, 5099) } else { free }
    _ = repeat(edit meter, 3 + rng.below(40), Hundredths.units(guess * percent), PerHour(flow))
    expect meter.critical_occupancy(0) <= Hundredths(guess)
  }
}

test "a guess that's far too low is corrected, though traffic slows as it nears its peak" {
  var meter = meter_over([Section { ..section, critical_occupancy: each(3, 5, 10) }])

  // The flow is a parabola with its top at 20%, where items move at half of their free speed.
  for _ in 0..10 {
    for tenths in 10..=250 {
      flow = PerHour(6000 * tenths * (400 - tenths) / 40_000)
      _ = repeat(edit meter, 1, Hundredths.units(10 * tenths), flow)
    }
  }

  expect 16.5 <= meter.critical_occupancy(0) <= 20
}
