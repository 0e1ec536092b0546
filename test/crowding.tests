// Checks how the crowding of its sections steers an inlet's rate.
import metering { Line, Meter, Mismatch, Percent, Plan, Rate, Reading, Section, Tuning }
import ./helpers {
  inlet_at, meter_for, meter_over, no_memory, rates_for, rates_of, readings, section,
}

test "the rate falls above the target, holds at it and rises below it" {
  var meter = meter_for(1, [inlet_at(0)], Tuning { damping: 0 })

  // Two points of occupancy are worth 600 an hour, and the gain is 25%.
  expect meter.update(readings([20.4]), [0])[0].rate == 1650
  expect meter.update(readings([18.4]), [0])[0].rate == 1650
  expect meter.update(readings([17.4]), [0])[0].rate == 1725
}

test "a quick rise cuts the rate before the target is reached" {
  var meter = meter_for(1, [inlet_at(0)])
  expect meter.update(readings([16.4]), [0])[0].rate == 1800
  expect meter.update(readings([18.4]), [0])[0].rate == 1350
}

test "damping goes by the least room, and not by the highest occupancy" {
  smaller = Section { ..section, capacity: 3000 }
  var meter = meter_over([section, smaller], Tuning { memory: 0, gain: 0 })
  reports: List<[Percent; 2]> = [[14, 14], [18, 14], [18, 17], [14, 17], [14, 14]]
  rates = reports.map(occupancies => meter.update(readings(occupancies), [10])[0].rate)
  expect rates == [1800, 1395, 1395, 1462.5, 1800]
}

test "a long jam stops at the lowest rate, and leaves nothing to unwind" {
  var meter = meter_for(1, [inlet_at(0)])
  for _ in 0..100 { expect meter.update(readings([100]), [0])[0].rate == 240 }
  plan = meter.update(readings([5]), [0])[0]
  expect plan.rate == 1800 and plan.releases.count == 15
}

test "an inlet answers to the worst section between it and the next inlet" {
  var meter = meter_for(4, [inlet_at(1), inlet_at(3)])
  expect rates_of(meter.update(readings([90, 10, 20.4, 10]), [0, 0])) == [1650, 1800]
}

test "inlets that feed the same section share the correction" {
  var meter = meter_for(1, [inlet_at(0), inlet_at(0)])
  expect rates_of(meter.update(readings([20.4]), [0, 0])) == [1725, 1725]
}

test "each section is judged by its own capacity and peak" {
  small = Section { capacity: 1500, critical_occupancy: 10 }
  large = Section { capacity: 12_000, critical_occupancy: 40 }
  inlets = [inlet_at(0), inlet_at(1)]
  var meter = Meter.new(Line { period: 30s, sections: [section, small, large], inlets })

  // The first and the last are a tenth of their peaks over the target.
  expect rates_of(meter.update(readings([20.4, 5, 40.8]), [0, 0])) == [1650, 1500]

  // Now the small one is, though its occupancy is the lowest.
  meter = Meter.new(meter.line)
  expect rates_of(meter.update(readings([20.4, 10.2, 30]), [0, 0])) == [1650, 1762.5]
}

test "the target and the gain can be tuned" {
  var meter = meter_for(1, [inlet_at(0)], Tuning { target: 80, gain: 50 })
  expect meter.update(readings([18]), [0])[0].rate == 1500
}

test "an estimate that moves isn't taken for a change in occupancy" {
  var meter = meter_for(1, [inlet_at(0)], Tuning { gain: 0 })
  for _ in 0..3 {
    _ = meter.update([Reading { occupancy: 15, flow: 5400 }], [0])
  }

  // The step up cuts the rate once, and then the estimate slides down under a steady occupancy.
  past_peak = [Reading { occupancy: 18, flow: 4000 }]
  for _ in 0..20 { expect meter.update(past_peak, [0])[0].rate == 1125 }
  expect meter.critical_occupancy(0) < 16
}

test "the target follows the estimate" {
  var meter = meter_for(1, [inlet_at(0)])
  for _ in 0..30 {
    _ = meter.update([Reading { occupancy: 20, flow: 5000 }], [0])
    _ = meter.update([Reading { occupancy: 25, flow: 6000 }], [0])
  }

  expect 24.9 <= meter.critical_occupancy(0) <= 25

  // This is over the first guess's target, but under the one that has been learned.
  for _ in 0..20 {
    _ = meter.update([Reading { occupancy: 21, flow: 5200 }], [0])
  }

  expect meter.update([Reading { occupancy: 21, flow: 5200 }], [0])[0].rate == 1800
}

test "a report with too few readings is refused" {
  var meter = meter_for(2, [inlet_at(0)])
  expect meter.update(readings([20]), [0]) fails :reading_count(Mismatch { expected: 2, given: 1 })
}

// Returns the plan for each of these occupancies and queues at a lone section.
fn plans_in_a_jam(reports: [(Percent, Size)]) -> List<Plan> {
  var meter = meter_over([section], no_memory)
  reports.map(((occupancy, queue)) => meter.update([Reading { occupancy, flow: 3000 }], [queue])[0])
}

test "stop-and-go traffic doesn't open an inlet" {
  reports = List.filled_by<(Percent, Size)>(100, now => (if now % 2 == 0 { 50 } else { 35 }, 10))
  expect plans_in_a_jam(reports).all(plan => plan.rate == 200)
}

test "a jam that eases only raises a rate once it's under 130% of the estimate" {
  (occupancy, rate): (Percent, Rate) = each((26, 200), (25.99, 1800))
  expect rates_of(plans_in_a_jam([(50, 10), (occupancy, 10)])) == [200, rate]
}

test "a rise that's withheld in a jam isn't saved for later" {
  var meter = meter_over([section], no_memory)
  expect rates_for(edit meter, [50, 26, 25.99, 24, 20]) == [200, 200, 200, 227.75, 1007.75]
}

test "a queue still raises a rate in stop-and-go traffic" {
  plans = plans_in_a_jam([(50, 10), (35, 100)])
  expect rates_of(plans) == [200, 1800] and plans[1].is_relieving_queue
}
