// Checks inlets whose rates an operator has set by hand.
import metering {
  Inlet, Line, ManualRateError, Meter, PerHour, Percent, Plan, Rate, Reading, Section, Tuning,
}
import ./helpers { meter_for, meter_with_fallbacks, rates_of, recruited_for, roomy_inlet_at, step }

test "a manual rate lasts until it's cleared, and metering goes on from it" {
  var meter = meter_with_fallbacks(1)
  plans = List.filled_by(4, now => {
    if now == 1 { meter.set_manual_rate(0, 900) }
    if now == 3 { meter.clear_manual_rate(0) }
    step(edit meter, [24])[0]
  })

  expect rates_of(plans) == [1380, 900, 900, 480]
  expect plans.map(plan => plan.has_manual_rate) == [false, true, true, false]
}

test "a manual rate that's cleared before the next report has no effect" {
  var meter = meter_with_fallbacks(1)
  _ = step(edit meter, [24])
  meter.set_manual_rate(0, 900)
  meter.clear_manual_rate(0)
  plan = step(edit meter, [24])[0]
  expect plan.rate == 960 and not plan.has_manual_rate
}

test "a manual rate holds whether its section is clear, crowded or lost" {
  var meter = meter_with_fallbacks(1)
  meter.set_manual_rate(0, 900)
  occupancies: List<Percent?> = [5, 40, none, none, none, none]
  has_refusal = each(false, true)
  for now, occupancy in occupancies {
    if has_refusal {
      expect step(edit meter, [occupancy], []) fails :queue_count(_)
    }

    plan = step(edit meter, [occupancy])[0]
    expect plan.rate == 900 and plan.has_manual_rate and plan.is_falling_back == (now == 5)
  }
}

test "fractions of an item are carried from one manual rate to the next" {
  var meter = meter_with_fallbacks(1)
  meter.set_manual_rate(0, 900)
  releases = List.filled_by(5, now => {
    if now == 3 { meter.set_manual_rate(0, 300) }
    step(edit meter, [24])[0].releases
  })

  expect releases.map(each => each.count) == [7, 8, 7, 3, 2]
  expect releases[3].time(0) == 6s
}

test "a manual rate outside its inlet's bounds is refused, and the earlier one stands" {
  var meter = meter_with_fallbacks(2)
  meter.set_manual_rate(1, 600)
  refused: PerHour = each(199.999, 1800.001, -1, 4_000_000_000)
  expect meter.set_manual_rate(1, refused) fails ManualRateError.out_of_bounds(1)
  expect rates_of(step(edit meter, [14, 14], [10, 10])) == [1800, 600]
  expect "{ManualRateError.out_of_bounds(1)}"
    == "inlet 1 can't be given a manual rate outside its bounds"
}

test "a manual rate may be at either bound" {
  var meter = meter_with_fallbacks(2)
  meter.set_manual_rate(1, 600)
  rate: Rate = each(200, 1800)
  meter.set_manual_rate(1, rate)
  expect rates_of(step(edit meter, [14, 14], [10, 10])) == [1800, rate]
}

test "clearing an inlet that has no manual rate changes nothing" {
  var meter = meter_with_fallbacks(2)
  meter.set_manual_rate(1, 600)
  var untouched = copy meter
  meter.clear_manual_rate(0)
  expect step(edit meter, [14, 14], [10, 10]) == step(edit untouched, [14, 14], [10, 10])
}

test "a nearly overflowing queue raises a manual rate, for just as long as it needs to" {
  var meter = meter_with_fallbacks(1)
  meter.set_manual_rate(0, 600)

  // The mark is 96 items, and each release in a period takes 120 an hour.
  queues: List<Size> = [80, 88, 93, 120, 96, 90]
  plans = queues.map(queue => step(edit meter, [40], [queue])[0])
  expect rates_of(plans) == [600, 600, 840, 1800, 600, 600]
  expect plans.map(plan => plan.is_relieving_queue) == [false, false, true, true, false, false]
  expect plans.all(plan => plan.has_manual_rate)
}

test "a queue doesn't overflow at a manual rate that's under its arrivals" {
  var meter = meter_with_fallbacks(1), queue: Size = 0, plans = List<Plan>()
  meter.set_manual_rate(0, 200)
  for _ in 0..40 {
    plans = step(edit meter, [40], [queue])
    queue = queue + 10 - plans[0].releases.count
    expect queue <= 96
  }

  expect plans[0].rate == 1200
}

test "a short queue's room limits how fast a manual rate is reached" {
  inlets = [Inlet { ..roomy_inlet_at(0, 1000), queue_limit: 5 }]
  var meter = meter_for(1, inlets)
  meter.set_manual_rate(0, 200)
  expect List.filled_by(4, _ => step(edit meter, [14], [0])[0].rate) == [1320, 840, 360, 200]
}

test "a lost queue gets the higher of its manual and fallback rates" {
  var meter = meter_with_fallbacks(1, Tuning { memory: 0, bridged_reports: 1 })
  manual: Rate = each(600, 1400)
  meter.set_manual_rate(0, manual)
  occupancy: Percent? = each(5, 40, none)
  queues: List<Size?> = [10, none, none, 10]
  plans = queues.map(queue => step(edit meter, [occupancy], [queue])[0])
  expect rates_of(plans) == [manual, manual, max(manual, 1000), manual]
  expect plans.all(plan => plan.has_manual_rate) and plans[2].is_falling_back
}

test "an appeal passes an inlet with a manual rate by" {
  var meter = meter_with_fallbacks(3)
  meter.set_manual_rate(1, 600)
  plans = step(edit meter, [14, 14, 20], [10, 10, 48])
  expect rates_of(plans) == [200, 600, 1680] and recruited_for(plans) == [2, none, none]
}

test "an appeal that needs nobody else still needs nobody after passing a manual rate" {
  var meter = meter_with_fallbacks(4)
  meter.set_manual_rate(1, 200)
  for _ in 0..20 { _ = step(edit meter, [14, 14, 14, 14], [10, 60, 10, 10]) }
  plans = step(edit meter, [14, 14, 14, 20], [10, 60, 10, 48])
  expect recruited_for(plans) == [none, none, 3, none]
}

// Gives two inlets the same report three times, with a manual rate for one of them in the second.
// Returns each inlet's plans.
fn plans_around_manual(inlet: Int, last_queue: Size = 48) -> (List<Plan>, List<Plan>) {
  var meter = meter_with_fallbacks(2)
  before = step(edit meter, [14, 20], [10, 48])
  meter.set_manual_rate(inlet, 600)
  during = step(edit meter, [14, 20], [10, 48])
  meter.clear_manual_rate(inlet)
  after = step(edit meter, [14, 20], [10, last_queue])
  ([before[0], during[0], after[0]], [before[1], during[1], after[1]])
}

test "a recruit is let go while it has a manual rate" {
  (first, second) = plans_around_manual(0)
  expect rates_of(first) == [200, 600, 200] and recruited_for(first) == [1, none, 1]
  expect rates_of(second) == [1680, 1560, 1440]
}

test "a manual rate ends its inlet's appeal, which has to be started again" {
  (first, _) = plans_around_manual(1, last_queue: 47)
  expect recruited_for(first) == [1, none, none]
}

test "a manual rate that's cleared before the next report doesn't end an appeal" {
  var meter = meter_with_fallbacks(2)
  _ = step(edit meter, [14, 20], [10, 48])
  meter.set_manual_rate(1, 600)
  meter.clear_manual_rate(1)
  expect recruited_for(step(edit meter, [14, 20], [10, 47])) == [1, none]
}

test "the mean of arrivals goes on under a manual rate" {
  var meter = meter_with_fallbacks(2)
  meter.set_manual_rate(0, 1800)
  _ = step(edit meter, [14, 14], [50, 10])
  meter.clear_manual_rate(0)

  // Two reports of fifteen arrivals have each moved it a quarter of the way from 0.
  expect step(edit meter, [14, 18], [50, 48])[0].rate == 787.5
}

test "with recruiting on, earlier inlets look past one with a manual rate" {
  recruits_upstream = each(true, false)
  var meter = meter_with_fallbacks(2, Tuning { memory: 0, recruits_upstream })
  meter.set_manual_rate(1, 600)
  plans = step(edit meter, [14, 20], [10, 48])
  expect rates_of(plans) == [if recruits_upstream { 1680 } else { 1800 }, 600]
  expect recruited_for(plans) == [none, none]
}

test "an inlet appeals again once its manual rate is cleared" {
  (first, second) = plans_around_manual(1)
  expect rates_of(second) == [1680, 600, 480]
  expect rates_of(first) == [200, 200, 200] and recruited_for(first) == [1, none, 1]
}

test "an inlet with a manual rate still takes its share of a section's correction" {
  inlets = [roomy_inlet_at(0, 1000), roomy_inlet_at(1, 1000), roomy_inlet_at(1, 1000)]
  var meter = meter_for(2, inlets)
  meter.set_manual_rate(1, 600)

  // The first inlet stops at the second section, since the last one still looks after it.
  expect rates_of(step(edit meter, [14, 24], [10, 10, 10])) == [1800, 600, 1590]
}

test "empty reports under a manual rate count toward being idle" {
  var meter = meter_with_fallbacks(2)
  meter.set_manual_rate(1, 600)
  for _ in 0..9 { _ = step(edit meter, [14, 14], [10, 0]) }
  meter.clear_manual_rate(1)
  expect step(edit meter, [14, 20], [10, 0])[0].rate < 1800
}

data Report { occupancies: [Percent?; 3], queues: [Size?; 3] }

test "whatever the other sensors say, a manual inlet's plans go by its own queue alone" (
  reports: List<(Report, Report)>,
) {
  var meter = meter_with_fallbacks(3), twin = meter_with_fallbacks(3)
  meter.set_manual_rate(1, 600)
  twin.set_manual_rate(1, 600)
  for (report, other) in reports {
    plan = step(edit meter, report.occupancies, report.queues)[1]
    queues = [other.queues[0], report.queues[1], other.queues[2]]
    twins = step(edit twin, other.occupancies, queues)[1]
    expect plan.rate == twins.rate and plan.releases.times() == twins.releases.times()
    expect plan.rate >= 600 and plan.recruited_for is none
  }
}

test "manual rates change nothing that's learned" {
  sections = [Section { capacity: 6000, critical_occupancy: 14 }]
  var meter = Meter.new(Line { period: 30s, sections, inlets: [roomy_inlet_at(0, 1000)] })
  meter.set_manual_rate(0, 900)
  for reading in [Reading { occupancy: 14, flow: 3000 }, Reading { occupancy: 16, flow: 3400 }] {
    for _ in 0..4 { _ = meter.update([reading], [10]) }
  }

  expect meter.critical_occupancy(0) == 14.47
}
