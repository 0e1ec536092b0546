// Checks how the meter carries on when sensors fail.
import metering { Line, LineError, Meter, PerHour, Percent, Rate, Reading, Section, Status, Tuning }
import ./helpers {
  meter_for, meter_with_fallbacks, no_memory, rates_for, rates_of, recruited_for, roomy_inlet_at,
  step,
}

test "a fallback rate outside its inlet's bounds has the line refused" {
  inlets = [roomy_inlet_at(0, 1000), roomy_inlet_at(1, each(199.999, 1800.001))]
  expect meter_for(2, inlets) fails LineError.fallback_out_of_bounds(1)
  expect "{LineError.fallback_out_of_bounds(1)}" == "inlet 1 has a fallback_rate outside its bounds"
}

test "a fallback rate may be at either bound" {
  rate: Rate = each(200, 1800)
  inlets = [roomy_inlet_at(0, 1000), roomy_inlet_at(1, rate)]
  expect meter_for(2, inlets).line.inlets[1].fallback_rate == rate
}

test "a section is bridged for three unknown reports, and is then lost until its next reading" {
  var meter = meter_with_fallbacks(1)
  expect meter.section_status(0) == :lost

  reports: List<(Percent?, Status, Rate)> = [
    (20, :live, 1680),
    (none, :bridged, 1560),
    (none, :bridged, 1440),
    (none, :bridged, 1320),
    (none, :lost, 1000),
    (22, :live, 730),
  ]
  has_refusal = each(false, true)
  for now, (occupancy, status, rate) in reports {
    if has_refusal and now == 2 {
      expect step(edit meter, [none], []) fails :queue_count(_)
      expect step(edit meter, [none, none]) fails :reading_count(_)
    }

    plan = step(edit meter, [occupancy])[0]
    expect meter.section_status(0) == status
    expect plan.rate == rate and plan.is_falling_back == (now == 4)
  }
}

test "with no fallback rate given, an inlet falls back on its highest" {
  var meter = meter_for(1, [roomy_inlet_at(0, none)], no_memory)
  expect rates_for(edit meter, [20, none, none, none, none, 22])[4..] == [1800, 1530]
}

test "a reading that ends a bridged gap is compared with the one that stood in" {
  var meter = meter_with_fallbacks(1)
  expect rates_for(edit meter, [20, none, none, none, 22]) == [1680, 1560, 1440, 1320, 600]
}

test "with no bridging, the first unknown reading loses its section" {
  var meter = meter_with_fallbacks(1, Tuning { memory: 0, bridged_reports: 0 })
  expect rates_for(edit meter, [20, none]) == [1680, 1000]
}

test "an inlet steers by the worst of its sections that isn't lost" {
  var meter = meter_for(2, [roomy_inlet_at(0, 1000)], no_memory)
  plans = List.filled_by(6, now => step(edit meter, [14, if now == 0 { 20 } else { none }])[0])
  expect rates_of(plans) == [1680, 1560, 1440, 1320, 1650, 1800]
  expect plans.all(plan => not plan.is_falling_back)
}

test "nobody is recruited for a lost section, and a queue can still raise a fallback rate" {
  var meter = meter_with_fallbacks(3)
  (queue, rate): (Size, Rate) = each((48, 1000), (90, 1080))
  plans = step(edit meter, [14, 14, none], [10, 10, queue])
  expect plans.all(plan => plan.recruited_for is none)
  expect plans[2].rate == rate and plans[2].is_falling_back
  expect plans[2].is_relieving_queue == (queue == 90)
}

test "an appeal ends when its sections are lost, and has to be started again" {
  var meter = meter_with_fallbacks(3, Tuning { memory: 0, bridged_reports: 1 })
  occupancies: List<Percent?> = [20, none, none, 16]
  recruited =
    occupancies.map(last => step(edit meter, [14, 14, last], [10, 10, 48])[1].recruited_for)
  expect recruited == [2, 2, none, none]
}

test "being recruited can lower a fallback rate" {
  var meter = meter_with_fallbacks(3)
  plan = step(edit meter, [14, none, 20], [10, 10, 48])[1]
  expect plan.recruited_for == 2 and plan.is_falling_back and plan.rate == 200
}

// Shows the first of two sections four reports at each of two occupancies, and returns its
// estimate. Only the first `known` of each four have its reading.
fn estimate_after(known: Int, next: Reading?) -> Percent {
  sections = List.filled(2, Section { capacity: 6000, critical_occupancy: 14 })
  var meter = Meter.new(Line { period: 30s, sections, inlets: [] })
  for reading in [Reading { occupancy: 14, flow: 3000 }, Reading { occupancy: 16, flow: 3400 }] {
    for now in 0..4 {
      _ = meter.update_with_unknowns([if now < known { reading } else { none }, next], [])
    }
  }

  meter.critical_occupancy(0)
}

test "a section only learns while it's live, and so is the next one" {
  light = Reading { occupancy: 5, flow: 5000 }
  expect estimate_after(4, light) == 14.47
  expect estimate_after(1, light) == 14
  expect estimate_after(4, none) == 14
}

test "before its first report, every section and queue is lost" {
  meter = meter_with_fallbacks(3)
  for at in 0..3 {
    expect meter.section_status(at) == :lost and meter.queue_status(at) == :lost
  }
}

test "a lost queue gets its fallback rate, and comes back as a steady queue" {
  var meter = meter_with_fallbacks(1)
  reports: List<(Size?, Status, Rate)> = [
    (10, :live, 1380),
    (none, :bridged, 960),
    (none, :bridged, 540),
    (none, :bridged, 200),
    (none, :lost, 1000),
    (none, :lost, 1000),
    (100, :live, 1440),
  ]
  has_refusal = each(false, true)
  refused: Size? = each(none, 50)
  for now, (queue, status, rate) in reports {
    if has_refusal {
      expect step(edit meter, [], [refused]) fails :reading_count(_)
    }

    plan = step(edit meter, [24], [queue])[0]
    expect meter.queue_status(0) == status and plan.rate == rate
    expect plan.is_falling_back == (now == 4 or now == 5) and plan.is_relieving_queue == (now == 6)
  }
}

test "with its queue and its sections all lost, an inlet gets just its fallback rate" {
  var meter = meter_for(1, [roomy_inlet_at(0, 1000), roomy_inlet_at(0, 300)], no_memory)
  expect rates_of(step(edit meter, [none], [none, none])) == [1000, 300]
}

test "an appeal passes a lost queue by" {
  var meter = meter_with_fallbacks(3)
  plans = step(edit meter, [each(14, none), 14, 20], [10, none, 48])
  expect rates_of(plans) == [200, 1800, 1680]
  expect recruited_for(plans) == [2, none, none]
}

test "an appeal that needs nobody else still needs nobody after passing a lost queue" {
  var meter = meter_with_fallbacks(4)
  for _ in 0..20 { _ = step(edit meter, [14, 14, 14, 14], [10, none, 10, 10]) }
  plans = step(edit meter, [14, 14, 14, 20], [10, none, 10, 48])
  expect recruited_for(plans) == [none, none, 3, none]
}

test "a queue that comes back from lost stops an appeal that needs nobody else" {
  inlets = List.filled_by(4, at => roomy_inlet_at(at))
  var meter = meter_for(4, inlets, Tuning { memory: 0, bridged_reports: 0 })
  for _ in 0..20 { _ = step(edit meter, [14, 14, 14, 14], [10, 10, 10, 10]) }

  crowded: List<Percent?> = [14, 14, 14, 20]
  expect recruited_for(step(edit meter, crowded, [10, 48, 48, 48])) == [3, 3, 3, none]
  expect recruited_for(step(edit meter, crowded, [10, none, 10, 48])) == [3, none, 3, none]
  expect recruited_for(step(edit meter, crowded, [10, 10, 10, 48])) == [none, none, 3, none]
}

test "an appeal ends when its queue is lost, and has to be started again" {
  var meter = meter_with_fallbacks(3, Tuning { memory: 0, bridged_reports: 1 })
  queues: List<Size?> = [48, none, none, 47]
  recruited = queues.map(last => step(edit meter, [14, 14, 20], [10, 10, last])[1].recruited_for)
  expect recruited == [2, 2, none, none]
}

test "a lost queue leaves its mean of arrivals as it was" {
  var meter = meter_with_fallbacks(3, Tuning { memory: 0, bridged_reports: 0 })
  _ = step(edit meter, [14, 14, 14], [10, 50, 10])
  for _ in 0..20 { _ = step(edit meter, [14, 14, 14], [10, none, 10]) }

  // Two reports of fifteen arrivals have each moved it a quarter of the way from 0.
  expect step(edit meter, [14, 14, 18], [10, 50, 48])[1].rate == 787.5
}

test "earlier inlets look past a lost queue, but its reports aren't empty ones" {
  recruits_upstream = each(true, false)
  var meter = meter_with_fallbacks(2, Tuning { memory: 0, recruits_upstream })
  plans =
    List.filled_by(12, now => step(edit meter, [14, 20], [10, if now < 2 { none } else { 0 }])[0])
  rates = plans.map(plan => plan.rate)
  expect plans.all(plan => plan.recruited_for is none)
  if recruits_upstream {
    expect rates[..2] == [1680, 1560]
      and rates[2..11].all(rate => rate == 1800)
      and rates[11] == 1680
  } else {
    expect rates.all(rate => rate == 1800)
  }
}

test "a bridged empty queue counts toward being idle, and a lost one starts the count again" {
  bridged_reports: Size = each(0, 1)
  var meter = meter_with_fallbacks(2, Tuning { memory: 0, bridged_reports })
  for _ in 0..8 { _ = step(edit meter, [14, 20], [10, 0]) }
  _ = step(edit meter, [14, 14], [10, none])
  is_idle = step(edit meter, [14, 20], [10, 0])[0].rate < 1800
  expect is_idle == (bridged_reports == 1)
}

test "a stuck reading loses its section until a different one comes" {
  var meter = meter_with_fallbacks(1, Tuning { memory: 0, stuck_after: 2 })
  same = Reading { occupancy: 24, flow: 5000 }
  reports: List<(Reading?, Status, Rate)> = [
    (same, :live, 1380),
    (same, :live, 960),
    (same, :lost, 1000),
    (none, :lost, 1000),
    (same, :lost, 1000),
    (Reading { occupancy: 24, flow: 5001 }, :live, 580),
  ]
  refused: Percent? = each(none, 24, 30)
  for (reading, status, rate) in reports {
    if refused is some(occupancy) {
      expect step(edit meter, [occupancy], []) fails :queue_count(_)
    }

    expect meter.update_with_unknowns([reading], [10])[0].rate == rate
    expect meter.section_status(0) == status and meter.queue_status(0) == :live
  }
}

test "an empty section is never stuck" {
  var meter = meter_with_fallbacks(1, Tuning { stuck_after: 2 })
  flow: Rate = each(0, 5000)
  for _ in 0..100 {
    _ = meter.update([Reading { occupancy: 0, flow }], [0])
    expect meter.section_status(0) == :live
  }
}

test "unknown reports neither count toward a stuck reading nor end the run" {
  var meter = meter_with_fallbacks(1, Tuning { bridged_reports: 1, stuck_after: 2 })
  occupancies: List<Percent?> = [24, none, 24, none, none, 24]
  statuses = occupancies.map(occupancy => {
    _ = step(edit meter, [occupancy])
    meter.section_status(0)
  })

  expect statuses == [:live, :bridged, :live, :bridged, :lost, :lost]
}

test "a stuck reading teaches neither its section nor the one before it" {
  sections = List.filled(2, Section { capacity: 6000, critical_occupancy: 14 })
  stuck_after: Size = each(0, 1)
  var meter = Meter.new(Line { period: 30s, sections, inlets: [] }, Tuning { stuck_after })
  var alone = Meter.new(Line { period: 30s, sections: [sections[0]], inlets: [] }, meter.tuning)
  for reading in [Reading { occupancy: 14, flow: 3000 }, Reading { occupancy: 16, flow: 3400 }] {
    for now in 0..4 {
      varied = Reading { ..reading, flow: reading.flow + PerHour(now) }
      _ = meter.update([varied, Reading { occupancy: 5, flow: 5000 }], [])
      _ = alone.update([reading], [])
    }
  }

  expect meter.critical_occupancy(0) == alone.critical_occupancy(0)
  expect meter.critical_occupancy(0) == if stuck_after == 0 { 14.47 } else { 14 }
}
