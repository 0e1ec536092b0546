// Checks how the meter carries on when sensors fail.
import metering {
  Inlet, Line, LineError, Meter, Percent, Plan, Rate, Reading, Section, Status, Tuning,
}
import ./helpers { section }

fn inlet_at(position: Size, fallback_rate: Rate? = 1000) -> Inlet {
  Inlet { section: position, min_rate: 200, max_rate: 1800, queue_limit: 120, fallback_rate }
}

fn meter_for(section_count: Size, inlets: [Inlet], tuning: Tuning = Tuning { memory: 0 }) -> Meter {
  Meter.new(Line { period: 30s, sections: List.filled(section_count, section), inlets }, tuning)
}

fn step(edit meter: Meter, occupancies: [Percent?], queues: [Size] = [10]) -> List<Plan> {
  readings = occupancies.map(each => each.map(occupancy => Reading { occupancy, flow: 5000 }))
  meter.update_with_unknowns(readings, queues)
}

// Gives a lone section one report for each occupancy, and returns its inlet's rates.
fn rates_for(edit meter: Meter, occupancies: [Percent?]) -> List<Rate> {
  occupancies.map(occupancy => step(edit meter, [occupancy])[0].rate)
}

test "a fallback rate outside its inlet's bounds has the line refused" {
  inlets = [inlet_at(0), inlet_at(1, each(199.999, 1800.001))]
  expect meter_for(2, inlets) fails LineError.fallback_out_of_bounds(1)
  expect "{LineError.fallback_out_of_bounds(1)}" == "inlet 1 has a fallback_rate outside its bounds"
}

test "a fallback rate may be at either bound" {
  rate: Rate = each(200, 1800)
  expect meter_for(2, [inlet_at(0), inlet_at(1, rate)]).line.inlets[1].fallback_rate == rate
}

test "a section is bridged for three unknown reports, and is then lost until its next reading" {
  var meter = meter_for(1, [inlet_at(0)])
  expect meter.section_status(0) == :lost

  reports: List<(Percent?, Status, Rate)> = [
    (20, :live, 1680),
    (none, :bridged, 1560),
    (none, :bridged, 1440),
    (none, :bridged, 1320),
    (none, :lost, 1000),
    (22, :live, 730),
  ]
  has_refusal = each(false, true)
  for now, (occupancy, status, rate) in reports {
    if has_refusal and now == 2 {
      expect step(edit meter, [none], []) fails :queue_count(_)
      expect step(edit meter, [none, none]) fails :reading_count(_)
    }

    plan = step(edit meter, [occupancy])[0]
    expect meter.section_status(0) == status
    expect plan.rate == rate and plan.is_falling_back == (now == 4)
  }
}

test "with no fallback rate given, an inlet falls back on its highest" {
  var meter = meter_for(1, [inlet_at(0, none)])
  expect rates_for(edit meter, [20, none, none, none, none, 22])[4..] == [1800, 1530]
}

test "a reading that ends a bridged gap is compared with the one that stood in" {
  var meter = meter_for(1, [inlet_at(0)])
  expect rates_for(edit meter, [20, none, none, none, 22]) == [1680, 1560, 1440, 1320, 600]
}

test "with no bridging, the first unknown reading loses its section" {
  var meter = meter_for(1, [inlet_at(0)], Tuning { memory: 0, bridged_reports: 0 })
  expect rates_for(edit meter, [20, none]) == [1680, 1000]
}

test "an inlet steers by the worst of its sections that isn't lost" {
  var meter = meter_for(2, [inlet_at(0)])
  plans = List.filled_by(6, now => step(edit meter, [14, if now == 0 { 20 } else { none }])[0])
  expect plans.map(plan => plan.rate) == [1680, 1560, 1440, 1320, 1650, 1800]
  expect plans.all(plan => not plan.is_falling_back)
}

fn three_inlets(tuning: Tuning = Tuning { memory: 0 }) -> Meter {
  meter_for(3, [inlet_at(0), inlet_at(1), inlet_at(2)], tuning)
}

test "nobody is recruited for a lost section, and a queue can still raise a fallback rate" {
  var meter = three_inlets()
  (queue, rate): (Size, Rate) = each((48, 1000), (90, 1080))
  plans = step(edit meter, [14, 14, none], [10, 10, queue])
  expect plans.all(plan => plan.recruited_for is none)
  expect plans[2].rate == rate and plans[2].is_falling_back
  expect plans[2].is_relieving_queue == (queue == 90)
}

test "an appeal ends when its sections are lost, and has to be started again" {
  var meter = three_inlets(Tuning { memory: 0, bridged_reports: 1 })
  occupancies: List<Percent?> = [20, none, none, 16]
  recruited =
    occupancies.map(last => step(edit meter, [14, 14, last], [10, 10, 48])[1].recruited_for)
  expect recruited == [2, 2, none, none]
}

test "being recruited can lower a fallback rate" {
  var meter = three_inlets()
  plan = step(edit meter, [14, none, 20], [10, 10, 48])[1]
  expect plan.recruited_for == 2 and plan.is_falling_back and plan.rate == 200
}

// Shows the first of two sections four reports at each of two occupancies, and returns its
// estimate. Only the first `known` of each four have its reading.
fn estimate_after(known: Int, next: Reading?) -> Percent {
  sections = List.filled(2, Section { capacity: 6000, critical_occupancy: 14 })
  var meter = Meter.new(Line { period: 30s, sections, inlets: [] })
  for reading in [Reading { occupancy: 14, flow: 3000 }, Reading { occupancy: 16, flow: 3400 }] {
    for now in 0..4 {
      _ = meter.update_with_unknowns([if now < known { reading } else { none }, next], [])
    }
  }

  meter.critical_occupancy(0)
}

test "a section only learns while it's live, and so is the next one" {
  light = Reading { occupancy: 5, flow: 5000 }
  expect estimate_after(4, light) == 14.47
  expect estimate_after(1, light) == 14
  expect estimate_after(4, none) == 14
}
