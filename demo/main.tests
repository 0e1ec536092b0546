// These run the meter against the simulated road, so they test the whole loop.
import random
import system { FakeLog, FakeStdout }

test "metering saves time, and recruiting saves more" {
  var open = 0.0, alone = 0.0, together = 0.0
  for seed in 100..120 {
    open += hours_without_meter(seed)
    alone += hours_with_meter(Tuning { recruits_upstream: false }, seed)
    together += hours_with_meter(Tuning {}, seed)
  }

  expect alone < 0.95 * open
  expect together < 0.95 * alone and together < 0.8 * open
}

test "no queue overflows in a rush hour, and all of them clear after it" {
  var meter = Meter.new(describe_line(18)), street = new_road(each(0..10))
  limits = meter.line.inlets.map(inlet => inlet.queue_limit)
  var has_cleared = false
  run_rush(edit meter, edit street, (period, now, plans) => {
    for at, queue in now.queues { expect queue <= limits[at] }

    // A chance burst can leave an item waiting, or trim a rate for a moment, even in light traffic.
    if period >= periods_per_rush - 10 {
      for at, plan in plans {
        expect plan.recruited_for is none and not plan.is_relieving_queue
        expect plan.rate.to_int(:down) > demand_at(period).inlets[at]
      }

      if now.queues.sum() == 0 { has_cleared = true }
    }
  })

  expect has_cleared
}

test "a wrong guess at the narrows is corrected in a few rush hours" {
  var meter = Meter.new(describe_line(each(12, 25))), street = new_road(each(0..3))
  for _ in 0..4 {
    run_rush(edit meter, edit street, (_, _, _) => {})
  }

  expect 17 <= meter.critical_occupancy(narrows) <= 19.5
}

test "a jam that backs up into a section doesn't pass for that section's peak" {
  tuning = Tuning { recruits_upstream: each(true, false) }
  var meter = Meter.new(describe_line(18), tuning), street = new_road(each(0..3))
  var has_backed_up = false
  for _ in 0..4 {
    run_rush(edit meter, edit street, (_, now, _) => {
      if now.occupancies[narrows - 1] > 40.0 { has_backed_up = true }
    })

    // Every section but the narrows really does peak at 20%.
    for at in 0..8 {
      if at != narrows { expect 19 <= meter.critical_occupancy(at) <= 21 }
    }
  }

  expect has_backed_up
}

test "the narrows are still learned when the next section's guess is wrong too" {
  var line = describe_line(each(12, 25))
  line.sections[narrows + 1].critical_occupancy = each(12, 30)
  var meter = Meter.new(line), street = new_road(each(0..2))
  for _ in 0..4 {
    run_rush(edit meter, edit street, (_, _, _) => {})
  }

  expect 17 <= meter.critical_occupancy(narrows) <= 19.5
}

// The one ramp that's in use wants twice the room that's left, and has to be held to about half.
fn check_holds_narrows(line: Line, arrivals: [Int]) {
  var meter = Meter.new(line), total = 0.0
  var street = new_road(each(0..5), line.inlets.map(inlet => inlet.section))
  demand = Demand { upstream: 4000, inlets: arrivals }
  drive(
    edit street,
    600,
    _ => demand,
    (period, now, readings) => {
      if period >= 100 {
        expect now.occupancies[narrows] < 18.0
        total += now.occupancies[narrows]
      }

      meter.update(readings, now.queues)
    },
  )

  expect total / 500.0 > 16.0
}

test "with room to queue, the narrows are held just below congestion" {
  var line = describe_line(18)
  line.inlets[2].queue_limit = 100_000
  check_holds_narrows(line, [0, 0, 2000])
}

test "the ramp before an unused one holds the narrows just below congestion" {
  var line = describe_line(18)
  line.inlets[1] = Inlet { ..line.inlets[1], section: 5, queue_limit: 100_000 }
  check_holds_narrows(line, [0, 2000, 0])
}

fn steep_demand_at(period: Int) -> Demand {
  Demand { upstream: 1200 + 55 * busyness_at(period), inlets: [1200] }
}

// The mean of 20 rush hours at one ramp, whose narrows are this many sections on.
fn hours_with_distant_narrows(distance: Int, is_metered: Bool) -> F64 {
  var sections = List.filled(distance + 2, Section { capacity: 6000, critical_occupancy: 20 })
  sections[distance] = Section { capacity: 5400, critical_occupancy: 18 }
  inlet = Inlet { section: 0, min_rate: 200, max_rate: 1800, queue_limit: 2000 }
  var total = 0.0
  for seed in 0..20 {
    var meter = Meter.new(Line { period: road.period, sections, inlets: [inlet] })
    var street = Road.new(sections.map(each => each.capacity.to_int(:down)), [0], seed)
    drive(edit street, periods_per_rush, steep_demand_at, (_, now, readings) => {
      if is_metered { meter.update(readings, now.queues) } else { [] }
    })

    total += street.hours_spent
  }

  total / 20.0
}

test "a steep rush at distant narrows costs no more than README.md says" {
  (distance, open, metered) = each((3, 725.0, 716.0), (6, 860.0, 951.0), (20, 1488.0, 1880.0))
  expect hours_with_distant_narrows(distance, is_metered: false).round() == open
  expect hours_with_distant_narrows(distance, is_metered: true).round() <= metered
}

// These are the hours that the demo took without the rules on uneven traffic, distant bottlenecks
// and jams. Those rules trade speed for steadiness, and the owner allowed them to cost 5% here.
test "the rules that keep a rate steady add at most 5% to the demo's hours" {
  (recruits_upstream, hours) = each((false, 629.0), (true, 510.0))
  var total = 0.0
  for seed in 0..20 {
    total += hours_with_meter(Tuning { recruits_upstream }, seed)
  }

  expect total / 20.0 <= 1.05 * hours
}

test "the demo prints its comparison" {
  var stdout = FakeStdout.new()
  code = with Console = edit stdout, Log = FakeLog.new() { main() }
  expect code == 0
  expect stdout.out.utf8_lossy().contains("with upstream ramps recruited")
}

data Report { readings: List<Reading?>, queues: List<Size?> }
data Outcome { hours: F64, longest_at_narrows: Size }

// Runs a rush hour in which `spoil` may change each report, or leave values out of it.
fn run_with_failures(tuning: Tuning, seed: Int, spoil: fn(edit Report)) -> Outcome {
  var meter = Meter.new(describe_line(18), tuning), street = new_road(seed)
  var longest_at_narrows: Size = 0
  drive(edit street, periods_per_rush, demand_at, (_, now, readings) => {
    longest_at_narrows = max(longest_at_narrows, now.queues[2])
    var report = Report {
      readings: readings.map(reading => some(reading)),
      queues: now.queues.map(queue => some(queue)),
    }

    spoil(edit report)
    meter.update_with_unknowns(report.readings, report.queues)
  })

  Outcome { hours: street.hours_spent, longest_at_narrows }
}

fn lose_a_tenth(edit report: Report, edit rng: random.Rng) {
  for edit reading in report.readings {
    if rng.below(10) == 0 { reading = none }
  }

  for edit queue in report.queues {
    if rng.below(10) == 0 { queue = none }
  }
}

test "a tenth of the values being unknown adds under 5% to the hours spent" {
  set_time_limit(120s)
  var rng = random.new(1), whole = 0.0, patchy = 0.0

  // Whether a rush hour jams is partly luck, so it takes many to compare them this closely.
  for seed in 100..1100 {
    whole += hours_with_meter(Tuning {}, seed)
    patchy += run_with_failures(
      Tuning {},
      seed,
      (edit report) => lose_a_tenth(edit report, edit rng),
    ).hours
  }

  expect patchy < 1.05 * whole
}

fn hours_with_stuck_detector(section: Int, stuck_after: Size) -> F64 {
  jam = Reading { occupancy: 30, flow: 4000 }
  run_with_failures(Tuning { stuck_after }, 1, (edit report) => {
    report.readings[section] = jam
  }).hours
}

test "a detector that's stuck on a jam does little harm once it's noticed" {
  section = each(1..8)
  open = hours_without_meter(1)
  expect hours_with_stuck_detector(section, 0) > 1.1 * open

  // Without the narrows' own detector, there's nothing to gain over leaving the ramps open.
  share = if section == narrows { 1.05 } else { 0.9 }
  expect hours_with_stuck_detector(section, 5) < share * open
}

test "a queue whose detector is dead doesn't overflow, if it's reported as unknown" {
  seed = each(0..3)
  as_zero = run_with_failures(Tuning {}, seed, (edit report) => { report.queues[2] = 0 })
  as_unknown = run_with_failures(Tuning {}, seed, (edit report) => { report.queues[2] = none })
  expect as_zero.longest_at_narrows > 60 and as_unknown.longest_at_narrows <= 60
}
