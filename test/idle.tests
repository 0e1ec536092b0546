// Checks that an inlet that stands unused doesn't hide the sections after it.
import metering { Hundredths, Inlet, Line, Meter, Percent, Plan, Rate, Tuning }
import random
import ./helpers {
  change_for_gap, inlet_at, meter_for, narrows, no_memory, readings, recruited_for, section,
}

// Each of the clear sections has an inlet, and the narrows that follow have the rest.
fn meter_before_narrows(clear: Size, at_narrows: Size = 1, tuning: Tuning = no_memory) -> Meter {
  inlets = List.filled_by(clear + at_narrows, at => Inlet {
    section: min(at, clear),
    min_rate: 200,
    max_rate: 900,
    queue_limit: if at < clear { 120 } else { 60 },
  })

  Meter.new(Line { period: 30s, sections: List.filled(clear, section) + [narrows], inlets }, tuning)
}

// Gives a report in which only the narrows are crowded.
fn crowd_narrows(edit meter: Meter, queues: [Size]) -> List<Plan> {
  var report = readings(List.filled(meter.line.sections.size, 14))
  report[report.size - 1].occupancy = 21
  meter.update(report, queues)
}

test "from its tenth empty report, an inlet's sections are looked after by the one before it" {
  var meter = meter_before_narrows(1)
  rates: List<Rate> = List.filled<Rate>(9, 900) + [567.09, 234.18, 200, 200]
  for rate in rates {
    plan = crowd_narrows(edit meter, [10, 0])[0]
    expect plan.rate == rate and plan.recruited_for is none
  }
}

test "one item in its queue gives an inlet its sections back for ten reports" {
  var meter = meter_before_narrows(1)
  rates = List.filled_by(
    21,
    now => crowd_narrows(edit meter, [10, if now == 10 { 1 } else { 0 }])[0].rate,
  )
  expect rates[9..] == [567.09, 897.09, 900, 900, 900, 900, 900, 900, 900, 900, 900, 567.09]
}

test "with recruiting off, nobody looks after an idle inlet's sections" {
  var meter = meter_before_narrows(1, tuning: Tuning { memory: 0, recruits_upstream: false })
  for _ in 0..30 { expect crowd_narrows(edit meter, [10, 0])[0].rate == 900 }
}

test "a section is left to its own inlets while any of them is in use" {
  var meter = meter_before_narrows(1, at_narrows: 2)
  queues: [Size; 3] = each([10, 0, 1], [10, 1, 0])
  for _ in 0..30 { expect crowd_narrows(edit meter, queues)[0].rate == 900 }
}

test "an inlet's own queue comes before an idle inlet's sections" {
  var meter = meter_before_narrows(1)
  for _ in 0..30 {
    plan = crowd_narrows(edit meter, [100, 0])[0]
    expect plan.rate == 900 and plan.is_relieving_queue
  }
}

test "a refused report neither counts toward being idle nor ends it" {
  var meter = meter_before_narrows(1), twin = meter_before_narrows(1)
  refused_queue: Size = each(0, 1)
  for now in 0..13 {
    if now == 5 {
      expect meter.update([], [10, refused_queue]) fails :reading_count(_)
    }

    expect crowd_narrows(edit meter, [10, 0]) == crowd_narrows(edit twin, [10, 0])
  }
}

test "an idle inlet looks after the next one's sections too, and each makes the whole change" {
  var meter = meter_before_narrows(2)
  for _ in 0..9 {
    expect crowd_narrows(edit meter, [10, 0, 0])[..2].all(plan => plan.rate == 900)
  }

  plans = crowd_narrows(edit meter, [10, 0, 0])
  expect plans[0].rate == 567.09 and plans[1].rate == 567.09
  expect plans.all(plan => plan.recruited_for is none)
}

test "an inlet appeals for a section that it has taken over" {
  var meter = meter_before_narrows(2)
  for _ in 0..9 {
    expect crowd_narrows(edit meter, [10, 48, 0]).all(plan => plan.recruited_for is none)
  }

  plans = crowd_narrows(edit meter, [10, 48, 0])
  expect plans[1].rate == 567.09
  expect recruited_for(plans) == [2, none, none]
}

// Every stretch reaches the far end, so searching each one by itself would take too long.
test "on a long line of idle inlets, all of them steer by a jam at its end" {
  var meter = meter_before_narrows(50_000)
  queues = List.filled<Size>(50_001, 0)
  for _ in 0..9 { _ = crowd_narrows(edit meter, queues) }

  // The cut is 332.91 an hour from up to two sections away, and is spread over a longer way.
  for at, plan in crowd_narrows(edit meter, queues)[..50_000] {
    expect plan.rate.units == 900_000 - 332_910 * 2 / max(50_000 - at, 2)
  }
}

// The rest is a slow model of who looks after what. `history` has the queues of every report.
fn is_idle(inlet: Int, history: [List<Size>]) -> Bool {
  history.size >= 10 and history.last_items(10).all(queues => queues[inlet] == 0)
}

// The most crowded section that an inlet looks after, on a line whose sections are all alike.
fn worst_section(inlet: Int, meter: Meter, occupancies: [Percent], history: [List<Size>]) -> Int {
  inlets = meter.line.inlets
  var worst = inlets[inlet].section
  for at in inlets[inlet].section + 1..occupancies.size {
    for other, each in inlets {
      if each.section != at { continue }
      if not meter.tuning.recruits_upstream or not is_idle(other, history) { return worst }
    }

    if occupancies[at] >= occupancies[worst] { worst = at }
  }

  worst
}

type Position = Int where 0 <= it < 6

test "each inlet steers by, and appeals for, the worst section up to the next inlet in use" (
  seed: Int,
  positions: [Position; 5],
  recruits_upstream: Bool,
) {
  inlets = positions.sorted().map(position => Inlet { ..inlet_at(position), queue_limit: 1000 })
  var meter = meter_for(6, inlets, Tuning { memory: 0, damping: 0, recruits_upstream })
  var rng = random.new(seed)
  var history = List<List<Size>>()
  var rates = inlets.map(each => each.max_rate)
  var queues = List.filled<Size>(5, 0)
  var previous = List.filled<Percent?>(6, none)
  for _ in 0..80 {
    // A queue stays empty for about ten reports at a time. At 400 it appeals.
    for edit queue in queues {
      if queue > 0 or rng.below(5) == 0 { queue = [0, 0, 1, 400][rng.below(4)] }
    }

    history.push(queues)
    occupancies = List.filled_by<Percent>(6, _ => Hundredths(15 + rng.below(6)))
    present = occupancies.map(occupancy => some(occupancy))
    plans = meter.update(readings(occupancies), queues)
    for at, plan in plans {
      worst = worst_section(at, meter, occupancies, history)
      sharers = inlets.count(other => other.section == inlets[at].section)
      change = change_for_gap(inlets[at].section, worst, present, previous) / sharers
      alone = (rates[at].units + change).clamp(240_000, 1_800_000)
      if plan.recruited_for is some(bottleneck) {
        expect bottleneck >= inlets[at].section and queues[at + 1..].any(queue => queue > 0)
      } else if not plan.is_relieving_queue {
        expect plan.rate.units == alone
      }

      if recruits_upstream and at > 0 and queues[at] == 400 and occupancies[worst] >= 17.48 {
        expect plans[at - 1].recruited_for is not none
        if plan.recruited_for is none { expect plans[at - 1].recruited_for == worst }
      }
    }

    rates = plans.map(plan => plan.rate)
    previous = present
  }
}
