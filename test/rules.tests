// Checks from outside, on generated lines and reports, some of the rules that must always hold.
// It also checks refusals.
import metering {
  Inlet, Line, LineError, Meter, Period, QueueLimit, Rate, Reading, Section, Tuning,
}
import ./helpers { inlet_at, meter_for, no_memory, readings, roomy_inlet_at }

type Position = Int where 0 <= it < 3
data Sketch { section: Position, rates: (Rate, Rate), queue_limit: QueueLimit }
data Report { readings: [Reading; 3], queues: [Size; 4] }

test "any line keeps the rules under any reports" (
  period: Period,
  sections: [Section; 3],
  sketches: [Sketch; 4],
  tuning: Tuning,
  reports: List<Report>,
) {
  inlets = sketches.sorted_by(sketch => sketch.section).map(sketch => Inlet {
    section: sketch.section,
    min_rate: min(sketch.rates.0, sketch.rates.1),
    max_rate: max(sketch.rates.0, sketch.rates.1),
    queue_limit: sketch.queue_limit,
  })

  var meter = Meter.new(Line { period, sections: copy sections[..], inlets }, tuning)
  var earned = [i128(0); 4], released = [i128(0); 4]
  for report in reports {
    // Each report is repeated so that the estimates come to trust it.
    for _ in 0..4 {
      for at, plan in meter.update(report.readings, report.queues) {
        inlet = inlets[at]
        count = plan.releases.count
        expect inlet.min_rate <= plan.rate <= inlet.max_rate

        left = i128(report.queues[at] - count)
        expect plan.rate == inlet.max_rate
          or left * 100 * 100 <= i128(inlet.queue_limit) * tuning.overflow_mark.units

        if plan.recruited_for is some(bottleneck) { expect inlet.section <= bottleneck and at < 3 }

        earned[at] += i128(plan.rate.units) * period.micros()
        released[at] += count
        expect released[at] == earned[at] / (1000 * 3600 * 1_000_000)
        if count > 0 {
          expect 0s < plan.releases.time(0) <= plan.releases.time(count - 1) <= period
        }
      }
    }
  }
}

data PatchySketch { section: Position, rates: [Rate; 3], queue_limit: QueueLimit }
data PatchyReport { readings: [Reading?; 3], queues: [Size?; 4] }

test "any line keeps the rules on failed sensors, whatever is unknown" (
  period: Period,
  sections: [Section; 3],
  sketches: [PatchySketch; 4],
  tuning: Tuning,
  reports: List<PatchyReport>,
) {
  inlets = sketches.sorted_by(sketch => sketch.section).map(sketch => {
    rates = sketch.rates.sorted()
    Inlet {
      section: sketch.section,
      min_rate: rates[0],
      fallback_rate: rates[1],
      max_rate: rates[2],
      queue_limit: sketch.queue_limit,
    }
  })

  var meter = Meter.new(Line { period, sections: copy sections[..], inlets }, tuning)
  for report in reports {
    // Each report is repeated so that gaps run out, and readings get stuck.
    for _ in 0..4 {
      estimates = List.filled_by(3, at => meter.critical_occupancy(at))
      for at, plan in meter.update_with_unknowns(report.readings, report.queues) {
        expect inlets[at].min_rate <= plan.rate <= inlets[at].max_rate
        if plan.recruited_for is some(section) { expect meter.section_status(section) != :lost }
        if meter.queue_status(at) == :lost {
          expect inlets[at].fallback_rate is some(fallback) and plan.rate >= fallback
        }
      }

      for at, estimate in estimates {
        expect meter.section_status(at) == :live or meter.critical_occupancy(at) == estimate
      }
    }
  }
}

test "a refused report leaves no trace" {
  var meter = meter_for(2, [inlet_at(0), inlet_at(1)])
  _ = meter.update(readings([15, 22]), [10, 50])
  var untouched = copy meter
  expect meter.update(readings([90, 90]), [1]) fails :queue_count(_)
  expect meter.update([], [1, 1]) fails :reading_count(_)

  plans = meter.update(readings([15, 21]), [12, 55])
  expected = untouched.update(readings([15, 21]), [12, 55])
  expect plans.map(plan => plan.releases.times()) == expected.map(plan => plan.releases.times())
  expect plans.map(plan => plan.rate) == expected.map(plan => plan.rate)
}

test "a line may have no inlets, or no sections either" {
  count = each(0, 2)
  var meter = meter_for(count, [])
  expect meter.update(readings(List.filled(count, 50)), []).is_empty()
}

test "a refusal says what's wrong" {
  expect meter_for(1, [inlet_at(1)]) fails LineError.no_such_section(0)
  expect "{LineError.min_above_max(2)}" == "inlet 2 has a min_rate above its max_rate"
  expect "{LineError.no_such_section(0)}" == "inlet 0 feeds a section that the line doesn't have"
  expect "{LineError.out_of_order(1)}" == "inlet 1 is upstream of the inlet that's listed before it"

  var meter = meter_for(2, [inlet_at(0)]), message = ""
  _ = meter.update(readings([20]), [0]) catch e { message = "{e}" }
  expect message == "wrong number of readings: expected 2, got 1"

  _ = meter.update(readings([20, 20]), []) catch e { message = "{e}" }
  expect message == "wrong number of queue lengths: expected 1, got 0"
}

test "a refusal names the first thing that's wrong" {
  var meter = meter_for(1, [roomy_inlet_at(0)], no_memory), message = ""
  _ = meter.update(readings([20, 20]), []) catch e { message = "{e}" }
  expect message == "wrong number of readings: expected 1, got 2"

  reversed = Inlet { ..roomy_inlet_at(0), min_rate: 1800, max_rate: 200 }
  inlets = [roomy_inlet_at(1), reversed, roomy_inlet_at(5)]
  _ = meter_for(2, inlets, no_memory) catch e { message = "{e}" }
  expect message == "inlet 1 is upstream of the inlet that's listed before it"
}
