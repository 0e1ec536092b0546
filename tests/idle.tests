// Checks that an inlet that stands unused doesn't hide the sections after it.
import metering { Inlet, Line, Meter, Plan, Rate, Section, Tuning }
import ./helpers { readings, section }

const narrows = Section { capacity: 5400, critical_occupancy: 18 }

// Each of the clear sections has an inlet, and the narrows that follow have the rest.
fn meter_before_narrows(
  clear: Size,
  at_narrows: Size = 1,
  tuning: Tuning = Tuning { memory: 0 },
) -> Meter {
  inlets = List.filled_by(clear + at_narrows, at => Inlet {
    section: min(at, clear),
    min_rate: 200,
    max_rate: 900,
    queue_limit: if at < clear { 120 } else { 60 },
  })

  Meter.new(Line { period: 30s, sections: List.filled(clear, section) + [narrows], inlets }, tuning)
}

// Only the narrows are crowded.
fn step(edit meter: Meter, queues: [Size]) -> List<Plan> {
  var report = readings(List.filled(meter.line.sections.size, 14))
  report[report.size - 1].occupancy = 21
  meter.update(report, queues)
}

test "from its tenth empty report, an inlet's sections are looked after by the one before it" {
  var meter = meter_before_narrows(1)
  rates: List<Rate> = List.filled<Rate>(9, 900) + [567.09, 234.18, 200, 200]
  for rate in rates {
    plan = step(edit meter, [10, 0])[0]
    expect plan.rate == rate and plan.recruited_for is none
  }
}
