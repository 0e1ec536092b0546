// Proves that nothing upstream of an inlet has any say in its plan.
part of metering

// Two meters of one line are in the same state from this inlet, and from its section, downstream.
// A meter and its copy are, and the law below keeps them so for any number of updates.
spec fn agree_from(inlet: Int, a: Meter, b: Meter) -> Bool {
  a.line == b.line
    and a.tuning == b.tuning
    and 0 <= inlet < a.line.inlets.size
    and (every at in inlet..a.gates.size {
      identical(a.gates[at], b.gates[at]) and a.queues[at] == b.queues[at]
    })
    and every at in a.line.inlets[inlet].section..a.sections.size {
      a.sections[at] == b.sections[at]
    }
}

data Report { readings: List<Reading?>, queues: List<Size?> }

spec fn reports_agree_from(inlet: Int, line: Line, a: Report, b: Report) -> Bool {
  a.readings.size == b.readings.size == line.sections.size
    and a.queues.size == b.queues.size == line.inlets.size
    and 0 <= inlet < line.inlets.size
    and (every at in inlet..line.inlets.size { a.queues[at] == b.queues[at] })
    and every at in line.inlets[inlet].section..line.sections.size {
      a.readings[at] == b.readings[at]
    }
}

// Gives two meters reports that only differ upstream of an inlet, and returns its two plans.
internal fn plans_despite_upstream(
  inlet: Int,
  edit a: Meter,
  edit b: Meter,
  for_a: Report,
  for_b: Report,
) -> (Plan, Plan) fails ReportError {
  proved require agree_from(inlet, a, b) and reports_agree_from(inlet, a.line, for_a, for_b)
  claim succeeds and result.0 == result.1 and agree_from(inlet, a, b)

  plans_a = a.update_with_unknowns(for_a.readings, for_a.queues)
  plans_b = b.update_with_unknowns(for_b.readings, for_b.queues)
  spec line = a.line
  prove every at in line.inlets[inlet].section..line.sections.size {
    a.sections[at] == b.sections[at]
  } by {
    if for_a.readings[at] is some(reading) {
      peak.learns_alike(
        (old a).sections[at].estimator,
        (old b).sections[at].estimator,
        a.sections[at].estimator,
        b.sections[at].estimator,
        reading,
        a.tuning.memory,
        peak.least_flow(line.sections[at].capacity, a.tuning.min_peak_flow),
      )
    }
  }

  spec round_a = round_between(old a, a)
  spec round_b = round_between(old b, b)
  prove rounds_agree_from(inlet, round_a, round_b)
  prove every at in inlet..line.inlets.size {
    round_a.bottlenecks[at] == round_b.bottlenecks[at]
  } by {
    same_bottleneck(at, round_a, round_b)
  }

  prove every at in inlet..line.inlets.size { identical(a.gates[at], b.gates[at]) } by {
    same_turn(at, round_a, round_b)
  }

  (plans_a[inlet], plans_b[inlet])
}

// Two rounds have the same gates and queues from this inlet on, and the same crowding from its
// section on.
spec fn rounds_agree_from(inlet: Int, a: Round, b: Round) -> Bool {
  a.is_sound()
    and b.is_sound()
    and a.line == b.line
    and a.tuning == b.tuning
    and 0 <= inlet < a.gates.size
    and (every at in inlet..a.gates.size {
      identical(a.gates[at], b.gates[at]) and a.queues[at] == b.queues[at]
    })
    and every at in a.line.inlets[inlet].section..a.sections.size {
      a.sections[at] == b.sections[at]
    }
}

proof fn same_bottleneck(inlet: Int, a: Round, b: Round) {
  require rounds_agree_from(inlet, a, b)

  spec worst_a = stretches.bottlenecks_of(a.gates, a.line, a.tuning, a.sections, a.queues)[inlet]
  spec worst_b = stretches.bottlenecks_of(b.gates, b.line, b.tuning, b.sections, b.queues)[inlet]
  claim worst_a == worst_b

  // The inlet looks after the same sections in both.
  prove every at in 0..a.sections.size {
    stretches.looks_after(inlet, at, a.gates, a.line, a.tuning, a.queues)
      == stretches.looks_after(inlet, at, b.gates, b.line, b.tuning, b.queues)
  }

  // So its stretch is the same too.
  spec starts_a = stretches.stretch_starts(a.gates, a.line, a.tuning, a.queues)
  spec starts_b = stretches.stretch_starts(b.gates, b.line, b.tuning, b.queues)
  same_stretch(a.line.inlets[inlet].section, a.sections, b.sections, starts_a, starts_b, a.tuning)
  prove worst_a?.section == worst_b?.section
}

proof fn same_stretch(
  from: Int,
  crowded_a: [Crowding?],
  crowded_b: [Crowding?],
  starts_a: [Bool],
  starts_b: [Bool],
  tuning: Tuning,
) {
  require crowded_a.size == crowded_b.size == starts_a.size == starts_b.size
  require 0 <= from < crowded_a.size
  require every at in from..crowded_a.size {
    crowded_a[at] == crowded_b[at]
      and crowding.is_in_stretch(at, from, starts_a) == crowding.is_in_stretch(at, from, starts_b)
  }

  spec a = crowding.survey(crowded_a, starts_a, tuning)[from]
  spec b = crowding.survey(crowded_b, starts_b, tuning)[from]
  claim a == b

  prove a?.least == b?.least
  prove a?.distance == b?.distance
  if a is some(stretch) {
    prove crowded_a[from..from + stretch.distance] == crowded_b[from..from + stretch.distance]
  }
}

proof fn same_turn(inlet: Int, a: Round, b: Round) {
  require rounds_agree_from(inlet, a, b)
  require every at in inlet..a.gates.size { a.bottlenecks[at] == b.bottlenecks[at] }
  claim identical(a.turn_of(inlet), b.turn_of(inlet))
  decreases a.gates.size - inlet

  if inlet + 1 < a.gates.size { same_turn(inlet + 1, a, b) }
}
