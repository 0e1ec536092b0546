// Proves that nothing upstream of an inlet has any say in its plan.
part of metering

// Two meters of one line are in the same state from this inlet, and from its section, downstream.
// A meter and its copy are, and the law below keeps them so for any number of updates.
spec fn agree_from(inlet: Int, a: Meter, b: Meter) -> Bool {
  a.line == b.line
    and a.tuning == b.tuning
    and 0 <= inlet < a.line.inlets.size
    and (every at in inlet..a.gates.size {
      identical(a.gates[at], b.gates[at]) and a.queues[at] == b.queues[at]
    })
    and every at in a.line.inlets[inlet].section..a.sections.size {
      a.sections[at] == b.sections[at]
    }
}

data Report { readings: List<Reading?>, queues: List<Size?> }

spec fn reports_agree_from(inlet: Int, line: Line, a: Report, b: Report) -> Bool {
  a.readings.size == b.readings.size == line.sections.size
    and a.queues.size == b.queues.size == line.inlets.size
    and 0 <= inlet < line.inlets.size
    and (every at in inlet..line.inlets.size { a.queues[at] == b.queues[at] })
    and every at in line.inlets[inlet].section..line.sections.size {
      a.readings[at] == b.readings[at]
    }
}

// Gives two meters reports that only differ upstream of an inlet, and returns its two plans.
internal fn plans_despite_upstream(
  inlet: Int,
  edit a: Meter,
  edit b: Meter,
  for_a: Report,
  for_b: Report,
) -> (Plan, Plan) fails ReportError {
  proved require agree_from(inlet, a, b) and reports_agree_from(inlet, a.line, for_a, for_b)
  claim succeeds and result.0 == result.1 and agree_from(inlet, a, b)

  plans_a = a.update_with_unknowns(for_a.readings, for_a.queues)
  plans_b = b.update_with_unknowns(for_b.readings, for_b.queues)
  spec line = a.line
  spec crowded_a = learning.crowdings((old a).sections, a.sections, line)
  spec crowded_b = learning.crowdings((old b).sections, b.sections, line)
  prove every at in line.inlets[inlet].section..line.sections.size {
    a.sections[at] == b.sections[at]
  } by {
    if for_a.readings[at] is some(reading) {
      peak.learns_alike(
        (old a).sections[at].estimator,
        (old b).sections[at].estimator,
        a.sections[at].estimator,
        b.sections[at].estimator,
        reading,
        a.tuning.memory,
        peak.least_flow(line.sections[at].capacity, a.tuning.min_peak_flow),
      )
    }
  }

  prove every at in line.inlets[inlet].section..line.sections.size {
    crowded_a[at] == crowded_b[at]
  }

  spec lengths_a = lengths_of(a.queues)
  spec lengths_b = lengths_of(b.queues)
  spec worst_a = stretches.bottlenecks_of((old a).gates, line, a.tuning, crowded_a, lengths_a)
  spec worst_b = stretches.bottlenecks_of((old b).gates, line, a.tuning, crowded_b, lengths_b)
  prove every at in inlet..line.inlets.size { lengths_a[at] == lengths_b[at] }

  // The next step can do without this one, but then needs a long search.
  prove worst_a.size == worst_b.size == line.inlets.size
  prove every at in inlet..line.inlets.size { worst_a[at] == worst_b[at] } by {
    same_bottleneck(
      at,
      (old a).gates,
      (old b).gates,
      line,
      a.tuning,
      crowded_a,
      crowded_b,
      lengths_a,
      lengths_b,
    )
  }

  prove every at in inlet..line.inlets.size { identical(a.gates[at], b.gates[at]) } by {
    same_turn(
      at,
      (old a).gates,
      (old b).gates,
      line,
      a.tuning,
      worst_a,
      worst_b,
      lengths_a,
      lengths_b,
    )
  }

  (plans_a[inlet], plans_b[inlet])
}

proof fn same_bottleneck(
  inlet: Int,
  gates_a: [Gate],
  gates_b: [Gate],
  line: Line,
  tuning: Tuning,
  crowded_a: [Crowding?],
  crowded_b: [Crowding?],
  queues_a: [Size?],
  queues_b: [Size?],
) {
  require description.is_sound(line) and 0 <= inlet < line.inlets.size
  require gates_a.size == gates_b.size == queues_a.size == queues_b.size == line.inlets.size
  require crowded_a.size == crowded_b.size == line.sections.size
  require every at in inlet..line.inlets.size {
    identical(gates_a[at], gates_b[at]) and queues_a[at] == queues_b[at]
  }

  require every at in line.inlets[inlet].section..line.sections.size {
    crowded_a[at] == crowded_b[at]
  }

  spec worst_a = stretches.bottlenecks_of(gates_a, line, tuning, crowded_a, queues_a)[inlet]
  spec worst_b = stretches.bottlenecks_of(gates_b, line, tuning, crowded_b, queues_b)[inlet]
  claim worst_a == worst_b

  // The inlet looks after the same sections in both, so each bottleneck gives way to the other.
  prove every at in 0..line.sections.size {
    stretches.looks_after(inlet, at, gates_a, line, tuning, queues_a)
      == stretches.looks_after(inlet, at, gates_b, line, tuning, queues_b)
  }

  // So its stretch is made of the same sections too.
  spec own = line.inlets[inlet].section
  spec starts_a = stretches.stretch_starts(gates_a, line, tuning, queues_a)
  spec starts_b = stretches.stretch_starts(gates_b, line, tuning, queues_b)
  same_stretch(own, crowded_a, crowded_b, starts_a, starts_b, tuning)
  prove worst_a?.section == worst_b?.section
}

proof fn same_stretch(
  from: Int,
  crowded_a: [Crowding?],
  crowded_b: [Crowding?],
  starts_a: [Bool],
  starts_b: [Bool],
  tuning: Tuning,
) {
  require crowded_a.size == crowded_b.size == starts_a.size == starts_b.size
  require 0 <= from < crowded_a.size
  require every at in from..crowded_a.size {
    crowded_a[at] == crowded_b[at]
      and crowding.is_in_stretch(at, from, starts_a) == crowding.is_in_stretch(at, from, starts_b)
  }

  spec a = crowding.survey(crowded_a, starts_a, tuning)[from]
  spec b = crowding.survey(crowded_b, starts_b, tuning)[from]
  claim a == b

  prove a?.least == b?.least
  prove a?.distance == b?.distance
  if a is some(stretch) {
    prove crowded_a[from..from + stretch.distance] == crowded_b[from..from + stretch.distance]
  }
}

proof fn same_turn(
  inlet: Int,
  gates_a: [Gate],
  gates_b: [Gate],
  line: Line,
  tuning: Tuning,
  worst_a: [Bottleneck?],
  worst_b: [Bottleneck?],
  queues_a: [Size?],
  queues_b: [Size?],
) {
  require description.is_sound(line) and 0 <= inlet < line.inlets.size
  require gates_a.size == gates_b.size == queues_a.size == queues_b.size == line.inlets.size
  require worst_a.size == worst_b.size == line.inlets.size
  require every at in inlet..line.inlets.size {
    identical(gates_a[at], gates_b[at])
      and queues_a[at] == queues_b[at]
      and worst_a[at] == worst_b[at]
  }

  claim identical(
    turn_of(inlet, gates_a, line, tuning, worst_a, queues_a),
    turn_of(inlet, gates_b, line, tuning, worst_b, queues_b),
  )
  decreases line.inlets.size - inlet

  if inlet + 1 < line.inlets.size {
    same_turn(inlet + 1, gates_a, gates_b, line, tuning, worst_a, worst_b, queues_a, queues_b)
  }
}

// An inlet's gate after an update, and the appeal that it sends upstream.
spec fn turn_of(
  inlet: Int,
  gates: [Gate],
  line: Line,
  tuning: Tuning,
  bottlenecks: [Bottleneck?],
  queues: [Size?],
) -> (Gate, Appeal?) {
  require description.is_sound(line) and 0 <= inlet < line.inlets.size
  require gates.size == bottlenecks.size == queues.size == line.inlets.size
  decreases line.inlets.size - inlet

  heard: Appeal? = if inlet + 1 < line.inlets.size {
    turn_of(inlet + 1, gates, line, tuning, bottlenecks, queues).1
  } else {
    none
  }

  bottleneck = bottlenecks[inlet]
  advanced(gates[inlet], line.inlets[inlet], line.period, tuning, bottleneck, queues[inlet], heard)
}

// A claim can't call a function that edits its argument, so this calls it on a copy.
fn advanced(
  before: Gate,
  inlet: Inlet,
  period: Period,
  tuning: Tuning,
  bottleneck: Bottleneck?,
  queue: Size?,
  heard: Appeal?,
) -> (Gate, Appeal?) {
  require description.has_sound_rates(inlet)
  claim never panics
  claim terminates

  var after = copy before
  sent = after.advance(inlet, period, tuning, bottleneck, queue, heard)
  (after, sent)
}

// This does the same for a whole meter.
fn updated(before: Meter, readings: [Reading?], queues: [Size?]) -> (Meter, List<Plan>) {
  var after = copy before
  plans = after.update_with_unknowns(readings, queues) catch _ { List<Plan>() }
  (after, plans)
}
