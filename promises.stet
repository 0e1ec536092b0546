// Spells out what the meter's calls promise. `before` and `after` are the meter on either side of a
// call.
part of metering

// Nothing differs but one inlet's manual rate, so all that has been learned is kept.
spec fn keeps_the_rest(before: Meter, after: Meter, inlet: Int) -> Bool {
  before.line == after.line
    and before.tuning == after.tuning
    and identical(before.sections, after.sections)
    and identical(before.queues, after.queues)
    and every at, each in after.gates {
      gate.differs_only_in_manual_rate(before.gates[at], each)
        and (at == inlet or each.manual_rate == before.gates[at].manual_rate)
    }
}

// A claim can't call a function that edits its argument, so this updates a copy.
fn updated(before: Meter, readings: [Reading?], queues: [Size?]) -> (Meter, List<Plan>) {
  var after = copy before
  plans = after.update_with_unknowns(readings, queues) catch _ { List<Plan>() }
  (after, plans)
}

// Each section's detector follows its reading, and its estimator learns from it if it may.
spec fn takes_in_readings(before: Meter, after: Meter, readings: [Reading?]) -> Bool {
  every at, reading in readings {
    after.sections[at].detector == before.sections[at].detector.after(reading, after.tuning)
      and learning.has_learned(
        at,
        before.sections,
        after.sections[at].estimator,
        readings,
        after.line,
        after.tuning,
      )
  }
}

spec fn takes_in_queues(before: Meter, after: Meter, queues: [Size?]) -> Bool {
  every at, queue in queues {
    after.queues[at] == before.queues[at].after(queue, after.tuning.bridged_reports)
  }
}

// What an update's plans are made from.
spec fn round_between(before: Meter, after: Meter) -> Round {
  require before.line == after.line

  sections = learning.crowdings(before.sections, after.sections, after.line)
  planning.round_of(before.gates, after.line, after.tuning, sections, lengths_of(after.queues))
}

// Each inlet has had its turn, its plan keeps planning.stet's rules, and it gets the help that it
// needs.
spec fn plans_each_inlet(before: Meter, after: Meter, plans: [Plan]) -> Bool {
  round = round_between(before, after)
  every at, each in after.gates {
    plans[at] == each.plan
      and identical(each, round.turn_of(at).0)
      and round.keeps_the_rules(at, each)
      and round.is_helped(at, after.gates)
  }
}

// Only a live reading moves an estimate, and only while the next section is live too.
spec fn learns_only_when_live(before: Meter, after: Meter) -> Bool {
  every at in 0..after.sections.size {
    if after.critical_occupancy(at) != before.critical_occupancy(at) {
      after.section_status(at) == :live
        and (at + 1 == after.sections.size or after.section_status(at + 1) == :live)
    }
  }
}

// Traffic that's well under capacity never lowers an estimate, however its occupancy reads.
spec fn lowers_only_near_capacity(before: Meter, after: Meter) -> Bool {
  every at, section in after.line.sections {
    if after.critical_occupancy(at) < before.critical_occupancy(at) {
      peak.has_carried(after.sections[at].estimator, section.capacity, after.tuning.min_peak_flow)
    }
  }
}

// While the section that an inlet steers by is at 130% of its estimate or more, only its queue, its
// fallback rate or an operator raises its rate.
spec fn raises_no_rate_into_a_jam(before: Meter, after: Meter, plans: [Plan]) -> Bool {
  worst = round_between(before, after).bottlenecks
  every at, plan in plans {
    if worst[at] is some(jam) and jam.load >= 13_000 and plan.rate > before.gates[at].plan.rate {
      plan.is_relieving_queue or after.queue_status(at) == :lost or plan.has_manual_rate
    }
  }
}

// Nobody is held back for a lost section, nor under its fallback rate with a queue that's lost.
spec fn holds_nobody_back_blindly(after: Meter, plans: [Plan]) -> Bool {
  every at, plan in plans {
    (if plan.recruited_for is some(section) { after.section_status(section) != :lost })
      and if after.queue_status(at) == :lost {
        plan.rate >= description.fallback_of(after.line.inlets[at])
      }
  }
}

// Nobody falls back while its own section and its queue are there to go by.
spec fn falls_back_only_when_lost(after: Meter, plans: [Plan]) -> Bool {
  every at, inlet in after.line.inlets {
    if plans[at].is_falling_back {
      after.queue_status(at) == :lost or after.section_status(inlet.section) == :lost
    }
  }
}

// An operator gets the rate that was set, and only more if the plan or the queue's status says why.
spec fn keeps_manual_rates(before: Meter, after: Meter, plans: [Plan]) -> Bool {
  every at, plan in plans {
    if before.gates[at].manual_rate is some(manual) {
      plan.rate == manual
        or (plan.rate > manual and (plan.is_relieving_queue or after.queue_status(at) == :lost))
    }
  }
}
