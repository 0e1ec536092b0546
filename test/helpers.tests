// The lines, reports and models that the other tests share.
import metering { Inlet, Line, Meter, Percent, Plan, Rate, Reading, Section, Tuning }

// With the default tuning, this section's target is 18.4%.
pub const section = Section { capacity: 6000, critical_occupancy: 20 }

// These targets are 27.6% and 16.56%.
pub const wide = Section { capacity: 9000, critical_occupancy: 30 }
pub const narrows = Section { capacity: 5400, critical_occupancy: 18 }

// Each section's guess stands, so a rate depends on nothing that's learned.
pub const no_memory = Tuning { memory: 0 }

// Its lowest rate lets out just two items in a period, and its overflow mark is 80 items.
pub fn inlet_at(position: Size) -> Inlet {
  Inlet { section: position, min_rate: 240, max_rate: 1800, queue_limit: 100 }
}

// Its queue has more room, with an overflow mark of 96 items, and its lowest rate is lower.
pub fn roomy_inlet_at(position: Size, fallback_rate: Rate? = none) -> Inlet {
  Inlet { section: position, min_rate: 200, max_rate: 1800, queue_limit: 120, fallback_rate }
}

pub fn meter_for(section_count: Size, inlets: [Inlet], tuning: Tuning = Tuning {}) -> Meter {
  Meter.new(Line { period: 30s, sections: List.filled(section_count, section), inlets }, tuning)
}

// Each section has a roomy inlet that falls back on 1,000 an hour.
pub fn meter_with_fallbacks(section_count: Size, tuning: Tuning = no_memory) -> Meter {
  meter_for(section_count, List.filled_by(section_count, at => roomy_inlet_at(at, 1000)), tuning)
}

// One roomy inlet feeds the first of these sections, and looks after all of them.
pub fn meter_over(sections: [Section], tuning: Tuning = Tuning {}) -> Meter {
  Meter.new(Line { period: 30s, sections, inlets: [roomy_inlet_at(0)] }, tuning)
}

pub fn readings(occupancies: [Percent]) -> List<Reading> {
  occupancies.map(occupancy => Reading { occupancy, flow: 5000 })
}

// Gives one report, in which any value may be unknown.
pub fn step(edit meter: Meter, occupancies: [Percent?], queues: [Size?] = [10]) -> List<Plan> {
  report = occupancies.map(each => each.map(occupancy => Reading { occupancy, flow: 5000 }))
  meter.update_with_unknowns(report, queues)
}

// Gives a lone section one report for each occupancy, and returns its inlet's rates.
pub fn rates_for(edit meter: Meter, occupancies: [Percent?]) -> List<Rate> {
  occupancies.map(occupancy => step(edit meter, [occupancy])[0].rate)
}

pub fn rates_of(plans: [Plan]) -> List<Rate> { plans.map(plan => plan.rate) }

// The section that each plan holds back for, if any.
pub fn recruited_for(plans: [Plan]) -> List<Int?> { plans.map(plan => plan.recruited_for) }

// The positions of the plans that are recruited.
pub fn recruits(plans: [Plan]) -> List<Int> {
  var found = List<Int>()
  for at, plan in plans {
    if plan.recruited_for is not none { found.push(at) }
  }

  found
}

// A slow model of the change that the gain asks of an inlet that feeds `own` and steers by `worst`,
// in thousandths of an item an hour. Every section is a `section`, and a lost one is none.
pub fn change_for_gap(own: Int, worst: Int, present: [Percent?], previous: [Percent?]) -> Int {
  // The target is 18.4%, and each point from it is worth 75 an hour, up to two sections on.
  gap = 1840 - (present[worst] else panic("it isn't lost")).units
  if worst - own <= 2 { return gap * 750 }

  var rise = 0
  for at in own..worst {
    if present[at] is some(now) and previous[at] is some(before) { rise += (now - before).units }
  }

  surge = if gap < 0 and not present[own..worst].has(none) { rise.clamp(0, -3 * gap) } else { 0 }
  gap * 750 * 2 / (worst - own) - surge * 750
}
