import metering { Inlet, Line, Meter, Percent, Reading, Section, Tuning }

// With the default tuning, this section's target is 18.4%.
pub const section = Section { capacity: 6000, critical_occupancy: 20 }

// These targets are 27.6% and 16.56%.
pub const wide = Section { capacity: 9000, critical_occupancy: 30 }
pub const narrows = Section { capacity: 5400, critical_occupancy: 18 }

pub fn inlet_at(position: Size) -> Inlet {
  Inlet { section: position, min_rate: 240, max_rate: 1800, queue_limit: 100 }
}

pub fn meter_for(section_count: Size, inlets: [Inlet]) -> Meter {
  Meter.new(Line { period: 30s, sections: List.filled(section_count, section), inlets })
}

pub fn readings(occupancies: [Percent]) -> List<Reading> {
  occupancies.map(occupancy => Reading { occupancy, flow: 5000 })
}

// One inlet feeds the first of these sections, and looks after all of them.
pub fn meter_over(sections: [Section], tuning: Tuning = Tuning {}) -> Meter {
  inlet = Inlet { section: 0, min_rate: 200, max_rate: 1800, queue_limit: 120 }
  Meter.new(Line { period: 30s, sections, inlets: [inlet] }, tuning)
}

// A slow model of the change that the gain asks of an inlet that feeds `own` and steers by `worst`,
// in thousandths of an item an hour. Every section is a `section`, and a lost one is none.
pub fn change_for_gap(own: Int, worst: Int, present: [Percent?], previous: [Percent?]) -> Int {
  // The target is 18.4%, and each point from it is worth 75 an hour, up to two sections on.
  gap = 1840 - (present[worst] else panic("it isn't lost")).units
  if worst - own <= 2 { return gap * 750 }

  var rise = 0
  for at in own..worst {
    if present[at] is some(now) and previous[at] is some(before) { rise += (now - before).units }
  }

  surge = if gap < 0 and not present[own..worst].has(none) { rise.clamp(0, -3 * gap) } else { 0 }
  gap * 750 * 2 / (worst - own) - surge * 750
}
