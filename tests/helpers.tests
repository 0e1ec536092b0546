import metering { Inlet, Line, Meter, Percent, Reading, Section, Tuning }

// With the default tuning, this section's target is 18.4%.
pub const section = Section { capacity: 6000, critical_occupancy: 20 }

// These targets are 27.6% and 16.56%.
pub const wide = Section { capacity: 9000, critical_occupancy: 30 }
pub const narrows = Section { capacity: 5400, critical_occupancy: 18 }

pub fn inlet_at(position: Size) -> Inlet {
  Inlet { section: position, min_rate: 240, max_rate: 1800, queue_limit: 100 }
}

pub fn meter_for(section_count: Size, inlets: [Inlet]) -> Meter {
  Meter.new(Line { period: 30s, sections: List.filled(section_count, section), inlets })
}

pub fn readings(occupancies: [Percent]) -> List<Reading> {
  occupancies.map(occupancy => Reading { occupancy, flow: 5000 })
}

// One inlet feeds the first of these sections, and looks after all of them.
pub fn meter_over(sections: [Section], tuning: Tuning = Tuning {}) -> Meter {
  inlet = Inlet { section: 0, min_rate: 200, max_rate: 1800, queue_limit: 120 }
  Meter.new(Line { period: 30s, sections, inlets: [inlet] }, tuning)
}
