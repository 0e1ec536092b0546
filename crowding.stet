// Steers a rate so that the most crowded section stays at its target. This is the
// proportional-integral form of the ALINEA ramp metering law.
import ./line { Capacity, CriticalOccupancy, Stretch, Tuning }
import ./units { Percent }

// An occupancy as a share of the critical one, in the units of a Percent, so 10,000 is critical.
pub type Load = Int where 0 <= it <= 100_000_000

// In the units of a Rate. It's at most the highest capacity times twice the highest load.
pub type RateChange = i128 where -(1 << 57) <= it <= 1 << 57

const whole = 10_000

pub data Crowding { load: Load, previous_load: Load, capacity: Capacity }

pub fn load_of(occupancy: Percent, critical: CriticalOccupancy) -> Load {
  claim result * critical.units <= occupancy.units * 10_000 < (result + 1) * critical.units

  occupancy.units * whole / critical.units
}

// Returns the position of the stretch's most crowded section, or of the last of those that tie.
pub fn bottleneck(sections: [Crowding], stretch: Stretch) -> Int {
  require 0 <= stretch.start < stretch.end <= sections.size
  claim stretch.start <= result < stretch.end
  claim every at in stretch.start..stretch.end { sections[at].load <= sections[result].load }
  claim every at in result + 1..stretch.end { sections[at].load < sections[result].load }

  var worst = stretch.start
  for at in stretch.start..stretch.end {
    if sections[at].load >= sections[worst].load { worst = at }
  }

  worst
}

// Returns the change of rate for each of the inlets that share a section.
pub fn rate_change(section: Crowding, inlet_count: Int, tuning: Tuning) -> RateChange {
  require inlet_count >= 1
  claim if section.load >= tuning.target.units and section.load >= section.previous_load {
    result <= 0
  }

  claim if section.load <= tuning.target.units and section.load <= section.previous_load {
    result >= 0
  }

  // Between them, the inlets make the whole of the change that the tuning asks for.
  spec pull = tuning.gain.units * (tuning.target.units - section.load)
    + tuning.damping.units * (section.previous_load - section.load)
  claim (result * inlet_count * 100_000_000 - section.capacity.units * pull).abs()
    < inlet_count * 100_000_000

  // Below the peak, flow is about capacity times load, which turns a load into a rate.
  gap = tuning.target.units - section.load
  rise = section.load - section.previous_load
  correction = tuning.gain.units * gap - tuning.damping.units * rise
  i128(section.capacity.units) * correction / (whole * whole) / inlet_count
}
