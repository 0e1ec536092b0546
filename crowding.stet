// Steers a rate so that the most crowded section stays at its target. This is the
// proportional-integral form of the ALINEA ramp metering law.
import ./line { Capacity, CriticalOccupancy, Tuning }
import ./units { Percent }

// An occupancy as a share of the critical one, in the units of a Percent, so 10,000 is critical.
pub type Load = Int where 0 <= it <= 100_000_000

// In the units of a Rate. It's at most the highest capacity times twice the highest load.
pub type RateChange = i128 where -(1 << 57) <= it <= 1 << 57

const whole = 10_000

pub data Crowding { load: Load, previous_load: Load, capacity: Capacity }

pub fn load_of(occupancy: Percent, critical: CriticalOccupancy) -> Load {
  claim result * critical.units <= occupancy.units * 10_000 < (result + 1) * critical.units

  occupancy.units * whole / critical.units
}

// Returns, for each section, the position of the most crowded one from there up to the next start
// of a stretch. Stretches overlap where inlets are idle, so they're all searched in one pass. A
// section that's lost has no crowding, and a stretch with only those has no bottleneck.
pub fn bottlenecks(sections: [Crowding?], starts: [Bool]) -> List<Int?> {
  require starts.size == sections.size
  claim result.size == sections.size
  claim every from, worst in result { is_bottleneck(worst, from, sections, starts) }

  var worst =
    List.filled_by<Int?>(sections.size, at => if sections[at] is none { none } else { at })
  for at in reverse 0..sections.size {
    // The answers for the later sections are final, and this one builds on the next.
    invariant every done in at..sections.size { is_bottleneck(worst[done], done, sections, starts) }
    invariant every left in 0..at {
      if sections[left] is none { worst[left] is none } else { worst[left] == left }
    }

    if at + 1 == sections.size or starts[at + 1] { continue }
    beyond = worst[at + 1] else continue
    rival = sections[beyond] else panic("a bottleneck isn't lost")
    if sections[at] is some(own) and own.load > rival.load { continue }
    worst[at] = beyond
  }

  worst
}

// It's the most crowded section of the stretch that isn't lost, or the last of those that tie.
pub spec fn is_bottleneck(worst: Int?, from: Int, sections: [Crowding?], starts: [Bool]) -> Bool {
  starts.size == sections.size
    and (if worst is some(at) { is_in_stretch(at, from, starts) and sections[at] is not none })
    and every at in 0..sections.size {
      if is_in_stretch(at, from, starts) { gives_way(at, worst, sections) }
    }
}

// A section is lost, or else the worst one is more crowded, or as crowded and no further upstream.
pub spec fn gives_way(section: Int, worst: Int?, sections: [Crowding?]) -> Bool {
  own = sections[section] else return true
  at = worst else return false
  sections[at] is some(rival)
    and (own.load < rival.load or (own.load == rival.load and section <= at))
}

pub spec fn is_in_stretch(section: Int, from: Int, starts: [Bool]) -> Bool {
  0 <= from <= section < starts.size and every at in from + 1..section + 1 { not starts[at] }
}

// Returns the change of rate for each of the inlets that share a section.
pub fn rate_change(section: Crowding, inlet_count: Int, tuning: Tuning) -> RateChange {
  require inlet_count >= 1
  claim if section.load >= tuning.target.units and section.load >= section.previous_load {
    result <= 0
  }

  claim if section.load <= tuning.target.units and section.load <= section.previous_load {
    result >= 0
  }

  // Between them, the inlets make the whole of the change that the tuning asks for.
  spec pull = tuning.gain.units * (tuning.target.units - section.load)
    + tuning.damping.units * (section.previous_load - section.load)
  claim (result * inlet_count * 100_000_000 - section.capacity.units * pull).abs()
    < inlet_count * 100_000_000

  // Below the peak, flow is about capacity times load, which turns a load into a rate.
  gap = tuning.target.units - section.load
  rise = section.load - section.previous_load
  correction = tuning.gain.units * gap - tuning.damping.units * rise
  i128(section.capacity.units) * correction / (whole * whole) / inlet_count
}
