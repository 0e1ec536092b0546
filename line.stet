// What the user gives the meter: the line and the tuning at the start, and then each report's
// readings.
import ./units { Percent, Period, Rate }

pub type Capacity = Rate where it > 0
pub type CriticalOccupancy = Percent where it > 0
pub type QueueLimit = Size where it >= 1

pub data Section {
  // The most that the section can carry, which has to be about right. It scales how hard the
  // inlets react, and says how much a peak has to carry to lower the estimate, or to raise it
  // toward slow traffic.
  capacity: Capacity,
  // A first guess at the occupancy at which its flow peaks.
  critical_occupancy: CriticalOccupancy,
}

pub data Inlet {
  // The position in the line's sections of the first one that this inlet's items pass through.
  section: Size,
  min_rate: Rate,
  max_rate: Rate,
  // How many waiting items the inlet has room for.
  queue_limit: QueueLimit,
  // The rate to use while all of the sections that it looks after are lost, and the least to use
  // while its queue is. With none, that's `max_rate`.
  fallback_rate: Rate? = none,
}

pub fn fallback_of(inlet: Inlet) -> Rate {
  claim if inlet.fallback_rate is some(given) { result == given } else { result == inlet.max_rate }

  inlet.fallback_rate else inlet.max_rate
}

// Sections and inlets are both listed from upstream to downstream.
pub data Line { period: Period, sections: List<Section>, inlets: List<Inlet> }

// A section's means over the period that has just ended.
pub data Reading { occupancy: Percent, flow: Rate }

// Each case holds the position of the inlet that's at fault.
pub type LineError =
  | no_such_section(Int)
  | out_of_order(Int)
  | min_above_max(Int)
  | fallback_out_of_bounds(Int)

LineError is Shown {
  fn text(self) -> Text {
    match self {
      :no_such_section(inlet) => "inlet {inlet} feeds a section that the line doesn't have"
      :out_of_order(inlet) => "inlet {inlet} is upstream of the inlet that's listed before it"
      :min_above_max(inlet) => "inlet {inlet} has a min_rate above its max_rate"
      :fallback_out_of_bounds(inlet) => "inlet {inlet} has a fallback_rate outside its bounds"
    }
  }
}

pub fn has_sound_rates(inlet: Inlet) -> Bool {
  inlet.min_rate <= fallback_of(inlet) <= inlet.max_rate
}

pub spec fn is_sound(line: Line) -> Bool {
  (every inlet in line.inlets {
    inlet.section < line.sections.size and inlet.min_rate <= fallback_of(inlet) <= inlet.max_rate
  })
    and every later in 0..line.inlets.size {
      every earlier in 0..later { line.inlets[earlier].section <= line.inlets[later].section }
    }
}

pub fn check(line: Line) fails LineError {
  claim succeeds == is_sound(line)

  for at, inlet in line.inlets {
    if inlet.section >= line.sections.size { fail :no_such_section(at) }
    if at > 0 and inlet.section < line.inlets[at - 1].section { fail :out_of_order(at) }
    if inlet.min_rate > inlet.max_rate { fail :min_above_max(at) }
    if not has_sound_rates(inlet) { fail :fallback_out_of_bounds(at) }
  }
}

// Says of each section whether an inlet that's in use feeds it.
pub fn sections_fed(line: Line, in_use: [Bool]) -> List<Bool> {
  require in_use.size == line.inlets.size
  proved require is_sound(line)
  claim result.size == line.sections.size
  claim every section, is_fed in result {
    is_fed == any at, inlet in line.inlets { inlet.section == section and in_use[at] }
  }

  var fed = List.filled(line.sections.size, false)
  for at, inlet in line.inlets {
    if in_use[at] { fed[inlet.section] = true }
  }

  fed
}

// How many inlets feed the same section as this one, which is counted too.
pub fn sharers_of(line: Line, inlet: Int) -> Int {
  require 0 <= inlet < line.inlets.size
  proved require is_sound(line)
  claim result >= 1
  claim result == line.inlets.count(other => other.section == line.inlets[inlet].section)

  section = line.inlets[inlet].section
  first = line.inlets.partition_point(other => other.section < section)
  next = line.inlets.partition_point(other => other.section <= section)
  next - first
}

// How the meter behaves. The defaults suit a period in which an item crosses about one section.
pub data Tuning {
  // The occupancy to hold, as a share of each section's critical occupancy.
  target: Percent = 92,
  // How much of the gap to the target each period's change of rate aims to close. It's less for a
  // section that's over two sections past the inlet's own.
  gain: Percent = 25,
  // How much of the latest change in room that change of rate aims to undo. Room is how much more a
  // section could carry under its target, and this goes by the least in an inlet's stretch.
  damping: Percent = 75,
  // How many busy readings each section's estimate is made from. With 0, the first guess stands.
  memory: Size = 480,
  // An estimate only falls toward a peak that carries this share of the section's capacity.
  // Short of that, it doesn't rise toward slow traffic either.
  min_peak_flow: Percent = 85,
  // A queue is nearly overflowing if it's on course to pass this share of its limit, or to fill.
  // Half of this share can start an appeal.
  overflow_mark: Percent = 80,
  // Whether upstream inlets are recruited. If not, none helps another, or looks after the sections
  // of one that's idle, has lost its queue or has a manual rate.
  recruits_upstream: Bool = true,
  // For how many unknown reports in a row the last live value stands in, before it's lost.
  bridged_reports: Size = 3,
  // A reading with an occupancy above 0 is stuck if it's the same as this many known ones before
  // it. With 0, none is.
  stuck_after: Size = 0,
}
