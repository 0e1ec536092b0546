// Takes in the sections' readings: learns from those that it may, and says how crowded each section
// is. peak.stet decides what a reading teaches.
import ./crowding { Crowding }
import ./line { Line, Reading, Section, Tuning }
import ./peak { Estimator }
import ./sensing { Detector }

pub type SectionState { pub readonly estimator: Estimator, pub readonly detector: Detector }

pub fn SectionState.new(section: Section) -> SectionState {
  SectionState { estimator: Estimator.new(section.critical_occupancy), detector: Detector.new() }
}

// Takes in each section's reading, and returns how crowded it is, or none if it's lost.
pub fn observe_sections(
  edit states: [SectionState],
  line: Line,
  readings: [Reading?],
  tuning: Tuning,
) -> List<Crowding?> {
  require states.size == readings.size == line.sections.size
  claim result.size == readings.size
  claim every at, reading in readings {
    states[at].detector == (old states)[at].detector.after(reading, tuning)
      and has_learned(at, old states, states[at].estimator, readings, line, tuning)
      and result[at] == crowding_of((old states)[at], states[at], line.sections[at])
  }

  var sections = List<Crowding?>()
  for at, reading in readings {
    invariant every later in at..readings.size { identical(states[later], (old states)[later]) }

    // A jam in the next section holds this one's flow down, which would pass for its own peak.
    // Only a live reading can show that there's none.
    is_clear_ahead = at + 1 == readings.size
      or (states[at + 1].detector.live_reading(readings[at + 1], tuning) is some(next)
        and next.occupancy <= states[at + 1].estimator.critical)

    edit state = states[at]
    capacity = line.sections[at].capacity
    min_flow = peak.least_flow(capacity, tuning.min_peak_flow)
    if is_clear_ahead and state.detector.live_reading(reading, tuning) is some(live) {
      state.estimator.observe(live, tuning.memory, min_flow)
    }

    previous = state.detector.occupancy.value
    state.detector = state.detector.after(reading, tuning)
    critical = state.estimator.critical
    sections.push(state.detector.occupancy.value.map(occupancy => Crowding {
      load: crowding.load_of(occupancy, critical),
      previous_load: crowding.load_of(previous else occupancy, critical),
      capacity,
    }))
  }

  sections
}

// A section learns from its own live reading, if any next section is live and not over its
// estimate.
pub spec fn has_learned(
  at: Int,
  before: [SectionState],
  after: Estimator,
  readings: [Reading?],
  line: Line,
  tuning: Tuning,
) -> Bool {
  is_clear_ahead = if at + 1 < readings.size {
    is_live(before[at + 1], readings[at + 1], tuning)
      and readings[at + 1] is some(next)
      and next.occupancy <= before[at + 1].estimator.critical
  }

  if is_clear_ahead
      and is_live(before[at], readings[at], tuning)
      and readings[at] is some(reading) {
    min_flow = peak.least_flow(line.sections[at].capacity, tuning.min_peak_flow)
    peak.learns(before[at].estimator, after, reading, tuning.memory, min_flow)
  } else {
    identical(after, before[at].estimator)
  }
}

spec fn is_live(before: SectionState, reported: Reading?, tuning: Tuning) -> Bool {
  before.detector.after(reported, tuning).occupancy.status() == :live
}

pub spec fn crowdings(before: [SectionState], after: [SectionState], line: Line) -> [Crowding?] {
  require before.size == after.size == line.sections.size
  claim result.size == line.sections.size
  claim every at, each in result {
    each == crowding_of(before[at], after[at], line.sections[at])
  }

  range_list(0, line.sections.size).map(at => crowding_of(before[at], after[at], line.sections[at]))
}

// A section is judged by its own last two occupancies, its own estimate and its own capacity. One
// that has come back from lost has neither risen nor fallen.
spec fn crowding_of(before: SectionState, after: SectionState, section: Section) -> Crowding? {
  occupancy = try after.detector.occupancy.value
  previous = before.detector.occupancy.value else occupancy
  Crowding {
    load: crowding.load_of(occupancy, after.estimator.critical),
    previous_load: crowding.load_of(previous, after.estimator.critical),
    capacity: section.capacity,
  }
}
