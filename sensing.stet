// Decides which of the reported values to go by, when sensors fail.
import ./line { Reading, Tuning }
import ./units { Percent }

// A live value came in the latest report. A bridged one didn't, and the last live value stands in
// for it. A lost one has nothing to go by.
pub type Status = live | bridged | lost

// What's known of one section's occupancy, or of one queue. It's lost until its first value.
pub type Sensor<Value: Plain> {
  // The value to go by, or none if it's lost.
  pub readonly value: Value?,
  // How many unknown reports in a row that value has stood in for.
  pub readonly gap: Size,
}

pub fn Sensor.lost() -> Sensor<Value> { Sensor { value: none, gap: 0 } }

pub fn Sensor.status(self) -> Status {
  if @value is none { :lost } else if @gap == 0 { :live } else { :bridged }
}

// Returns what's known after one more report, whose value is none if it's unknown.
pub fn Sensor.after(self, reported: Value?, bridged_reports: Size) -> Sensor<Value> {
  if reported is not none { return Sensor { value: reported, gap: 0 } }
  if @value is none or @gap >= bridged_reports { return Sensor<Value>.lost() }
  Sensor { value: @value, gap: @gap + 1 }
}

// A section's sensor, which unlike a queue's can get stuck.
pub type Detector {
  pub readonly occupancy: Sensor<Percent>,
  // The latest known reading, and how many in a row before it were the same, up to `stuck_after`.
  pub readonly latest: Reading? = none,
  pub readonly repeats: Size = 0,
}

pub fn Detector.new() -> Detector { Detector { occupancy: Sensor<Percent>.lost() } }

// Returns the reading of a report that hasn't been taken in yet, if it makes the section live.
pub fn Detector.live_reading(self, reported: Reading?, tuning: Tuning) -> Reading? {
  reading = try reported

  // An empty section really does read the same every time.
  is_stuck = reading.occupancy > 0 and @latest == reading and 0 < tuning.stuck_after <= @repeats + 1
  if is_stuck { none } else { reading }
}

// Returns what's known after one more report.
pub fn Detector.after(self, reported: Reading?, tuning: Tuning) -> Detector {
  // Unless a reading is stuck, an occupancy is bridged and lost just as a queue is.
  claim result.occupancy == @occupancy.after(reported?.occupancy, tuning.bridged_reports)
    or (reported is not none and tuning.stuck_after > 0 and result.occupancy.status() == :lost)

  reading = reported
    else return Detector { ..self, occupancy: @occupancy.after(none, tuning.bridged_reports) }

  // A stuck reading isn't bridged, since the last live value was the same one.
  occupancy = if @live_reading(reading, tuning) is none {
    Sensor<Percent>.lost()
  } else {
    @occupancy.after(reading.occupancy, tuning.bridged_reports)
  }

  repeats = if @latest == reading { min(@repeats + 1, tuning.stuck_after) } else { 0 }
  Detector { occupancy, latest: reading, repeats }
}
