// Decides which of the reported values to go by, when sensors fail.

// A live value came in the latest report. A bridged one didn't, and the last live value stands in
// for it. A lost one has nothing to go by.
pub type Status = live | bridged | lost

// What's known of one section's occupancy, or of one queue. It's lost until its first value.
pub type Sensor<Value: Plain> {
  // The value to go by, or none if it's lost.
  pub readonly value: Value?,
  // How many unknown reports in a row that value has stood in for.
  pub readonly gap: Size,
}

pub fn Sensor.lost() -> Sensor<Value> { Sensor { value: none, gap: 0 } }

pub fn Sensor.status(self) -> Status {
  if @value is none { :lost } else if @gap == 0 { :live } else { :bridged }
}

// Returns what's known after one more report, whose value is none if it's unknown.
pub fn Sensor.after(self, reported: Value?, bridged_reports: Size) -> Sensor<Value> {
  if reported is not none { return Sensor { value: reported, gap: 0 } }
  if @value is none or @gap >= bridged_reports { return Sensor<Value>.lost() }
  Sensor { value: @value, gap: @gap + 1 }
}
