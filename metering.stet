// Sets the entry rates of the inlets along one conveyor, road or channel, to hold it just below
// congestion.
//
// Describe the Line to `Meter.new`. Then call `update` at the end of each period with what was
// measured, and release each inlet's items at the times that it returns. If a sensor has
// failed, call `update_with_unknowns` instead. To run an inlet at a rate of your own choosing, call
// `set_manual_rate`.

pub module

must only panic explicitly

part promises, proofs/upstream

import ./crowding { Crowding }
import ./gate { Gate }
import ./learning { SectionState }
import ./line as description
import ./pacing
import ./peak
import ./planning { Round }
import ./sensing { Sensor }
import ./stretches
import ./units

pub type Hundredths = units.Hundredths
pub type PerHour = units.PerHour
pub type Percent = units.Percent
pub type Period = units.Period
pub type Rate = units.Rate

pub type Capacity = description.Capacity
pub type CriticalOccupancy = description.CriticalOccupancy
pub type Inlet = description.Inlet
pub type Line = description.Line
pub type LineError = description.LineError
pub type QueueLimit = description.QueueLimit
pub type Reading = description.Reading
pub type Section = description.Section
pub type Tuning = description.Tuning

pub type Plan = gate.Plan
pub type Releases = pacing.Releases
pub type Status = sensing.Status

// A report needs one reading for each section, and one queue length for each inlet.
pub type ReportError = reading_count(Mismatch) | queue_count(Mismatch)
pub data Mismatch { expected: Int, given: Int }

Mismatch is Shown {
  fn text(self) -> Text { "expected {@expected}, got {@given}" }
}

ReportError is Shown {
  fn text(self) -> Text {
    match self {
      :reading_count(count) => "wrong number of readings: {count}"
      :queue_count(count) => "wrong number of queue lengths: {count}"
    }
  }
}

// It holds the position of the inlet whose manual rate was refused.
pub type ManualRateError = out_of_bounds(Int)

ManualRateError is Shown {
  fn text(self) -> Text {
    match self {
      :out_of_bounds(inlet) => "inlet {inlet} can't be given a manual rate outside its bounds"
    }
  }
}

pub type Meter {
  pub readonly line: Line,
  pub readonly tuning: Tuning,
  sections: List<SectionState>,
  queues: List<Sensor<Size>>,
  gates: List<Gate>,
}
  claim description.is_sound(@line)
  claim @sections.size == @line.sections.size and @queues.size == @gates.size == @line.inlets.size
  claim every at, inlet in @line.inlets {
    inlet.min_rate <= @gates[at].plan.rate
      and if @gates[at].manual_rate is some(rate) { inlet.min_rate <= rate <= inlet.max_rate }
  }

// Each inlet is taken to have been running at its highest rate, with a steady queue.
pub fn Meter.new(take line: Line, tuning: Tuning = Tuning {}) -> Meter fails LineError {
  claim succeeds == description.is_sound(line)
  claim if succeeds { result.line == line and result.tuning == tuning }
  claim if succeeds {
    every at, inlet in line.inlets {
      gate.is_fresh(result.gates[at], inlet, line.period) and result.queue_status(at) == :lost
    }
  }

  claim if succeeds {
    every at, section in line.sections {
      result.critical_occupancy(at) == section.critical_occupancy
        and result.section_status(at) == :lost
    }
  }

  description.check(line)
  sections = line.sections.map(section => SectionState.new(section))
  queues = line.inlets.map(_ => Sensor<Size>.lost())
  gates = line.inlets.map(inlet => Gate.new(inlet, line.period))
  Meter { line, tuning, sections, queues, gates }
}

// Returns the present estimate of the occupancy at which a section's flow peaks.
pub fn Meter.critical_occupancy(self, section: Int) -> CriticalOccupancy {
  require 0 <= section < @line.sections.size

  @sections[section].estimator.critical
}

// Says whether a section is live, bridged or lost, as of the latest accepted report.
pub fn Meter.section_status(self, section: Int) -> Status {
  require 0 <= section < @line.sections.size

  @sections[section].detector.occupancy.status()
}

// Says the same of an inlet's queue.
pub fn Meter.queue_status(self, inlet: Int) -> Status {
  require 0 <= inlet < @line.inlets.size

  @queues[inlet].status()
}

// Runs an inlet at this rate from the next accepted report, until it's cleared or replaced. Its
// queue still raises the rate while it's nearly overflowing, as its fallback rate does while the
// queue is lost. It takes any PerHour, so that a wild one is refused and doesn't panic.
pub fn Meter.set_manual_rate(edit self, inlet: Int, rate: PerHour) fails ManualRateError {
  require 0 <= inlet < @line.inlets.size
  claim succeeds == (@line.inlets[inlet].min_rate <= rate <= @line.inlets[inlet].max_rate)
  claim if fails {
    (fails :out_of_bounds(named) and named == inlet) and identical(self, old self)
  }

  claim if succeeds {
    @gates[inlet].manual_rate == rate and keeps_the_rest(old self, self, inlet)
  }

  bounds = @line.inlets[inlet]
  if rate < bounds.min_rate or rate > bounds.max_rate { fail :out_of_bounds(inlet) }
  @gates[inlet].manual_rate = rate
}

// Has an inlet metered again from the next accepted report, going on from its last plan's rate.
pub fn Meter.clear_manual_rate(edit self, inlet: Int) {
  require 0 <= inlet < @line.inlets.size
  claim @gates[inlet].manual_rate is none and keeps_the_rest(old self, self, inlet)

  @gates[inlet].manual_rate = none
}

// Takes what was measured in the period that has just ended, and returns each inlet's plan for the
// next one. All of the lists are in the line's order.
pub fn Meter.update(edit self, readings: [Reading], queues: [Size]) -> List<Plan>
    fails ReportError {
  claim never panics
  claim fails == (readings.size != @line.sections.size or queues.size != @line.inlets.size)
  claim if fails { identical(self, old self) }

  // It keeps every promise of `update_with_unknowns`, since it gives the same answer.
  claim if succeeds {
    identical((self, result), updated(old self, as_known(readings), as_known(queues)))
  }

  // Unless it looks for stuck readings, a caller who knows every value never meets a failed sensor.
  claim if succeeds and @tuning.stuck_after == 0 {
    (every at in 0..readings.size { @section_status(at) == :live })
      and every at, plan in result { @queue_status(at) == :live and not plan.is_falling_back }
  }

  @update_with_unknowns(as_known(readings), as_known(queues))
}

fn as_known<Value: Plain>(values: [Value]) -> List<Value?> {
  claim result.size == values.size
    and every at, value in values { identical(result[at], some(value)) }

  values.map(value => some(value))
}

// Does the same for a report in which any reading or queue may be none, for unknown.
pub fn Meter.update_with_unknowns(edit self, readings: [Reading?], queues: [Size?]) -> List<Plan>
    fails ReportError {
  claim never panics
  claim fails == (readings.size != @line.sections.size or queues.size != @line.inlets.size)
  claim if fails { identical(self, old self) }
  claim @line == old @line and @tuning == old @tuning

  // An accepted report is taken in, and each inlet is planned from it. promises.stet has the terms.
  claim if succeeds { takes_in_readings(old self, self, readings) }
  claim if succeeds { takes_in_queues(old self, self, queues) }
  claim if succeeds { result.size == @line.inlets.size }
  claim if succeeds { plans_each_inlet(old self, self, result) }

  // The rest rule out harms, first to the estimates and then to the plans.
  claim learns_only_when_live(old self, self)
  claim lowers_only_near_capacity(old self, self)
  claim if succeeds { raises_no_rate_into_a_jam(old self, self, result) }
  claim if succeeds { holds_nobody_back_blindly(self, result) }
  claim if succeeds { falls_back_only_when_lost(self, result) }
  claim if succeeds { keeps_manual_rates(old self, self, result) }

  if readings.size != @sections.size {
    fail :reading_count(Mismatch { expected: @sections.size, given: readings.size })
  }

  if queues.size != @gates.size {
    fail :queue_count(Mismatch { expected: @gates.size, given: queues.size })
  }

  sections = learning.observe_sections(edit @sections, @line, readings, @tuning)
  prove sections == learning.crowdings(old @sections, @sections, @line)
  for at, queue in queues {
    @queues[at] = @queues[at].after(queue, @tuning.bridged_reports)
  }

  planning.advance_all(edit @gates, @line, @tuning, sections, lengths_of(@queues))
  @gates.map(each => each.plan)
}

// Returns the length to go by for each queue, or none if it's lost.
fn lengths_of(queues: [Sensor<Size>]) -> List<Size?> { queues.map(queue => queue.value) }
