// Sets the entry rates of the inlets along one conveyor, road or channel, to hold it just below
// congestion.
//
// Describe the Line to `Meter.new`. Then call `update` at the end of each period with what was
// measured, and release each inlet's items at the times that it returns. If a sensor has
// failed, call `update_with_unknowns` instead. To run an inlet at a rate of your own choosing, call
// `set_manual_rate`.

pub module

must only panic explicitly

part proofs/upstream

import ./crowding { Crowding }
import ./gate { Bottleneck, Gate }
import ./learning { SectionState }
import ./line as description
import ./pacing
import ./peak
import ./recruiting { Appeal }
import ./sensing { Sensor }
import ./units
import ./stretches

pub type Hundredths = units.Hundredths
pub type PerHour = units.PerHour
pub type Percent = units.Percent
pub type Period = units.Period
pub type Rate = units.Rate

pub type Capacity = description.Capacity
pub type CriticalOccupancy = description.CriticalOccupancy
pub type Inlet = description.Inlet
pub type Line = description.Line
pub type LineError = description.LineError
pub type QueueLimit = description.QueueLimit
pub type Reading = description.Reading
pub type Section = description.Section
pub type Tuning = description.Tuning

pub type Plan = gate.Plan
pub type Releases = pacing.Releases
pub type Status = sensing.Status

// A report needs one reading for each section, and one queue length for each inlet.
pub type ReportError = reading_count(Mismatch) | queue_count(Mismatch)
pub data Mismatch { expected: Int, given: Int }

Mismatch is Shown {
  fn text(self) -> Text { "expected {@expected}, got {@given}" }
}

ReportError is Shown {
  fn text(self) -> Text {
    match self {
      :reading_count(count) => "wrong number of readings: {count}"
      :queue_count(count) => "wrong number of queue lengths: {count}"
    }
  }
}

// It holds the position of the inlet whose manual rate was refused.
pub type ManualRateError = out_of_bounds(Int)

ManualRateError is Shown {
  fn text(self) -> Text {
    match self {
      :out_of_bounds(inlet) => "inlet {inlet} can't be given a manual rate outside its bounds"
    }
  }
}

pub type Meter {
  pub readonly line: Line,
  pub readonly tuning: Tuning,
  sections: List<SectionState>,
  queues: List<Sensor<Size>>,
  gates: List<Gate>,
}
  claim description.is_sound(@line)
  claim @sections.size == @line.sections.size and @queues.size == @gates.size == @line.inlets.size
  claim every at, inlet in @line.inlets {
    inlet.min_rate <= @gates[at].plan.rate
      and if @gates[at].manual_rate is some(rate) { inlet.min_rate <= rate <= inlet.max_rate }
  }

// Each inlet is taken to have been running at its highest rate, with a steady queue.
pub fn Meter.new(take line: Line, tuning: Tuning = Tuning {}) -> Meter fails LineError {
  claim succeeds == description.is_sound(line)
  claim if succeeds { result.line == line and result.tuning == tuning }
  claim if succeeds {
    every at, inlet in line.inlets {
      gate.is_fresh(result.gates[at], inlet, line.period) and result.queue_status(at) == :lost
    }
  }

  claim if succeeds {
    every at, section in line.sections {
      result.critical_occupancy(at) == section.critical_occupancy
        and result.section_status(at) == :lost
    }
  }

  description.check(line)
  sections = line.sections.map(section => SectionState.new(section))
  queues = line.inlets.map(_ => Sensor<Size>.lost())
  gates = line.inlets.map(inlet => Gate.new(inlet, line.period))
  Meter { line, tuning, sections, queues, gates }
}

// Returns the present estimate of the occupancy at which a section's flow peaks.
pub fn Meter.critical_occupancy(self, section: Int) -> CriticalOccupancy {
  require 0 <= section < @line.sections.size

  @sections[section].estimator.critical
}

// Says whether a section is live, bridged or lost, as of the latest accepted report.
pub fn Meter.section_status(self, section: Int) -> Status {
  require 0 <= section < @line.sections.size

  @sections[section].detector.occupancy.status()
}

// Says the same of an inlet's queue.
pub fn Meter.queue_status(self, inlet: Int) -> Status {
  require 0 <= inlet < @line.inlets.size

  @queues[inlet].status()
}

// Runs an inlet at this rate from the next accepted report, until it's cleared or replaced. Its
// queue still raises the rate while it's nearly overflowing, as its fallback rate does while the
// queue is lost. It takes any PerHour, so that a wild one is refused and doesn't panic.
pub fn Meter.set_manual_rate(edit self, inlet: Int, rate: PerHour) fails ManualRateError {
  require 0 <= inlet < @line.inlets.size
  claim succeeds == (@line.inlets[inlet].min_rate <= rate <= @line.inlets[inlet].max_rate)
  claim if fails {
    (fails :out_of_bounds(named) and named == inlet) and identical(self, old self)
  }

  claim if succeeds {
    @gates[inlet].manual_rate == rate and keeps_the_rest(old self, self, inlet)
  }

  bounds = @line.inlets[inlet]
  if rate < bounds.min_rate or rate > bounds.max_rate { fail :out_of_bounds(inlet) }
  @gates[inlet].manual_rate = rate
}

// Has an inlet metered again from the next accepted report, going on from its last plan's rate.
pub fn Meter.clear_manual_rate(edit self, inlet: Int) {
  require 0 <= inlet < @line.inlets.size
  claim @gates[inlet].manual_rate is none and keeps_the_rest(old self, self, inlet)

  @gates[inlet].manual_rate = none
}

// Nothing differs but one inlet's manual rate, so all that has been learned is kept.
spec fn keeps_the_rest(before: Meter, after: Meter, inlet: Int) -> Bool {
  before.line == after.line
    and before.tuning == after.tuning
    and identical(before.sections, after.sections)
    and identical(before.queues, after.queues)
    and every at, each in after.gates {
      gate.differs_only_in_manual_rate(before.gates[at], each)
        and (at == inlet or each.manual_rate == before.gates[at].manual_rate)
    }
}

// Takes what was measured in the period that has just ended, and returns each inlet's plan for the
// next one. All of the lists are in the line's order.
pub fn Meter.update(edit self, readings: [Reading], queues: [Size]) -> List<Plan>
    fails ReportError {
  claim never panics
  claim fails == (readings.size != @line.sections.size or queues.size != @line.inlets.size)
  claim if fails { identical(self, old self) }

  // It keeps every promise of `update_with_unknowns`, since it gives the same answer.
  claim if succeeds {
    identical((self, result), updated(old self, as_known(readings), as_known(queues)))
  }

  // Unless it looks for stuck readings, a caller who knows every value never meets a failed sensor.
  claim if succeeds and @tuning.stuck_after == 0 {
    (every at in 0..readings.size { @section_status(at) == :live })
      and every at, plan in result { @queue_status(at) == :live and not plan.is_falling_back }
  }

  @update_with_unknowns(as_known(readings), as_known(queues))
}

fn as_known<Value: Plain>(values: [Value]) -> List<Value?> {
  claim result.size == values.size
    and every at, value in values { identical(result[at], some(value)) }

  values.map(value => some(value))
}

// Does the same for a report in which any reading or queue may be none, for unknown.
pub fn Meter.update_with_unknowns(edit self, readings: [Reading?], queues: [Size?]) -> List<Plan>
    fails ReportError {
  claim never panics
  claim fails == (readings.size != @line.sections.size or queues.size != @line.inlets.size)
  claim if fails { identical(self, old self) }
  claim @line == old @line and @tuning == old @tuning
  claim if succeeds { result.size == @line.inlets.size }
  claim if succeeds {
    every at, queue in queues {
      @queues[at] == (old @queues)[at].after(queue, @tuning.bridged_reports)
    }
  }

  claim if succeeds {
    lengths = lengths_of(@queues)
    every at, inlet in @line.inlets {
      result[at] == @gates[at].plan
        and gate.follows((old @gates)[at], @gates[at], inlet, @line.period, @tuning, lengths[at])
        and is_fairly_recruited(result[at].recruited_for, at, @line, lengths)
    }
  }

  claim if succeeds {
    crowded = learning.crowdings(old @sections, @sections, @line)
    lengths = lengths_of(@queues)
    worst = stretches.bottlenecks_of(old @gates, @line, @tuning, crowded, lengths)
    every at in 0..@gates.size {
      answers_to_crowding(
        (old @gates)[at],
        result[at],
        at,
        @line,
        @tuning,
        worst[at],
        crowded,
        lengths,
      )
        and if needs_help(at, old @gates, @line, @tuning, worst[at], lengths) {
          every helper in 0..at {
            if is_nearest_helper(helper, at, old @gates, lengths) {
              result[helper].recruited_for is not none
            }
          }
        }
    }
  }

  claim if succeeds {
    every at, reading in readings {
      @sections[at].detector == (old @sections)[at].detector.after(reading, @tuning)
        and learning.has_learned(
          at,
          old @sections,
          @sections[at].estimator,
          readings,
          @line,
          @tuning,
        )
    }
  }

  // Only a live reading moves an estimate, and only while the next section is live too.
  claim every at in 0..@sections.size {
    if @critical_occupancy(at) != (old self).critical_occupancy(at) {
      @section_status(at) == :live
        and (at + 1 == @sections.size or @section_status(at + 1) == :live)
    }
  }

  // Nobody is held back for a lost section, nor under its fallback rate with a queue that's lost.
  claim if succeeds {
    every at, plan in result {
      (if plan.recruited_for is some(section) { @section_status(section) != :lost })
        and if @queue_status(at) == :lost { plan.rate >= description.fallback_of(@line.inlets[at]) }
    }
  }

  // An operator gets the rate that was set, and only more if the plan or the queue's status says
  // why.
  claim if succeeds {
    every at, plan in result {
      if (old @gates)[at].manual_rate is some(manual) {
        plan.rate == manual
          or (plan.rate > manual and (plan.is_relieving_queue or @queue_status(at) == :lost))
      }
    }
  }

  // Nobody falls back while its own section and its queue are there to go by.
  claim if succeeds {
    every at, inlet in @line.inlets {
      if result[at].is_falling_back {
        @queue_status(at) == :lost or @section_status(inlet.section) == :lost
      }
    }
  }

  // While the section that an inlet steers by is at 130% of its estimate or more, only its queue,
  // its fallback rate or an operator raises its rate.
  claim if succeeds {
    crowded = learning.crowdings(old @sections, @sections, @line)
    worst = stretches.bottlenecks_of(old @gates, @line, @tuning, crowded, lengths_of(@queues))
    every at, plan in result {
      if worst[at] is some(jam) and jam.load >= 13_000 and plan.rate > (old @gates)[at].plan.rate {
        plan.is_relieving_queue or @queue_status(at) == :lost or plan.has_manual_rate
      }
    }
  }

  // Traffic that's well under capacity never lowers an estimate, however its occupancy reads.
  claim every at, section in @line.sections {
    if @critical_occupancy(at) < (old self).critical_occupancy(at) {
      peak.has_carried(@sections[at].estimator, section.capacity, @tuning.min_peak_flow)
    }
  }

  claim if succeeds {
    crowded = learning.crowdings(old @sections, @sections, @line)
    lengths = lengths_of(@queues)
    worst = stretches.bottlenecks_of(old @gates, @line, @tuning, crowded, lengths)
    every at, after in @gates {
      identical(after, turn_of(at, old @gates, @line, @tuning, worst, lengths).0)
    }
  }

  if readings.size != @sections.size {
    fail :reading_count(Mismatch { expected: @sections.size, given: readings.size })
  }

  if queues.size != @gates.size {
    fail :queue_count(Mismatch { expected: @gates.size, given: queues.size })
  }

  sections = learning.observe_sections(edit @sections, @line, readings, @tuning)
  prove sections == learning.crowdings(old @sections, @sections, @line)
  for at, queue in queues {
    @queues[at] = @queues[at].after(queue, @tuning.bridged_reports)
  }

  lengths = lengths_of(@queues)
  bottlenecks = stretches.bottlenecks_of(@gates, @line, @tuning, sections, lengths)

  // Appeals travel upstream, so the last inlet is planned first.
  var appeal: Appeal? = none
  for at in reverse 0..@gates.size {
    invariant every done in at..@gates.size {
      gate.follows(
        (old @gates)[done],
        @gates[done],
        @line.inlets[done],
        @line.period,
        @tuning,
        lengths[done],
      ) and is_fairly_recruited(@gates[done].plan.recruited_for, done, @line, lengths)
    }

    invariant if appeal is some(heard) { has_queue_for(heard.bottleneck, at, @line, lengths) }

    invariant every done in at..@gates.size {
      answers_to_crowding(
        (old @gates)[done],
        @gates[done].plan,
        done,
        @line,
        @tuning,
        bottlenecks[done],
        sections,
        lengths,
      )
    }

    invariant every done in at..@gates.size {
      if needs_help(done, old @gates, @line, @tuning, bottlenecks[done], lengths) {
        (if are_passed_by(at, done, old @gates, lengths) { appeal?.needs_another == true })
          and every helper in at..done {
            if is_nearest_helper(helper, done, old @gates, lengths) {
              @gates[helper].plan.recruited_for is not none
            }
          }
      }
    }

    invariant if appeal is some(heard) { is_worth_helping(heard.bottleneck, @tuning, sections) }

    invariant every done in at..@gates.size {
      identical(@gates[done], turn_of(done, old @gates, @line, @tuning, bottlenecks, lengths).0)
    }

    invariant appeal
      == if at < @gates.size {
        turn_of(at, old @gates, @line, @tuning, bottlenecks, lengths).1
      } else {
        none
      }

    inlet = @line.inlets[at]
    appeal = @gates[at].advance(inlet, @line.period, @tuning, bottlenecks[at], lengths[at], appeal)
  }

  @gates.map(each => each.plan)
}

// Returns the length to go by for each queue, or none if it's lost.
fn lengths_of(queues: [Sensor<Size>]) -> List<Size?> { queues.map(queue => queue.value) }

// An inlet is steered by the worst of its own sections, and only holds back for one that's crowded.
spec fn answers_to_crowding(
  before: Gate,
  plan: Plan,
  inlet: Int,
  line: Line,
  tuning: Tuning,
  bottleneck: Bottleneck?,
  sections: [Crowding?],
  queues: [Size?],
) -> Bool {
  gate.is_steered(before, plan, line.inlets[inlet], line.period, tuning, bottleneck, queues[inlet])
    and if plan.recruited_for is some(section) { is_worth_helping(section, tuning, sections) }
}

spec fn is_worth_helping(section: Int, tuning: Tuning, sections: [Crowding?]) -> Bool {
  tuning.recruits_upstream
    and 0 <= section < sections.size
    and recruiting.is_crowded(sections[section]?.load, tuning)
}

spec fn needs_help(
  inlet: Int,
  gates: [Gate],
  line: Line,
  tuning: Tuning,
  bottleneck: Bottleneck?,
  queues: [Size?],
) -> Bool {
  load = bottleneck?.load
  tuning.recruits_upstream
    and not gate.is_passed_by(gates[inlet], queues[inlet])
    and queues[inlet] is some(waiting)
    and recruiting.calls_for_help(waiting, line.inlets[inlet].queue_limit, load, tuning)
}

spec fn is_nearest_helper(helper: Int, inlet: Int, gates: [Gate], queues: [Size?]) -> Bool {
  not gate.is_passed_by(gates[helper], queues[helper])
    and are_passed_by(helper + 1, inlet, gates, queues)
}

spec fn are_passed_by(first: Int, end: Int, gates: [Gate], queues: [Size?]) -> Bool {
  every at in first..end { gate.is_passed_by(gates[at], queues[at]) }
}

// A recruit's items pass through the bottleneck, and so do those of a later inlet that has a queue.
spec fn is_fairly_recruited(recruited_for: Int?, inlet: Int, line: Line, queues: [Size?]) -> Bool {
  bottleneck = recruited_for else return true
  0 <= inlet < line.inlets.size
    and line.inlets[inlet].section <= bottleneck < line.sections.size
    and has_queue_for(bottleneck, inlet + 1, line, queues)
}

spec fn has_queue_for(bottleneck: Int, first: Int, line: Line, queues: [Size?]) -> Bool {
  bottleneck < line.sections.size and any at in max(first, 0)..min(line.inlets.size, queues.size) {
    line.inlets[at].section <= bottleneck and queues[at] is some(waiting) and waiting > 0
  }
}
