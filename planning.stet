// Plans all of a line's inlets for the coming period, and passes their appeals upstream.
part proofs/turns

import ./crowding { Crowding }
import ./gate { Bottleneck, Gate, Plan }
import ./line as description { Inlet, Line, Tuning }
import ./recruiting { Appeal }
import ./stretches
import ./units { Period }

// Advances every gate, given each section's crowding and each queue's length, or none if it's lost.
pub fn advance_all(
  edit gates: [Gate],
  line: Line,
  tuning: Tuning,
  sections: [Crowding?],
  queues: [Size?],
) {
  require gates.size == queues.size == line.inlets.size and sections.size == line.sections.size
  proved require description.is_sound(line)
  spec round = round_of(old gates, line, tuning, sections, queues)
  claim never panics
  claim every at, after in gates { round.keeps_the_rules(at, after) }
  claim every at in 0..gates.size { round.is_helped(at, gates) }
  claim every at, after in gates { identical(after, round.turn_of(at).0) }

  bottlenecks = stretches.bottlenecks_of(gates, line, tuning, sections, queues)

  // Appeals travel upstream, so the last inlet is planned first.
  var appeal: Appeal? = none
  for at in reverse 0..gates.size {
    invariant round.is_planned_from(at, gates, appeal)

    inlet = line.inlets[at]
    appeal = gates[at].advance(inlet, line.period, tuning, bottlenecks[at], queues[at], appeal)
  }
}

// All that one period's plans are made from. Only claims use it.
pub data Round {
  line: Line,
  tuning: Tuning,
  // These are the gates as they were before the round.
  gates: List<Gate>,
  sections: List<Crowding?>,
  queues: List<Size?>,
  bottlenecks: List<Bottleneck?>,
}

pub spec fn round_of(
  gates: [Gate],
  line: Line,
  tuning: Tuning,
  sections: [Crowding?],
  queues: [Size?],
) -> Round {
  require gates.size == queues.size == line.inlets.size and sections.size == line.sections.size
  require description.is_sound(line)

  bottlenecks = stretches.bottlenecks_of(gates, line, tuning, sections, queues)
  Round { line, tuning, gates, sections, queues, bottlenecks }
}

pub spec fn Round.is_sound(self) -> Bool {
  description.is_sound(@line)
    and @gates.size == @queues.size == @bottlenecks.size == @line.inlets.size
    and @sections.size == @line.sections.size
}

// An inlet's new gate follows from its last, and is steered by its own bottleneck. If it's
// recruited, that's for a crowded section that its items pass through.
pub spec fn Round.keeps_the_rules(self, at: Int, after: Gate) -> Bool {
  (before, inlet, queue) = (@gates[at], @line.inlets[at], @queues[at])
  gate.follows(before, after, inlet, @line.period, @tuning, queue)
    and gate.is_steered(before, after.plan, inlet, @line.period, @tuning, @bottlenecks[at], queue)
    and if after.plan.recruited_for is some(section) {
      inlet.section <= section and @is_worth_helping(section, at + 1)
    }
}

// The section is crowded, and an inlet from `first` on whose items pass through it has a queue.
spec fn Round.is_worth_helping(self, section: Int, first: Int) -> Bool {
  @tuning.recruits_upstream
    and 0 <= section < @sections.size
    and recruiting.is_crowded(@sections[section]?.load, @tuning)
    and any at in max(first, 0)..@queues.size {
      @line.inlets[at].section <= section and @queues[at] is some(waiting) and waiting > 0
    }
}

// If the inlet needs help, the nearest one before it that can give any is recruited.
pub spec fn Round.is_helped(self, inlet: Int, after: [Gate]) -> Bool {
  if @needs_help(inlet) {
    every helper in 0..inlet {
      if @is_nearest_helper(helper, inlet) { after[helper].plan.recruited_for is not none }
    }
  }
}

spec fn Round.needs_help(self, inlet: Int) -> Bool {
  limit = @line.inlets[inlet].queue_limit
  @tuning.recruits_upstream
    and not @is_passed_by(inlet)
    and @queues[inlet] is some(waiting)
    and recruiting.calls_for_help(waiting, limit, @bottlenecks[inlet]?.load, @tuning)
}

spec fn Round.is_nearest_helper(self, helper: Int, inlet: Int) -> Bool {
  not @is_passed_by(helper) and @are_passed_by(helper + 1, inlet)
}

spec fn Round.are_passed_by(self, first: Int, end: Int) -> Bool {
  every at in first..end { @is_passed_by(at) }
}

spec fn Round.is_passed_by(self, at: Int) -> Bool { gate.is_passed_by(@gates[at], @queues[at]) }

// An inlet's gate after the round, and the appeal that it sends upstream.
pub spec fn Round.turn_of(self, at: Int) -> (Gate, Appeal?) {
  require @is_sound() and 0 <= at < @gates.size
  decreases @gates.size - at

  heard: Appeal? = if at + 1 < @gates.size { @turn_of(at + 1).1 } else { none }
  advanced(
    @gates[at],
    @line.inlets[at],
    @line.period,
    @tuning,
    @bottlenecks[at],
    @queues[at],
    heard,
  )
}

// A claim can't call a function that edits its argument, so this calls it on a copy.
fn advanced(
  before: Gate,
  inlet: Inlet,
  period: Period,
  tuning: Tuning,
  bottleneck: Bottleneck?,
  queue: Size?,
  heard: Appeal?,
) -> (Gate, Appeal?) {
  require description.has_sound_rates(inlet)
  claim never panics
  claim terminates

  var after = copy before
  sent = after.advance(inlet, period, tuning, bottleneck, queue, heard)
  (after, sent)
}
