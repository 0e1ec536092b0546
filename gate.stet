// One inlet's controller, which weighs what the line, its own queue and its neighbors need.
import ./crowding { Load, RateChange }
import ./line { Inlet, Tuning, fallback_of, has_sound_rates }
import ./pacing { Fraction, Releases }
import ./queueing
import ./recruiting { Appeal, Member }
import ./units { PerHour, Period, Rate, parts_per_item }

// What one inlet should do in the coming period.
pub data Plan {
  rate: Rate,
  releases: Releases,
  // The queue is nearly overflowing, and needs more than the inlet would otherwise have been given.
  is_relieving_queue: Bool,
  // The crowded section that the inlet is holding items back for, to spare a downstream queue.
  recruited_for: Int?,
  // The inlet's queue is lost, or all of the sections that it looks after are.
  is_falling_back: Bool = false,
  // An operator has set the inlet's rate. A queue that's nearly overflowing or lost can raise it.
  has_manual_rate: Bool = false,
}

// The most crowded section of an inlet's stretch that isn't lost, and what it asks of the inlet.
pub data Bottleneck { section: Int, load: Load, rate_change: RateChange }

// An inlet is idle once its queue has been empty in this many reports in a row.
const reports_to_idle = 10

pub type EmptyReports = Int where 0 <= it <= reports_to_idle

pub type Gate {
  // The latest plan, and the queue length that it was made for, unless that was lost.
  pub readonly plan: Plan,
  pub readonly queue: Size? = none,
  pub readonly carry: Fraction = 0,
  // How many of the latest reports found the queue empty. The count stops once the inlet is idle.
  pub readonly empty_reports: EmptyReports = 0,
  // The rate that an operator has set for the coming plans, if any.
  pub manual_rate: Rate? = none,
  member: Member,
}

pub fn Gate.new(inlet: Inlet, period: Period) -> Gate {
  claim is_fresh(result, inlet, period)

  releases = pacing.releases_at(inlet.max_rate, period, 0)
  plan = Plan { rate: inlet.max_rate, releases, is_relieving_queue: false, recruited_for: none }
  Gate { plan, member: Member.new() }
}

// An inlet starts as if it had been running at its highest rate, helping nobody.
pub spec fn is_fresh(gate: Gate, inlet: Inlet, period: Period) -> Bool {
  gate.carry == 0
    and gate.queue is none
    and gate.empty_reports == 0
    and gate.manual_rate is none
    and gate.plan.rate == inlet.max_rate
    and gate.plan.releases.count == inlet.max_rate.units * period.micros() / parts_per_item
    and gate.plan.recruited_for is none
}

pub spec fn differs_only_in_manual_rate(before: Gate, after: Gate) -> Bool {
  identical(after, Gate { ..before, manual_rate: after.manual_rate })
}

// Whether the inlet is idle, counting a report of this queue that it hasn't yet advanced for.
pub fn Gate.is_idle(self, queue: Size?) -> Bool {
  queue == 0 and @empty_reports + 1 >= reports_to_idle
}

// An inlet whose queue is lost, or that has a manual rate, can't be relied on to hold back. So it
// takes no part in recruiting, and appeals pass it by.
pub fn Gate.is_passed_by(self, queue: Size?) -> Bool {
  claim result == is_passed_by(self, queue)

  queue is none or @manual_rate is not none
}

// Claims use this and not the method, so that a slip in the code can't change them too.
pub spec fn is_passed_by(gate: Gate, queue: Size?) -> Bool {
  queue is none or gate.manual_rate is not none
}

// The rules that tie an inlet's new plan to its last one, whatever its sections read.
pub spec fn follows(
  before: Gate,
  after: Gate,
  inlet: Inlet,
  period: Period,
  tuning: Tuning,
  queue: Size?,
) -> Bool {
  after.queue == queue
    and after.empty_reports == (if queue == 0 { min(before.empty_reports + 1, 10) } else { 0 })
    and after.manual_rate == before.manual_rate
    and after.plan.has_manual_rate == (before.manual_rate is not none)
    and (if is_passed_by(before, queue) { after.plan.recruited_for is none })
    and inlet.min_rate <= after.plan.rate <= inlet.max_rate
    and carries_exactly(before, after, period)
    and if queue is some(waiting) {
      protects_queue(before, after.plan, inlet, tuning, waiting)
        and gains_on_full_queue(before, after.plan, inlet, waiting)
    } else {
      after.plan.rate >= fallback_of(inlet)
    }
}

// The last period's arrivals are the queue's growth plus the releases that it was given. A queue
// that's new, or back from lost, hasn't grown.
spec fn arrivals_seen(before: Gate, queue: Size) -> Int {
  max(queue - (before.queue else queue) + before.plan.releases.count, 0)
}

// If as many items arrive as did in the last period, the queue ends at or under its overflow mark,
// unless the inlet is already going as fast as it may.
spec fn protects_queue(
  before: Gate,
  plan: Plan,
  inlet: Inlet,
  tuning: Tuning,
  queue: Size,
) -> Bool {
  left = queue + arrivals_seen(before, queue) - plan.releases.count
  plan.rate == inlet.max_rate
    or (left * 10_000 <= inlet.queue_limit * tuning.overflow_mark.units
      and left < inlet.queue_limit)
}

// A full queue may be turning away items that nobody counts. So it gets more releases than were
// seen to arrive, unless the inlet is already going as fast as it may.
spec fn gains_on_full_queue(before: Gate, plan: Plan, inlet: Inlet, queue: Size) -> Bool {
  if queue >= inlet.queue_limit {
    plan.releases.count > arrivals_seen(before, queue) or plan.rate == inlet.max_rate
  }
}

// The last rate, changed as crowding asks, or the fallback rate if there's no section to go by. A
// manual rate takes the place of both.
spec fn asked_for(before: Gate, inlet: Inlet, bottleneck: Bottleneck?) -> Int {
  if before.manual_rate is some(manual) { return manual.units }

  worst = bottleneck else return fallback_of(inlet).units
  before.plan.rate.units + worst.rate_change
}

// The rate is what's asked for. Only being recruited lowers it from there. Only the queue
// raises it, by no more than the queue needs, and then the plan says so. If the queue is lost, the
// fallback rate raises it instead.
pub spec fn is_steered(
  before: Gate,
  plan: Plan,
  inlet: Inlet,
  period: Period,
  tuning: Tuning,
  bottleneck: Bottleneck?,
  queue: Size?,
) -> Bool {
  if plan.is_falling_back != (bottleneck is none or queue is none) { return false }

  alone = max(inlet.min_rate.units, min(asked_for(before, inlet, bottleneck), inlet.max_rate.units))
  rate = plan.rate.units
  waiting =
    queue else return rate == max(alone, fallback_of(inlet).units) and not plan.is_relieving_queue
  needed = parts_to_shed(before, inlet, tuning, waiting)
  if plan.is_relieving_queue {
    (rate - 1) * period.micros() < needed
      and inlet.min_rate.units * period.micros() < needed
      and (plan.recruited_for is not none or alone * period.micros() < needed)
  } else {
    rate * period.micros() >= needed
      and if plan.recruited_for is none { rate == alone } else { rate <= alone }
  }
}

// How far over its overflow mark the queue would end if none of it were let out.
spec fn parts_to_shed(before: Gate, inlet: Inlet, tuning: Tuning, queue: Size) -> Int {
  mark = min(inlet.queue_limit * tuning.overflow_mark.units / 10_000, inlet.queue_limit - 1)
  (queue + arrivals_seen(before, queue) - mark) * parts_per_item
}

// What was carried in and what the rate earns are either released as whole items or carried out.
spec fn carries_exactly(before: Gate, after: Gate, period: Period) -> Bool {
  releases = after.plan.releases
  earned = after.plan.rate.units * period.micros()
  before.carry + earned == releases.count * parts_per_item + after.carry
    and releases.rate == after.plan.rate
    and pacing.spans(releases, period, before.carry)
}

// Makes the plan for the coming period. It takes the appeal from the next inlet downstream, and
// returns the one for the next inlet upstream. There's no bottleneck if all of its sections are
// lost.
pub fn Gate.advance(
  edit self,
  inlet: Inlet,
  period: Period,
  tuning: Tuning,
  bottleneck: Bottleneck?,
  queue: Size?,
  appeal: Appeal?,
) -> Appeal? {
  require has_sound_rates(inlet)
  claim follows(old self, self, inlet, period, tuning, queue)
  claim is_steered(old self, @plan, inlet, period, tuning, bottleneck, queue)

  // A recruit keeps to its holding rate, unless that's too slow for its queue.
  claim if @plan.recruited_for is not none and appeal is some(heard) and queue is some(waiting) {
    held = @member.holding_rate(heard, waiting, inlet.queue_limit, period)
    wanted = min(held, asked_for(old self, inlet, bottleneck))
    rate = max(inlet.min_rate.units, min(wanted, inlet.max_rate.units))
    is_too_slow = rate * period.micros() < parts_to_shed(old self, inlet, tuning, waiting)
    @plan.is_relieving_queue == is_too_slow and (is_too_slow or @plan.rate.units == rate)
  }

  claim if @plan.recruited_for is some(section) { appeal?.bottleneck == section }
  claim if result is some(sent) {
    appeal?.bottleneck == sent.bottleneck
      or (bottleneck?.section == sent.bottleneck
        and queue is some(waiting)
        and waiting > 0
        and recruiting.is_crowded(bottleneck?.load, tuning))
  }

  claim if not tuning.recruits_upstream { result is none }

  // It asks nobody to hold back while it's fully open and its section has room to spare.
  claim if result is some(sent) and appeal?.bottleneck != sent.bottleneck {
    old @plan.rate != inlet.max_rate or recruiting.is_near_target(bottleneck?.load, tuning)
  }

  // A call for help is always sent, and always answered, unless the inlet is passed by.
  claim if tuning.recruits_upstream
      and not is_passed_by(old self, queue)
      and queue is some(waiting)
      and recruiting.calls_for_help(waiting, inlet.queue_limit, bottleneck?.load, tuning) {
    result?.needs_another == true
  }

  claim if appeal?.needs_another == true and not is_passed_by(old self, queue) {
    @plan.recruited_for is not none
  }

  claim if tuning.recruits_upstream and is_passed_by(old self, queue) { result == appeal }

  // An inlet that's passed by has no section to appeal for, and answers nobody else's appeal.
  takes_part = not @is_passed_by(queue)
  (load, offered) = if takes_part { (bottleneck?.load, appeal) } else { (none, none) }
  answered = recruiting.answer(offered, was_recruited: @plan.recruited_for is not none)

  var wanted = @rate_alone(inlet, bottleneck), needed: i128 = 0, lowest = inlet.min_rate
  if queue is some(waiting) {
    arrivals = queueing.arrivals(@queue else waiting, waiting, @plan.releases.count)
    was_at_max_rate = @plan.rate == inlet.max_rate
    @member.observe(waiting, inlet.queue_limit, arrivals, load, was_at_max_rate, tuning)
    if answered is some(heard) {
      wanted = min(wanted, @member.holding_rate(heard, waiting, inlet.queue_limit, period))
    }

    excess = waiting + arrivals - queueing.mark(inlet.queue_limit, tuning.overflow_mark)
    needed = queueing.rate_to_release(excess, period)
  } else {
    // Nobody knows what a lost queue needs, so it's given at least the fallback rate.
    @member.lose_queue()
    lowest = fallback_of(inlet)
  }

  // The queue comes last, so that only the inlet's bounds can overrule it.
  preferred = within(wanted, lowest, inlet.max_rate)
  is_relieving_queue = needed > preferred.units
  rate = if is_relieving_queue { within(needed, lowest, inlet.max_rate) } else { preferred }

  // A lost queue is forgotten, so that the next length is read as a first report's is.
  @queue = queue
  @empty_reports = if queue == 0 { min(@empty_reports + 1, reports_to_idle) } else { 0 }
  releases = pacing.pace(edit @carry, rate, period)
  @plan = Plan {
    rate,
    releases,
    is_relieving_queue,
    recruited_for: answered?.bottleneck,
    is_falling_back: bottleneck is none or queue is none,
    has_manual_rate: @manual_rate is not none,
  }

  if not tuning.recruits_upstream { return none }
  if not takes_part { return appeal }
  @member.relay(answered, bottleneck?.section, is_at_min_rate: preferred == inlet.min_rate)
}

// The rate that the inlet would have but for appeals, its queue and its bounds, in the units of a
// Rate.
fn Gate.rate_alone(self, inlet: Inlet, bottleneck: Bottleneck?) -> i128 {
  match (@manual_rate, bottleneck) {
    (some(manual), _) => manual.units
    (none, some(worst)) => worst.rate_change + @plan.rate.units
    (none, none) => fallback_of(inlet).units
  }
}

fn within(wanted: i128, lowest: Rate, highest: Rate) -> Rate {
  require lowest <= highest

  PerHour.units(Int(wanted.clamp(lowest.units, highest.units)))
}
