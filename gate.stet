// One inlet's controller, which weighs what the line, its own queue and its neighbors need.
import ./crowding { Load }
import ./line { Inlet, Tuning }
import ./pacing { Fraction, Releases }
import ./queueing
import ./recruiting { Appeal, Member }
import ./units { PerHour, Period, Rate }

// What one inlet should do in the coming period.
pub data Plan {
  rate: Rate,
  releases: Releases,
  // The queue is nearly overflowing, and needs more than the inlet would otherwise have been given.
  is_relieving_queue: Bool,
  // The congested section that the inlet is holding items back for, to spare a downstream queue.
  recruited_for: Int?,
}

// The most crowded section of an inlet's stretch, and what it asks of the inlet.
pub data Bottleneck { section: Int, load: Load, rate_change: i128 }

pub type Gate {
  // The latest plan, and the queue length that it was made for.
  pub readonly plan: Plan,
  pub readonly queue: Size? = none,
  pub readonly carry: Fraction = 0,
  member: Member,
}

pub fn Gate.new(inlet: Inlet, period: Period) -> Gate {
  releases = pacing.releases_at(inlet.max_rate, period, 0)
  plan = Plan { rate: inlet.max_rate, releases, is_relieving_queue: false, recruited_for: none }
  Gate { plan, member: Member.new() }
}

// Makes the plan for the coming period. It takes the appeal from the next inlet downstream, and
// returns the one for the next inlet upstream.
pub fn Gate.advance(
  edit self,
  inlet: Inlet,
  period: Period,
  tuning: Tuning,
  bottleneck: Bottleneck,
  queue: Size,
  appeal: Appeal?,
) -> Appeal? {
  require inlet.min_rate <= inlet.max_rate

  arrivals = queueing.arrivals(@queue else queue, queue, @plan.releases.count)
  @member.observe(queue, inlet.queue_limit, arrivals, bottleneck.load, tuning)

  var wanted = bottleneck.rate_change + @plan.rate.units
  answered = recruiting.answer(appeal, was_recruited: @plan.recruited_for is not none)
  if answered is some(heard) {
    wanted = min(wanted, @member.holding_rate(heard, queue, inlet.queue_limit, period))
  }

  preferred = within_bounds(wanted, inlet)

  // The queue comes last, so that only the inlet's bounds can overrule it.
  excess = queue + arrivals - queueing.mark(inlet.queue_limit, tuning.overflow_mark)
  needed = queueing.rate_to_release(excess, period)
  is_relieving_queue = needed > preferred.units
  rate = if is_relieving_queue { within_bounds(needed, inlet) } else { preferred }

  @queue = queue
  releases = pacing.pace(edit @carry, rate, period)
  @plan = Plan { rate, releases, is_relieving_queue, recruited_for: answered?.bottleneck }

  if not tuning.recruits_upstream { return none }
  @member.relay(answered, bottleneck.section, is_at_min_rate: preferred == inlet.min_rate)
}

fn within_bounds(wanted: i128, inlet: Inlet) -> Rate {
  require inlet.min_rate <= inlet.max_rate

  PerHour.units(Int(wanted.clamp(inlet.min_rate.units, inlet.max_rate.units)))
}
