// One inlet's controller, which weighs what the line and its own queue need.
import ./line { Inlet, Tuning }
import ./pacing { Fraction, Releases }
import ./queueing
import ./units { PerHour, Period, Rate }

// What one inlet should do in the coming period.
pub data Plan {
  rate: Rate,
  releases: Releases,
  // The queue is nearly overflowing, and needs more than the inlet would otherwise have been given.
  is_relieving_queue: Bool,
}

// What the most crowded section of an inlet's stretch asks of it.
pub data Bottleneck { rate_change: i128 }

pub type Gate {
  // The latest plan, and the queue length that it was made for.
  pub readonly plan: Plan,
  pub readonly queue: Size? = none,
  pub readonly carry: Fraction = 0,
}

pub fn Gate.new(inlet: Inlet, period: Period) -> Gate {
  releases = pacing.releases_at(inlet.max_rate, period, 0)
  Gate { plan: Plan { rate: inlet.max_rate, releases, is_relieving_queue: false } }
}

// Makes the plan for the coming period.
pub fn Gate.advance(
  edit self,
  inlet: Inlet,
  period: Period,
  tuning: Tuning,
  bottleneck: Bottleneck,
  queue: Size,
) {
  require inlet.min_rate <= inlet.max_rate

  arrivals = queueing.arrivals(@queue else queue, queue, @plan.releases.count)
  preferred = within_bounds(bottleneck.rate_change + @plan.rate.units, inlet)

  // The queue comes last, so that only the inlet's bounds can overrule it.
  excess = queue + arrivals - queueing.mark(inlet.queue_limit, tuning.overflow_mark)
  needed = queueing.rate_to_release(excess, period)
  is_relieving_queue = needed > preferred.units
  rate = if is_relieving_queue { within_bounds(needed, inlet) } else { preferred }

  @queue = queue
  @plan = Plan { rate, releases: pacing.pace(edit @carry, rate, period), is_relieving_queue }
}

fn within_bounds(wanted: i128, inlet: Inlet) -> Rate {
  require inlet.min_rate <= inlet.max_rate

  PerHour.units(Int(wanted.clamp(inlet.min_rate.units, inlet.max_rate.units)))
}
