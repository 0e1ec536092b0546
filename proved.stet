// Laws about several calls. This file is only here for its proofs, and users can't import it.
import ./gate { Bottleneck, Gate, Plan }
import ./line { Inlet, Tuning, has_sound_rates }
import ./pacing { Fraction, Releases }
import ./recruiting { Appeal }
import ./units { Period, Rate, parts_per_item }

// However long an inlet runs and however its rate changes, it's never ahead of what its rates have
// earned, nor a whole item behind.
pub fn released_in_all(rates: [Rate], period: Period) -> i128 {
  spec earned = rates.sum(rate => rate.units * period.micros())

  claim result * parts_per_item <= earned < (result + 1) * parts_per_item

  var carry: Fraction = 0, total: i128 = 0
  for at, rate in rates {
    invariant total * parts_per_item + carry
      == rates[..at].sum(each => each.units * period.micros())

    total += pacing.pace(edit carry, rate, period).count
  }

  total
}

// The other claims count in parts, as the code does, so this ties a part to the meaning of a rate.
pub proof fn an_hour_releases_the_rate(items: Int, rate: Rate, carried_in: Fraction) {
  require rate.units == items * 1000

  claim pacing.releases_at(rate, 1h, carried_in).count == items
}

// Two items that are this far apart don't exceed the rate, give or take the microsecond that
// release times are rounded to.
spec fn is_spaced(micros: Int, rate: Rate) -> Bool { (micros + 1) * rate.units > parts_per_item }

pub proof fn no_burst_in_a_period(releases: Releases, item: Int) {
  require 1 <= item < releases.count

  claim is_spaced(releases.time(item).micros() - releases.time(item - 1).micros(), releases.rate)
}

// Returns the time from one period's last release to the next period's first, if both have one.
pub fn gap_between_periods(
  carried_in: Fraction,
  first: Rate,
  second: Rate,
  period: Period,
) -> Int? {
  claim if result is some(micros) { is_spaced(micros, max(first, second)) }

  spec after_first = carried_in + first.units * period.micros()
  spec after_second = after_first % parts_per_item + second.units * period.micros()
  claim (result is not none) == (after_first >= parts_per_item and after_second >= parts_per_item)

  var carry: Fraction = carried_in
  before = pacing.pace(edit carry, first, period)
  after = pacing.pace(edit carry, second, period)
  if before.count == 0 or after.count == 0 { return none }
  period.micros() - before.time(before.count - 1).micros() + after.time(0).micros()
}

// Returns the plans that an inlet makes with an appeal and without it.
pub fn plans_with_and_without(
  appeal: Appeal,
  before: Gate,
  inlet: Inlet,
  period: Period,
  tuning: Tuning,
  bottleneck: Bottleneck?,
  queue: Size?,
) -> (Plan, Plan) {
  require has_sound_rates(inlet)

  // An appeal never speeds an inlet up, and does nothing to one that isn't recruited.
  claim result.0.rate <= result.1.rate
  claim if result.0.recruited_for is none { result.0 == result.1 }

  var asked = copy before, left_alone = copy before
  _ = asked.advance(inlet, period, tuning, bottleneck, queue, appeal)
  _ = left_alone.advance(inlet, period, tuning, bottleneck, queue, none)
  (asked.plan, left_alone.plan)
}

// Runs a new inlet through its earlier reports, and returns whether the present one finds it idle.
pub fn is_idle_after(
  earlier: [Size?],
  present: Size?,
  inlet: Inlet,
  period: Period,
  tuning: Tuning,
  bottleneck: Bottleneck?,
) -> Bool {
  require has_sound_rates(inlet)

  // It's idle just when its queue was 0 in each of the last ten reports, counting the present one.
  // A lost queue, which is none here, isn't 0.
  claim result
    == (present == 0
      and earlier.size >= 9
      and every at in earlier.size - 9..earlier.size { earlier[at] == 0 })

  var state = Gate.new(inlet, period)
  for done, queue in earlier {
    invariant state.empty_reports <= done
    invariant every at in done - state.empty_reports..done { earlier[at] == 0 }
    invariant if state.empty_reports < min(done, 10) {
      earlier[done - state.empty_reports - 1] != 0
    }

    _ = state.advance(inlet, period, tuning, bottleneck, queue, none)
  }

  state.is_idle(present)
}
