// Laws about several calls. This file is only here for its proofs, and users can't import it.
import ./pacing { Fraction, Releases }
import ./units { Period, Rate, parts_per_item }

// However long an inlet runs and however its rate changes, it's never ahead of what its rates have
// earned, nor a whole item behind.
pub fn released_in_all(rates: [Rate], period: Period) -> i128 {
  spec earned = rates.sum(rate => rate.units * period.micros())

  claim result * parts_per_item <= earned < (result + 1) * parts_per_item

  var carry: Fraction = 0, total: i128 = 0
  for at, rate in rates {
    invariant total * parts_per_item + carry
      == rates[..at].sum(each => each.units * period.micros())

    total += pacing.pace(edit carry, rate, period).count
  }

  total
}

// Two items that are this far apart don't exceed the rate, give or take the microsecond that
// release times are rounded to.
spec fn is_spaced(micros: Int, rate: Rate) -> Bool { (micros + 1) * rate.units > parts_per_item }

pub proof fn no_burst_in_a_period(releases: Releases, item: Int) {
  require 1 <= item < releases.count

  claim is_spaced(releases.time(item).micros() - releases.time(item - 1).micros(), releases.rate)
}

// Returns the time from one period's last release to the next period's first, if both have one.
pub fn gap_between_periods(
  carried_in: Fraction,
  first: Rate,
  second: Rate,
  period: Period,
) -> Int? {
  claim if result is some(micros) { is_spaced(micros, max(first, second)) }

  var carry: Fraction = carried_in
  before = pacing.pace(edit carry, first, period)
  after = pacing.pace(edit carry, second, period)
  if before.count == 0 or after.count == 0 { return none }
  period.micros() - before.time(before.count - 1).micros() + after.time(0).micros()
}
