// Turns rates into release times for whole items.
import ./units { Period, Rate, parts_per_item }

// Less than a whole item, in parts.
pub type Fraction = Int where 0 <= it < parts_per_item

// The releases of one inlet in one period. Their times are worked out on demand, so a period of a
// million items costs no more than a period of one.
pub type Releases {
  pub readonly count: Int,
  pub readonly rate: Rate,
  period: Period,
  carried_in: Fraction,
}
  claim @count == (@carried_in + @rate.units * @period.micros()) / parts_per_item
  claim 0 <= @count <= @period.micros()

// Plans a period at a steady rate, and leaves the unreleased fraction in `carry` for the next one.
pub fn pace(edit carry: Fraction, rate: Rate, period: Period) -> Releases {
  claim result.count * parts_per_item + carry == old carry + rate.units * period.micros()
  claim result.rate == rate and spans(result, period, old carry)

  releases = releases_at(rate, period, carry)
  carry = Int(earned(rate, period, carry) % parts_per_item)
  releases
}

pub fn releases_at(rate: Rate, period: Period, carried_in: Fraction) -> Releases {
  count = Int(earned(rate, period, carried_in) / parts_per_item)
  Releases { count, rate, period, carried_in }
}

fn earned(rate: Rate, period: Period, carried_in: Fraction) -> i128 {
  i128(rate.units) * period.micros() + carried_in
}

pub spec fn spans(releases: Releases, period: Period, carried_in: Fraction) -> Bool {
  releases.period == period and releases.carried_in == carried_in
}

// The parts that have been earned this many microseconds into the period.
spec fn Releases.earned_by(self, micros: Int) -> Int { @carried_in + @rate.units * micros }

// Returns how long after the start of the period an item may go. The first item is number 0.
pub fn Releases.time(self, item: Int) -> Duration {
  require 0 <= item < @count
  claim 0s < result <= @period
  claim @earned_by(result.micros() - 1) < (item + 1) * parts_per_item <= @earned_by(result.micros())

  missing = i128(item + 1) * parts_per_item - @carried_in
  Int((missing + @rate.units - 1) / @rate.units) * 1us
}

// Returns the time of every release, in order.
pub fn Releases.times(self) -> List<Duration> {
  claim result.size == @count
  claim every item, time in result { time == @time(item) }

  List.filled_by(@count, item => @time(item))
}
