// Works out how fast a queue has to be let out to keep it from overflowing.
import ./line { QueueLimit }
import ./units { Percent, Period, parts_per_item }

// The items that joined a queue in a period, from how it changed and how many releases it was
// given. If it ran empty, some releases went unused and this is too high, which is the safe side.
pub fn arrivals(before: Size, after: Size, releases: Int) -> Int {
  require 0 <= releases <= 1 << 60

  max(after - before + releases, 0)
}

// A share of a queue's limit, rounded down to whole items.
pub fn share_of(limit: QueueLimit, share: Percent) -> Int {
  claim result == limit * share.units / 10_000

  Int(i128(limit) * share.units / 10_000)
}

// The most items that a queue is left to hold. It's always under the limit, since a count that
// stops there can't show how many more were turned away.
pub fn mark(limit: QueueLimit, share: Percent) -> Int { min(share_of(limit, share), limit - 1) }

// The lowest rate, in the units of a Rate, that's sure to release this many items in a period.
pub fn rate_to_release(items: Int, period: Period) -> i128 {
  claim result >= 0 and result * period.micros() >= items * parts_per_item
  claim result == 0 or (result - 1) * period.micros() < items * parts_per_item

  if items <= 0 { return 0 }
  (i128(items) * parts_per_item + period.micros() - 1) / period.micros()
}
