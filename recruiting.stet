// Has upstream inlets hold items back when a downstream queue is filling, as the HERO scheme does.
//
// An inlet whose queue fills while its stretch is crowded sends an appeal upstream. The nearest
// inlet that isn't passed by then lets its own queue fill just as far. Once a recruit has nothing
// more to give, the next one is recruited too. An appeal only ever travels upstream.
import ./crowding { Load }
import ./line { QueueLimit, Tuning }
import ./queueing
import ./units { Hundredths, Percent, Period, parts_per_item }

// An appeal starts when the queue reaches this percentage of its overflow mark. A shorter queue
// only ends it by being empty, or the recruits' queues would be let out into a line that's still
// full. It also ends if the load falls, as below, or is lost, or if the inlet is passed by.
const starting_fill = 50

// It also needs a load of this percentage of the crowding target to start, and less to last. But
// an inlet at its highest rate can't use the room that recruits make, so its appeal needs as much
// to last as to start.
const starting_load = 95
const lasting_load = 80

// A recruit closes the gap to the queue length that it was asked for over about this many periods.
const periods_to_match = 8

// Each period moves the mean of the arrivals this fraction of the way, as 1 in so many.
const smoothing = 4

pub data Appeal {
  // The section that's crowded, and how full the queue of the inlet that appealed for it is.
  bottleneck: Int,
  fill: Percent,
  // The inlets that have answered so far can't do enough.
  needs_another: Bool,
}

// In parts of an item for each period. An Int of whole items has fewer than 2^105 parts.
type MeanArrivals = i128 where 0 <= it < 1 << 105

// An inlet's part in the scheme.
pub type Member {
  is_filling: Bool = false,
  is_appealing: Bool = false,
  fill: Percent = 0,
  mean_arrivals: MeanArrivals = 0,
}

pub fn Member.new() -> Member { Member {} }

// The queue is at half of its overflow mark, and the section is at 95% of the target.
pub spec fn calls_for_help(queue: Size, limit: QueueLimit, load: Load?, tuning: Tuning) -> Bool {
  queue > 0
    and 2 * (queue * 10_000 / limit) >= tuning.overflow_mark.units
    and is_near_target(load, tuning)
}

pub spec fn is_near_target(load: Load?, tuning: Tuning) -> Bool {
  load is some(known) and 100 * known >= 95 * tuning.target.units
}

// Nobody is held back for a section that's lost, or under 80% of the target.
pub spec fn is_crowded(load: Load?, tuning: Tuning) -> Bool {
  load is some(known) and 100 * known >= 80 * tuning.target.units
}

// Notes the period that has just ended. The load is that of the inlet's own bottleneck, or none if
// all of its sections are lost or it has a manual rate.
pub fn Member.observe(
  edit self,
  queue: Size,
  limit: QueueLimit,
  arrivals: Int,
  load: Load?,
  was_at_max_rate: Bool,
  tuning: Tuning,
) {
  require arrivals >= 0
  claim if calls_for_help(queue, limit, load, tuning) { @is_appealing and @is_filling }
  claim if @is_appealing and not old @is_appealing { calls_for_help(queue, limit, load, tuning) }
  claim if @is_appealing { queue > 0 and is_crowded(load, tuning) }
  claim if @is_appealing and was_at_max_rate { is_near_target(load, tuning) }

  // Nothing else ends an appeal.
  claim if old @is_appealing and queue > 0 {
    @is_appealing
      == if was_at_max_rate { is_near_target(load, tuning) } else { is_crowded(load, tuning) }
  }

  claim @fill <= tuning.overflow_mark and @fill.units * limit <= queue * 10_000

  // The mean only moves toward what arrived, and an empty queue never raises it.
  spec arrived = arrivals * parts_per_item
  claim min(old @mean_arrivals, arrived) <= @mean_arrivals <= max(old @mean_arrivals, arrived)
  claim if queue == 0 { @mean_arrivals <= old @mean_arrivals }

  // Recruits are never asked to fill past the tuned share, as their own queues would overrule them.
  mark = tuning.overflow_mark.units
  @fill = Hundredths.units(Int(min(i128(queue) * 10_000 / limit, mark)))

  @is_filling = queue > 0 and @fill.units * 100 >= mark * starting_fill
  load_to_last = if was_at_max_rate { starting_load } else { lasting_load }
  @is_appealing = match load {
    none => false
    some(known) if @is_appealing => queue > 0 and known * 100 >= tuning.target.units * load_to_last
    some(known) => @is_filling and known * 100 >= tuning.target.units * starting_load
  }

  // When the queue is empty, `arrivals` is only an upper limit, so it mustn't raise the mean.
  gap = i128(arrivals) * parts_per_item - @mean_arrivals
  if queue > 0 or gap < 0 { @mean_arrivals += gap / smoothing }
}

// Notes a period that ended with the queue lost, which ends any appeal and says nothing of
// arrivals.
pub fn Member.lose_queue(edit self) {
  claim not @is_appealing and @mean_arrivals == old @mean_arrivals

  self = Member { mean_arrivals: @mean_arrivals }
}

// Returns the appeal if the inlet is recruited by it. A recruit stays while the appeal lasts.
pub fn answer(appeal: Appeal?, was_recruited: Bool) -> Appeal? {
  if appeal is some(heard) and (heard.needs_another or was_recruited) { heard } else { none }
}

// The rate, in the units of a Rate, that brings a recruit's queue up to the fill that's asked for.
// A queue that's already longer is kept as it is, since draining it would crowd the bottleneck.
pub fn Member.holding_rate(
  self,
  appeal: Appeal,
  queue: Size,
  limit: QueueLimit,
  period: Period,
) -> i128 {
  // It never lets out more than arrives, and only holds more back while the queue is short.
  claim result * period.micros() <= @mean_arrivals
  claim if queue >= limit * appeal.fill.units / 10_000 {
    (result + 1) * period.micros() > @mean_arrivals
  }

  shortfall = i128(max(queueing.share_of(limit, appeal.fill) - queue, 0)) * parts_per_item
  (@mean_arrivals - shortfall / periods_to_match) / period.micros()
}

// Returns what the next inlet upstream hears: this inlet's own appeal or the one that it has
// answered, whichever comes from the fuller queue.
pub fn Member.relay(self, answered: Appeal?, bottleneck: Int?, is_at_min_rate: Bool) -> Appeal? {
  own: Appeal? = if @is_appealing and bottleneck is some(section) {
    Appeal { bottleneck: section, fill: @fill, needs_another: true }
  } else {
    none
  }

  heard = answered else return own
  if @is_appealing and @fill > heard.fill { return own }

  // An inlet that few items come to never fills, but it has no more to give at its lowest rate.
  Appeal { ..heard, needs_another: @is_filling or is_at_min_rate }
}
