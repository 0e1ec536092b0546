// Laws about several calls of the private modules. proofs/upstream.stet has the one about a whole
// meter. This file is only here for its proofs, and users can't import it.
import ./gate { Bottleneck, Gate, Plan }
import ./line { Inlet, Reading, Tuning, has_sound_rates }
import ./pacing { Fraction, Releases }
import ./recruiting { Appeal }
import ./sensing { Detector, Sensor }
import ./units { Period, Rate, parts_per_item }

// However long an inlet runs and however its rate changes, it's never ahead of what its rates have
// earned, nor a whole item behind.
pub fn released_in_all(rates: [Rate], period: Period) -> i128 {
  spec earned = rates.sum(rate => rate.units * period.micros())

  claim result * parts_per_item <= earned < (result + 1) * parts_per_item

  var carry: Fraction = 0, total: i128 = 0
  for at, rate in rates {
    invariant total * parts_per_item + carry
      == rates[..at].sum(each => each.units * period.micros())

    total += pacing.pace(edit carry, rate, period).count
  }

  total
}

// The other claims count in parts, as the code does, so this ties a part to the meaning of a rate.
pub proof fn an_hour_releases_the_rate(items: Int, rate: Rate, carried_in: Fraction) {
  require rate.units == items * 1000

  claim pacing.releases_at(rate, 1h, carried_in).count == items
}

// Two items that are this far apart don't exceed the rate, give or take the microsecond that
// release times are rounded to.
spec fn is_spaced(micros: Int, rate: Rate) -> Bool { (micros + 1) * rate.units > parts_per_item }

pub proof fn no_burst_in_a_period(releases: Releases, item: Int) {
  require 1 <= item < releases.count

  claim is_spaced(releases.time(item).micros() - releases.time(item - 1).micros(), releases.rate)
}

// Returns the time from one period's last release to the next period's first, if both have one.
pub fn gap_between_periods(
  carried_in: Fraction,
  first: Rate,
  second: Rate,
  period: Period,
) -> Int? {
  claim if result is some(micros) { is_spaced(micros, max(first, second)) }

  spec after_first = carried_in + first.units * period.micros()
  spec after_second = after_first % parts_per_item + second.units * period.micros()
  claim (result is not none) == (after_first >= parts_per_item and after_second >= parts_per_item)

  var carry: Fraction = carried_in
  before = pacing.pace(edit carry, first, period)
  after = pacing.pace(edit carry, second, period)
  if before.count == 0 or after.count == 0 { return none }
  period.micros() - before.time(before.count - 1).micros() + after.time(0).micros()
}

// Returns the plans that an inlet makes with an appeal and without it.
pub fn plans_with_and_without(
  appeal: Appeal,
  before: Gate,
  inlet: Inlet,
  period: Period,
  tuning: Tuning,
  bottleneck: Bottleneck?,
  queue: Size?,
) -> (Plan, Plan) {
  require has_sound_rates(inlet)

  // An appeal never speeds an inlet up, and does nothing to one that isn't recruited.
  claim result.0.rate <= result.1.rate
  claim if result.0.recruited_for is none { result.0 == result.1 }

  var asked = copy before, left_alone = copy before
  _ = asked.advance(inlet, period, tuning, bottleneck, queue, appeal)
  _ = left_alone.advance(inlet, period, tuning, bottleneck, queue, none)
  (asked.plan, left_alone.plan)
}

// Returns the plans that an inlet with a manual rate makes under any two states of the line.
pub fn manual_plans_despite(
  bottlenecks: (Bottleneck?, Bottleneck?),
  appeals: (Appeal?, Appeal?),
  before: Gate,
  inlet: Inlet,
  period: Period,
  tuning: Tuning,
  queue: Size?,
) -> (Plan, Plan) {
  require has_sound_rates(inlet) and before.manual_rate is not none

  // Neither crowding nor an appeal changes its rate or its releases.
  claim result.0.rate == result.1.rate and result.0.releases == result.1.releases

  var first = copy before, second = copy before
  _ = first.advance(inlet, period, tuning, bottlenecks.0, queue, appeals.0)
  _ = second.advance(inlet, period, tuning, bottlenecks.1, queue, appeals.1)
  (first.plan, second.plan)
}

// Runs a new inlet through its earlier reports, and returns whether the present one finds it idle.
pub fn is_idle_after(
  earlier: [Size?],
  present: Size?,
  inlet: Inlet,
  period: Period,
  tuning: Tuning,
  bottleneck: Bottleneck?,
) -> Bool {
  require has_sound_rates(inlet)

  // It's idle just when its queue was 0 in each of the last ten reports, counting the present one.
  // A lost queue, which is none here, isn't 0.
  claim result
    == (present == 0
      and earlier.size >= 9
      and every at in earlier.size - 9..earlier.size { earlier[at] == 0 })

  var state = Gate.new(inlet, period)
  for done, queue in earlier {
    invariant state.empty_reports <= done
    invariant every at in done - state.empty_reports..done { earlier[at] == 0 }
    invariant if state.empty_reports < min(done, 10) {
      earlier[done - state.empty_reports - 1] != 0
    }

    _ = state.advance(inlet, period, tuning, bottleneck, queue, none)
  }

  state.is_idle(present)
}

// Runs a new queue's sensor through its reports.
pub fn sensor_after(reports: [Size?], bridged_reports: Size) -> Sensor<Size> {
  claim has_followed(result, reports, bridged_reports)

  var sensor = Sensor<Size>.lost()
  for reported in reports { sensor = sensor.after(reported, bridged_reports) }

  sensor
}

// It's live with the latest report's value, and bridged with that value for a few unknown reports
// after it. It's lost after more of them, or if there has been no value.
spec fn has_followed(sensor: Sensor<Size>, reports: [Size?], bridged_reports: Size) -> Bool {
  recent = max(reports.size - 1 - bridged_reports, 0)
  if sensor.status() == :lost {
    return sensor.value is none and every at in recent..reports.size { reports[at] is none }
  }

  last = reports.size - 1 - sensor.gap
  last >= recent
    and sensor.value is not none
    and sensor.value == reports[last]
    and (every at in last + 1..reports.size { reports[at] is none })
    and (sensor.status() == :live) == (last == reports.size - 1)
}

// Runs a new section's detector through its earlier reports, and returns whether the present
// reading finds it stuck.
pub fn is_stuck_after(earlier: [Reading?], present: Reading, tuning: Tuning) -> Bool {
  spec known = earlier.filter(reported => reported is not none)
  claim result
    == (present.occupancy > 0
      and 0 < tuning.stuck_after <= known.size
      and every at in known.size - tuning.stuck_after..known.size { known[at] == present })

  var detector = Detector.new()
  for done, reported in earlier {
    invariant has_counted(detector, earlier[..done].filter(each => each is not none), tuning)

    detector = detector.after(reported, tuning)
  }

  detector.after(present, tuning).occupancy.status() == :lost
}

// The detector has the last of the known readings, and knows how many before it were the same.
spec fn has_counted(detector: Detector, known: [Reading?], tuning: Tuning) -> Bool {
  if known.size == 0 { return detector.latest is none }

  first = known.size - 1 - detector.repeats
  first >= 0
    and detector.latest is not none
    and (every at in first..known.size { known[at] == detector.latest })
    and if first > 0 and detector.repeats < tuning.stuck_after {
      known[first - 1] != detector.latest
    }
}
