// Checks crowding, appeals, learning, failed sensors and manual rates against a slow model of the
// meter, which works from the whole history of reports.
import metering { Hundredths, Inlet, Meter, PerHour, Percent, Plan, Reading, Status, Tuning }
import random
import ./helpers { change_for_gap, inlet_at, meter_for }

// The status after the last of these values, and the value to go by.
fn judge<Value: Plain>(history: [Value?], tuning: Tuning) -> (Status, Value?) {
  at = history.find_last_where(value => value is not none) else return (:lost, none)
  gap = history.size - 1 - at
  if gap > tuning.bridged_reports { return (:lost, none) }
  (if gap == 0 { :live } else { :bridged }, history[at])
}

fn judge_section(history: [Reading?], tuning: Tuning) -> (Status, Reading?) {
  known = history.filter_map(reading => reading)
  is_stuck = 0 < tuning.stuck_after < known.size
    and known.last_items(tuning.stuck_after + 1)
      .all(each => each.occupancy > 0 and known.last() == each)
  if is_stuck { (:lost, none) } else { judge(history, tuning) }
}

// Gaps and runs of one reading both last for a few reports, so that they often meet their limits.
fn draw_reading(edit rng: random.Rng, history: [Reading?]) -> Reading? {
  if rng.below(2) == 0 and history.last() is some(last) { return last }
  if rng.below(3) == 0 { return none }
  occupancy = [0, 14, 16, 18, 20, 22][rng.below(6)]
  Reading { occupancy: Hundredths(occupancy), flow: PerHour(5000 + 500 * rng.below(2)) }
}

fn draw_queue(edit rng: random.Rng, history: [Size?]) -> Size? {
  if rng.below(4) > 0 and history.last() is some(last) { return last }
  if rng.below(3) == 0 { none } else { [0, 0, 5, 45, 75, 100][rng.below(6)] }
}

// What an inlet has gone by in every report, and what it did last. Rates are in thousandths.
data InletModel {
  lengths: List<Size?> = [],
  rate: Int = 1_800_000,
  releases: Int = 15,
  is_appealing: Bool = false,
  manual_rate: Int? = none,
}

fn InletModel.is_passed_by(self) -> Bool {
  @lengths[@lengths.size - 1] is none or @manual_rate is not none
}

fn InletModel.is_looked_past(self) -> Bool {
  @is_passed_by() or @lengths.last_items(10).count(each => each == 0) == 10
}

// Sets or clears a few manual rates. Some are out of bounds, and some are undone at once.
fn operate(edit rng: random.Rng, edit meter: Meter, edit models: [InletModel]) {
  while rng.below(3) == 0 {
    inlet = rng.below(models.size)
    rate = [239_999, 240_000, 500_000, 1_100_000, 1_800_000, 1_800_001][rng.below(6)]
    if rng.below(2) == 0 {
      meter.clear_manual_rate(inlet)
      models[inlet].manual_rate = none
    } else if 240_000 <= rate <= 1_800_000 {
      meter.set_manual_rate(inlet, PerHour.units(rate))
      models[inlet].manual_rate = rate
    } else {
      expect meter.set_manual_rate(inlet, PerHour.units(rate)) fails :out_of_bounds(_)
    }
  }
}

// The position and occupancy of each section that an inlet looks after and that isn't lost.
fn stretch_of(
  inlet: Int,
  meter: Meter,
  models: [InletModel],
  occupancies: [Percent?],
) -> List<(Int, Percent)> {
  inlets = meter.line.inlets
  var stretch = List<(Int, Percent)>()
  for at in inlets[inlet].section..occupancies.size {
    for other, each in inlets {
      if each.section != at or at == inlets[inlet].section { continue }
      if not meter.tuning.recruits_upstream or not models[other].is_looked_past() { return stretch }
    }

    if occupancies[at] is some(occupancy) { stretch.push((at, occupancy)) }
  }

  stretch
}

// Checks a plan against the rate that the operator, crowding or else the fallback rate asks for.
fn check_rate(plan: Plan, model: InletModel, asked: Int, fallback: Int) {
  alone = asked.clamp(240_000, 1_800_000)
  queue = model.lengths[model.lengths.size - 1] else {
    expect plan.rate.units == max(alone, fallback)
    expect plan.recruited_for is none and not plan.is_relieving_queue
    return
  }

  // The mark is 80 items, and each release in a period takes 120 an hour.
  previous = if model.lengths.size > 1 { model.lengths[model.lengths.size - 2] } else { none }
  arrivals = max(queue - (previous else queue) + model.releases, 0)
  needed = (queue + arrivals - 80) * 120_000
  if plan.recruited_for is none {
    expect plan.is_relieving_queue == (needed > alone)
    expect plan.rate.units == min(max(alone, needed), 1_800_000)
  } else {
    expect min(needed, 1_800_000) <= plan.rate.units <= max(alone, needed)
  }
}

type Position = Int where 0 <= it < 5
type Few = Int where 0 <= it <= 3

test "statuses, rates and appeals follow the model, with failed sensors and manual rates" (
  seed: Int,
  positions: [Position; 4],
  bridged_reports: Few,
  stuck_after: Few,
  recruits_upstream: Bool,
) {
  has_operator = each(false, true)
  var rng = random.new(seed)
  inlets = positions.sorted().map(position => Inlet {
    ..inlet_at(position),
    fallback_rate: if rng.below(4) == 0 { none } else { PerHour(240 + 520 * rng.below(4)) },
  })

  tuning = Tuning { memory: 0, recruits_upstream, bridged_reports, stuck_after }
  var meter = meter_for(5, inlets, tuning)
  var readings = List.filled(5, List<Reading?>()), queues = List.filled(4, List<Size?>())
  var models = List.filled(4, InletModel {}), previous = List.filled<Percent?>(5, none)
  for now in 0..60 {
    if has_operator { operate(edit rng, edit meter, edit models) }
    for edit history in readings { history.push(draw_reading(edit rng, history)) }
    for edit history in queues { history.push(draw_queue(edit rng, history)) }
    plans =
      meter.update_with_unknowns(readings.map(each => each[now]), queues.map(each => each[now]))

    var occupancies = List<Percent?>()
    for at, history in readings {
      (status, reading) = judge_section(history, tuning)
      expect meter.section_status(at) == status
      occupancies.push(reading?.occupancy)
    }

    for at, history in queues {
      (status, length) = judge(history, tuning)
      expect meter.queue_status(at) == status
      models[at].lengths.push(length)
    }

    var appealed_for = List<Int>()
    for at, plan in reverse plans {
      stretch = stretch_of(at, meter, models, occupancies)
      worst = stretch.max_by(((position, occupancy)) => (occupancy, position))
      edit model = models[at]
      expect plan.is_falling_back == (worst is none or model.lengths[now] is none)

      // Each point by which the stretch's highest occupancy has risen is worth 225 an hour.
      fallback = (inlets[at].fallback_rate else 1800).units
      var asked = fallback
      if worst is some((position, occupancy)) {
        earlier = stretch.map(((each, present)) => previous[each] else present)
        rise = occupancy.units - (earlier.max() else panic("it has a section")).units
        sharers = inlets.count(other => other.section == inlets[at].section)
        change = change_for_gap(inlets[at].section, position, occupancies, previous) - rise * 2250
        asked = model.rate + change / sharers
      }

      expect plan.has_manual_rate == (model.manual_rate is not none)
      if model.is_passed_by() { expect plan.recruited_for is none }
      check_rate(plan, model, model.manual_rate else asked, fallback)
      if plan.recruited_for is some(bottleneck) { expect appealed_for.has(bottleneck) }

      least_queue = if model.is_appealing { 1 } else { 40 }
      least_occupancy = if model.is_appealing and model.rate < 1_800_000 { 1472 } else { 1748 }
      model.is_appealing = recruits_upstream
        and model.manual_rate is none
        and model.lengths[now] is some(queue)
        and queue >= least_queue
        and worst is some((_, occupancy))
        and occupancy.units >= least_occupancy
      model.rate = plan.rate.units
      model.releases = plan.releases.count
      if not model.is_appealing { continue }

      appealed_for.push(worst?.0 else panic("an appeal has a bottleneck"))
      helper = models[..at].find_last_where(each => not each.is_passed_by()) else continue
      if plan.recruited_for is none { expect plans[helper].recruited_for == worst?.0 }
    }

    previous = occupancies
  }
}

test "a section learns just from its live readings, while the next is live and not over its peak" (
  seed: Int,
  bridged_reports: Few,
  stuck_after: Few,
) {
  tuning = Tuning { bridged_reports, stuck_after }
  var meter = meter_for(3, [], tuning)
  var twins = List.filled(3, meter_for(1, []))
  var rng = random.new(seed), readings = List.filled(3, List<Reading?>())
  for now in 0..100 {
    for edit history in readings { history.push(draw_reading(edit rng, history)) }
    _ = meter.update_with_unknowns(readings.map(each => each[now]), [])

    for at, history in readings {
      is_clear_ahead = at == 2
        or (judge_section(readings[at + 1], tuning) is (:live, some(next))
          and next.occupancy <= twins[at + 1].critical_occupancy(0))
      if is_clear_ahead and judge_section(history, tuning) is (:live, some(reading)) {
        _ = twins[at].update([reading], [])
      }

      expect meter.critical_occupancy(at) == twins[at].critical_occupancy(0)
    }
  }
}
