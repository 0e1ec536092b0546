// Checks from outside that an inlet is only ever slowed by what's downstream of it.
import metering { Hundredths, Meter, PerHour, Reading }
import random
import ./helpers { inlet_at, meter_for }

// Readings near the target and queues of every length, so that appeals keep starting and ending.
fn draw_reading(edit rng: random.Rng) -> Reading {
  occupancy = Hundredths.units(1200 + rng.below(1200))
  Reading { occupancy, flow: PerHour.units(4_000_000 + rng.below(2_000_000)) }
}

fn draw_queue(edit rng: random.Rng) -> Size { max(rng.below(110) - 20, 0) }

fn busy_meter() -> Meter {
  meter_for(5, [inlet_at(0), inlet_at(2), inlet_at(2), inlet_at(3)])
}

type Position = Int where 0 <= it < 4

test "what happens upstream of an inlet leaves its plan alone" (seed: Int, inlet: Position) {
  var rng = random.new(seed), meter = busy_meter(), twin = busy_meter()
  for _ in 0..60 {
    var readings = List.filled_by(5, _ => draw_reading(edit rng))
    var queues = List.filled_by(4, _ => draw_queue(edit rng))
    plans = meter.update(readings, queues)

    for at in 0..meter.line.inlets[inlet].section { readings[at] = draw_reading(edit rng) }
    for at in 0..inlet { queues[at] = draw_queue(edit rng) }
    expect twin.update(readings, queues)[inlet..] == plans[inlet..]
  }
}

fn check_appeals(seed: Int) {
  var rng = random.new(seed), meter = busy_meter(), empty_reports = [0; 4]
  for _ in 0..60 {
    readings = List.filled_by(5, _ => draw_reading(edit rng))
    queues = List.filled_by(4, _ => draw_queue(edit rng))
    var last_to_wake = -1
    for at, queue in queues {
      if queue > 0 and empty_reports[at] >= 9 { last_to_wake = at }
      empty_reports[at] = if queue == 0 { empty_reports[at] + 1 } else { 0 }
    }

    before = copy meter
    for at, plan in meter.update(readings, queues) {
      // With no queue downstream, there's no appeal.
      var unasked = copy before
      own_queues = List.filled_by<Size>(4, other => if other <= at { queues[other] } else { 0 })
      alone = unasked.update(readings, own_queues)[at]
      expect alone.recruited_for is none

      // Emptying a queue for the tenth time would do more than end its appeal: it would be idle.
      if last_to_wake > at { continue }
      expect plan.rate <= alone.rate
      if plan.recruited_for is none { expect plan == alone }
    }
  }
}

test "an appeal only slows its recruits, and speeds nobody up" (seed: Int) { check_appeals(seed) }

test "an appeal only slows its recruits in a run where a queue returns after nine empty reports" {
  check_appeals(151_167)
}

test "an inlet only becomes a recruit when the next one is running out of room" (seed: Int) {
  var rng = random.new(seed), meter = busy_meter(), was_recruited = [false; 4]
  for _ in 0..60 {
    readings = List.filled_by(5, _ => draw_reading(edit rng))
    queues = List.filled_by(4, _ => draw_queue(edit rng))
    plans = meter.update(readings, queues)
    for at, plan in plans {
      if plan.recruited_for is not none and not was_recruited[at] {
        // Half of the mark is 40 items. The lowest rate is 240, unless a queue needs more.
        next = plans[at + 1]
        has_no_more_to_give = next.rate == 240 or next.is_relieving_queue
        expect queues[at + 1] >= 40 or (next.recruited_for is not none and has_no_more_to_give)
      }

      was_recruited[at] = plan.recruited_for is not none
    }
  }
}
