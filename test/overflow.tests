// Checks that a nearly overflowing queue is let out, whatever crowding asks for.
import metering { Inlet, Mismatch, Percent, Rate, Tuning }
import ./helpers { inlet_at, meter_for, readings }

test "a nearly overflowing queue is let out into a jam" {
  var meter = meter_for(1, [inlet_at(0)])
  held = meter.update(readings([100]), [60])[0]
  expect held.rate == 240 and not held.is_relieving_queue

  // Ten arrived, and ten more would still fit under the mark of 80.
  expect meter.update(readings([100]), [68])[0].rate == 240
  expect meter.update(readings([100]), [76])[0].releases.count == 6

  relief = meter.update(readings([100]), [80])[0]
  expect relief.rate == 1200 and relief.is_relieving_queue
}

test "a queue that needs just the rate that it has isn't being relieved" {
  // Fifteen are taken to arrive, and the lowest rate lets out two.
  var fits = meter_for(1, [inlet_at(0)]), over = meter_for(1, [inlet_at(0)])
  held = fits.update(readings([100]), [67])[0]
  expect held.rate == 240 and not held.is_relieving_queue

  relief = over.update(readings([100]), [68])[0]
  expect relief.rate == 360 and relief.is_relieving_queue
}

test "at the highest rate, the queue is only being relieved if it needs more" {
  var meter = meter_for(1, [inlet_at(0)])
  queue: Size = each(80, 81)
  plan = meter.update(readings([5]), [queue])[0]
  expect plan.rate == 1800 and plan.is_relieving_queue == (queue == 81)
}

test "an empty queue with a closed inlet isn't being relieved" {
  var meter = meter_for(1, [Inlet { ..inlet_at(0), min_rate: 0 }])
  plan = meter.update(readings([100]), [0])[0]
  expect plan.rate == 0 and not plan.is_relieving_queue
}

test "the highest rate still holds for a queue that has overflowed" {
  var meter = meter_for(1, [inlet_at(0)])
  plan = meter.update(readings([100]), [each(100, 5000, 1 << 56)])[0]
  expect plan.rate == 1800 and plan.is_relieving_queue
}

test "the first report assumes that items arrive at the highest rate" {
  var meter = meter_for(1, [inlet_at(0)])
  expect meter.update(readings([100]), [75])[0].releases.count == 10
}

test "the overflow mark can be tuned" {
  var meter = meter_for(1, [inlet_at(0)], Tuning { overflow_mark: 50 })
  expect meter.update(readings([100]), [45])[0].releases.count == 10
}

test "a queue with little room is still metered" {
  var meter = meter_for(1, [Inlet { ..inlet_at(0), queue_limit: 5 }])
  counts = List.filled_by(5, _ => meter.update(readings([100]), [0])[0].releases.count)
  expect counts == [11, 7, 3, 2, 2]
}

test "with the mark at 100%, a queue that stays full gets a rate that keeps rising" {
  inlet = Inlet { section: 0, min_rate: 120, max_rate: 1200, queue_limit: 10 }
  var meter = meter_for(1, [inlet], Tuning { memory: 0, overflow_mark: 100 })
  rates = List.filled_by(18, now => meter.update(readings([40]), [min(now, 10)])[0].rate)
  expect rates == List.filled<Rate>(9, 120) + [240, 480, 600, 720, 840, 960, 1080, 1200, 1200]
}

// The inlet can release 15 items in a period, and has 20 places above its mark.
type Arrivals = Int where 0 <= it <= 15

test "in an endless jam, no queue overflows if its inlet can keep up" (bursts: List<Arrivals>) {
  var meter = meter_for(1, [inlet_at(0)]), queue: Size = 0
  for arrivals in bursts {
    for _ in 0..3 {
      plan = meter.update(readings([100]), [queue])[0]
      queue = max(queue + arrivals - plan.releases.count, 0)
      expect queue <= 95
    }
  }
}

type SmallLimit = Int where 1 <= it <= 30

test "a queue whose count stops at its limit soon stops turning steady arrivals away" (
  arrivals: Arrivals,
  queue_limit: SmallLimit,
  mark: Percent,
) {
  overflow_mark: Percent = each(0, mark, 100)
  var meter = meter_for(1, [Inlet { ..inlet_at(0), queue_limit }], Tuning { overflow_mark })
  var queue: Size = 0
  for now in 0..100 {
    plan = meter.update(readings([100]), [queue])[0]

    // Nothing comes until the jam has brought the rate down.
    waiting = queue + (if now < 20 { 0 } else { arrivals }) - plan.releases.count
    if now >= 40 { expect waiting <= queue_limit }
    queue = waiting.clamp(0, queue_limit)
  }
}

test "a report with too many queues is refused" {
  var meter = meter_for(1, [inlet_at(0)])
  expect meter.update(readings([20]), [1, 2]) fails :queue_count(Mismatch { expected: 1, given: 2 })
}
