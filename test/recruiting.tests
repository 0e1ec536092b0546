// Checks when appeals start and end, who is recruited, and how far a recruit is slowed.
import metering { Inlet, Meter, Percent, Plan, Rate, Tuning }
import ./helpers {
  inlet_at, meter_for, no_memory, rates_of, readings, recruited_for, recruits, roomy_inlet_at,
}

// Each of four sections has an inlet, and the third section is the one that gets crowded.
fn four_inlets() -> Meter {
  meter_for(4, [inlet_at(0), inlet_at(1), inlet_at(2), inlet_at(3)])
}

// Gives a report in which the other three sections are clear.
fn crowd_third(edit meter: Meter, occupancy: Percent, queues: [Size]) -> List<Plan> {
  meter.update(readings([10, 10, occupancy, 10]), queues)
}

test "a filling queue at a bottleneck recruits its upstream neighbor alone" {
  var meter = four_inlets()
  for _ in 0..20 {
    expect recruits(crowd_third(edit meter, 19, [5, 5, 39, 5])) == []
  }

  plans = crowd_third(edit meter, 19, [5, 5, 40, 5])
  expect recruited_for(plans) == [none, 2, none, none]
  expect plans[0].rate == 1800 and plans[3].rate == 1800

  // Fifteen items arrive in a period, and it holds back an eighth of the 35 that it's short of.
  expect 1265 <= plans[1].rate <= 1275
}

test "a full queue recruits nobody while the line has room" {
  var meter = four_inlets()
  expect recruits(crowd_third(edit meter, 17, [5, 5, 90, 5])) == []
}

test "the next inlet is recruited when a recruit fills, and stays until the appeal ends" {
  var meter = four_inlets()
  for _ in 0..20 { _ = crowd_third(edit meter, 19, [5, 30, 30, 5]) }
  expect recruits(crowd_third(edit meter, 19, [5, 30, 50, 5])) == [1]
  expect crowd_third(edit meter, 19, [5, 40, 50, 5])[0].recruited_for == 2
  expect recruits(crowd_third(edit meter, 19, [5, 15, 1, 5])) == [0, 1]
  expect recruits(crowd_third(edit meter, 19, [5, 15, 0, 5])) == []
}

test "an appeal ends once the bottleneck has clearly eased" {
  var meter = four_inlets()
  _ = crowd_third(edit meter, 19, [5, 50, 50, 5])
  expect recruits(crowd_third(edit meter, 15, [5, 50, 50, 5])) == [0, 1]
  expect recruits(crowd_third(edit meter, 14, [5, 50, 50, 5])) == []
}

test "a queue that was once long, but is now nearly empty, recruits nobody" {
  var meter = four_inlets()
  _ = crowd_third(edit meter, 10, [5, 5, 40, 5])
  for _ in 0..500 { _ = crowd_third(edit meter, 10, [5, 5, 1, 5]) }
  expect recruits(crowd_third(edit meter, 19, [5, 5, 1, 5])) == []
}

test "a recruit whose queue was once long, but has room again, doesn't pass the appeal on" {
  var meter = four_inlets()
  _ = crowd_third(edit meter, 10, [5, 40, 5, 5])
  for _ in 0..500 { _ = crowd_third(edit meter, 10, [5, 5, 5, 5]) }
  expect recruits(crowd_third(edit meter, 19, [5, 5, 40, 5])) == [1]
}

test "an inlet that's unused or can't be slowed passes the appeal on" {
  idle = each(inlet_at(1), Inlet { ..inlet_at(1), min_rate: 1800 })
  var meter = meter_for(4, [inlet_at(0), idle, inlet_at(2)])
  expect recruits(crowd_third(edit meter, 19, [5, 0, 50])) == [0, 1]
}

test "a recruit's queue settles at the same share of its limit" {
  var meter = meter_for(4, [Inlet { ..inlet_at(0), queue_limit: 200 }, inlet_at(2)])
  var queue: Size = 0
  for _ in 0..100 {
    plans = crowd_third(edit meter, 19, [queue, 60])
    queue = max(queue + 10 - plans[0].releases.count, 0)
  }

  expect 119 <= queue <= 121
}

test "a second recruit matches the queue that appealed, and not its neighbor's" {
  var meter = meter_for(4, [inlet_at(0), Inlet { ..inlet_at(1), min_rate: 1800 }, inlet_at(2)])
  var queue: Size = 0
  for _ in 0..100 {
    plans = crowd_third(edit meter, 19, [queue, 0, 60])
    queue = max(queue + 10 - plans[0].releases.count, 0)
  }

  expect 59 <= queue <= 61
}

test "a recruit doesn't drain its queue while the appeal lasts" {
  var meter = meter_for(4, [inlet_at(0), inlet_at(2)]), queue: Size = 0
  for fill in List.filled(60, 60) + List.filled(60, 5) {
    before = queue
    plans = crowd_third(edit meter, 19, [queue, fill])
    queue = max(queue + 10 - plans[0].releases.count, 0)
    expect queue >= before
  }
}

test "being recruited doesn't raise a rate into the recruit's own crowded section" {
  var meter = four_inlets()
  for _ in 0..20 { _ = crowd_third(edit meter, 10, [5, 30, 5, 5]) }

  // Matching the queue downstream would allow about 1,650 an hour.
  var alone = copy meter
  crowded = readings([10, 30, 19, 10])
  plan = meter.update(crowded, [5, 30, 40, 5])[1]
  expect plan.recruited_for == 2
  expect plan.rate == 240 and alone.update(crowded, [5, 30, 5, 5])[1].rate == 240
}

test "a recruit's own queue comes before its help" {
  var meter = four_inlets()
  plan = crowd_third(edit meter, 19, [5, 80, 50, 5])[1]
  expect plan.recruited_for == 2 and plan.is_relieving_queue and plan.rate == 1800
}

test "with two bottlenecks, the fuller queue's appeal goes on" {
  var meter = meter_for(3, [inlet_at(0), inlet_at(1), inlet_at(2)])
  crowded = readings([10, 19, 19])
  expect recruited_for(meter.update(crowded, [5, 60, 50])) == [1, 2, none]
  expect recruited_for(meter.update(crowded, [5, 50, 60])) == [2, 2, none]
}

test "with two queues that are as full, or both past the mark, the downstream appeal goes on" {
  var meter = meter_for(3, [inlet_at(0), inlet_at(1), inlet_at(2)])
  (middle, last) = each((50, 50), (95, 85))
  expect meter.update(readings([10, 19, 19]), [5, middle, last])[0].recruited_for == 2
}

test "an appeal starts and ends at shares of the tuned target and mark" {
  var meter =
    meter_for(2, [inlet_at(0), inlet_at(1)], Tuning { target: 50, overflow_mark: 60, memory: 0 })

  // The target is an occupancy of 10%, and half of the mark is 30 items.
  expect recruits(meter.update(readings([5, 12]), [5, 29])) == []
  expect recruits(meter.update(readings([5, 9.49]), [5, 30])) == []
  expect recruits(meter.update(readings([5, 9.5]), [5, 30])) == [0]

  // The inlet is at its highest rate, so the appeal needs as much to last as it did to start.
  var open = copy meter
  expect recruits(open.update(readings([5, 9.5]), [5, 30])) == [0]
  expect recruits(open.update(readings([5, 9.49]), [5, 30])) == []

  // Once it's being held back, the appeal needs less.
  expect meter.update(readings([5, 12]), [5, 30])[1].rate < 1800
  var held = copy meter
  expect recruits(held.update(readings([5, 8]), [5, 30])) == [0]
  expect recruits(meter.update(readings([5, 7.99]), [5, 30])) == []
  expect recruits(meter.update(readings([5, 9.49]), [5, 30])) == []
}

test "with the mark at 100%, fills are still shares of the whole limit" {
  var meter = meter_for(2, [inlet_at(0), inlet_at(1)], Tuning { overflow_mark: 100 })
  for _ in 0..100 {
    expect recruits(meter.update(readings([10, 19]), [60, 49])) == []
  }

  var twin = copy meter
  expect recruits(twin.update(readings([10, 19]), [60, 50])) == [0]

  // Fifteen items arrive in a period, and it holds back an eighth of the 40 that it's short of.
  expect 1199 <= meter.update(readings([10, 19]), [60, 100])[0].rate <= 1200
}

test "a recruit is told of the worst section, and of two that tie, the one downstream" {
  var meter = meter_for(4, [inlet_at(0), inlet_at(1)])
  expect meter.update(readings([10, 10, 22, 19]), [5, 50])[0].recruited_for == 2
  expect meter.update(readings([10, 22, 10, 22]), [5, 50])[0].recruited_for == 3
}

test "a second recruit stays when the first has room again" {
  var meter = four_inlets()
  for _ in 0..20 { _ = crowd_third(edit meter, 19, [5, 5, 5, 5]) }
  expect recruits(crowd_third(edit meter, 19, [5, 40, 50, 5])) == [0, 1]

  plans = crowd_third(edit meter, 19, [5, 0, 1, 5])
  expect plans[1].rate > 240 and recruits(plans) == [0, 1]
}

test "a recruit that its own queue overrules still passes the appeal on" {
  var meter = meter_for(4, [inlet_at(0), Inlet { ..inlet_at(1), queue_limit: 5 }, inlet_at(2)])
  plans = crowd_third(edit meter, 19, [5, 0, 50])
  expect plans[1].is_relieving_queue and recruits(plans) == [0, 1]
}

test "releases that an empty queue didn't use aren't taken for arrivals" {
  var meter = four_inlets()
  for _ in 0..20 {
    expect crowd_third(edit meter, 10, [0, 0, 0, 0])[1].rate == 1800
  }

  expect crowd_third(edit meter, 19, [0, 0, 40, 0])[1].rate == 240
}

test "a queue that stays empty at a low rate shows that arrivals have fallen" {
  var meter = four_inlets()
  for _ in 0..20 { _ = crowd_third(edit meter, 10, [5, 5, 5, 5]) }
  for _ in 0..20 { _ = meter.update(readings([10, 100, 10, 10]), [5, 0, 5, 5]) }
  expect crowd_third(edit meter, 10, [5, 0, 5, 5])[1].rate == 1800
  expect crowd_third(edit meter, 19, [5, 0, 40, 5])[1].rate == 240
}

test "each period with a queue moves the mean of the arrivals a quarter of the way" {
  var meter = four_inlets()

  // Its queue is already long enough, so it lets out the mean. Fifteen arrived in each period.
  _ = crowd_third(edit meter, 10, [5, 50, 5, 5])
  expect crowd_third(edit meter, 19, [5, 50, 40, 5])[1].rate == 787.5
}

test "recruiting can be turned off" {
  var meter = meter_for(4, [inlet_at(0), inlet_at(2)], Tuning { recruits_upstream: false })
  expect recruits(crowd_third(edit meter, 19, [5, 70])) == []
}

// Starts an appeal to an inlet that may be shut, whose queue of 40 then follows its plans. Returns
// those, while the inlet that appealed runs at its highest rate with this section and queue.
fn plans_after_appeal(occupancy: Percent, queue: Size) -> List<Plan> {
  inlets = [Inlet { ..roomy_inlet_at(0), min_rate: 0 }, roomy_inlet_at(1)]
  var meter = meter_for(2, inlets, no_memory), waiting: Size = 40
  List.filled_by(1000, now => {
    plans = if now == 0 {
      meter.update(readings([10, 18]), [waiting, 48])
    } else {
      meter.update(readings([10, occupancy]), [waiting, queue])
    }

    expect plans[1].rate == 1800
    waiting = max(waiting - plans[0].releases.count, 0)
    plans[0]
  })
}

test "a recruit is let go once the inlet that appealed is fully open and its section has eased" {
  plans = plans_after_appeal(each(15, 17.47), each(1, 60))
  rates: List<Rate> = [330, 960, 1590, 1800]
  expect rates_of(plans[..4]) == rates
  expect recruits(plans) == [0]
}

test "a recruit stays while the inlet that appealed is fully open but at 95% of the target" {
  expect plans_after_appeal(17.48, each(1, 60)).all(plan => plan.recruited_for == 1)
}

test "an inlet that its own queue has opened counts as fully open, which can end its appeal" {
  var meter = meter_for(2, [roomy_inlet_at(0), roomy_inlet_at(1)], no_memory)
  (occupancy, later): (Percent, List<Int>) = each((17.47, []), (17.48, [0]))
  first = meter.update(readings([10, 24]), [10, 110])
  second = meter.update(readings([10, occupancy]), [10, 110])
  expect [first[1], second[1]].all(plan => plan.rate == 1800 and plan.is_relieving_queue)
  expect recruits(first) == [0] and recruits(second) == later
}

test "of two inlets on one section, only the earlier helps the later" {
  var meter = meter_for(1, [roomy_inlet_at(0), roomy_inlet_at(0)], no_memory)
  var twin = copy meter
  helped = meter.update(readings([20]), [10, 48])
  expect rates_of(helped) == [200, 1740] and recruited_for(helped) == [0, none]

  unhelped = twin.update(readings([20]), [48, 10])
  expect rates_of(unhelped) == [1740, 1740] and recruits(unhelped) == []
}
