// Checks that uneven traffic on a clear line doesn't hold an inlet down.
import metering { Hundredths, Percent, Reading }
import random
import ./helpers { meter_over, section }

test "a denser group that moves along a clear line doesn't slow its inlet" {
  var meter = meter_over(List.filled(3, section))
  turns: [[Percent; 3]; 3] = [[12.5, 15.5, 14], [14, 12.5, 15.5], [15.5, 14, 12.5]]
  for now in 0..1000 {
    report = turns[now % 3].map(occupancy => Reading { occupancy, flow: 4200 })
    expect meter.update(report, [10])[0].rate >= 1650
  }
}

test "random unevenness on a long clear stretch builds no queue" {
  count = each(10, 20)
  var meter = meter_over(List.filled(count, section)), rng = random.new(each(0..3))
  var queue: Size = 0, total = 0
  for _ in 0..1000 {
    report = List.filled_by(count, _ => {
      Reading { occupancy: Hundredths.units(1250 + rng.below(301)), flow: 4200 }
    })

    queue = max(queue + 5 - meter.update(report, [queue])[0].releases.count, 0)
    total += queue
  }

  expect total < 5 * 1000
}
