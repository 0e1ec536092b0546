// Checks that uneven traffic on a clear line doesn't hold an inlet down.
import metering { Hundredths, PerHour, Percent, Reading, Section }
import random
import ./helpers { meter_over, no_memory, section }

test "a denser group that moves along a clear line doesn't slow its inlet" {
  var meter = meter_over(List.filled(3, section))
  turns: [[Percent; 3]; 3] = [[12.5, 15.5, 14], [14, 12.5, 15.5], [15.5, 14, 12.5]]
  for now in 0..1000 {
    report = turns[now % 3].map(occupancy => Reading { occupancy, flow: 4200 })
    expect meter.update(report, [10])[0].rate >= 1650
  }
}

test "random unevenness on a long clear stretch builds no queue" {
  count = each(10, 20)
  var meter = meter_over(List.filled(count, section)), rng = random.new(each(0..3))
  var queue: Size = 0, total = 0
  for _ in 0..1000 {
    report = List.filled_by(count, _ => {
      Reading { occupancy: Hundredths.units(1250 + rng.below(301)), flow: 4200 }
    })

    queue = max(queue + 5 - meter.update(report, [queue])[0].releases.count, 0)
    total += queue
  }

  expect total < 5 * 1000
}

type Count = Int where 1 <= it <= 21
type Turns = Int where 1 <= it <= 6

// A rise may cut a rate, but the fall after it has to give that back, or the cuts would add up.
test "on a clear line, a rate is never down by more than one section's swing would cut it" (
  seed: Int,
  count: Count,
  turn_count: Turns,
  are_alike: Bool,
) {
  var rng = random.new(seed)
  sections = List.filled_by<Section>(count, _ => {
    if are_alike {
      section
    } else {
      Section { ..section, capacity: PerHour(3000 + rng.below(6001)) }
    }
  })

  // The same few reports come in turn. No section swings by over three points, or passes 18.4%.
  lightest = rng.below(1541)
  turns = List.filled_by(turn_count, _ => List.filled_by(count, _ => {
    Reading { occupancy: Hundredths.units(lightest + rng.below(301)), flow: 4200 }
  }))

  // Three points are 15% of the peak, and the damping is 75%.
  largest = sections.map(each => each.capacity.units).max() else panic("there's a section")
  deepest_cut = largest * 15 * 75 / 10_000
  var meter = meter_over(sections, no_memory)
  for now in 0..200 {
    rate = meter.update(turns[now % turn_count], [10])[0].rate

    // Each period's change may be rounded by a thousandth of an item an hour.
    expect rate.units >= 1_800_000 - deepest_cut - now
  }
}
