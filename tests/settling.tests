// Checks that a rate settles under steady demand, however far its inlet is from the bottleneck.
import metering { Hundredths, PerHour, Rate, Reading, Section, Tuning }
import random
import ./helpers { meter_over, narrows, section, wide }

// Traffic flows freely, at 300 an hour for each point of occupancy.
fn reading_of(flow: Rate) -> Reading {
  Reading { occupancy: Hundredths.units((flow.units + 1500) / 3000), flow }
}

test "a rate settles where it holds distant narrows at their target" {
  distance = each(4, 5, 10, 20)
  sections = List.filled(distance, each(wide, section)) + [narrows]
  var meter = meter_over(sections, Tuning { memory: 0 })
  var flows = List.filled<Rate>(sections.size, 4600)
  for now in 0..1200 {
    report = flows.map(flow => reading_of(flow))
    rate = meter.update(report, [10])[0].rate
    if now >= 600 {
      expect 943 <= rate <= 993 and report[distance].occupancy <= 18
    }

    flows.insert(0, rate + 4000)
    _ = flows.pop()
  }
}

test "traffic that leaves by an exit before the narrows isn't held back for them" {
  var meter = meter_over(List.filled(5, wide) + [narrows])
  report = List.filled(5, reading_of(7200)) + [reading_of(4200)]
  for _ in 0..1000 { expect meter.update(report, [10])[0].rate == 1800 }
}

type Distance = Int where 0 <= it <= 20
type Spare = Int where 300 <= it <= 1700

// The narrows have room for `spare` an hour from the inlet. Items cross `speed` sections a period.
test "on any stretch of up to twenty sections, a rate settles at what there's room for" (
  seed: Int,
  distance: Distance,
  beyond: Distance,
  spare: Spare,
  has_dead_sensors: Bool,
) {
  speed = each(1, 2, 4)
  var rng = random.new(seed)
  others = [Section { capacity: 5430, critical_occupancy: 18.1 }, section, wide]
  var sections = List.filled_by(max(distance, beyond) + 1, _ => others[rng.below(3)])
  sections[distance] = narrows
  is_dead = List.filled_by(sections.size, at => {
    has_dead_sensors and at != distance and rng.below(3) > 0
  })

  // More traffic runs as far as an exit, through the wide sections at the start, if there are any.
  exit = sections.find_where(each => each != wide) else panic("the narrows aren't wide")
  leaving = PerHour(1000 * rng.below(3))

  // This has the flow that entered in each period, with the latest first. The narrows' target is
  // 4,968 an hour.
  var entered = List.filled<Rate>(sections.size, PerHour(2000 + rng.below(4000)))
  var meter = meter_over(sections, Tuning { memory: 0 })
  for now in 0..800 {
    report = List.filled_by<Reading?>(sections.size, at => {
      flow = entered[at / speed] + if at < exit { leaving } else { 0 }
      if is_dead[at] { none } else { reading_of(flow) }
    })

    rate = meter.update_with_unknowns(report, [10])[0].rate
    if now >= 600 { expect (rate - PerHour(spare)).abs() <= 25 }
    entered.insert(0, rate + PerHour(4968 - spare))
    _ = entered.pop()
  }
}
