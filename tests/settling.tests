// Checks that a rate settles under steady demand, however far its inlet is from the bottleneck.
import metering { Hundredths, PerHour, Rate, Reading, Tuning }
import ./helpers { meter_over, narrows, section, wide }

// Traffic flows freely, at 300 an hour for each point of occupancy.
fn reading_of(flow: Rate) -> Reading {
  Reading { occupancy: Hundredths.units((flow.units + 1500) / 3000), flow }
}

test "a rate settles where it holds distant narrows at their target" {
  distance = each(4, 5, 10, 20)
  sections = List.filled(distance, each(wide, section)) + [narrows]
  var meter = meter_over(sections, Tuning { memory: 0 })
  var flows = List.filled<Rate>(sections.size, 4600)
  for now in 0..1200 {
    report = flows.map(flow => reading_of(flow))
    rate = meter.update(report, [10])[0].rate
    if now >= 600 {
      expect 943 <= rate <= 993 and report[distance].occupancy <= 18
    }

    flows.insert(0, rate + 4000)
    _ = flows.pop()
  }
}

test "traffic that leaves by an exit before the narrows isn't held back for them" {
  var meter = meter_over(List.filled(5, wide) + [narrows])
  report = List.filled(5, reading_of(7200)) + [reading_of(4200)]
  for _ in 0..1000 { expect meter.update(report, [10])[0].rate == 1800 }
}
