// Checks that a rate settles under steady demand, however far its inlet is from the bottleneck.
import metering { Hundredths, PerHour, Percent, Rate, Reading, Section, Tuning }
import random
import ./helpers { meter_over, narrows, no_memory, readings, section, step, wide }

// Traffic flows freely, at 300 an hour for each point of occupancy.
fn reading_of(flow: Rate) -> Reading {
  Reading { occupancy: Hundredths.units((flow.units + 1500) / 3000), flow }
}

// With 4,000 an hour from upstream, the narrows at the end are at their target with a rate of 968.
fn check_settles(sections: [Section], reports_to_settle: Int) {
  var meter = meter_over(sections, no_memory)
  var flows = List.filled<Rate>(sections.size, 4600)
  for now in 0..reports_to_settle + 600 {
    report = flows.map(flow => reading_of(flow))
    rate = meter.update(report, [10])[0].rate
    if now >= reports_to_settle {
      expect 943 <= rate <= 993 and report[report.size - 1].occupancy <= 18
    }

    flows.insert(0, rate + 4000)
    _ = flows.pop()
  }
}

test "a rate settles where it holds distant narrows at their target" {
  check_settles(List.filled(each(4, 5, 10, 20), each(wide, section)) + [narrows], 600)
}

test "a rate settles though every capacity is overstated by a tenth, so that it reacts harder" {
  before = List.filled(each(3, 6, 20), Section { ..wide, capacity: 9900 })
  check_settles(before + [Section { ..narrows, capacity: 5940 }], 1000)
}

// Three wide sections before the narrows read 17.1%. Returns the rate once two of them change.
fn rate_after(first: Percent, second: Percent, at_narrows: Percent) -> Rate {
  var meter = meter_over(List.filled(3, wide) + [narrows], Tuning { memory: 0, damping: 0 })
  _ = meter.update(readings([17.1, 17.1, 17.1, 10]), [10])
  meter.update(readings([first, second, 17.1, at_narrows]), [10])[0].rate
}

test "once distant narrows are over their target, what's on its way to them is cut for too" {
  // Each point over 16.56% is worth 50 an hour at the narrows, and each point of rise on the way
  // there 75, up to three times as many points.
  expect rate_after(17.1, 17.1, 18) == 1728
  expect rate_after(18, 17.1, 18) == 1660.5
  expect rate_after(18, 18, 18) == 1593
  expect rate_after(21, 21, 18) == 1404
  expect rate_after(15, 17.1, 18) == 1728
  expect rate_after(18, 19, 16.56) == 1800
}

test "a lost section on the way to distant narrows hides a surge" {
  tuning = Tuning { memory: 0, damping: 0, bridged_reports: 0 }
  var meter = meter_over(List.filled(3, wide) + [narrows], tuning)
  (second, rate): (Percent?, Rate) = each((none, 1728), (17.1, 1660.5))
  _ = step(edit meter, [17.1, 17.1, 17.1, 10])
  expect step(edit meter, [18, second, 17.1, 18])[0].rate == rate
}

test "traffic that leaves by an exit before the narrows isn't held back for them" {
  var meter = meter_over(List.filled(5, wide) + [narrows])
  report = List.filled(5, reading_of(7200)) + [reading_of(4200)]
  for _ in 0..1000 { expect meter.update(report, [10])[0].rate == 1800 }
}

type Distance = Int where 0 <= it <= 20
type Spare = Int where 300 <= it <= 1700

// The narrows have room for `spare` an hour from the inlet. Items cross `speed` sections a period.
fn check_stretch(
  seed: Int,
  distance: Distance,
  beyond: Distance,
  spare: Spare,
  has_dead_sensors: Bool,
) {
  speed = each(1, 2, 4)
  var rng = random.new(seed)
  others = [Section { capacity: 5430, critical_occupancy: 18.1 }, section, wide]
  var sections = List.filled_by(max(distance, beyond) + 1, _ => others[rng.below(3)])
  sections[distance] = narrows
  is_dead = List.filled_by(sections.size, at => {
    has_dead_sensors and at != distance and rng.below(3) > 0
  })

  // More traffic runs as far as an exit, through the wide sections at the start, if there are any.
  exit = sections.find_where(each => each != wide) else panic("the narrows aren't wide")
  leaving = PerHour(1000 * rng.below(3))

  // This has the flow that entered in each period, with the latest first. The narrows' target is
  // 4,968 an hour.
  var entered = List.filled<Rate>(sections.size, PerHour(2000 + rng.below(4000)))
  var meter = meter_over(sections, no_memory)
  for now in 0..1200 {
    report = List.filled_by<Reading?>(sections.size, at => {
      flow = entered[at / speed] + if at < exit { leaving } else { 0 }
      if is_dead[at] { none } else { reading_of(flow) }
    })

    rate = meter.update_with_unknowns(report, [10])[0].rate
    if now >= 1000 { expect (rate - PerHour(spare)).abs() <= 25 }
    entered.insert(0, rate + PerHour(4968 - spare))
    _ = entered.pop()
  }
}

test "on any stretch of up to twenty sections, a rate settles at what there's room for" (
  seed: Int,
  distance: Distance,
  beyond: Distance,
  spare: Spare,
  has_dead_sensors: Bool,
) {
  check_stretch(seed, distance, beyond, spare, has_dead_sensors)
}

test "a rate settles where fast traffic shows each of its changes in two sections before an exit" {
  check_stretch(1, 3, 0, 592, has_dead_sensors: false)
}

test "a rate that starts far too high settles, though slowly, with most of the way unseen" {
  check_stretch(131_076_001, 20, 0, 300, has_dead_sensors: true)
}

test "a rate settles where its own changes go out of view, and come back just before the narrows" {
  check_stretch(2000, 18, 0, 740, has_dead_sensors: true)
}
