// Meters three on-ramps through a rush hour on a simulated road, and compares that with leaving
// them open. The road narrows in section 6, whose flow peaks at 18% occupancy.
import metering { CriticalOccupancy, Inlet, Line, Meter, Plan, Reading, Section, Tuning }
import ./road { Demand, Road }

const narrows = 6
const periods_per_rush = 300

fn describe_line(guess: CriticalOccupancy) -> Line {
  var sections = List.filled(8, Section { capacity: 6000, critical_occupancy: 20 })
  sections[narrows] = Section { capacity: 5400, critical_occupancy: guess }
  Line {
    period: road.period,
    sections,
    inlets: [
      Inlet { section: 1, min_rate: 200, max_rate: 1800, queue_limit: 120 },
      Inlet { section: 3, min_rate: 200, max_rate: 1800, queue_limit: 120 },
      Inlet { section: 6, min_rate: 200, max_rate: 1800, queue_limit: 60 },
    ],
  }
}

fn new_road(seed: Int, ramps: [Size] = [1, 3, 6]) -> Road {
  Road.new([6000, 6000, 6000, 6000, 6000, 6000, 5400, 6000], ramps, seed)
}

// It climbs from 0 to 60 in half an hour, stays there for another, and falls.
fn busyness_at(period: Int) -> Int { min(period, 180 - period).clamp(0, 60) }

// At its busiest, demand is what the narrows can just carry.
fn demand_at(period: Int) -> Demand {
  Demand { upstream: 1200 + 35 * busyness_at(period), inlets: [600, 600, 900] }
}

// This is the loop that a real program runs, with its own sensors and gates in place of the road.
// `control` is given each period's number, the road and its readings, and returns the next plans.
fn drive<E>(
  edit street: Road,
  periods: Int,
  demand: fn(Int) -> Demand,
  control: fn(Int, Road, [Reading]) -> List<Plan> fails E,
) {
  var plans = List<Plan>()
  for period in 0..periods {
    readings = street.run(demand(period), plans)
    plans = control(period, street, readings)
  }
}

fn run_rush(edit meter: Meter, edit street: Road, watch: fn(Int, Road, [Plan])) {
  drive(edit street, periods_per_rush, demand_at, (period, now, readings) => {
    plans = meter.update(readings, now.queues)
    watch(period, now, plans)
    plans
  })
}

fn hours_with_meter(tuning: Tuning, seed: Int) -> F64 {
  var meter = Meter.new(describe_line(18), tuning), street = new_road(seed)
  run_rush(edit meter, edit street, (_, _, _) => {})
  street.hours_spent
}

fn hours_without_meter(seed: Int) -> F64 {
  var street = new_road(seed)
  drive(edit street, periods_per_rush, demand_at, (_, _, _) => [])
  street.hours_spent
}

fn print_row(period: Int, street: Road, plans: [Plan]) {
  if period % 10 != 0 or period > 200 { return }

  var row = "{period / 2}".pad_start(6) + "{street.occupancies[narrows].to_fixed(1)}%".pad_start(9)
  for at, plan in plans {
    note = if plan.is_relieving_queue {
      "full"
    } else if plan.recruited_for is not none {
      "helps"
    } else {
      ""
    }

    row.add("{plan.rate.to_int(:half_even)}".pad_start(7))
    row.add("{street.queues[at]}".pad_start(6) + " " + note.pad_end(5))
  }

  Console.print(row.trim_end())
}

fn main() {
  var meter = Meter.new(describe_line(18)), street = new_road(1)
  Console.print("minute  narrows" + "   rate queue      ".repeat(3).trim_end())
  run_rush(edit meter, edit street, print_row)
  Console.print("\nThe narrows are estimated to peak at {meter.critical_occupancy(narrows)}%.")

  var open = 0.0, alone = 0.0, together = 0.0
  for seed in 0..20 {
    open += hours_without_meter(seed) / 20.0
    alone += hours_with_meter(Tuning { recruits_upstream: false }, seed) / 20.0
    together += hours_with_meter(Tuning {}, seed) / 20.0
  }

  Console.print("Hours spent traveling and queuing, as a mean of 20 rush hours:")
  Console.print("  {open.to_fixed(0)} with the ramps open")
  Console.print("  {alone.to_fixed(0)} with each ramp metered alone")
  Console.print("  {together.to_fixed(0)} with upstream ramps recruited")
}
