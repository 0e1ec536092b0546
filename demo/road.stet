// A simulated road that stands in for a real line and its sensors. It's a cell transmission model,
// in which a section that's crowded past its critical occupancy carries up to 15% less.
import metering { Hundredths, PerHour, Plan, Reading }
import random

pub const period = 30s
const step = 10s
const steps_per_period = 3
const steps_per_hour = 360.0

// In free flow, each point of occupancy carries this many items an hour, so a section that can
// carry 6,000 peaks at 20%. In a jam, each point that's left lets in a quarter as many.
const free_flow_per_point = 300.0
const jam_flow_per_point = 75.0
const items_per_point = 1.5

// Items per hour that arrive at the start of the road, and at each inlet.
pub data Demand { upstream: Int, inlets: List<Int> }

pub type Road {
  capacities: List<F64>,
  inlet_sections: List<Size>,
  rng: random.Rng,
  // Items that a jam has kept from getting onto the start of the road.
  backlog: F64 = 0.0,
  pub readonly occupancies: List<F64>,
  pub readonly queues: List<Size>,
  // The time that all items have spent on the road or waiting for it.
  pub readonly hours_spent: F64 = 0.0,
}

pub fn Road.new(capacities: [Int], inlet_sections: [Size], seed: Int) -> Road {
  Road {
    capacities: capacities.map(capacity => F64(capacity)),
    inlet_sections,
    rng: random.new(seed),
    occupancies: List.filled(capacities.size, 0.0),
    queues: inlet_sections.map(_ => 0),
  }
}

// Runs one period, and returns what the sensors read, which is up to 3% out. With no plans, the
// inlets are left open.
pub fn Road.run(edit self, demand: Demand, plans: [Plan]) -> List<Reading> {
  var occupancies = List.filled(@capacities.size, 0.0), flows = List.filled(@capacities.size, 0.0)
  for tick in 0..steps_per_period {
    entering = @run_inlets(demand, plans, step * tick)
    for at, occupancy in @occupancies { occupancies[at] += occupancy / F64(steps_per_period) }
    for at, items in @move(demand, entering) {
      flows[at] += items * steps_per_hour / F64(steps_per_period)
    }

    items = @backlog + F64(@queues.sum()) + @occupancies.sum() * items_per_point
    @hours_spent += items / steps_per_hour
  }

  var readings = List<Reading>()
  for at in 0..flows.size {
    occupancy = min(occupancies[at] * @noise(), 100.0)
    readings.push(Reading {
      occupancy: Hundredths.from_float(occupancy, :half_even) else panic("it's finite"),
      flow: PerHour.from_float(flows[at] * @noise(), :half_even) else panic("it's finite"),
    })
  }

  readings
}

fn Road.noise(edit self) -> F64 { 0.97 + 0.06 * @rng.float() }

// Returns how many items enter each section from its inlets, in the step that begins at `start`.
fn Road.run_inlets(edit self, demand: Demand, plans: [Plan], start: Duration) -> List<F64> {
  var entering = List.filled(@capacities.size, 0.0)
  for at in 0..@queues.size {
    for _ in 0..step.seconds() {
      if @rng.below(3600) < demand.inlets[at] { @queues[at] += 1 }
    }

    released = if plans.is_empty() {
      @queues[at]
    } else {
      min(@queues[at], plans[at].releases.times().count(time => start < time <= start + step))
    }

    @queues[at] -= released
    entering[@inlet_sections[at]] += F64(released)
  }

  entering
}

// Moves items along for one step, and returns how many left each section.
fn Road.move(edit self, demand: Demand, entering: [F64]) -> List<F64> {
  count = @capacities.size
  room = List.filled_by(count, at => {
    max(jam_flow_per_point * (100.0 - @occupancies[at]) / steps_per_hour - entering[at], 0.0)
  })

  leaving = List.filled_by(count, at => {
    ready = flow_out(@occupancies[at], @capacities[at]) / steps_per_hour
    if at + 1 < count { min(ready, room[at + 1]) } else { ready }
  })

  @backlog += F64(demand.upstream) / steps_per_hour
  admitted = min(@backlog, room[0])
  @backlog -= admitted
  for at in 0..count {
    from_upstream = if at == 0 { admitted } else { leaving[at - 1] }
    @occupancies[at] += (from_upstream + entering[at] - leaving[at]) / items_per_point
  }

  leaving
}

fn flow_out(occupancy: F64, capacity: F64) -> F64 {
  load = occupancy * free_flow_per_point / capacity
  capacity * if load <= 1.0 { load } else { 1.0 - min((load - 1.0) * 0.6, 0.15) }
}
