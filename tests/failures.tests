// Checks how the meter carries on when sensors fail.
import metering { Inlet, Line, LineError, Meter, Rate, Tuning }
import ./helpers { section }

fn inlet_at(position: Size, fallback_rate: Rate? = 1000) -> Inlet {
  Inlet { section: position, min_rate: 200, max_rate: 1800, queue_limit: 120, fallback_rate }
}

fn meter_for(section_count: Size, inlets: [Inlet], tuning: Tuning = Tuning { memory: 0 }) -> Meter {
  Meter.new(Line { period: 30s, sections: List.filled(section_count, section), inlets }, tuning)
}

test "a fallback rate outside its inlet's bounds has the line refused" {
  inlets = [inlet_at(0), inlet_at(1, each(199.999, 1800.001))]
  expect meter_for(2, inlets) fails LineError.fallback_out_of_bounds(1)
  expect "{LineError.fallback_out_of_bounds(1)}" == "inlet 1 has a fallback_rate outside its bounds"
}

test "a fallback rate may be at either bound" {
  rate: Rate = each(200, 1800)
  expect meter_for(2, [inlet_at(0), inlet_at(1, rate)]).line.inlets[1].fallback_rate == rate
}
