// Estimates the occupancy at which a section's flow peaks.
//
// Recent readings are sorted into narrow bands of occupancy, and the estimate moves toward the band
// with the highest mean flow. It only moves down once flow has been seen to stop rising, or a quiet
// day would teach it that the line is full at whatever it happened to carry. And it only moves up
// once flow has been seen to rise, or a long jam would teach it that the line has room.
//
// Steady traffic with noisy occupancies gives the same readings as a flat peak. So the estimate
// also only moves down if the highest flow is a fair share of what the section can carry. And a jam
// can carry more than light traffic did, so short of that share, it only moves up toward a band in
// which items still move at a fair speed.
import ./line { Capacity, CriticalOccupancy, Reading }
import ./units { Hundredths, PerHour, Percent, Rate }

// A band is a twentieth of the estimate wide, and the bands stop at 130% of it. Deep in a jam, the
// flow says more about what's blocking the line than about this section.
const bands_per_estimate = 20
const band_count = 26

// A band's highest and lowest flows are left out of its mean, so that one glitch can't pass for a
// peak or for a fall. It takes this many readings to have one left.
const readings_to_trust = 3

// A band this close to the highest flow counts as the peak, so a flat top is held at its start.
const peak_flow_percent = 98

// Flow has stopped rising if there's a band at more than this share of the peak's occupancy.
const past_peak_percent = 110

// Each reading moves the estimate this fraction of the way, as 1 in so many.
const smoothing = 8

// In the units of a Rate.
const highest_rate = 3_600_000_000_000

pub type Estimator { pub readonly critical: CriticalOccupancy, recent: Deque<Reading> }
  claim every reading in @recent { reading.occupancy > 0 }

pub fn Estimator.new(guess: CriticalOccupancy) -> Estimator {
  claim result.critical == guess and result.recent.size == 0

  Estimator { critical: guess, recent: Deque() }
}

// The lowest flow that's at least this share of the capacity.
pub fn least_flow(capacity: Capacity, share: Percent) -> Rate {
  claim (result.units - 1) * 10_000 < capacity.units * share.units <= result.units * 10_000

  PerHour.units((capacity.units * share.units).ceil_div(10_000))
}

// Learns from a reading, and keeps at most `memory` of them. A peak has to carry `min_flow` to
// lower the estimate, or to raise it toward slow traffic.
pub fn Estimator.observe(edit self, reading: Reading, memory: Size, min_flow: Rate) {
  claim never panics
  claim learns(old self, self, reading, memory, min_flow)

  // The estimate never moves past every occupancy that it remembers.
  claim @critical <= old @critical or @critical.units <= highest_of(@recent, @recent.size)
  claim @critical >= old @critical or @critical.units >= lowest_of(@recent, @recent.size)

  // Flow that only falls as occupancy rises, as it does in a jam, never raises the estimate.
  claim @critical <= old @critical or shows_a_rise(@recent)
  claim @critical >= old @critical or any kept in @recent { kept.flow >= min_flow }

  // Light traffic says nothing about the peak, and a night of it would push out all that does.
  if reading.occupancy * 2 < @critical { return }

  @recent.push_back(reading)
  if @recent.size > memory { @recent.pop_front() }

  @critical = next_estimate(@recent, @critical, min_flow)
}

// A light reading changes nothing. Any other is remembered, in place of the oldest if there's no
// room.
pub spec fn learns(
  before: Estimator,
  after: Estimator,
  reading: Reading,
  memory: Size,
  min_flow: Rate,
) -> Bool {
  if reading.occupancy.units * 2 < before.critical.units { return identical(after, before) }

  dropped = if before.recent.size >= memory { 1 } else { 0 }
  after.recent.size == before.recent.size + 1 - dropped
    and (every at, kept in after.recent { kept == (before.recent.get(at + dropped) else reading) })
    and after.critical == next_estimate(after.recent, before.critical, min_flow)
}

// One of the readings carried more than another did at a lower occupancy.
spec fn shows_a_rise(readings: Deque<Reading>) -> Bool {
  any lighter in readings {
    any busier in readings {
      lighter.occupancy < busier.occupancy and lighter.flow < busier.flow
    }
  }
}

// One of the readings that it remembers carried this share of the capacity.
pub spec fn has_carried(estimator: Estimator, capacity: Capacity, share: Percent) -> Bool {
  any reading in estimator.recent { reading.flow.units * 10_000 >= capacity.units * share.units }
}

// Two estimators with the same estimate and readings stay that way if they see the same.
pub proof fn learns_alike(
  a: Estimator,
  b: Estimator,
  next_a: Estimator,
  next_b: Estimator,
  reading: Reading,
  memory: Size,
  min_flow: Rate,
) {
  claim if a == b
      and learns(a, next_a, reading, memory, min_flow)
      and learns(b, next_b, reading, memory, min_flow) {
    next_a == next_b
  }

  if not (a == b
      and learns(a, next_a, reading, memory, min_flow)
      and learns(b, next_b, reading, memory, min_flow)) {
    return
  }

  prove next_a.recent == next_b.recent
  prove identical(
    sort_into_bands(next_a.recent, a.critical),
    sort_into_bands(next_b.recent, a.critical),
  )
}

fn next_estimate(
  readings: Deque<Reading>,
  estimate: CriticalOccupancy,
  min_flow: Rate,
) -> CriticalOccupancy {
  proved require every reading in readings { reading.occupancy > 0 }
  claim never panics
  claim terminates
  claim result <= estimate or result.units <= highest_of(readings, readings.size)
  claim result >= estimate or result.units >= lowest_of(readings, readings.size)
  claim result <= estimate or shows_a_rise(readings)
  claim result >= estimate or any reading in readings { reading.flow >= min_flow }

  bands = sort_into_bands(readings, estimate)
  prove every busier in 0..band_count {
    every lighter in 0..busier {
      if carries_more(bands[busier], bands[lighter]) { shows_a_rise(readings) }
    }
  } by {
    bands_show_a_rise(readings, estimate, bands, lighter, busier)
  }

  curve = flow_curve(bands)
  goal = peak_of(curve, estimate, min_flow)
  gap = goal.units - estimate.units
  Hundredths.units(estimate.units + gap.sign() * gap.abs().ceil_div(smoothing))
}

// The highest and lowest occupancies among the first `count` readings, in the units of a Percent.
spec fn highest_of(readings: Deque<Reading>, count: Int) -> Int {
  claim if count <= readings.size {
    every at in 0..count { readings[at].occupancy.units <= result }
  }

  if not (0 < count <= readings.size) { return 0 }
  max(highest_of(readings, count - 1), readings[count - 1].occupancy.units)
}

spec fn lowest_of(readings: Deque<Reading>, count: Int) -> Int {
  claim if count <= readings.size {
    every at in 0..count { readings[at].occupancy.units >= result }
  }

  if not (0 < count <= readings.size) { return 10_000 }
  min(lowest_of(readings, count - 1), readings[count - 1].occupancy.units)
}

// The sums and extremes of a band's readings, in the units of a Reading's fields.
data Band {
  count: Int = 0,
  occupancy: Int = 0,
  flow: i128 = 0,
  lowest_flow: Int = highest_rate,
  highest_flow: Int = 0,
}

data Point { occupancy: CriticalOccupancy, flow: Rate }

fn Band.mean(self) -> Point {
  require @count >= readings_to_trust
  proved require is_within(self, 1, 10_000)
  claim @lowest_flow <= result.flow.units <= @highest_flow

  occupancy = CriticalOccupancy.of(Hundredths.units(@occupancy / @count))
    else panic("a reading is only kept if its occupancy is above 0")
  kept_flow = @flow - @lowest_flow - @highest_flow
  units = Int.of(kept_flow / (@count - 2)) else panic("a mean of Ints is an Int")
  flow = Rate.of(PerHour.units(units)) else panic("a mean of rates is a rate")
  Point { occupancy, flow }
}

// Returns a point for each trusted band, in order of occupancy.
fn flow_curve(bands: [Band; band_count]) -> List<Point> {
  proved require every band in bands { is_within(band, 1, 10_000) }
  claim never panics
  claim every point in result {
    any band in bands {
      band.count >= 1
        and point.occupancy.units == band.occupancy / band.count
        and point.flow.units <= band.highest_flow
    }
  }

  // A rise in the curve comes from a rise between two bands.
  claim if rises(result) {
    any busier in 0..band_count {
      any lighter in 0..busier { carries_more(bands[busier], bands[lighter]) }
    }
  }

  bands.filter(band => band.count >= readings_to_trust).map(band => band.mean())
}

fn sort_into_bands(readings: Deque<Reading>, estimate: CriticalOccupancy) -> [Band; band_count] {
  proved require every reading in readings { reading.occupancy > 0 }
  spec low = lowest_of(readings, readings.size)
  spec high = highest_of(readings, readings.size)
  claim never panics
  claim every band in result { is_within(band, low, high) }
  claim every at, band in result { is_total(band, at, readings.items(), estimate) }

  var bands = [Band {}; band_count]
  for done, reading in readings {
    invariant every band in bands { band.count <= done and is_within(band, low, high) }
    invariant every at, band in bands { is_total(band, at, readings.items()[..done], estimate) }

    at = reading.occupancy.units * bands_per_estimate / estimate.units
    if at >= band_count { continue }
    edit band = bands[at]
    band.count += 1
    band.occupancy += reading.occupancy.units
    band.flow += reading.flow.units
    band.lowest_flow = min(band.lowest_flow, reading.flow.units)
    band.highest_flow = max(band.highest_flow, reading.flow.units)
  }

  bands
}

spec fn is_within(band: Band, low: Int, high: Int) -> Bool {
  0 <= band.count <= band.occupancy <= band.count * 10_000
    and band.count * low <= band.occupancy <= band.count * high
    and 0 <= band.flow <= band.count * highest_rate
    and 0 <= band.lowest_flow <= highest_rate
    and 0 <= band.highest_flow <= highest_rate
    and agrees_with_extremes(band)
}

// Without its lowest and highest flows, the rest of a band's flows lie between those two.
spec fn agrees_with_extremes(band: Band) -> Bool {
  match band.count {
    0 => band.flow == 0 and band.lowest_flow == highest_rate and band.highest_flow == 0
    1 => band.flow == band.lowest_flow == band.highest_flow
    else => {
      kept = band.count - 2
      kept_flow = band.flow - band.lowest_flow - band.highest_flow
      band.lowest_flow <= band.highest_flow
        and kept * band.lowest_flow <= kept_flow <= kept * band.highest_flow
    }
  }
}

// A band's sums and extremes are those of just the readings that fall in it.
spec fn is_total(band: Band, at: Int, readings: [Reading], estimate: CriticalOccupancy) -> Bool {
  inside = readings.filter(reading => reading.occupancy.units * 20 / estimate.units == at)
  band.count == inside.size
    and band.occupancy == inside.sum(reading => reading.occupancy.units)
    and band.flow == inside.sum(reading => reading.flow.units)
    and (every reading in inside { band.lowest_flow <= reading.flow.units <= band.highest_flow })
    and if band.count > 0 {
      inside.any(reading => reading.flow.units == band.lowest_flow)
        and inside.any(reading => reading.flow.units == band.highest_flow)
    }
}

// Some reading in one band carried more than some reading in the other.
spec fn carries_more(band: Band, other: Band) -> Bool {
  band.count > 0 and other.count > 0 and band.highest_flow > other.lowest_flow
}

// The two readings are the lighter band's lowest and the busier band's highest.
proof fn bands_show_a_rise(
  readings: Deque<Reading>,
  estimate: CriticalOccupancy,
  bands: [Band; band_count],
  lighter: Int,
  busier: Int,
) {
  require 0 <= lighter < busier < band_count
  require is_total(bands[lighter], lighter, readings.items(), estimate)
  require is_total(bands[busier], busier, readings.items(), estimate)
  claim if carries_more(bands[busier], bands[lighter]) { shows_a_rise(readings) }
}

// A later point carries more than the first.
spec fn rises(curve: [Point]) -> Bool {
  any at in 1..curve.size { curve[0].flow < curve[at].flow }
}

// Returns the occupancy at which the curve peaks, or the present estimate if it doesn't say.
fn peak_of(curve: [Point], estimate: CriticalOccupancy, min_flow: Rate) -> CriticalOccupancy {
  claim result == estimate or curve.any(point => point.occupancy == result)
  claim result <= estimate or rises(curve)
  claim result >= estimate or curve.any(point => point.flow >= min_flow)

  highest = curve.max_by(point => point.flow) else return estimate
  if highest.flow == 0 { return estimate }

  at = curve.find_where(point => point.flow * 100 >= highest.flow * peak_flow_percent)
    else panic("the highest point is close to itself")
  peak = curve[at].occupancy
  has_stopped_rising = curve[curve.size - 1].occupancy * 100 > peak * past_peak_percent
  is_near_capacity = highest.flow >= min_flow
  has_risen = at > 0

  is_borne_out = if peak > estimate {
    has_risen and (is_near_capacity or keeps_pace(curve[at], curve[0]))
  } else {
    has_stopped_rising and is_near_capacity
  }

  if is_borne_out { peak } else { estimate }
}

// Flow for each point of occupancy is a speed, and the busier band's is at least two-thirds of the
// lighter one's.
fn keeps_pace(busier: Point, lighter: Point) -> Bool {
  3 * busier.flow.units * lighter.occupancy.units >= 2 * lighter.flow.units * busier.occupancy.units
}
