// Works out the change of rate that keeps a stretch's most crowded section, its bottleneck, at the
// target.
//
// Each section that isn't lost has a Crowding, from which its Rooms under the target follow.
// `survey` sums a stretch's sections up as one Stretch, and `rate_change` goes by that alone.
//
// The law is the proportional-integral form of ALINEA ramp metering, with three changes. Damping
// goes by the stretch's least room. A distant bottleneck is steered more calmly, with a cut for any
// surge that's on its way there. And no rate is raised into a deep jam.
import ./line { Capacity, CriticalOccupancy, Tuning }
import ./units { Percent }

// An occupancy as a share of the critical one, in the units of a Percent, so 10,000 is critical.
pub type Load = Int where 0 <= it <= 100_000_000

// In the units of a Rate. It's at most a few times the highest capacity times the highest load.
pub type RateChange = i128 where -(1 << 58) <= it <= 1 << 58

const whole = 10_000

// A bottleneck that's up to this many sections past an inlet's own is steered at the full gain.
const near = 2

// A surge counts for at most this many times what its bottleneck is over the target. With more, an
// inlet can take its own last rise for a surge, and swing for good.
const surge_limit = 3

// From this load on, a fall is as likely to be a lull in stop-and-go traffic as the end of the jam.
const jammed_load = 13_000

// One section, in the latest report and in the one before it.
pub data Crowding { load: Load, previous_load: Load, capacity: Capacity }

pub fn load_of(occupancy: Percent, critical: CriticalOccupancy) -> Load {
  claim result * critical.units <= occupancy.units * 10_000 < (result + 1) * critical.units

  occupancy.units * whole / critical.units
}

// How much more a section could carry before it reached its target, or less than 0 if it's over.
// Below the peak, flow is about capacity times load, so it's in the units of a Rate times a Load.
type Room = i128 where -(1 << 69) <= it <= 1 << 69

// In the latest report, and in the one before it.
pub data Rooms { now: Room, previous: Room }

pub fn Crowding.rooms(self, tuning: Tuning) -> Rooms {
  claim result.now == @capacity.units * (tuning.target.units - @load)
  claim result.previous == @capacity.units * (tuning.target.units - @previous_load)

  Rooms {
    now: i128(@capacity.units) * (tuning.target.units - @load),
    previous: i128(@capacity.units) * (tuning.target.units - @previous_load),
  }
}

// How much more some sections carry than they did in the last report, in the units of a Room.
type Rise = i128 where -(1 << 126) <= it <= 1 << 126

// All that an inlet needs to know of its stretch, leaving out the sections that are lost.
pub data Stretch {
  // The bottleneck, and how many sections it lies past the first, counting lost ones.
  worst: Crowding,
  distance: Size,
  // The rise in all of the sections on the way to the bottleneck, and whether none of them is lost.
  rise: Rise,
  is_way_seen: Bool,
  // The two reports may have their least room in different sections.
  least: Rooms,
}

// Returns, for each section, the stretch from there up to the next of the starts, or none if all of
// it is lost. Stretches overlap where an inlet is looked past, so they're all found in one pass.
pub fn survey(sections: [Crowding?], starts: [Bool], tuning: Tuning) -> List<Stretch?> {
  require starts.size == sections.size
  claim result.size == sections.size
  claim every from, stretch in result { describes(stretch, from, sections, starts, tuning) }

  var found = List.filled<Stretch?>(sections.size, none), rest: Stretch? = none
  for at in reverse 0..sections.size {
    invariant every done in at..sections.size {
      describes(found[done], done, sections, starts, tuning)
    }

    invariant rest == if at == sections.size or starts[at] { none } else { found[at] }

    stretch = joined(sections[at], rest, tuning)
    found[at] = stretch
    rest = if starts[at] { none } else { stretch }
  }

  found
}

// Returns the stretch that's made of one section and the rest after it.
fn joined(first: Crowding?, rest: Stretch?, tuning: Tuning) -> Stretch? {
  proved require if rest is some(later) {
    later.distance < 1 << 56 and later.rise.abs() <= later.distance * (1 << 69)
  }

  own = first else {
    later = try rest
    return Stretch { ..later, distance: later.distance + 1, is_way_seen: false }
  }

  rooms = own.rooms(tuning)
  alone = Stretch { worst: own, distance: 0, is_way_seen: true, rise: 0, least: rooms }
  later = rest else return alone
  least = Rooms {
    now: min(rooms.now, later.least.now),
    previous: min(rooms.previous, later.least.previous),
  }

  if own.load > later.worst.load { return Stretch { ..alone, least } }

  // A section has risen by as much as it has lost in room.
  rise = later.rise + (rooms.previous - rooms.now)
  Stretch { ..later, distance: later.distance + 1, rise, least }
}

// Returns the change of rate for each of the inlets that feed a stretch's first section.
//
// Damping goes by the whole stretch, so that what one report cuts, a later one gives back. The most
// crowded section is often so because it has just risen, and its own fall would go unseen.
pub fn rate_change(stretch: Stretch, inlet_count: Int, tuning: Tuning) -> RateChange {
  require inlet_count >= 1
  spec load = stretch.worst.load
  spec regained = stretch.least.now - stretch.least.previous
  claim if load >= tuning.target.units and regained <= 0 { result <= 0 }
  claim if load <= tuning.target.units and regained >= 0 { result >= 0 }

  // Between them, the inlets make the whole of the change that the tuning asks for, unless that's a
  // rise into a jam.
  spec room = stretch.worst.capacity.units * (tuning.target.units - load)
  spec surge = if stretch.is_way_seen { max(min(stretch.rise, -3 * room), 0) } else { 0 }
  spec sought = if stretch.distance <= 2 { room } else { room * 2 / stretch.distance - surge }
  spec pull = tuning.gain.units * sought + tuning.damping.units * regained
  spec allowed = if load >= 13_000 { min(pull, 0) } else { pull }
  claim (result * inlet_count * 100_000_000 - allowed).abs() < inlet_count * 100_000_000
  claim if load >= 13_000 { result <= 0 }

  // On a clear line, only damping cuts a rate, and it gives back all the room that's regained.
  claim if load <= tuning.target.units {
    (result + 1) * inlet_count * 100_000_000 > tuning.damping.units * regained
  }

  Stretch { worst, distance, is_way_seen, rise, least } = stretch
  var gap = worst.rooms(tuning).now
  if distance > near {
    // A change takes about a period for each section to show, and the gap is acted on again in each
    // of them. So the gap is spread over that wait, or the rate would overshoot for good. That's
    // too slow for a rush, so over the target, a surge that's still on its way is cut for as well.
    // If part of the way is lost, the inlet's own changes seem to be surges as they come back into
    // view, and its rate could swing for good. So none is counted.
    on_its_way = if gap < 0 and is_way_seen { rise.clamp(0, -gap * surge_limit) } else { 0 }
    gap = gap * near / distance - on_its_way
  }

  correction = gap * tuning.gain.units + (least.now - least.previous) * tuning.damping.units
  if worst.load >= jammed_load and correction > 0 { return 0 }
  correction / (whole * whole * i128(inlet_count))
}

// What `survey` promises of the stretch that begins at `from`.
pub spec fn describes(
  found: Stretch?,
  from: Int,
  sections: [Crowding?],
  starts: [Bool],
  tuning: Tuning,
) -> Bool {
  is_bottleneck(found.map(stretch => from + stretch.distance), from, sections, starts)
    and are_least(found?.least, from, sections, starts, tuning)
    and if found is some(stretch) {
      sections[from + stretch.distance] == stretch.worst
        and sums_up_way(stretch, sections[from..from + stretch.distance])
    }
}

// It's the most crowded section of the stretch that isn't lost, or the last of those that tie.
spec fn is_bottleneck(worst: Int?, from: Int, sections: [Crowding?], starts: [Bool]) -> Bool {
  starts.size == sections.size
    and (if worst is some(at) { is_in_stretch(at, from, starts) and sections[at] is not none })
    and every at in 0..sections.size {
      if is_in_stretch(at, from, starts) { gives_way(at, worst, sections) }
    }
}

// A section is lost, or else the worst one is more crowded, or as crowded and no further upstream.
pub spec fn gives_way(section: Int, worst: Int?, sections: [Crowding?]) -> Bool {
  own = sections[section] else return true
  at = worst else return false
  sections[at] is some(rival)
    and (own.load < rival.load or (own.load == rival.load and section <= at))
}

pub spec fn is_in_stretch(section: Int, from: Int, starts: [Bool]) -> Bool {
  0 <= from <= section < starts.size and every at in from + 1..section + 1 { not starts[at] }
}

// Each is the room of some section of the stretch, and none that isn't lost has less.
spec fn are_least(
  least: Rooms?,
  from: Int,
  sections: [Crowding?],
  starts: [Bool],
  tuning: Tuning,
) -> Bool {
  starts.size == sections.size
    and (every at, each in sections {
      if is_in_stretch(at, from, starts) and each is some(own) {
        least is some(rooms)
          and rooms.now <= own.rooms(tuning).now
          and rooms.previous <= own.rooms(tuning).previous
      }
    })
    and if least is some(rooms) {
      (any at, each in sections {
        is_in_stretch(at, from, starts) and each is some(own) and own.rooms(tuning).now == rooms.now
      })
        and any at, each in sections {
          is_in_stretch(at, from, starts)
            and each is some(own)
            and own.rooms(tuning).previous == rooms.previous
        }
    }
}

spec fn sums_up_way(stretch: Stretch, way: [Crowding?]) -> Bool {
  stretch.is_way_seen == (way.count(each => each is none) == 0)
    and stretch.rise == way.sum(each => rise_of(each))
    and stretch.rise.abs() <= way.size * (1 << 69)
}

spec fn rise_of(section: Crowding?) -> Int {
  known = section else return 0
  known.capacity.units * (known.load - known.previous_load)
}
