// Steers a rate so that the most crowded section stays at its target. This is the
// proportional-integral form of the ALINEA ramp metering law.
import ./line { Capacity, CriticalOccupancy, Tuning }
import ./units { Percent }

// An occupancy as a share of the critical one, in the units of a Percent, so 10,000 is critical.
pub type Load = Int where 0 <= it <= 100_000_000

// In the units of a Rate. It's at most a few times the highest capacity times the highest load.
pub type RateChange = i128 where -(1 << 58) <= it <= 1 << 58

const whole = 10_000

// A bottleneck that's up to this many sections past an inlet's own is steered at the full gain.
const near = 2

// A surge counts for at most this many times what its bottleneck is over the target. With more, an
// inlet can take its own last rise for a surge, and swing for good.
const surge_limit = 3

// From this load on, a fall is as likely to be a lull in stop-and-go traffic as the end of the jam.
const jammed_load = 13_000

pub data Crowding { load: Load, previous_load: Load, capacity: Capacity }

pub fn load_of(occupancy: Percent, critical: CriticalOccupancy) -> Load {
  claim result * critical.units <= occupancy.units * 10_000 < (result + 1) * critical.units

  occupancy.units * whole / critical.units
}

// Returns, for each section, the position of the most crowded one from there up to the next start
// of a stretch. Stretches overlap where inlets are idle, so they're all searched in one pass. A
// section that's lost has no crowding, and a stretch with only those has no bottleneck.
pub fn bottlenecks(sections: [Crowding?], starts: [Bool]) -> List<Int?> {
  require starts.size == sections.size
  claim result.size == sections.size
  claim every from, worst in result { is_bottleneck(worst, from, sections, starts) }

  var worst =
    List.filled_by<Int?>(sections.size, at => if sections[at] is none { none } else { at })
  for at in reverse 0..sections.size {
    // The answers for the later sections are final, and this one builds on the next.
    invariant every done in at..sections.size { is_bottleneck(worst[done], done, sections, starts) }
    invariant every left in 0..at {
      if sections[left] is none { worst[left] is none } else { worst[left] == left }
    }

    if at + 1 == sections.size or starts[at + 1] { continue }
    beyond = worst[at + 1] else continue
    rival = sections[beyond] else panic("a bottleneck isn't lost")
    if sections[at] is some(own) and own.load > rival.load { continue }
    worst[at] = beyond
  }

  worst
}

// It's the most crowded section of the stretch that isn't lost, or the last of those that tie.
pub spec fn is_bottleneck(worst: Int?, from: Int, sections: [Crowding?], starts: [Bool]) -> Bool {
  starts.size == sections.size
    and (if worst is some(at) { is_in_stretch(at, from, starts) and sections[at] is not none })
    and every at in 0..sections.size {
      if is_in_stretch(at, from, starts) { gives_way(at, worst, sections) }
    }
}

// A section is lost, or else the worst one is more crowded, or as crowded and no further upstream.
pub spec fn gives_way(section: Int, worst: Int?, sections: [Crowding?]) -> Bool {
  own = sections[section] else return true
  at = worst else return false
  sections[at] is some(rival)
    and (own.load < rival.load or (own.load == rival.load and section <= at))
}

pub spec fn is_in_stretch(section: Int, from: Int, starts: [Bool]) -> Bool {
  0 <= from <= section < starts.size and every at in from + 1..section + 1 { not starts[at] }
}

// How much more a section could carry before it reached its target, or less than 0 if it's over.
// Below the peak, flow is about capacity times load, so it's in the units of a Rate times a Load.
type Room = i128 where -(1 << 69) <= it <= 1 << 69

// In the latest report, and in the one before it.
pub data Rooms { now: Room, previous: Room }

pub fn Crowding.rooms(self, tuning: Tuning) -> Rooms {
  claim result.now == @capacity.units * (tuning.target.units - @load)
  claim result.previous == @capacity.units * (tuning.target.units - @previous_load)

  Rooms {
    now: i128(@capacity.units) * (tuning.target.units - @load),
    previous: i128(@capacity.units) * (tuning.target.units - @previous_load),
  }
}

// Returns, for each section, the least room of any from there up to the next start of a stretch, or
// none if they're all lost. The two reports may have their least in different sections.
pub fn least_rooms(sections: [Crowding?], starts: [Bool], tuning: Tuning) -> List<Rooms?> {
  require starts.size == sections.size
  claim result.size == sections.size
  claim every from, least in result { are_least(least, from, sections, starts, tuning) }

  var least = List.filled<Rooms?>(sections.size, none)
  for at in reverse 0..sections.size {
    invariant every done in at..sections.size {
      are_least(least[done], done, sections, starts, tuning)
    }

    own = sections[at].map(section => section.rooms(tuning))
    beyond = if at + 1 == sections.size or starts[at + 1] { none } else { least[at + 1] }
    least[at] = if own is some(a) and beyond is some(b) {
      Rooms { now: min(a.now, b.now), previous: min(a.previous, b.previous) }
    } else {
      own else beyond
    }
  }

  least
}

// Each is the room of some section of the stretch, and none that isn't lost has less.
pub spec fn are_least(
  least: Rooms?,
  from: Int,
  sections: [Crowding?],
  starts: [Bool],
  tuning: Tuning,
) -> Bool {
  starts.size == sections.size
    and (every at, each in sections {
      if is_in_stretch(at, from, starts) and each is some(own) {
        least is some(rooms)
          and rooms.now <= own.rooms(tuning).now
          and rooms.previous <= own.rooms(tuning).previous
      }
    })
    and if least is some(rooms) {
      (any at, each in sections {
        is_in_stretch(at, from, starts) and each is some(own) and own.rooms(tuning).now == rooms.now
      })
        and any at, each in sections {
          is_in_stretch(at, from, starts)
            and each is some(own)
            and own.rooms(tuning).previous == rooms.previous
        }
    }
}

// How much more some sections carry than they did in the last report, in the units of a Room.
type Rise = i128 where -(1 << 126) <= it <= 1 << 126

// The rise of some sections in all, and how many of them are lost.
pub data Tally { rise: Rise = 0, lost: Size = 0 }

// Returns, for each section and for the end of the line, the tally from there on.
pub fn tallies(sections: [Crowding?]) -> List<Tally> {
  claim result.size == sections.size + 1
  claim every from, tally in result { is_tally(tally, sections[from..]) }

  var totals = List.filled(sections.size + 1, Tally {})
  for at, section in reverse sections {
    invariant every done in at..totals.size { is_tally(totals[done], sections[done..]) }

    later = totals[at + 1]
    lost = later.lost + if section is none { 1 } else { 0 }
    totals[at] = Tally { rise: later.rise + rise_of(section), lost }
  }

  totals
}

pub spec fn is_tally(tally: Tally, sections: [Crowding?]) -> Bool {
  tally.rise == sections.sum(each => rise_of(each))
    and tally.rise.abs() <= sections.size * (1 << 69)
    and tally.lost == sections.count(each => each is none)
}

fn rise_of(section: Crowding?) -> Room {
  known = section else return 0
  i128(known.capacity.units) * (known.load - known.previous_load)
}

// The sections from an inlet's own up to its bottleneck: how many there are, and their rise in all.
pub data Approach { distance: Int, rise: Rise }

pub fn Approach.new(
  bottleneck: Int,
  from: Int,
  sections: [Crowding?],
  totals: [Tally],
) -> Approach {
  require 0 <= from <= bottleneck < sections.size and totals.size == sections.size + 1
  proved require every at, tally in totals { is_tally(tally, sections[at..]) }
  spec way = sections[from..bottleneck]
  claim result.distance == way.size
  claim result.rise
    == if way.count(each => each is none) == 0 { way.sum(each => rise_of(each)) } else { 0 }

  // If part of the way is lost, the inlet's own changes seem to be surges as they come back into
  // view, and its rate could swing for good. So no rise is counted.
  is_all_seen = totals[from].lost == totals[bottleneck].lost
  rise = if is_all_seen { totals[from].rise - totals[bottleneck].rise } else { 0 }
  Approach { distance: bottleneck - from, rise }
}

// Returns the change of rate for each of the inlets that share a section, given the most crowded
// section of their stretch, the way to it, and the stretch's least rooms.
//
// Damping goes by the whole stretch, so that what one report cuts, a later one gives back. The most
// crowded section is often so because it has just risen, and its own fall would go unseen.
pub fn rate_change(
  worst: Crowding,
  approach: Approach,
  least: Rooms,
  inlet_count: Int,
  tuning: Tuning,
) -> RateChange {
  require inlet_count >= 1
  claim if worst.load >= tuning.target.units and least.now <= least.previous { result <= 0 }
  claim if worst.load <= tuning.target.units and least.now >= least.previous { result >= 0 }

  // Between them, the inlets make the whole of the change that the tuning asks for, unless that's a
  // rise into a jam.
  spec room = worst.capacity.units * (tuning.target.units - worst.load)
  spec surge = max(min(approach.rise, -3 * room), 0)
  spec sought = if approach.distance <= 2 { room } else { room * 2 / approach.distance - surge }
  spec pull = tuning.gain.units * sought + tuning.damping.units * (least.now - least.previous)
  spec allowed = if worst.load >= 13_000 { min(pull, 0) } else { pull }
  claim (result * inlet_count * 100_000_000 - allowed).abs() < inlet_count * 100_000_000
  claim if worst.load >= 13_000 { result <= 0 }

  // On a clear line, only damping cuts a rate, and it gives back all the room that's regained.
  claim if worst.load <= tuning.target.units {
    (result + 1) * inlet_count * 100_000_000 > tuning.damping.units * (least.now - least.previous)
  }

  var gap = worst.rooms(tuning).now
  if approach.distance > near {
    // A change takes about a period for each section to show, and the gap is acted on again in each
    // of them. So the gap is spread over that wait, or the rate would overshoot for good. That's
    // too slow for a rush, so over the target, a surge that's still on its way is cut for as well.
    on_its_way = max(min(approach.rise, -gap * surge_limit), 0)
    gap = gap * near / approach.distance - on_its_way
  }

  correction = gap * tuning.gain.units + (least.now - least.previous) * tuning.damping.units
  if worst.load >= jammed_load and correction > 0 { return 0 }
  correction / (whole * whole) / inlet_count
}
