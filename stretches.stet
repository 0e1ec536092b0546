// Finds the stretch of the line that each inlet looks after, and what that stretch asks of it. A
// stretch runs from the inlet's own section up to the next that's fed by an inlet in use.
import ./crowding { Crowding }
import ./gate { Bottleneck, Gate }
import ./line as description { Line, Tuning }

// Returns the most crowded of the sections that each inlet looks after, given the present queues.
// Lost sections are left out, so an inlet that has only those gets none.
pub fn bottlenecks_of(
  gates: [Gate],
  line: Line,
  tuning: Tuning,
  sections: [Crowding?],
  queues: [Size?],
) -> List<Bottleneck?> {
  require gates.size == queues.size == line.inlets.size and sections.size == line.sections.size
  proved require description.is_sound(line)
  claim terminates
  claim never panics
  claim result.size == line.inlets.size

  spec surveyed = crowding.survey(sections, stretch_starts(gates, line, tuning, queues), tuning)
  claim every inlet, found in result {
    if found is some(worst) {
      looks_after(inlet, worst.section, gates, line, tuning, queues)
        and sections[worst.section]?.load == worst.load
        and surveyed[line.inlets[inlet].section] is some(stretch)
        and worst.section == line.inlets[inlet].section + stretch.distance
        and worst.rate_change
          == crowding.rate_change(stretch, description.sharers_of(line, inlet), tuning)
    }
  }

  claim every inlet, worst in result {
    every at in 0..sections.size {
      if looks_after(inlet, at, gates, line, tuning, queues) {
        crowding.gives_way(at, worst?.section, sections)
      }
    }
  }

  claim every at, inlet in line.inlets {
    if result[at] is none { sections[inlet.section] is none }
  }

  stretches = crowding.survey(sections, stretch_starts(gates, line, tuning, queues), tuning)
  List.filled_by<Bottleneck?>(gates.size, at => {
    first = line.inlets[at].section
    stretch = try stretches[first]
    rate_change = crowding.rate_change(stretch, description.sharers_of(line, at), tuning)
    Bottleneck { section: first + stretch.distance, load: stretch.worst.load, rate_change }
  })
}

// Says of each section whether the inlets before it stop looking there.
pub fn stretch_starts(gates: [Gate], line: Line, tuning: Tuning, queues: [Size?]) -> List<Bool> {
  require gates.size == queues.size == line.inlets.size
  proved require description.is_sound(line)
  claim terminates
  claim never panics
  claim result.size == line.sections.size
  claim every inlet, fed in line.inlets {
    every at in 0..line.sections.size {
      looks_after(inlet, at, gates, line, tuning, queues)
        == crowding.is_in_stretch(at, fed.section, result)
    }
  }

  in_use = List.filled_by(gates.size, at => {
    is_passive = gates[at].is_passed_by(queues[at]) or gates[at].is_idle(queues[at])
    not (tuning.recruits_upstream and is_passive)
  })

  description.sections_fed(line, in_use)
}

// An inlet's items pass through the section, and any inlets that feed a section in between, or that
// one, are passed by or idle. With recruiting off, there are no such inlets.
pub spec fn looks_after(
  inlet: Int,
  section: Int,
  gates: [Gate],
  line: Line,
  tuning: Tuning,
  queues: [Size?],
) -> Bool {
  own = line.inlets[inlet].section
  own <= section < line.sections.size and every at, other in line.inlets {
    if own < other.section <= section {
      tuning.recruits_upstream
        and (gate.is_passed_by(gates[at], queues[at]) or gates[at].is_idle(queues[at]))
    }
  }
}
