# metering
A Stet package that sets the entry rates of the inlets along one conveyor, road or channel, to hold it just below congestion. You describe the line, and report occupancy, flow and queue lengths once a period. It returns each inlet's rate, and the time at which to release each item. It reads no clock and uses no ports.

Add it with `stet add PATH/TO/THIS/FOLDER local/metering`.

```stet
import local/metering { Inlet, Line, Meter, Reading, Section }

fn main() {
  // Both lists run from upstream to downstream. Rates are items per hour, occupancies percent.
  var meter = Meter.new(Line {
    period: 30s,
    sections: [
      Section { capacity: 6000, critical_occupancy: 20 },
      Section { capacity: 5400, critical_occupancy: 18 },
    ],
    inlets: [
      Inlet { section: 0, min_rate: 200, max_rate: 900, queue_limit: 120 },
      Inlet { section: 1, min_rate: 200, max_rate: 900, queue_limit: 60 },
    ],
  })

  // At the end of each period, give a reading for each section and a queue length for each inlet.
  readings = [Reading { occupancy: 14.5, flow: 4350 }, Reading { occupancy: 21, flow: 5100 }]
  for inlet, plan in meter.update(readings, [25, 30]) {
    Console.print("inlet {inlet}: {plan.rate} an hour, at {plan.releases.times()}")
    if plan.recruited_for is some(section) { Console.print("  holding back for section {section}") }
  }
}
```
```
inlet 0: 200.000 an hour, at [18s]
  holding back for section 1
inlet 1: 567.090 an hour, at [6.348199s, 12.696398s, 19.044597s, 25.392795s]
```
Times count from the start of the coming period. At each one, let an item in if one is waiting.

demo/main.stet runs this loop through rush hours on a simulated road. There, the time that people spend is 694 hours with the ramps open, 629 with each metered alone, and 510 with recruiting.

## Calls
| Call | What it does |
|-|-|
| `Meter.new(line, tuning)` | Makes a meter. It fails with a `LineError` if an inlet feeds no section, is out of order or has its bounds reversed. `tuning` is optional. |
| `meter.update(readings, queues)` | Returns a `Plan` for each inlet. It fails with a `ReportError` if a list is the wrong size. |
| `meter.critical_occupancy(section)` | The present estimate of the occupancy at which that section's flow peaks. |
| `plan.rate`, `plan.recruited_for`, `plan.is_relieving_queue` | The rate, the bottleneck that the inlet is holding back for, and whether its own queue needs more than it would otherwise have been given, even if `max_rate` then stops it. |
| `plan.releases.count`, `.time(i)`, `.times()` | How many items may go, and when. |

A `Rate` is an exact decimal with three places, up to one item a microsecond, and a `Percent` has two places. Convert a sensor's float with `PerHour.from_float(x, :half_even)` or `Hundredths.from_float(x, :half_even)`, and check its range with `Rate.of` or `Percent.of`, since a value that's out of range panics where it's stored.

## How a rate is chosen
1. **The peak.** Each section's estimate starts at your `critical_occupancy`, and moves toward the occupancy at which recent flow was highest. Light traffic is left out, and so is a jam that backs up from the next section. It only falls if that flow was at least `min_peak_flow` percent of the section's `capacity`.
2. **Crowding.** An inlet looks after the sections from its own up to the next one that's fed by an inlet in use, and steers the most crowded of them toward a target just under its peak. An inlet is idle, and not in use, when its queue was 0 in each of the last ten reports. Looking after its sections isn't being recruited, and `recruited_for` doesn't show it.
3. **Recruiting.** If its queue fills while that section is crowded, the next inlet upstream holds items back until its own queue is as full. More are recruited as each runs out of room or is down to `min_rate`. A recruit that has had no queue drops straight to `min_rate`, so many can be recruited at once. An inlet with no queue starts no appeal.
4. **Overflow.** A queue that's on course to pass its overflow mark is let out fast enough to stay under it, whatever 2 and 3 ask for.
5. **Bounds.** The rate stays between `min_rate` and `max_rate`, whatever else asks.

| `Tuning` field | Default | Meaning |
|-|-|-|
| `target` | 92 | The occupancy to hold, as a percentage of the peak's |
| `gain`, `damping` | 25, 75 | How hard a rate reacts to the gap from the target, and to a change in occupancy |
| `memory` | 480 | How many busy readings an estimate is made from. With 0, your guess stands |
| `min_peak_flow` | 85 | The percentage of `capacity` that a peak has to carry to lower an estimate. With 0, any flow may |
| `overflow_mark` | 80 | The percentage of `queue_limit` that a queue is kept under. In items, the mark is always at least one under the limit |
| `recruits_upstream` | true | Whether inlets help each other. If not, nobody looks after an idle inlet's sections either |

Choose a period in which an item crosses about one section, and in which fewer items arrive at an inlet than its queue can hold. Leave room above the overflow mark for one period's surge, since a surge is only seen after it has happened. If a queue spills past its limit, count the spilled items too where you can. A count that stops at the limit may only earn one more release in each period.

`capacity` has to be about right, since a peak that carries less than `min_peak_flow` of it, as one might in heavy rain, isn't learned: it can't bring an estimate down. Noise near capacity can still mislead. If occupancies are more than about 5% out, steady traffic above that share can pass for a peak, and inlets are held back for nothing, so smooth the readings or set `memory` to 0. A guess that's too low is only corrected if the line is seen to run busier than it.

An update takes about 2.5 microseconds for each section, and a section keeps about 9 KB, as measured on a line of 10,000.

## What's proved
These hold for every line, tuning and report.

**Rates**
- Every rate is within its inlet's bounds.
- Unless an inlet is at its highest rate, it gets enough releases to end the period at or under its overflow mark, provided that each release finds an item waiting, and that no more arrive than in the last period. Those are counted as the queue's growth plus the releases that it was given.
- A queue that's reported full gets more releases than arrived in the last period, counted in the same way, or else its inlet's highest rate.
- An inlet is idle just when its queue was 0 in each of the last ten accepted reports. Each inlet's most crowded section is the worst from its own up to the first later one that's fed by an inlet that isn't idle, or with `recruits_upstream` off, by any inlet. So an inlet is only ever slowed for a section that its items pass through.
- Within its bounds, a rate is the last one plus the inlet's share of the change that the tuning asks for at its most crowded section, judged by that section's own estimate and capacity. Only being recruited lowers it from there, and only the inlet's own queue raises it.
- `is_relieving_queue` is set just when the rate would otherwise have been too slow for the queue. The rate is then no higher than the queue needs.
- Readings from upstream of an inlet's section, and the queues of earlier inlets, never change its plan, then or later.

**Recruiting**
- An inlet is only recruited for a section that its items pass through and that's at 80% of the target or more, and only while a later inlet, also upstream of that section, has a queue. With `recruits_upstream` off, none is.
- With it on, a queue that isn't empty and is filled to half of the `overflow_mark` percentage, at an inlet whose worst section is at 95% of the target, always recruits the inlet before it, if there is one. Nothing less starts an appeal.
- An appeal never raises the rate that an inlet is given in that period, and does nothing to the plan of one that isn't recruited.

**Releases**
- In each period, the fraction carried in and what the rate earns equal the whole items released and the fraction carried out. So an inlet is never ahead of its rates, nor a whole item behind.
- Each release is inside its period, at the first microsecond by which the rate has earned it. Releases are no closer together than the rate allows, to within a microsecond, and between one period and the next, no closer than the higher of their rates allows.

**Estimates**
- A reading under half of a section's estimate, or one that's taken while the next section is over its own, changes neither the estimate nor what's remembered.
- An estimate starts at your guess, never rises past the highest occupancy that it remembers, and never falls past the lowest. It only rises if one of the readings that it remembers carried more than another did at a lower occupancy, which in a jam only sensor noise can cause.
- An estimate only falls if one of the readings that it remembers carried at least `min_peak_flow` of the section's capacity. That one wild count isn't enough is only tested, like the rest of where an estimate goes.

**Refusals and crashes**
- A line or a report is refused just for the reasons above, and a refused report changes nothing.
- `update` never panics. Elsewhere, no arithmetic overflows and no index is out of range. Neither covers running out of memory, as `times()` could for billions of releases.

## What's checked at run time
- That a section or a release that you name exists, and that a number fits its type, such as `Rate` or `Percent`. A call that breaks one of these panics.

## What's only tested
- That the estimate finds the peak. It's tested on four shapes of flow curve with noise in the flow, with one wild count among good ones, and on the simulated road, both at the narrows and in the sections that its jam backs up into. A jam is only recognized as backing up while the next section reads over its own estimate, and the last section has no next one. Otherwise the flow that the jam lets through can pass for the peak.
- That the rates hold the line near its target.
- How far a recruit is slowed, when the one after it is recruited, that recruits stay while an appeal lasts, and which of two appeals goes on.
- That a queue doesn't overflow when arrivals surge. The proof stops at arrivals that don't rise.
- That metering saves time. The only evidence is the simulated road, and no real line has been tried.
- That the example above prints what's shown. test/readme.sh runs it in a new project.
