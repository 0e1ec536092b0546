# metering
A Stet package that sets the entry rates of the inlets along one conveyor, road or channel, to hold it just below congestion. You describe the line, and report occupancy, flow and queue lengths once a period. It returns each inlet's rate, and the time at which to release each item. It reads no clock and uses no ports.

Add it with `stet add PATH/TO/THIS/FOLDER local/metering`.

```stet
import local/metering { Inlet, Line, Meter, Reading, Section }

fn main() {
  // Both lists run from upstream to downstream. Rates are items per hour, occupancies percent.
  var meter = Meter.new(Line {
    period: 30s,
    sections: [
      Section { capacity: 6000, critical_occupancy: 20 },
      Section { capacity: 5400, critical_occupancy: 18 },
    ],
    inlets: [
      Inlet { section: 0, min_rate: 200, max_rate: 900, queue_limit: 120 },
      Inlet { section: 1, min_rate: 200, max_rate: 900, queue_limit: 60 },
    ],
  })

  // At the end of each period, give a reading for each section and a queue length for each inlet.
  readings = [Reading { occupancy: 14.5, flow: 4350 }, Reading { occupancy: 21, flow: 5100 }]
  for inlet, plan in meter.update(readings, [25, 30]) {
    Console.print("inlet {inlet}: {plan.rate} an hour, at {plan.releases.times()}")
    if plan.recruited_for is some(section) { Console.print("  holding back for section {section}") }
  }
}
```
```
inlet 0: 200.000 an hour, at [18s]
  holding back for section 1
inlet 1: 567.090 an hour, at [6.348199s, 12.696398s, 19.044597s, 25.392795s]
```
Times count from the start of the coming period. At each one, let an item in if one is waiting.

demo/main.stet runs this loop through rush hours on a simulated road. There, the time that people spend is 694 hours with the ramps open, 626 with each metered alone, and 507 with recruiting.

## Calls
| Call | What it does |
|-|-|
| `Meter.new(line, tuning)` | Makes a meter. It fails with a `LineError` if an inlet feeds no section, is out of order, has its bounds reversed or has a `fallback_rate` outside them. `tuning` is optional. |
| `meter.update(readings, queues)` | Returns a `Plan` for each inlet. It fails with a `ReportError` if a list is the wrong size. |
| `meter.update_with_unknowns(readings, queues)` | The same, but any reading or queue may be `none`. You can use either call for each report. |
| `meter.set_manual_rate(inlet, rate)` | Runs the inlet at that rate from the next accepted report. It fails with `ManualRateError.out_of_bounds(inlet)` if the rate is outside the inlet's bounds. |
| `meter.clear_manual_rate(inlet)` | Has the inlet metered again. It does nothing if there's no manual rate. |
| `meter.section_status(section)`, `meter.queue_status(inlet)` | Whether it's `:live`, `:bridged` or `:lost`. |
| `meter.critical_occupancy(section)` | The present estimate of the occupancy at which that section's flow peaks. |
| `plan.rate`, `plan.recruited_for`, `plan.is_relieving_queue` | The rate, the bottleneck that the inlet is holding back for, and whether its own queue needs more than it would otherwise have been given, even if `max_rate` then stops it. |
| `plan.is_falling_back` | Whether the inlet's queue is lost, or all the sections that it looks after are. |
| `plan.has_manual_rate` | Whether the inlet had a manual rate when the plan was made, even if its queue raised that. |
| `plan.releases.count`, `.time(i)`, `.times()` | How many items may go, and when. |

A `Rate` is an exact decimal with three places, up to one item a microsecond, and a `Percent` has two places. Convert a sensor's float with `PerHour.from_float(x, :half_even)` or `Hundredths.from_float(x, :half_even)`, and check its range with `Rate.of` or `Percent.of`, since a value that's out of range panics where it's stored.

## How a rate is chosen
1. **The peak.** Each section's estimate starts at your `critical_occupancy`, and moves toward the occupancy at which recent flow was highest. Light traffic is left out, and so is a jam that backs up from the next section, and any report in which either section isn't live. It only falls if that flow was at least `min_peak_flow` percent of the section's `capacity`. Short of that flow, it doesn't rise toward an occupancy whose flow for each point is under two-thirds of that of the lightest traffic that counts, since that's taken for a jam.
2. **Crowding.** An inlet looks after the sections from its own up to the next one that's fed by an inlet in use, and steers the most crowded of them toward a target just under its peak. It does so more calmly if that section is over two sections on. While that section is at 130% of its estimate or more, crowding never raises the rate. An inlet is idle, and not in use, when its queue was 0 in each of the last ten reports. Looking after its sections isn't being recruited, and `recruited_for` doesn't show it.
3. **Recruiting.** If its queue fills while that section is crowded, the next inlet upstream holds items back until its own queue is as full. More are recruited as each runs out of room or is down to `min_rate`. A recruit that has had no queue drops straight to `min_rate`, so many can be recruited at once. An inlet with no queue starts no appeal. One ends when the queue is empty or the section is under 80% of the target, or under 95% if the inlet's last plan was at its `max_rate`.
4. **Overflow.** A queue that's on course to pass its overflow mark is let out fast enough to stay under it, whatever 2 and 3 ask for.
5. **Bounds.** The rate stays between `min_rate` and `max_rate`, whatever else asks.

| `Tuning` field | Default | Meaning |
|-|-|-|
| `target` | 92 | The occupancy to hold, as a percentage of the peak's |
| `gain`, `damping` | 25, 75 | How hard a rate reacts to the gap from the target, and to a change in occupancy |
| `memory` | 480 | How many busy readings an estimate is made from. With 0, your guess stands |
| `min_peak_flow` | 85 | The percentage of `capacity` that a peak has to carry to lower an estimate, or to raise it toward slow traffic. With 0, any flow may |
| `overflow_mark` | 80 | The percentage of `queue_limit` that a queue is kept under. In items, the mark is always at least one under the limit |
| `recruits_upstream` | true | Whether inlets help each other. If not, nobody looks after an idle inlet's sections either, nor those of one whose queue is lost or that has a manual rate |
| `bridged_reports` | 3 | For how many unknown reports in a row the last live value stands in. It may be 0 |
| `stuck_after` | 0 | A reading is stuck if it's the same as this many known ones before it. With 0, none is |

Choose a period in which an item crosses about one section, and in which fewer items arrive at an inlet than its queue can hold. Leave room above the overflow mark for one period's surge, since a surge is only seen after it has happened. If a queue spills past its limit, count the spilled items too where you can. A count that stops at the limit may only earn one more release in each period.

`capacity` has to be about right, since a peak that carries less than `min_peak_flow` of it, as one might in heavy rain, isn't learned: it can't bring an estimate down. Noise near capacity can still mislead. If occupancies are more than about 5% out, steady traffic above that share can pass for a peak, and inlets are held back for nothing, so smooth the readings or set `memory` to 0. A guess that's too low is only corrected if the line is seen to run busier than it.

An update takes about 2.5 microseconds for each section, and a section keeps about 9 KB, as measured on a line of 10,000.

### Distant bottlenecks
A change of rate takes about a period for each section to show. So that the rate settles, an inlet whose bottleneck is over two sections on acts on only 2 / distance of the gap to the target. While the bottleneck is over its target, it also cuts for any rise that's on its way there, unless a section on the way is lost. This needs no tuning.

**The cost is that such an inlet is slower to meet a rush,** and to reopen after one. On the simulated road, with 1,200 arrivals an hour, a limit of 2,000, and upstream demand that climbs from 1,200 to 4,500 in half an hour, these are the mean hours spent in 20 runs:

| The narrows are | Ramp open | The earlier meter, which didn't settle | This meter |
|-|-|-|-|
| 3 sections on | 725 | 603 | 716 |
| 6 sections on | 860 | 787 | 951 |
| 20 sections on | 1,488 | 1,478 | 1,880 |

At six sections that's 21% more than before. Whether a run jams is partly luck, and over 500 runs the figures there are 850, 792 and 901, or 14% more. So in a rush this steep, metering from six sections away or more does worse than leaving the ramp open.

### Limits
- Noisy flows in a long jam can raise an estimate, and a short incident on a busy day can lower one for good.
- A jam can also raise an estimate if it's near capacity, if it keeps two-thirds of the lighter traffic's speed, or once that traffic has been forgotten.
- A queue at its mark is let out unevenly, which can start a jam.
- A lightly used inlet keeps earlier ones from metering its sections, since it isn't idle, and its queue never fills enough to appeal.
- Inlets that feed one section aren't staggered, and only the earlier helps the later.
- A rate may not settle if items take much more than a period to cross each section.

## When sensors fail
Report a value that you don't have as `none`, and not as 0. Give an inlet a `fallback_rate` for when it has nothing to go by, or else it falls back on its `max_rate`.

```stet
import local/metering { Inlet, Line, Meter, Reading, Section }

fn main() {
  var meter = Meter.new(Line {
    period: 30s,
    sections: [Section { capacity: 6000, critical_occupancy: 20 }],
    inlets: [
      Inlet { section: 0, min_rate: 200, max_rate: 1800, queue_limit: 120, fallback_rate: 1000 },
    ],
  })

  _ = meter.update([Reading { occupancy: 20, flow: 5000 }], [10])

  // The section's detector goes down, but the queue is still counted.
  for _ in 0..4 {
    plan = meter.update_with_unknowns([none], [10])[0]
    Console.print("{meter.section_status(0).name}: {plan.rate}, falling back: {plan.is_falling_back}")
  }
}
```
```
bridged: 1560.000, falling back: false
bridged: 1440.000, falling back: false
bridged: 1320.000, falling back: false
lost: 1000.000, falling back: true
```
Each section and each queue is one of these:
- **Live,** if the latest accepted report gave its value, unless it's stuck.
- **Bridged,** for up to `bridged_reports` unknown reports in a row after a live one. The last live value stands in, as if it were reported again, but nothing is learned from it.
- **Lost** otherwise, as it is before its first value. When it comes back, it's read as a first report is: no rise or fall in occupancy, and a steady queue whose arrivals were the last period's releases.

A reading is stuck if its occupancy is above 0, and both its occupancy and its flow equal those of the section's `stuck_after` previous known readings. Its section is lost at once, until a different reading comes. Queues are never stuck.

An inlet steers by, and appeals for, the most crowded of its sections that isn't lost. If all of them are, its fallback rate takes the place of what crowding asks for. Being recruited can still lower that, and its queue can still raise it.

An inlet whose queue is lost gets what crowding asks for, but no less than its fallback rate. It makes no appeal and is never recruited. An appeal passes it by, and earlier inlets look past it as they do an idle one.

These are the limits:
- A lost queue can overflow if more arrive than its fallback rate. A bridged one can too, since it's taken to be steady while it may be growing.
- A real standstill can pass for a stuck reading.
- A failed sensor that reads 0 isn't noticed.
- The section before a lost one stops learning, as it does before a bridged one.

If a program that was written before fallback rates matches every case of `LineError`, it needs an arm for `:fallback_out_of_bounds`.

## Setting a rate by hand
During roadworks or an incident, you can run any inlet at a rate of your own. Keep reporting and following its plans as usual, and the meter goes on learning and counting arrivals.

```stet
import local/metering { Inlet, Line, Meter, Reading, Section }

fn main() {
  var meter = Meter.new(Line {
    period: 30s,
    sections: [Section { capacity: 6000, critical_occupancy: 20 }],
    inlets: [Inlet { section: 0, min_rate: 200, max_rate: 1800, queue_limit: 120 }],
  })

  for report in 0..4 {
    if report == 1 { meter.set_manual_rate(0, 900) }
    if report == 3 { meter.clear_manual_rate(0) }
    plan = meter.update([Reading { occupancy: 24, flow: 5000 }], [10])[0]
    Console.print("{plan.rate}, manual: {plan.has_manual_rate}")
  }
}
```
```
1380.000, manual: false
900.000, manual: true
900.000, manual: true
480.000, manual: false
```
A manual rate applies from the next accepted report, until it's cleared or replaced, and holds whether the inlet's sections are crowded, clear or lost. Once it's cleared, the inlet goes on from its last plan's rate.

Meanwhile the inlet makes no appeal and is never recruited. An appeal passes it by, and with recruiting on, earlier inlets look past it as they do an idle one. It still takes its share of its section's correction, so other inlets that feed the same section don't make up for it.

**Its own queue can still raise the rate,** so tell your operators:
- A nearly overflowing queue is let out as fast as it needs, and the plan has `is_relieving_queue` set. If the overflow mark is under one period's releases, even an empty queue can count as that, so a low rate takes time to reach. Where `max_rate` is very large for the queue's limit, that can be over an hour. With a mark of no items, it may never be reached.
- While the queue is lost, the inlet gets the higher of its manual and fallback rates, and the plan has `is_falling_back` set. With no `fallback_rate`, that's `max_rate`.

If a program that was written before manual rates has a pattern that lists every field of `Plan`, it needs `has_manual_rate` or `..` too.

## What's proved
These hold for every line, tuning and report, by either call. The promises on queues go by what the meter can see:
- A period's **arrivals** are counted as the queue's growth plus the releases that it was given. Unused releases count too, so even an empty queue can seem to need a high rate.
- What a queue **needs** is the rate that would end the coming period at its overflow mark, if as many arrived again.
- A bridged queue is taken to be as long as it last was, and one that's new or back from lost to be steady. A lost queue is only promised its fallback rate.

**Rates**
- Every rate is within its inlet's bounds.
- Unless an inlet is at its highest rate, it gets enough releases to end the period at or under its overflow mark, provided that each release finds an item waiting, and that no more arrive than in the last period.
- A queue that's reported full gets more releases than arrived in the last period, or else its inlet's highest rate.
- An inlet is idle just when its queue was 0, and not lost, in each of the last ten accepted reports.
- An inlet looks after the sections from its own up to the next one that another inlet feeds. With `recruits_upstream` on, it looks past inlets that are idle, have manual rates or have lost their queues. So it's only ever slowed for a section that its items pass through.
- Within its bounds, a rate is the last one plus the inlet's share of the change that `gain` and `damping` ask for. The gain acts on the most crowded of its sections that isn't lost, judged by that section's own estimate and capacity, and as "Distant bottlenecks" says. Damping acts on the change in the least room that any of them has under its target. If all of them are lost, the fallback rate is used instead, and a manual rate takes the place of either.
- The exception is a rise while that most crowded section is at 130% of its estimate or more. A rate then only rises for its own queue, for its fallback rate if that queue is lost, or under a manual rate.
- While none of an inlet's sections is over its target, crowding only cuts its rate for room that has just been lost, and by no more than `damping` asks.
- Only being recruited lowers a rate from there. Only the inlet's own queue raises it, or its fallback rate if that queue is lost.
- `is_relieving_queue` is set just when the rate would otherwise have been too slow for the queue. The rate is then no higher than the queue needs.
- Readings from upstream of an inlet's section, and the queues of earlier inlets, never change its plan, then or later.

**Recruiting**
- An inlet is only recruited for a section that its items pass through and that's at 80% of the target or more, and only while a later inlet, also upstream of that section, has a queue. With `recruits_upstream` off, none is.
- With it on, an inlet always appeals for help when its queue isn't empty and is filled to half of the `overflow_mark` percentage, and its most crowded section is at 95% of the target. The nearest inlet before it is then recruited, if there is one. Inlets that have manual rates or lost queues neither appeal nor count as the nearest. That nothing less starts an appeal is only tested.
- An appeal never raises the rate that an inlet is given in that period, and does nothing to the plan of one that isn't recruited.

**Releases**
- In each period, the fraction carried in and what the rate earns equal the whole items released and the fraction carried out. So an inlet is never ahead of its rates, nor a whole item behind.
- Each release is inside its period, at the first microsecond by which the rate has earned it. Releases are no closer together than the rate allows, to within a microsecond, and between one period and the next, no closer than the higher of their rates allows.

**Estimates**
- A reading under half of a section's estimate, or one that's taken while the next section is over its own, changes neither the estimate nor what's remembered.
- An estimate starts at your guess, never rises past the highest occupancy that it remembers, and never falls past the lowest.
- An estimate only rises if one of the readings that it remembers carried more than another did at a lower occupancy. That it doesn't rise toward slow traffic is only tested.
- An estimate only falls if one of the readings that it remembers carried at least `min_peak_flow` of the section's capacity. That one wild count isn't enough is only tested, like the rest of where an estimate goes.

**Failed sensors**
- A section or a queue is live, bridged, lost or stuck just as described above, after any run of reports.
- No inlet is steered by a lost section, or recruited for one.
- An estimate only moves, and a reading is only remembered, in a report in which its section is live, and so is the next one, if there is one.
- An inlet whose queue is lost never runs under its fallback rate, is never recruited, isn't relieving its queue, and passes on just the appeal that it hears.
- `is_falling_back` is set just when the inlet's queue is lost, or all of the sections that it looks after are.
- `update` answers just as `update_with_unknowns` does for the same values. With `stuck_after` at 0, it leaves every section and queue live, and no plan falling back.

**Manual rates**
- A manual rate is refused just when it's outside its inlet's bounds. The refusal names the inlet, and changes nothing.
- A new meter has none, and no report sets, changes or clears one. Setting or clearing one changes nothing else in the meter.
- `has_manual_rate` is set just when the inlet has one. It then runs at exactly that rate, unless it's relieving its queue or that queue is lost, and never under it.
- Neither crowding nor an appeal changes such an inlet's rate or its releases. It's never recruited, and passes on just the appeal that it hears.

**Refusals and crashes**
- A line or a report is refused just for the reasons above, and a refused report changes nothing.
- `update` and `update_with_unknowns` never panic. Elsewhere, no arithmetic overflows and no index is out of range. Neither covers running out of memory, as `times()` could for billions of releases.

## What's checked at run time
- That a section, an inlet or a release that you name exists, and that a number fits its type, such as `Rate` or `Percent`. A call that breaks one of these panics.

## What's only tested
- That the estimate finds the peak. It's tested on four shapes of flow curve with noise in the flow, with one wild count among good ones, and on the simulated road, both at the narrows and in the sections that its jam backs up into. A jam is only recognized as backing up while the next section reads over its own estimate, and the last section has no next one. Otherwise the flow that the jam lets through can pass for the peak.
- That the rates hold the line near its target.
- That uneven traffic on a clear line doesn't hold an inlet down. On stretches of up to 21 sections, a rate never falls by more than one swing of one section would cut it.
- That a rate settles under steady demand. It's tested with the default gain and damping, up to twenty sections from the bottleneck, with exits and dead sensors, and with items crossing one to four sections a period. At twenty, it can take several hundred reports.
- That an appeal ends when its inlet is fully open and its section is under 95% of the target.
- How far a recruit is slowed, when the one after it is recruited, that recruits stay while an appeal lasts, and which of two appeals goes on.
- That an appeal which a lost queue has ended has to be started again, and that the queue's mean of arrivals is as it was when it comes back.
- The same of an appeal that a manual rate has ended, and that the mean of arrivals goes on under one.
- That a meter that has never had a manual rate gives every plan and estimate as it did before they were added. What's proved above holds for it as before, and the earlier tests give the same answers.
- That a queue doesn't overflow when arrivals surge. The proof stops at arrivals that don't rise.
- That metering saves time on the demo's road, and about as much with a tenth of the values unknown, and what it costs at a distant bottleneck. The only evidence is the simulated road, and no real line has been tried.
- That the examples above print what's shown. test/readme.sh runs them in a new project.
