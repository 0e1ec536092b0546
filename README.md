# metering
A conveyor, road or channel carries less once it becomes too crowded. This Stet package prevents that by choosing how fast each of its entrances lets items in, so that it stays just below congestion. When the queue at one entrance fills, the entrances upstream of it hold items back too.

You describe a **line** as a row of **sections**, and the **inlets** that feed them. At the end of each **period**, such as 30 seconds, you make a **report**. It has a **reading** for each section, and the length of the queue at each inlet. A reading is the section's **occupancy**, which is the percentage of it that items cover, and its **flow** in items an hour. The meter returns a **plan** for each inlet, which has a rate for the coming period and the time at which to release each item. It reads no clock and does no input or output.

## Running it
In your own Stet project, add the package with `stet add PATH/TO/THIS/FOLDER local/metering`. Then save this as src/main.stet, and run it with `stet run src/main.stet`.

```stet
import local/metering { Inlet, Line, Meter, Reading, Section }

fn main() {
  // Both lists run from upstream to downstream. Rates are items per hour, occupancies percent.
  var meter = Meter.new(Line {
    period: 30s,
    sections: [
      Section { capacity: 6000, critical_occupancy: 20 },
      Section { capacity: 5400, critical_occupancy: 18 },
    ],
    inlets: [
      Inlet { section: 0, min_rate: 200, max_rate: 900, queue_limit: 120 },
      Inlet { section: 1, min_rate: 200, max_rate: 900, queue_limit: 60 },
    ],
  })

  // At the end of each period, give a reading for each section and a queue length for each inlet.
  readings = [Reading { occupancy: 14.5, flow: 4350 }, Reading { occupancy: 21, flow: 5100 }]
  for inlet, plan in meter.update(readings, [25, 30]) {
    Console.print("inlet {inlet}: {plan.rate} an hour, at {plan.releases.times()}")
    if plan.recruited_for is some(section) { Console.print("  holding back for section {section}") }
  }
}
```
```
inlet 0: 200.000 an hour, at [18s]
  holding back for section 1
inlet 1: 567.090 an hour, at [6.348199s, 12.696398s, 19.044597s, 25.392795s]
```
The second section is too crowded, so its inlet is slowed. That inlet's queue is half full, so the first inlet holds back as well. Times count from the start of the coming period. At each one, let an item in if one is waiting.

To see this done period after period, run `stet run demo/main.stet` in this folder. It meters three ramps through rush hours on a simulated road. There, people spend 694 hours with the ramps open, 626 with each metered alone, and 507 when the ramps help each other.

Read [Limits](#limits) before you meter a real line.

## Terms
- A section's **peak** is the occupancy at which its flow is highest. The meter keeps an **estimate** of it, which starts at your guess, `critical_occupancy`. One section is more crowded than another if its occupancy is a larger share of its estimate.
- A section's **target** is the occupancy that the meter aims for, a little under the estimate. Its **room** is how much more it could carry before it reached the target, which is its capacity times that gap as a share of the estimate.
- A section or a queue is **lost** when the meter has no value to go by for it. An inlet's **fallback rate** is the rate that you give it for that case.
- A **manual rate** is one that you've set by hand for an inlet.
- An inlet is **idle** when its queue was 0 in each of the last ten reports. It's **passed by** while its queue is lost or it has a manual rate. Any other inlet is **in use**.
- An inlet's **stretch** is the sections that it **looks after**. They run from its own section up to the next one that's fed by an inlet in use, or else to the end of the line.
- An inlet's **bottleneck** is the most crowded section of its stretch that isn't lost.
- A queue's **overflow mark** is the length that it's kept under, which is 80% of its `queue_limit` by default. A queue is **nearly overflowing** if it's on course to pass that mark in the coming period.
- An **appeal** is an inlet's call for the inlets upstream of it to hold items back. A **recruit** is an inlet that's answering one.

## Calls
| Call | What it does |
|-|-|
| `Meter.new(line, tuning)` | It makes a meter. It fails with a `LineError` if an inlet feeds no section (`no_such_section`), is out of order (`out_of_order`), has its bounds reversed (`min_above_max`) or has a `fallback_rate` outside them (`fallback_out_of_bounds`). `tuning` is optional. |
| `meter.update(readings, queues)` | It returns a `Plan` for each inlet. It fails with a `ReportError` if a list is the wrong size. |
| `meter.update_with_unknowns(readings, queues)` | It does the same, but any reading or queue may be `none`. You can use either call for each report. |
| `meter.set_manual_rate(inlet, rate)` | It runs the inlet at that rate from the next accepted report. It fails with `ManualRateError.out_of_bounds(inlet)` if the rate is outside the inlet's bounds. |
| `meter.clear_manual_rate(inlet)` | It has the inlet metered again. It does nothing if there's no manual rate. |
| `meter.section_status(section)`, `meter.queue_status(inlet)` | They say whether it's `:live`, `:bridged` or `:lost`, as [When sensors fail](#when-sensors-fail) explains. |
| `meter.critical_occupancy(section)` | It returns the present estimate of that section's peak. |
| `plan.rate` | This is the inlet's rate for the coming period. |
| `plan.recruited_for` | If the inlet is a recruit, this is the bottleneck that it's holding back for. |
| `plan.is_relieving_queue` | It says whether the queue needs more than the inlet would otherwise have been given, even if `max_rate` then stops it. |
| `plan.is_falling_back` | It says whether the inlet's queue is lost, or all of its stretch is. |
| `plan.has_manual_rate` | It says whether the inlet had a manual rate when the plan was made, even if its queue raised that. |
| `plan.releases.count`, `.time(i)`, `.times()` | They say how many items may go, and when. |

A `Rate` is an exact decimal with three places, up to one item a microsecond, and a `Percent` has two places. Convert a sensor's float with `PerHour.from_float(x, :half_even)` or `Hundredths.from_float(x, :half_even)`, and check its range with `Rate.of` or `Percent.of`, since a value that's out of range panics where it's stored.

## How a rate is chosen
1. **Each section's peak is estimated.** The estimate moves toward the occupancy at which recent flow was highest. Light traffic is left out, and so is a jam that backs up from the next section, though the section is still metered. An estimate only falls if that flow was at least `min_peak_flow` percent of the section's `capacity`. Short of that flow, it doesn't rise toward slow traffic, which is taken for a jam. Traffic is slow if its flow for each point of occupancy is under two-thirds of that of the lightest traffic that counts.
2. **Crowding changes the last rate.** Each inlet steers its bottleneck toward the target, and cuts its rate when its stretch loses room. While the bottleneck is at 130% of its estimate or more, crowding never raises the rate. Looking after another inlet's sections isn't being recruited, and `recruited_for` doesn't show it.
3. **An appeal can lower the rate.** An inlet appeals when its queue is at half of its overflow mark and isn't empty, and its bottleneck is at 95% of the target. The nearest inlet upstream that isn't passed by then holds items back until its own queue is as full. More are recruited as each fills or is down to `min_rate`. A recruit that has had no queue drops straight to `min_rate`, so many can be recruited at once. The appeal ends when the queue is empty or the bottleneck is under 80% of the target, or under 95% if the inlet's last plan was at its `max_rate`.
4. **The queue can raise the rate.** A nearly overflowing queue is let out fast enough to stay under its mark, whatever crowding and appeals ask for.
5. **The bounds come last.** The rate stays between `min_rate` and `max_rate`, whatever else asks.

A change of rate takes about a period for each section to show. So that the rate settles, an inlet whose bottleneck is over two sections on acts on only 2 / distance of the gap to the target. While such a distant bottleneck is over its target, the inlet also cuts for any rise that's on its way there, unless a section on the way is lost. This needs no tuning.

| `Tuning` field | Default | Meaning |
|-|-|-|
| `target` | 92 | The target is this percentage of the estimate. |
| `gain` | 25 | Each period's change of rate aims to close this percentage of the bottleneck's gap from its target. |
| `damping` | 75 | It also aims to undo this percentage of the latest change in the least room of any section in the stretch. |
| `memory` | 480 | An estimate is made from this many busy readings. With 0, your guess stands. |
| `min_peak_flow` | 85 | A peak has to carry this percentage of `capacity` to lower an estimate, or to raise it toward slow traffic. With 0, any flow may. |
| `overflow_mark` | 80 | The overflow mark is this percentage of `queue_limit`. It's rounded down to whole items, and is always at least one under the limit. |
| `recruits_upstream` | true | If this is false, nobody is recruited, and a stretch ends at the next section that any inlet feeds, in use or not. |
| `bridged_reports` | 3 | The last known value stands in for this many unknown ones in a row. It may be 0. |
| `stuck_after` | 0 | A reading is taken to be stuck if it's the same as this many known ones before it. With 0, none is. |

## When sensors fail
Report a value that you don't have as `none`, and not as 0. Give an inlet a `fallback_rate` for when it has nothing to go by, or else it falls back on its `max_rate`.

```stet
import local/metering { Inlet, Line, Meter, Reading, Section }

fn main() {
  var meter = Meter.new(Line {
    period: 30s,
    sections: [Section { capacity: 6000, critical_occupancy: 20 }],
    inlets: [
      Inlet { section: 0, min_rate: 200, max_rate: 1800, queue_limit: 120, fallback_rate: 1000 },
    ],
  })

  _ = meter.update([Reading { occupancy: 20, flow: 5000 }], [10])

  // The section's detector goes down, but the queue is still counted.
  for _ in 0..4 {
    plan = meter.update_with_unknowns([none], [10])[0]
    Console.print("{meter.section_status(0).name}: {plan.rate}, falling back: {plan.is_falling_back}")
  }
}
```
```
bridged: 1560.000, falling back: false
bridged: 1440.000, falling back: false
bridged: 1320.000, falling back: false
lost: 1000.000, falling back: true
```
Each section and each queue has one of three statuses:
- It's **live** if the latest accepted report gave its value, unless that's stuck, as described below.
- It's **bridged** for up to `bridged_reports` unknown reports in a row after a live one. The last live value stands in, as if it were reported again, but nothing is learned from it.
- It's **lost** otherwise, as it is before its first value. When it comes back, it's read as a first report is. A section has then neither risen nor fallen, and a queue is steady, with as many arrivals as the last period's releases.

A reading is **stuck** if its occupancy is above 0, and both its occupancy and its flow equal those of the section's `stuck_after` previous known readings. Its section is lost at once, until a different reading comes. Queues are never stuck.

If all of an inlet's stretch is lost, it makes no appeal, and its fallback rate takes the place of what crowding asks for. Being recruited can still lower that, and its queue can still raise it.

An inlet whose queue is lost gets what crowding asks for, but no less than its fallback rate. It's passed by, so it makes no appeal and is never recruited, and an appeal goes on to the inlet before it.

## Setting a rate by hand
During roadworks or an incident, you can run any inlet at a rate of your own. Keep reporting and following its plans as usual, and the meter goes on learning and counting arrivals.

```stet
import local/metering { Inlet, Line, Meter, Reading, Section }

fn main() {
  var meter = Meter.new(Line {
    period: 30s,
    sections: [Section { capacity: 6000, critical_occupancy: 20 }],
    inlets: [Inlet { section: 0, min_rate: 200, max_rate: 1800, queue_limit: 120 }],
  })

  for report in 0..4 {
    if report == 1 { meter.set_manual_rate(0, 900) }
    if report == 3 { meter.clear_manual_rate(0) }
    plan = meter.update([Reading { occupancy: 24, flow: 5000 }], [10])[0]
    Console.print("{plan.rate}, manual: {plan.has_manual_rate}")
  }
}
```
```
1380.000, manual: false
900.000, manual: true
900.000, manual: true
480.000, manual: false
```
A manual rate applies from the next accepted report, until it's cleared or replaced, and holds whether the inlet's sections are crowded, clear or lost. Only the inlet's own queue can raise it, as [Limits](#limits) says. Once it's cleared, the inlet goes on from its last plan's rate.

Meanwhile the inlet is passed by, so it makes no appeal and is never recruited. It still takes its share of the change that its section needs, so other inlets that feed the same section don't make up for it.

## Limits
The only evidence that metering helps is the simulated road. No real line has been tried.

### Distant bottlenecks
**An inlet that's far from its bottleneck is slow to meet a rush,** and to reopen after one. This table gives the mean hours spent in 20 runs of the simulated road, with one ramp before a narrow section. The ramp has 1,200 arrivals an hour and a limit of 2,000, and demand from upstream climbs from 1,200 to 4,500 in half an hour.

| The narrow section is | Ramp open | Ramp metered |
|-|-|-|
| 3 sections on | 725 | 716 |
| 6 sections on | 860 | 951 |
| 20 sections on | 1,488 | 1,880 |

Whether a run jams is partly luck, and over 500 runs the figures at six sections are 850 and 901. So in a rush this steep, **metering from six sections away or more does worse than leaving the ramp open.** At twenty sections, a rate can also take several hundred reports to settle.

### The period and the queues
- Choose a period in which an item crosses about one section. A rate may not settle if items take much more than a period to cross each one.
- Fewer items should arrive at an inlet in a period than its queue can hold.
- Leave space above the overflow mark for one period's surge, since a surge is only seen after it has happened.
- A queue that needs more than `max_rate` may overflow.
- If a queue spills past its limit, count the spilled items too where you can. A count that stops at the limit may only earn one more release in each period.
- A queue at its mark is let out unevenly, which can start a jam.
- A lightly used inlet keeps earlier ones from metering its sections, since it isn't idle, and its queue never fills enough to appeal.
- Inlets that feed one section aren't staggered, and only the earlier helps the later.

### Estimates
- `capacity` has to be about right. A peak that carries less than `min_peak_flow` of it, as one might in heavy rain, can't bring an estimate down.
- Noise near capacity can mislead. If occupancies are more than about 5% out, steady traffic above that share can pass for a peak, and inlets are held back for nothing. Smooth such readings, or set `memory` to 0.
- A guess that's too low is only corrected if the line is seen to run busier than it. The meter doesn't explore, since that could congest the line, so the guess can stand for good.
- A short incident on a busy day can lower an estimate for good.
- A jam can raise an estimate if it's long and its flows are noisy, if it's near capacity, if it keeps two-thirds of the lighter traffic's speed, or once that traffic has been forgotten.
- A jam is only recognized as backing up while the next section reads over its own estimate, and the last section has no next one. Otherwise the flow that the jam lets through can pass for the peak.

### Failed sensors
- A lost queue can overflow if more arrive than its fallback rate. A bridged one can too, since it's taken to be steady while it may be growing.
- A real standstill can pass for a stuck reading.
- A failed sensor that reads 0 isn't noticed.
- The section before a lost or bridged one stops learning.

### Manual rates
**An inlet's own queue can raise its manual rate,** so tell your operators.
- A nearly overflowing queue is let out as fast as it needs, and the plan has `is_relieving_queue` set. So a manual rate can't keep an inlet shut while items arrive.
- If the overflow mark is under one period's releases, even an empty queue can count as nearly overflowing, so a low rate takes time to reach. Where `max_rate` is very large for the queue's limit, that can be over an hour. With a mark of no items, it may never be reached.
- While the queue is lost, the inlet gets the higher of its manual and fallback rates, and the plan has `is_falling_back` set. With no `fallback_rate`, that's `max_rate`.

### Time and memory
An update takes about 2.5 microseconds for each section, and a section keeps about 9 KB, as measured on a line of 10,000 with the default tuning. `times()` could run out of memory for billions of releases, and nothing below covers running out of memory.

## What's proved
`stet prove --thorough` proves that these hold for every line, tuning and report, by either update call. The promises on queues go by what the meter can see:
- A period's **arrivals** are counted as the queue's growth plus the releases that it was given. Unused releases count too, so even an empty queue can seem to need a high rate.
- What a queue **needs** is the rate that would end the coming period at its overflow mark, if as many arrived again.
- A bridged queue is taken to be as long as it last was, and one that's new or back from lost to be steady. A lost queue is only promised its fallback rate.

**Rates**
- Every rate is within its inlet's bounds.
- Unless an inlet is at its highest rate, it gets enough releases to end the period at or under its overflow mark, provided that each release finds an item waiting, and that no more arrive than in the last period.
- A queue that's reported full gets more releases than arrived in the last period, or else its inlet's highest rate.
- An inlet is idle just when its queue was 0, and not lost, in each of the last ten accepted reports.
- An inlet's stretch and its bottleneck are just as described above. So it's only ever slowed for a section that its items pass through.
- Within its bounds, a rate is the last one plus the inlet's share of the change that `gain` and `damping` ask for. The gain acts on its bottleneck, judged by that section's own estimate, capacity and distance, as described above. Damping acts on the change in the least room of any section in its stretch. If all of the stretch is lost, the fallback rate is used instead, and a manual rate takes the place of either.
- The exception is a rise while the bottleneck is at 130% of its estimate or more. A rate then only rises for its own queue, for its fallback rate if that queue is lost, or under a manual rate.
- While none of an inlet's sections is over its target, crowding only cuts its rate for room that has just been lost, and by no more than `damping` asks.
- Only being recruited lowers a rate from what's asked for. Only the inlet's own queue raises it, or its fallback rate if that queue is lost.
- `is_relieving_queue` is set just when the rate would otherwise have been too slow for the queue. The rate is then no higher than the queue needs.
- Readings from upstream of an inlet's section, and the queues of earlier inlets, never change its plan, then or later.

**Recruiting**
- An inlet is only recruited for a section that its items pass through and that's at 80% of the target or more, and only while a later inlet whose items also pass through it has a queue. With `recruits_upstream` off, none is.
- With it on, an inlet that isn't passed by always appeals when its queue isn't empty and is filled to half of the `overflow_mark` percentage, and its bottleneck is at 95% of the target. The nearest inlet before it that isn't passed by is then recruited, if there is one.
- While an inlet's queue is empty, or its bottleneck is under 80% of the target, it can only ask for help for a section that it has heard an appeal for. The same holds under 95% if its last plan was at its `max_rate`.
- An inlet that's passed by is never recruited. With recruiting on, it passes on just the appeal that it hears.
- An appeal never raises the rate that an inlet is given in that period, and does nothing to the plan of one that isn't recruited.

**Releases**
- In each period, the fraction carried in and what the rate earns equal the whole items released and the fraction carried out. So an inlet is never ahead of its rates, nor a whole item behind.
- Each release is inside its period, at the first microsecond by which the rate has earned it. Releases are no closer together than the rate allows, to within a microsecond, and between one period and the next, no closer than the higher of their rates allows.

**Estimates**
- A reading under half of a section's estimate, or one that's taken while the next section is over its own, changes neither the estimate nor what's remembered.
- An estimate starts at your guess, never rises past the highest occupancy that it remembers, and never falls past the lowest.
- An estimate only rises if one of the readings that it remembers carried more than another did at a lower occupancy.
- An estimate only falls if one of the readings that it remembers carried at least `min_peak_flow` of the section's capacity. The rest of where an estimate goes is only tested.

**Failed sensors**
- A section or a queue is live, bridged, lost or stuck just as described above, after any run of reports.
- No inlet is steered by a lost section, or recruited for one.
- An estimate only moves, and a reading is only remembered, in a report in which its section is live, and so is the next one, if there is one.
- An inlet whose queue is lost never runs under its fallback rate, and isn't relieving its queue.
- `is_falling_back` is set just when the inlet's queue is lost, or all of the sections that it looks after are.
- `update` answers just as `update_with_unknowns` does for the same values. With `stuck_after` at 0, it leaves every section and queue live, and no plan falling back.

**Manual rates**
- A manual rate is refused just when it's outside its inlet's bounds. The refusal names the inlet, and changes nothing.
- A new meter has none, and no report sets, changes or clears one. Setting or clearing one changes nothing else in the meter.
- `has_manual_rate` is set just when the inlet has one. It then runs at exactly that rate, unless it's relieving its queue or that queue is lost, and never under it.
- Neither crowding nor an appeal changes such an inlet's rate or its releases.

**Refusals and crashes**
- A line or a report is refused just for the reasons above, and a refused report changes nothing.
- `update` and `update_with_unknowns` never panic. Elsewhere, no arithmetic overflows and no index is out of range.

## What's checked at run time
A section, an inlet or a release that you name has to exist, and a number has to fit its type, such as `Rate` or `Percent`. A call that breaks one of these rules panics.

## What's only tested
`stet test --thorough --scripts` checks these on examples and on generated cases.

**Rates**
- The rates hold the line near its target.
- Uneven traffic on a clear line doesn't hold an inlet down. On stretches of up to 21 sections, a rate never falls by more than one swing of one section would cut it.
- A rate settles under steady demand. That's tested with the default gain and damping, up to twenty sections from the bottleneck, with exits and dead sensors, and with items crossing one to four sections a period.
- A queue doesn't overflow when arrivals surge, if there's space for the surge above its mark and its inlet can keep up. The proof stops at arrivals that don't rise.

**Recruiting**
- An appeal needs a queue at half of its mark and a bottleneck at 95% of the target to start, and lasts until one of the reasons above ends it. After that it has to be started again, as it does if its inlet has been passed by or all of its stretch has been lost.
- A recruit lets its queue fill as far as the one that appealed, and stays while the appeal reaches it. The next inlet is only recruited when it fills or is down to `min_rate`. Of two appeals, the one from the fuller queue goes on.
- The recent mean of an inlet's arrivals, which a recruit's rate is based on, stands still while its queue is lost, and goes on under a manual rate.

**Estimates**
- The estimate finds the peak. That's tested on four shapes of flow curve with noise in the flow, and on the simulated road, both at its narrow section and in those that the jam backs up into.
- One wild count among good ones doesn't pass for a peak, and an estimate doesn't rise toward slow traffic.

**The rest**
- The error that refuses a line or a report names the first thing that's wrong with it.
- Metering saves time on the demo's road, and about as much with a tenth of the values unknown. At a distant bottleneck, it costs no more than the table above says.
- The examples above print what's shown. test/readme.sh runs them in a new project.
