# Reviews

## 2027-01-09, after manual rates
One bug was found. I called the package from another project, with uneven traffic on stretches of 1 to 20 sections, surges on the demo's road, long and sudden jams, failed sensors, manual rates at short queues, the extremes of each type, and lines of up to 10,000 sections. Nothing panicked, and an update took the time that README.md gives.

Unless a case says otherwise, periods are 30 seconds and tuning is the default. Each section has a capacity of 6,000 and a guess of 20%, so its target is 18.4%. One inlet feeds section 0, with bounds of 200 and 1,800 and a limit of 120.

### Bug: an inlet that looks after several sections is driven to its lowest rate on a clear line
**Input.** Three sections, and a queue of 10. Every flow is 4,200. These three reports of occupancies are given in turn, as when a slightly denser group of items moves one section in each period:

| Report | Section 0 | Section 1 | Section 2 |
|-|-|-|-|
| 1, 4, 7, … | 12.5 | 15.5 | 14 |
| 2, 5, 8, … | 14 | 12.5 | 15.5 |
| 3, 6, 9, … | 15.5 | 14 | 12.5 |

**The right answer** is a rate that stays near 1,800. No section is ever over 15.5%, the line as a whole gets no busier, and SPEC.md has rates adjusted toward the peak. The meter does give 1,672 to 1,800 if all three sections read section 0's values, or if there's only that one. The owner called it a fault when these same three readings held an inlet back on a clear line (the ticket on false peaks).

**What it did.** The rates were 1,800, 1,680, 1,560 and so on, down to 200 at the 15th report, and stayed there. It's the same with `memory: 0`, so no estimate is to blame. With 600 arrivals an hour and a queue that starts empty, the queue reached its mark of 96 within 25 minutes and stayed there. So every item waits nearly ten minutes to enter a clear line.

It needs no exact pattern:
- Ten sections each read 14%, give or take up to 1.5 points at random, with 600 arrivals an hour. The queue averaged 54, and with twenty sections 78. With one section it averaged 0.
- On demo/road.stet, with 8 such sections, 900 arrivals an hour at the inlet, and an upstream demand drawn from 3,100 to 4,700 in each of 1,000 periods, the road never congests with the ramp open, and people spend 1,609 hours. With the meter they spend 2,316, and the queue averages 86. With `damping: 0` it's 1,609 again.

An inlet comes to look after more sections whenever the next ones are idle, have manual rates or have lost their queues. The proved rule on how a rate is chosen allows all of this.

### For the owner to decide
README.md or NOTES.md allows each of these, but each could hurt a user.
1. **A jam can raise an estimate into the jam, with no noise at all.** 60 reports of 11% with a flow of 3,300, and then 60 of 25% with 4,000, take the estimate from 20% to 25%. If the jam then eases to 22% with 3,900, the inlet is opened to 1,800, into a section that's past its peak and carrying 65% of its capacity. The estimate was still 25% after 2,000 more reports at 11%. Should a rise need a flow near capacity, as a fall does?
2. **So can noise in a long jam.** After an ordinary rush, occupancy climbs from 22% to 52% over six hours, with flows of about 5,100 that are up to 10% out. In six runs of eight, an estimate of 20% ended between 27% and 34%. With flows up to 3% out, it held.
3. **A manual rate can't keep an inlet shut.** With `min_rate` 0, a manual rate of 0, 600 arrivals an hour and the section at 40%, items are let in from the 20th report on, and then at the full 600. This and the next are open questions in NOTES.md.
4. **A failed queue sensor opens a manual inlet fully.** With a manual rate of 200, no `fallback_rate` and the section at 40%, the fourth unknown queue in a row gives 1,800.
5. **A manual rate can take far more than the "few periods" that README.md gives,** even though nothing arrives and the queue is always 0. With a `max_rate` of 36,000, a limit of 10 and periods of a minute, a manual rate of 200 was first given after 74 minutes. With `max_rate` at its highest, to mean no limit, it was nowhere near after 2,000 reports. With a limit of 1, the rate stayed at 1,800.
6. **A standstill can open an inlet fully.** With `stuck_after: 3` and no `fallback_rate`, readings of 100% with no flow give 200 three times, and then 1,800.
7. **Noise near capacity lowers an estimate.** Readings of 16%, 18% and 20% in turn, each with a flow of 5,200, take it from 20% to 16%.
8. **A bridged queue can overflow.** With a limit of 30, 1,200 arrivals an hour, the section at 40% and the third to fifth queues unknown, the real queue reached 42.

## 2027-01-09, a second look
One more bug was found. I looked where the review above didn't: at steady traffic with exact sensors, bottlenecks far from their inlets, queues that stay at their marks, lightly used and shared inlets, and long appeals. The defaults are as above.

These gave no trouble:
- Over 200 rush hours in a row on the demo's road, the narrows' estimate ended within 0.4 of a point of its peak. It was also found from guesses of 8% to 50%.
- README.md's way of converting floats, the texts of refusals, and a copy of a running meter all work from another project.
- An update of 100,000 inlets, on one section or on one each, takes about 10 ms. The time grows with `memory`, to about 30 microseconds a section at 20,160.

### Bug: an inlet that's far from its bottleneck swings between its bounds, and jams it
**Input.** Six sections, with `memory: 0` and a queue of 10. Sections 0 to 4 have a capacity of 9,000 and a guess of 30%. Section 5, the narrows, has 5,400 and 18%, and is always the most crowded. Items move one section in each period, as README.md advises:
- In the first report, every flow is 4,600.
- In each later one, section 0's flow is 4,000 plus the last plan's rate, and each other section's is what the one before it last reported.
- Each occupancy is its flow divided by 300. There's no noise.

**The right answer** is a rate that settles near 968, which holds the narrows at their target of 16.56%. Demand never changes, and SPEC.md has the line held just below congestion. The meter does settle there if the narrows are section 3 or nearer.

**What it did.** In reports 601 to 1,200, the rate was still swinging between 200 and 1,800. The narrows reached 19.33%, and were past their peak in 172 of those 600. It's worse with more sections. If those before the narrows have 6,000 and 20%, the rate swings between 617 and 1,267, or between 200 and 1,413 with ten of them.

On demo/road.stet, the swings start real jams. I used the same two kinds of section, with one more wide one after the narrows, a steady 4,000 from upstream, 1,200 arrivals an hour and a limit of 2,000. Each run had 60 periods at a manual rate of 968, and then 480 more. A jam is the narrows going over 22%.

| The narrows are section | Runs that jam, of 20, if the manual rate stays | If it's cleared | Mean hours spent |
|-|-|-|-|
| 6 | 0 | 0 | 3,304 and 3,313 |
| 8 | 0 | 4 | 3,483 and 3,751 |
| 10 | 0 | 20 | 3,735 and 5,440 |
| 20 | 0 | 20 | 4,802 and 7,113 |

With `gain: 5` and `damping: 20`, the first input settles and none of these runs jams. But nothing tells a user that the tuning depends on this distance, and it changes by itself whenever a later inlet goes idle, gets a manual rate or loses its queue. This isn't the bug above, which needs uneven readings and a most crowded section that keeps changing.

### For the owner to decide
README.md or NOTES.md allows each of these, but each could hurt a user. The numbers go on from the list above.

9. **A queue at its mark makes even arrivals uneven, which can start a jam.** With the section at 24%, arrivals of 7 and 8 in turn give rates of 720 and 1,080 in turn. I tried the demo's road with exact sensors and evenly spaced arrivals: 900 an hour, straight into narrows of 5,400 and 18%, with upstream demand climbing to 4,400. With the ramp open it never jams, and people spend 199 hours in 480 periods. With the meter it jams 19 periods after the queue reaches its mark, and they spend 3,105.
10. **A 90-second incident on a busy day can lower an estimate for good.** 61 reports of 17.2% with a flow of 5,160, three of 21% with 3,000, and then 17.2% again take it from 20% to 17.2%. The rate goes from 1,800 to 200, in the same traffic as before, and both were unchanged 3,000 reports later.
11. **A lightly used inlet still turns off metering for the sections after it.** It isn't idle, and its queue never fills enough to appeal. If it feeds a section at 35%, and its queue is 1 in every tenth report and otherwise 0, the inlet before it stays at 1,800. On demo/road.stet, with 180 arrivals an hour at the narrows' inlet and 1,400 at one three sections before it, 16 rush hours of 20 jammed. None did when it had a manual rate of 200, so that the inlet before it looked past it.
12. **A recruit can stay shut on a clear line.** Two sections each have an inlet, and inlet 0 has a `min_rate` of 0 and no more arrivals. One report of 10% and 18%, with queues of 40 and 48, starts an appeal. Then the readings are 10% and 15%, and inlet 1 runs at 1,800 with a queue of 1. After 1,000 reports, inlet 0's rate was 0, and 27 items were still waiting.
13. **Stop-and-go traffic opens an inlet fully in every other period.** Readings of 50% and 35% in turn give 200 and 1,800 in turn, so the mean rate is 1,000 in a jam that never clears.
14. **Two inlets on one section aren't treated alike, or staggered.** At 20%, queues of 10 and 90 have the first recruited, but 90 and 10 have nobody recruited. With equal bounds and queues, they release their items at the same microseconds.
