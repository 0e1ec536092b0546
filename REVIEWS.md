# Reviews

## 2027-01-09, after manual rates
One bug was found. I called the package from another project, with uneven traffic on stretches of 1 to 20 sections, surges on the demo's road, long and sudden jams, failed sensors, manual rates at short queues, the extremes of each type, and lines of up to 10,000 sections. Nothing panicked, and an update took the time that README.md gives.

Unless a case says otherwise, periods are 30 seconds and tuning is the default. Each section has a capacity of 6,000 and a guess of 20%, so its target is 18.4%. One inlet feeds section 0, with bounds of 200 and 1,800 and a limit of 120.

### Bug: an inlet that looks after several sections is driven to its lowest rate on a clear line
**Input.** Three sections, and a queue of 10. Every flow is 4,200. These three reports of occupancies are given in turn, as when a slightly denser group of items moves one section in each period:

| Report | Section 0 | Section 1 | Section 2 |
|-|-|-|-|
| 1, 4, 7, … | 12.5 | 15.5 | 14 |
| 2, 5, 8, … | 14 | 12.5 | 15.5 |
| 3, 6, 9, … | 15.5 | 14 | 12.5 |

**The right answer** is a rate that stays near 1,800. No section is ever over 15.5%, the line as a whole gets no busier, and SPEC.md has rates adjusted toward the peak. The meter does give 1,672 to 1,800 if all three sections read section 0's values, or if there's only that one. The owner called it a fault when these same three readings held an inlet back on a clear line (the ticket on false peaks).

**What it did.** The rates were 1,800, 1,680, 1,560 and so on, down to 200 at the 15th report, and stayed there. It's the same with `memory: 0`, so no estimate is to blame. With 600 arrivals an hour and a queue that starts empty, the queue reached its mark of 96 within 25 minutes and stayed there. So every item waits nearly ten minutes to enter a clear line.

It needs no exact pattern:
- Ten sections each read 14%, give or take up to 1.5 points at random, with 600 arrivals an hour. The queue averaged 54, and with twenty sections 78. With one section it averaged 0.
- On demo/road.stet, with 8 such sections, 900 arrivals an hour at the inlet, and an upstream demand drawn from 3,100 to 4,700 in each of 1,000 periods, the road never congests with the ramp open, and people spend 1,609 hours. With the meter they spend 2,316, and the queue averages 86. With `damping: 0` it's 1,609 again.

An inlet comes to look after more sections whenever the next ones are idle, have manual rates or have lost their queues. The proved rule on how a rate is chosen allows all of this.

### For the owner to decide
README.md or NOTES.md allows each of these, but each could hurt a user.
1. **A jam can raise an estimate into the jam, with no noise at all.** 60 reports of 11% with a flow of 3,300, and then 60 of 25% with 4,000, take the estimate from 20% to 25%. If the jam then eases to 22% with 3,900, the inlet is opened to 1,800, into a section that's past its peak and carrying 65% of its capacity. The estimate was still 25% after 2,000 more reports at 11%. Should a rise need a flow near capacity, as a fall does?
2. **So can noise in a long jam.** After an ordinary rush, occupancy climbs from 22% to 52% over six hours, with flows of about 5,100 that are up to 10% out. In six runs of eight, an estimate of 20% ended between 27% and 34%. With flows up to 3% out, it held.
3. **A manual rate can't keep an inlet shut.** With `min_rate` 0, a manual rate of 0, 600 arrivals an hour and the section at 40%, items are let in from the 20th report on, and then at the full 600. This and the next are open questions in NOTES.md.
4. **A failed queue sensor opens a manual inlet fully.** With a manual rate of 200, no `fallback_rate` and the section at 40%, the fourth unknown queue in a row gives 1,800.
5. **A manual rate can take far more than the "few periods" that README.md gives,** even though nothing arrives and the queue is always 0. With a `max_rate` of 36,000, a limit of 10 and periods of a minute, a manual rate of 200 was first given after 74 minutes. With `max_rate` at its highest, to mean no limit, it was nowhere near after 2,000 reports. With a limit of 1, the rate stayed at 1,800.
6. **A standstill can open an inlet fully.** With `stuck_after: 3` and no `fallback_rate`, readings of 100% with no flow give 200 three times, and then 1,800.
7. **Noise near capacity lowers an estimate.** Readings of 16%, 18% and 20% in turn, each with a flow of 5,200, take it from 20% to 16%.
8. **A bridged queue can overflow.** With a limit of 30, 1,200 arrivals an hour, the section at 40% and the third to fifth queues unknown, the real queue reached 42.
