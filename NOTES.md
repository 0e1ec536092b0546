# Notes
README.md explains the terms that are used here.

## Open questions
None.

## What must always hold
1. An inlet is never given a rate outside its bounds.
2. A nearly overflowing queue that isn't lost is let out as fast as it needs, and one that's reported full gets more releases than arrived in the last period. Only its inlet's highest rate limits that, however crowded the line is and whoever it is helping.
3. Nothing upstream of an inlet changes its plan. Apart from its own manual rate, it's only ever slowed, or recruited, for a section that its items pass through.
4. Releases are whole items, and no fraction of an item is lost or made up between periods. They never come in a burst: each goes inside its period, as soon as the rate has earned it and no sooner.
5. A report that is refused changes nothing, and doesn't count toward a gap or a stuck reading.
6. An appeal only ever slows an inlet, and only one whose plan says that it's recruited.
7. Only live readings move an estimate. One that's under half of the estimate never moves it, nor pushes out what busier periods taught.
8. An estimate never rises unless flow has been seen to rise with occupancy. It never falls unless the section is remembered to have carried the tuned share of its capacity.
9. No inlet is steered by a lost section, or recruited for one.
10. An inlet whose queue is lost never runs under its fallback rate.
11. With nothing unknown and `stuck_after` at 0, nothing is bridged, lost or falling back after a report.
12. Neither crowding nor an appeal changes the rate of an inlet that has a manual rate.
13. Uneven traffic doesn't hold an inlet down while none of its sections is over its target.
14. Under steady demand a rate settles, even twenty sections from its bottleneck.
15. Crowding never raises a rate while the inlet's bottleneck is at 130% of its estimate or more.

## Other rules

### Queues and releases
- An inlet starts from its highest rate, and the first report is read as if items had been arriving at that rate.
- While a queue is empty, its inlet's releases fall by at most the overflow mark's worth of items in each period. A mark of no items, as when `queue_limit` is 1, is accepted, and the inlet is then hardly metered.
- A release that finds no item waiting isn't saved. Only the fraction of an item is carried, since saved-up releases would let a burst onto the line.

### Crowding
- If two sections tie as the most crowded, the bottleneck is the one downstream.
- Damping judges both reports by the present estimates and the present stretch, so a change of either isn't a loss of room. It isn't scaled by distance.
- A bottleneck's distance is how many sections it lies past the inlet's own, counting lost ones.
- The rise that's on its way to a distant bottleneck is the net rise since the last report of the sections from the inlet's own up to the bottleneck, in the same units as room. The gain acts on it. It counts for at most three times what the bottleneck is over its target, and never raises a rate.
- A rate may rise while its bottleneck is still jammed, if the jam is easing fast and is under 130% of the estimate. A rise that's withheld at 130% or more isn't saved for later.
- Inlets that feed the same section share its change of rate equally, even if some are passed by, and the one that's listed first counts as upstream. A fallback rate isn't shared. Inlets that feed different sections may steer by one bottleneck, and then each makes the whole change.
- An inlet has a stretch whether or not it's in use. Sections before the first inlet are estimated, but steer nothing.
- The ten reports that make an inlet idle include the present one, so none is idle before the tenth. A bridged 0 counts, and so does a 0 under a manual rate, but a lost queue starts the count again. An inlet whose items never have to wait is idle too.

### Recruiting
- The fills at which an appeal starts or is passed on, and the fill that a recruit is asked for, go by the `overflow_mark` percentage alone, and not by the mark in whole items.
- For ending an appeal, an inlet's last plan is at its highest rate whatever put it there, even its own queue.
- If two appeals meet, queues past their marks count as equally full. If they tie, the one from downstream goes on.
- A recruit has filled, so that the next inlet is recruited, when its queue is at half of its overflow mark. Recruits aren't asked to drain their queues, though a queue shrinks for a while if its arrivals fall.
- A recruit lets out no more than the recent mean of its arrivals, unless its lowest rate or its queue needs more. That mean starts at 0, and a period that ends with an empty queue never raises it.
- An inlet that's no longer passed by is only a recruit again if the appeal needs another. If not, the appeal stops there, and the recruits before it are let go.

### Estimates
- A reading at 130% of the estimate or more doesn't count toward it, though it takes a place in the memory, and counts later if the estimate rises far enough.
- Readings are grouped by occupancy, in bands a twentieth of the estimate wide. A band needs three readings to count, and its highest and lowest flows are left out of its mean. So one wrong count is ignored, but two in the same band aren't.
- An estimate only falls once flow has been seen to stop rising, and only rises toward a band that carries more than a lower one.
- It's the highest mean flow among the bands that has to reach `min_peak_flow`. If a rise is refused because the peak's band is slow, the estimate stays as it is, and doesn't rise toward some other band instead.

### Reports and failed sensors
- Periods are all the same length. A reading is unknown as a whole, and not just its occupancy or its flow.
- A bridged queue can appeal, be recruited and be relieved, and moves its mean of arrivals.
- The live value that ends a bridged gap is compared with the one that stood in, so the whole change over the gap is read as one period's.
- The earlier readings that make one stuck count however long ago they came. A stuck section isn't bridged.

### Manual rates
- A manual rate that's set and cleared between two reports has no effect, and doesn't end an appeal.

### Callers
- `Plan` may gain a field that has a default, so a pattern that takes a plan apart should end with `..`.
