# Notes

## Open questions
The spec is a short brief, and these were decided without the owner.
- **What if a nearly overflowing queue needs more than its inlet's highest rate?** The bounds win, and the queue may overflow.
- **What is "nearly overflowing"?** A queue that is expected to be over 80% of its limit when the coming period ends. The caller can change the figure.
- **Is a release that finds no item waiting kept for later?** No. Only the fraction of an item is carried, since saved-up releases would let a burst onto the line.
- **Is a section's peak its own, or what a jam further on lets through?** Its own. Learning the lower figure slows upstream inlets early, which on the simulated road saves time if recruiting is off, and makes little difference if it's on. But it would go on slowing them after the cause of the jam had gone.

## What must always hold
1. An inlet is never given a rate outside its bounds.
2. A nearly overflowing queue is let out as fast as it needs, or else at its inlet's highest rate, however crowded the line is and whoever it is helping.
3. An inlet is never recruited for a bottleneck that its items don't pass through.
4. Releases are whole items, and no fraction of an item is lost or made up between periods.
5. Items are never released in a burst: each goes inside its period, as soon as the rate has earned it and no sooner.
6. A report that is refused changes nothing.
7. An appeal only ever slows an inlet, and only one whose plan says that it's recruited.
8. Nothing upstream of an inlet changes its plan.
9. Light traffic never moves an estimate, nor pushes out what busier periods taught.

## Other rules
- An inlet starts from its highest rate, and the first report is read as if items had been arriving at that rate.
- Arrivals are inferred by assuming that every release was used. So while a queue is empty, its inlet's releases fall by at most the overflow mark's worth of items in each period.
- Inlets that feed the same section share its correction equally, and the one that's listed first counts as upstream. Sections before the first inlet are estimated, but steer nothing.
- An inlet appeals for help when its queue reaches half of its overflow mark and its worst section is at 95% of the target. The appeal ends when the queue is empty or the section is under 80% of the target.
- The bottleneck that a recruit is told of is the most crowded section, relative to its peak, among those that the appealing inlet looks after. If two sections tie, it's the one downstream. If two appeals meet, the one from the fuller queue goes on upstream, and queues past their marks count as equally full. If those tie, it's the one from downstream.
- The next inlet is recruited when a recruit's queue reaches half of its overflow mark, or when the recruit is down to its lowest rate. Recruits stay until the appeal ends, and don't drain their queues meanwhile unless they're nearly overflowing.
- A recruit lets out no more than the recent mean of its arrivals, unless its lowest rate or its queue needs more. That mean starts at 0 and a period that ends with an empty queue never raises it, so a recruit that has had no queue drops to its lowest rate at first.
- `is_relieving_queue` isn't set if the queue needs exactly the rate that the inlet was getting anyway.
- A reading under half of a section's estimate is ignored, and one at 130% or more doesn't count toward it, though it takes a place in the memory and counts later if the estimate rises far enough. The estimate only falls once flow has been seen to stop rising, and only rises toward an occupancy at which flow has been seen to be higher than at a lower one. So the meter never crowds the line just to explore.
- Readings are grouped by occupancy, in bands a twentieth of the estimate wide. A band needs three readings to count, and its highest and lowest flows are left out. So one wrong count is ignored, but two in the same band aren't.
- A section learns nothing from a period in which the next section is over its own estimate, since a jam that backs up holds its flow down. It's still metered.
- Every report needs a reading for every section, and periods are all the same length. The caller has to stand in for a failed sensor.
