# Notes

## Open questions
None.

## What must always hold
1. An inlet is never given a rate outside its bounds.
2. A nearly overflowing queue that isn't lost is let out as fast as it needs, or else at its inlet's highest rate, however crowded the line is and whoever it is helping.
3. Apart from its own manual rate, an inlet is only ever slowed, or recruited, for a section that its items pass through.
4. Releases are whole items, and no fraction of an item is lost or made up between periods.
5. Items are never released in a burst: each goes inside its period, as soon as the rate has earned it and no sooner.
6. A report that is refused changes nothing, and doesn't count toward a gap or a stuck reading.
7. An appeal only ever slows an inlet, and only one whose plan says that it's recruited.
8. Nothing upstream of an inlet changes its plan.
9. A reading under half of an estimate never moves it, nor pushes out what busier periods taught.
10. An estimate never rises unless flow has been seen to rise with occupancy.
11. An estimate never falls unless the section is remembered to have carried the tuned share of its capacity.
12. A queue that's reported full gets more releases than arrived in the last period, or else its inlet's highest rate.
13. No inlet is steered by a lost section or recruited for one, and only live readings move an estimate.
14. An inlet whose queue is lost never runs under its fallback rate.
15. With nothing unknown and `stuck_after` at 0, nothing is bridged, lost or falling back after a report, so the rules on failed sensors change no plan or estimate.
16. Neither crowding nor an appeal changes the rate of an inlet that has a manual rate.
17. A meter that has never had a manual rate gives every plan and estimate as it would without the rules on manual rates.
18. Uneven traffic on a clear line doesn't hold an inlet down.
19. Under steady demand a rate settles, even twenty sections from its bottleneck.
20. Crowding never raises a rate while the section that it steers by is at 130% of its estimate or more.

## Other rules
- An inlet starts from its highest rate, and the first report is read as if items had been arriving at that rate.
- Arrivals are inferred by assuming that every release was used. So while a queue is empty, its inlet's releases fall by at most the overflow mark's worth of items in each period.
- A queue is nearly overflowing if it's expected to be over its overflow mark when the coming period ends. The mark is 80% of its limit, and can be tuned. If the queue needs more than its inlet's highest rate, the bounds win, and it may overflow.
- A mark of no items, as when `queue_limit` is 1, is accepted, and the inlet is then hardly metered.
- The overflow mark, in items, is rounded down and is always at least one under the limit. The fills at which an appeal starts or is passed on, and the fill that a recruit is asked for, go by the tuned percentage alone.
- A release that finds no item waiting isn't saved. Only the fraction of an item is carried, since saved-up releases would let a burst onto the line.
- A line is clear, for rule 18, while none of an inlet's sections is over its target.
- A section's room is its capacity times the gap from its load up to the target, where load is occupancy as a share of the estimate. Damping goes by the change in the least room of any section that an inlet looks after and that isn't lost. Both reports are judged by the present estimates and the present stretch, so a change of either isn't a rise.
- A bottleneck's distance is how many sections it lies past the inlet's own, counting lost ones. Where that's more than two, its gap counts for 2 / distance of what it otherwise would. Damping isn't scaled.
- While such a distant bottleneck is over its target, the gain also cuts for a surge on its way there. That's the net rise since the last report, in capacity times load, of the sections from the inlet's own up to the bottleneck. It counts for at most three times what the bottleneck is over its target, and never raises a rate. None is counted if any of those sections is lost.
- A rate may rise while its section is still jammed, if the jam is easing fast and is under 130% of the estimate. A rise that's withheld at 130% or more isn't saved for later.
- Inlets that feed the same section share its correction equally, and the one that's listed first counts as upstream. Sections before the first inlet are estimated, but steer nothing.
- An inlet is idle when its queue was 0 in each of the last ten accepted reports, counting the present one, so none is idle before the tenth. A bridged 0 counts, and a report in which the queue is lost starts the count again. One whose items never have to wait is idle too.
- An inlet, idle or not, looks after the sections from its own up to the first later one that's fed by an inlet that isn't idle, has no manual rate and whose queue isn't lost, or else to the end of the line. With recruiting off, it stops at any inlet. Several inlets can so steer by one section, and each only shares its correction with those that feed its own section.
- An inlet appeals for help when, in the same report, its queue is at half of its overflow mark and its worst section is at 95% of the target. The appeal ends when the queue is empty or lost, when that section is under 80% of the target, when it's under 95% and the inlet's last plan was at its highest rate, for whatever reason, when all of its sections are lost, or when a report finds the inlet with a manual rate.
- The bottleneck that a recruit is told of is the most crowded section, relative to its peak, among those that the appealing inlet looks after and that aren't lost. If two sections tie, it's the one downstream. If two appeals meet, the one from the fuller queue goes on upstream, and queues past their marks count as equally full. If those tie, it's the one from downstream.
- The next inlet is recruited when a recruit's queue is at half of its overflow mark, or when the recruit is down to its lowest rate. Recruits stay for as long as an appeal reaches them. They aren't asked to drain their queues meanwhile, though a queue shrinks for a while if its arrivals fall.
- One appeal may recruit every inlet before it at once, since a recruit that drops to its lowest rate passes the appeal on in the same period.
- A recruit lets out no more than the recent mean of its arrivals, unless its lowest rate or its queue needs more. That mean starts at 0 and a period that ends with an empty queue never raises it, so a recruit that has had no queue drops to its lowest rate at first.
- `is_relieving_queue` isn't set if the queue needs exactly the rate that the inlet was getting anyway.
- A reading under half of a section's estimate is ignored, and one at 130% or more doesn't count toward it, though it takes a place in the memory and counts later if the estimate rises far enough. The estimate only falls once flow has been seen to stop rising, and only rises toward an occupancy at which flow has been seen to be higher than at a lower one.
- The meter doesn't explore above a guess that's too low, since that could congest the line. Where the queue has room, such a guess stands for good.
- Readings are grouped by occupancy, in bands a twentieth of the estimate wide. A band needs three readings to count, and its highest and lowest flows are left out. So one wrong count is ignored, but two in the same band aren't.
- An estimate only falls if the highest mean flow among the bands that count is at least `min_peak_flow` of the section's capacity. Short of that flow, it doesn't rise toward a band whose mean flow for each point of occupancy is under two-thirds of that of the least occupied band that counts. It then stays as it is, and doesn't rise toward some other band instead.
- A section's peak is its own, and not what a jam further on lets through. So it learns nothing from a period in which the next section is over its own estimate, since a jam that backs up holds its flow down. It's still metered.
- Every report needs an entry for every section and queue, though any may be unknown, and periods are all the same length. A reading is unknown as a whole, and not just its occupancy or its flow.
- A section or a queue is live if the latest accepted report gave its value, unless it's stuck. It's bridged for up to `bridged_reports` unknown reports in a row after a live one, and is otherwise lost, as it is before its first value.
- While it's bridged, its last live value stands in as if reported again, except for learning. So a bridged queue can appeal, be recruited and be relieved, and moves its mean of arrivals. The next live value is compared with the one that stood in, so the whole change over the gap is read as one period's.
- One that comes back from lost is read as a first report is: no rise or fall in occupancy, and a steady queue whose arrivals were the last period's releases.
- A reading is stuck if its occupancy is above 0, and its occupancy and flow equal those of the section's `stuck_after` previous known readings, however long ago they came. Its section is lost at once, and isn't bridged, until a different reading comes. With 0, nothing is stuck, and a queue never is.
- A section only learns from a report in which it's live, and so is the next section, if there is one.
- An inlet's fallback rate is its highest unless one is given, and has to be within its bounds, or the line is refused with a reason of its own, `fallback_out_of_bounds`. A plan is falling back just when its queue is lost or all the sections that it looks after are, whatever rate it ends up with.
- If all of an inlet's sections are lost, its fallback rate takes the place of what crowding asks for, and isn't shared with other inlets. Being recruited can still lower that rate, and its queue can still raise it.
- An inlet whose queue is lost gets what crowding asks for, within its bounds, but no less than its fallback rate, and isn't relieving its queue. It makes no appeal, and its mean of arrivals stays as it was. It still takes its share of a section's correction.
- An inlet whose queue is lost is never recruited, and an appeal passes it by unchanged. When its queue comes back, it's only a recruit again if the appeal needs another. If not, the appeal stops there, and the recruits before it are let go.
- A manual rate applies from the next accepted report, until it's cleared or replaced. So one that's set and cleared between two reports has no effect, and doesn't end an appeal. Clearing an inlet that has none does nothing.
- A manual rate outside its inlet's bounds is refused, naming the inlet, and any earlier one stands. Naming an inlet that doesn't exist panics, as it does in other calls.
- A manual rate takes the place of what crowding asks for, whether the inlet's sections are crowded, clear or lost. Only rules 2, 12 and 14 raise it, and only in the periods that they apply to. The plan says that it's manual even then.
- A low manual rate takes time to reach, even over an hour, at an inlet whose overflow mark is under one period's releases, even if its queue is empty, since every release is taken to have been used.
- An inlet with a manual rate makes no appeal and is never recruited, and an appeal passes it by unchanged. It still takes its share of a section's correction, so the other inlets that feed its section make only their own shares. Its mean of arrivals and its count of empty reports go on.
- Once its manual rate is cleared, an inlet goes on from its last plan's rate, and an appeal of its own has to be started again. It's only a recruit again if the appeal needs another. If not, the appeal stops there, and the recruits before it are let go.
- `Plan` may gain a field that has a default. A program that takes a plan apart with a pattern that lists every field then needs that name, or `..`.
