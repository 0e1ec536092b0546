# Notes

## Open questions
The spec is a short brief, and these were decided without the owner.
- **What if a nearly overflowing queue needs more than its inlet's highest rate?** The bounds win, and the queue may overflow.
- **What is "nearly overflowing"?** A queue that is expected to be over 80% of its limit when the coming period ends. The caller can change the figure.
- **Is a release that finds no item waiting kept for later?** No. Only the fraction of an item is carried, since saved-up releases would let a burst onto the line.

## What must always hold
1. An inlet is never given a rate outside its bounds.
2. A nearly overflowing queue is let out as fast as it needs, or else at its inlet's highest rate, however crowded the line is and whoever it is helping.
3. An inlet is never recruited for a bottleneck that its items don't pass through.
4. Releases are whole items, and no fraction of an item is lost or made up between periods.
5. Items are never released in a burst: each goes inside its period, as soon as the rate has earned it and no sooner.
6. A report that is refused changes nothing.
