# Notes

## Open questions
- **What is an overrun?** Taken here as airing for longer than the fitted plan allows, measured from
  the segment's own start. So a filler that starts early and stretches to end on time overruns too.
- **What is habitual?** Taken as overrunning by more than 15 seconds on more than half of the
  mornings that the segment aired, and on at least two.

## Rules that must always hold
1. The planned ring totals exactly 3,600 seconds, with no gap and no overlap.
2. A fixed segment never moves.
3. No segment is squeezed below its minimum, or stretched past its maximum.
4. An impossible hour is reported, and an hour that can be fitted is never called impossible.
5. A late start inherited from an earlier segment is never counted as an overrun.
6. One bad morning is never called a habit.
7. A line of a log stands for at most one planned segment, and only for one of its own name.
