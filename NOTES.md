# Notes

## Open questions
- **What is habitual?** Taken as overrunning by more than 15 seconds on more than half of the
  mornings that the segment aired, and on at least two.
- **Which segment was it, when names repeat?** A log gives only names, so if one of two "Music"
  segments is dropped, it can't say which. The program picks the reading that's closest to the
  planned lengths. That can hide an overrun, or put it on the wrong namesake: if the example's 06:13
  Ads run 2:30 and a special takes the time to 06:30, they're read as the 06:27 Ads, early. Going by
  the clock would blame late segments instead. Distinct names remove the guess.
- **Was it moved, or was its namesake dropped?** A log can read both ways, and the program takes the
  reading with the most segments in order. If that's the wrong one, a shorter namesake is blamed.
  For one, a log that ends with the 06:50 "Traffic" moved to 07:01 is read as the 07:05 "Traffic".
- **Where does the show end?** If a log runs on into the next show, and that opens with names that
  this one dropped near its end, they're taken for this show's, even after a jingle. The other way
  round, an unplanned item of a minute or more after the last hour ends a late show, and the rest
  "didn't air". If logs always end with the show, that second rule could go.
- **Was it a delay, or was that time dropped?** After a long break the clock is believed, unless a
  delay explains more. So a show that's nearly an hour late and also drops or moves segments may be
  read as its next hour. A show that's 30 minutes early isn't followed, nor is one whose log begins
  an hour late. Each of these can blame a shorter namesake.
- **Should a segment's rows be added up?** They aren't, so three 4:00 songs that are each logged as
  "Music" in a 6:13 segment show as two unplanned rows, and never as an overrun.

## Rules that must always hold
1. The planned ring totals exactly 3,600 seconds, with no gap and no overlap.
2. A fixed segment never moves.
3. No segment is squeezed below its minimum, or stretched past its maximum.
4. An impossible hour is reported, and an hour that can be fitted is never called impossible.
5. A late start inherited from an earlier segment is never counted as an overrun: a segment is
   never blamed for more than it ran beyond its planned length.
6. One bad morning is never called a habit.
7. A line of a log stands for at most one planned segment, and only for one of its own name.
8. A segment that ends by its planned end has no overrun.
9. In each hour that a morning counts for, every segment is exactly one of aired, "didn't air" and
   "not logged".

## Other rules
- An hour is also impossible if it would leave dead air, or if its fixed starts are out of order.
- If any hour is impossible, nothing is written, and each such hour's first problem is reported.
- A fixed start pins only the start. That segment's length may still be flexible.
- Every planned length and minimum is at least a second. An odd second goes to the earlier segment.
- Names match whatever their case and spacing, but accents count. Extra columns are ignored, but
  no two may have the same heading.
- A morning is matched in order. The reading with the most matches wins, then the one closest to the
  planned lengths, then the one that covers the most planned time, then the one closest to the
  planned starts.
- An entry has to start less than 30 minutes from its segment's planned start. On the late side, the
  furthest that the show may have been behind so far that morning is added to that.
- After a gap or something unplanned, a show is taken to have gone back to the clock. It's read as
  delayed only if that matches more lines, and either leaves fewer runs of dropped segments or wins
  at least two more matches than it overturns.
- A segment that aired out of order is matched if its hour has just one entry and one segment of
  that name left over. Its hour is that of the matched segments on each side of it. Between two
  hours it's the one whose segment is closer in length, and at either end of the show, the clock's.
- Where only dropped segments lie between two namesakes, a line that starts within 5 minutes of one
  and fits in it is that one, cut short, unless it has the other's length almost to the second.
- A segment that's logged in several rows matches one of them, and the others are unplanned.
- A segment that spills past the hour still belongs to its own hour. Outside the planned hours, the
  first entry of a minute or more that matches nothing in order ends the show, unless it could be a
  late segment whose name has aired less often than was planned. What's unplanned there isn't listed.
- A morning counts for an hour if it aired one of its segments, began something unplanned in it, or
  was on air at half past. If it counts for none, a warning says so.
- A segment that moved to a neighboring hour is an airing like any other. It doesn't make the
  morning count for the hour that it moved to. It can turn a "not logged" into a "didn't air", which
  may then be found to have moved too.
- A log row of length 0:00 didn't air. Rows may overlap, but the same name at the same date and
  time is refused. A morning is one calendar date, in the same local time as the plan.
- "Usual" lateness and a callout's figure are medians, and the lower of two in the middle. A
  callout's is taken over just the mornings that overran.
- `--out` refuses to name one of the inputs.
