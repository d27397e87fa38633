# Notes

README.md explains "airing" and "namesake".

## Rules that must always hold
1. The planned ring totals exactly 3,600 seconds, with no gap and no overlap.
2. A fixed segment never moves.
3. No segment is squeezed below its minimum, or stretched past its maximum.
4. An impossible hour is reported, and an hour that can be fitted is never called impossible.
5. Only `--round` changes a fitted length, and never in an hour whose flexible lengths are all round
   already. So `--round 1` changes none.
6. The mornings are judged against the same plan that's shown.
7. A late start inherited from an earlier segment is never counted as an overrun. However many rows
   a segment has, it's never blamed for more than it ran beyond its planned length, and not at all
   if it ends by its planned end.
8. One bad morning is never called a habit.
9. Every row that aired, except a jingle, is in exactly one airing. That stands for at most one
   segment, and only for one of its own name, which with `--playout` is the name that it was given.
10. In each hour that a morning counts for, every segment is exactly one of aired, "didn't air" and
    "not logged".
11. No hour reports one name as both "didn't air" and "not in the plan", once each, with starts at
    most 15:00 apart, unless sharing left it so.
12. Sharing never leaves a matched segment unmatched.
13. Adding U+00AD, U+200B to U+200F, U+2060 or U+FEFF to a name never changes what's matched.
14. `-o` never replaces a `.csv` file.

## Other rules
Files:
- Names match whatever their case and spacing, but accents count.
- Extra columns are ignored, but no two may have the same heading.
- A morning is one calendar date, in the same local time as the plan.
- Rows that aired may overlap, but the same name, as logged, at the same date and time is refused.
- `-o` refuses a link to a file if either name ends in `.csv`. It looks once, as the command starts,
  and a `.csv` name that's free then may be saved to.

Fitting:
- An hour is also impossible if it would leave dead air, or if its fixed starts are out of order.
  Only an hour's first problem is reported.
- Every planned length and minimum is at least a second. An odd second goes to the earlier segment.
- If `--round` can't make both of two equal moves, one up comes before one down, and then the
  earlier segment's.
- Segments that can't be rounded share what's left in proportion to their fitted lengths.

Matching:
- Of the ways to line a morning up with the plan in order, the one with the most matches wins, then
  the one closest to the planned lengths, then the one that covers the most planned time, then the
  one closest to the planned starts.
- An airing has to start less than 30 minutes from its segment's planned start. On the late side,
  the furthest that the show may have been behind so far that morning is added to that.
- After a gap or something unplanned, a show is taken to have gone back to the clock. It's read as
  delayed only if that matches more airings, and either leaves fewer runs of dropped segments or
  wins at least two more matches than it overturns.
- A segment that spills past the hour still belongs to its own hour. Outside the planned hours, the
  first airing of a minute or more that matches nothing in order ends the show, unless it could be a
  late segment whose name has aired less often than was planned. What's unplanned there isn't listed.
- A segment that aired out of order is matched if its hour has just one airing and one segment of
  that name left over. Its hour is that of the matched segments on each side of it. Between two
  hours it's the one whose segment is closer in length, and at either end of the show, the clock's.
- Where only dropped segments lie between two namesakes, an airing that starts within 5 minutes of
  one and fits in it is that one, cut short, unless it has the other's length almost to the second.
- For the second look at a log's ends, "didn't air" is counted over all the hours that the morning
  would count for. A morning's only matched airing is both its first and its last.
- A segment that moved is an airing like any other. It can turn a "not logged" into a "didn't air",
  which may then be found to have moved too, again within its own hour first.
- A morning counts for an hour if it aired one of its segments, began something unplanned in it, or
  was on air at half past. A segment that moved there from a neighboring hour isn't enough. If a
  morning counts for no hour, a warning says so.

With `--playout`:
- Only `*` is special in `logged`. A space beside it has to be there, so `MUS *` doesn't match "MUS".
- A row's new name is spelled as the `--playout` file spells it.
- Rows that start together are taken in the order of the log files on the command line.
- An airing's hover text lists its rows even if it has only one.
- A segment that took rows in one sharing is matched for the later ones. It can turn a "not logged"
  into a "didn't air", but moves aren't looked for again.
- Sharing may reach into an hour that the morning didn't yet count for, unless the namesake is "not
  logged". So if a log ends with songs that run from 06:54 to 07:06, the 07:05 Music may take one.
  The morning then counts for 07:00, whose news "didn't air".
- A late start goes by the morning's first airing, matched or not, and never by a jingle or a row
  of 0:00. It frees a namesake for any airing, so songs that follow an unplanned apology for the
  delay aren't blamed for it either.
- A namesake that a 0:00 row skipped can still be free, since that row may be one spot of several.
- The time between two parts of a shared airing is in neither, so a jingle there is between segments.
- A jingle of 0:00 skips nothing. A morning of jingles and 0:00 rows gets the warning about jingles,
  unless every length is 0:00.
- An hour's jingle arcs share one hover text, which gives their total.
