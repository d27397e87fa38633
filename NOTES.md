# Notes

## Open questions
- **Does a late start free a namesake for any airing, or just for the first?** The ticket says only
  that it "can be free for sharing". Today it's free for any, so songs that follow an unplanned
  apology for the delay aren't blamed for it either.

## Rules that must always hold
1. The planned ring totals exactly 3,600 seconds, with no gap and no overlap.
2. A fixed segment never moves.
3. No segment is squeezed below its minimum, or stretched past its maximum.
4. An impossible hour is reported, and an hour that can be fitted is never called impossible.
5. A late start inherited from an earlier segment is never counted as an overrun: a segment is
   never blamed for more than it ran beyond its planned length, however many rows it has.
6. One bad morning is never called a habit.
7. A line of a log stands for at most one planned segment, and only for one of its own name. With
   `--playout`, that's the name that it was given.
8. A segment that ends by its planned end has no overrun.
9. In each hour that a morning counts for, every segment is exactly one of aired, "didn't air" and
   "not logged".
10. Every row that aired, except a jingle, is in exactly one airing.
11. Sharing never leaves a matched segment unmatched.
12. Without `--round`, or with `--round 1`, every length is as it was fitted.
13. `--round` doesn't change an hour whose flexible lengths are all round already.
14. The mornings are judged against the same plan that's shown.
15. `-o` never replaces a `.csv` file.
16. No hour reports one name as both "didn't air" and "not in the plan", once each, with starts at
    most 15:00 apart, unless sharing left it so.
17. Adding U+00AD, U+200B to U+200F, U+2060 or U+FEFF to a name never changes what's matched.

## Other rules
- An hour is also impossible if it would leave dead air, or if its fixed starts are out of order.
- If any hour is impossible, nothing is written, and each such hour's first problem is reported.
- A fixed start pins only the start. That segment's length may still be flexible.
- Every planned length and minimum is at least a second. An odd second goes to the earlier segment.
- Names match whatever their case and spacing, but accents count. Extra columns are ignored, but
  no two may have the same heading.
- Invisible characters are ignored only in names and `logged` patterns. They still count in a
  heading, a time or any other cell.
- A morning is matched in order. The reading with the most matches wins, then the one closest to the
  planned lengths, then the one that covers the most planned time, then the one closest to the
  planned starts. Its first and last matched airings are then looked at again, as README.md says.
- For that second look, "didn't air" is counted over all the hours that the morning would count for,
  before any remarks are joined. A morning's only matched airing is both its first and its last.
- An entry has to start less than 30 minutes from its segment's planned start. On the late side, the
  furthest that the show may have been behind so far that morning is added to that.
- After a gap or something unplanned, a show is taken to have gone back to the clock. It's read as
  delayed only if that matches more lines, and either leaves fewer runs of dropped segments or wins
  at least two more matches than it overturns.
- A segment that aired out of order is matched if its hour has just one entry and one segment of
  that name left over. Its hour is that of the matched segments on each side of it. Between two
  hours it's the one whose segment is closer in length, and at either end of the show, the clock's.
- Where only dropped segments lie between two namesakes, a line that starts within 5 minutes of one
  and fits in it is that one, cut short, unless it has the other's length almost to the second.
- A segment that spills past the hour still belongs to its own hour. Outside the planned hours, the
  first entry of a minute or more that matches nothing in order ends the show, unless it could be a
  late segment whose name has aired less often than was planned. What's unplanned there isn't listed.
- A morning counts for an hour if it aired one of its segments, began something unplanned in it, or
  was on air at half past. If it counts for none, a warning says so.
- A segment that moved is an airing like any other. It doesn't make the morning count for a
  neighboring hour that it moved to. It can turn a "not logged" into a "didn't air", which may then
  be found to have moved too, again within its own hour first.
- A log row of length 0:00 didn't air. It skips every namesake that's planned within 5:00 of it.
  Other rows may overlap, but the same name, as logged, at the same date and time is refused. A
  morning is one calendar date, in the same local time as the plan.
- "Usual" lateness and a callout's figure are medians, and the lower of two in the middle. A
  callout's is taken over just the mornings that overran.
- `--out` refuses to name one of the inputs. It refuses a link to a file if either name ends in
  `.csv`. It looks once, as the command starts, and a `.csv` name that's free then may be saved to.

With `--round`:
- Of two equal moves that can't both be made, one up comes before one down, and then the earlier
  segment's.
- Segments that can't be rounded share what's left in proportion to their fitted lengths.
- Odd seconds take no account of a segment's kind.

With `--playout`:
- Only `*` is special in `logged`. A space beside it has to be there, so `MUS *` doesn't match "MUS".
- A row's new name is spelled as the `--playout` file spells it.
- Rows that start together are taken in the order of the log files on the command line.
- An airing's hover text lists its rows even if it has only one.
- A segment that took rows in one sharing is matched for the later ones. It can turn a "not logged"
  into a "didn't air", but moves aren't looked for again.
- Sharing may reach into an hour that the morning didn't yet count for, unless the namesake is "not
  logged". So if a log ends with songs that run from 06:54 to 07:06, the 07:05 Music may take one.
  The morning then counts for 07:00, whose news "didn't air".
- A late start goes by the morning's first airing, matched or not, and never by a jingle or a row
  of 0:00.
- A namesake that a 0:00 row skipped can still be free, since that row may be one spot of several.
- The time between two parts of a shared airing is in neither, so a jingle there is between segments.
- A jingle of 0:00 skips nothing. A morning of jingles and 0:00 rows gets the warning about jingles,
  unless every length is 0:00.
- An hour's jingle arcs share one hover text, which gives their total.
