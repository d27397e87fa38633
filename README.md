# The Breakfast Show Clock

`showclock` fits a radio show's flexible segments between its fixed ones, matches the mornings' logs
against that plan, and draws each hour as a clock face in SVG.

    stet build -o tmp/showclock
    tmp/showclock examples/plan.csv examples/week.csv -o tmp/clock.svg
    tmp/showclock examples/plan.csv examples/week.csv --text
    tmp/showclock examples/plan.csv --title "Good Morning Lagos" > tmp/plan.svg

Give it any number of logs, or none to see just the plan. `--text` gives the same findings as a
table, and lists what was dropped, not logged or unplanned. `--tolerance 30` lets a segment run 30
seconds long before that counts as an overrun, in place of 15.

It exits with 1 if an hour is impossible, 2 for a bad file or option, and 3 if it can't write.
`-o` replaces an earlier chart or report, but refuses, with exit 2, to replace an input or any file
whose name ends in `.csv`, in upper or lower case.

## Reading a face
From the center outward:
- **The plan,** with a pin at each fixed start.
- **A ring for each morning,** earliest first. Red is the time that a segment itself added, and dark
  gray wasn't in the plan. Hover over an arc in a browser for its times.
- **The drift,** which swells outward where the show is usually late, and inward where it's early.
- **Callouts** for segments that overran on more than half of the mornings that they aired, and on
  at least two.

## What counts
**An overrun** is how far a segment ends past its planned length, counted from the later of its real
and planned starts. So a late start isn't held against it, and time before its planned start is
free. It counts, in full, only if it's more than the tolerance.

**A segment with no row** is "not logged" if it's planned to start at or after the latest end of the
morning's rows, and nothing planned after it aired. So is one that's planned to end by the time the
first row starts, if nothing planned before it aired. Any other "didn't air". Rows of 0:00 don't
count toward those two times, but a segment with one of its name at most 5:00 from its planned
start was skipped, and "didn't air".

**A log that begins or ends on an overrun** could have that airing taken for a distant namesake
that's closer in length. So before the joins and the sharing below, a morning's first matched
airing, and then its last, goes to an unmatched namesake if all of these hold:
- Its length is more than 5 seconds from its present segment's.
- The two segments' planned starts are more than 10:00 apart, with nothing matched between them.
- The namesake's planned start is nearer to the airing's start.
- That leaves fewer "didn't air".

Of several, it takes the nearest, and then the earlier.

**A segment that moved,** like a break that's held for the news, counts for its planned hour. A
"didn't air" and a "not in the plan" of one name are joined in this way if their starts are at most
15:00 apart, and each is the only remark of its sort for that name in its hour. Those of the same
hour are joined first, and then those of neighboring hours.

## The plan
A CSV file with a row for each segment, in running order.

    hour,segment,kind,start,length,min,max
    6,World News,news,0:00,5:00,,
    6,Music,music,,20:00,10:00,
    6,Traffic,traffic,30:00,2:00,,
    6,Wetin Dey Happen,calls,,20:00,5:00,24:00
    6,Ads,ads,,4:00,,

| Column | Holds |
|-|-|
| hour | 0 to 23 |
| kind | news, music, traffic, calls, ads or other |
| start | a fixed start, in minutes and seconds past the hour. If it's blank, the segment follows the one before |
| length | the length that you want. With no min or max, it's exact. If it's blank, it's the min |
| min | the shortest it may be. With no max, it may also stretch without limit |
| max | the longest it may be |

Between two fixed starts, the flexible segments all shrink or stretch by the same share of their
wanted lengths, except where a min or a max stops one.

## Round lengths
`--round SECONDS`, from 1 to 300, takes each flexible segment from its fitted length to the nearest
multiple of SECONDS, where it can. Exactly halfway goes up.

    tmp/showclock examples/plan.csv examples/week.csv --round 30 --text

Good Morning Lagos and the Music after it go from 1:47 and 6:13 to 2:00 and 6:00, or to 1:45 and
6:15 with `--round 15`. A segment is flexible if the plan allows it more than one length, whether or
not it has a `start`. An exact length stays as it's written. The rounded plan is the one that's
shown, and that the mornings are judged against. Times from the logs are never rounded, and nor are
the figures worked out from them, or the tolerance.

Rounding never moves a fixed start, passes a min or a max, or makes an hour impossible. If the
nearest multiples don't fit between two fixed starts, each length there stays between the multiples
on either side of it. Moves to those multiples are tried smallest first, and each is made if the
segments that aren't yet rounded can make up the difference. So a length may go the other way, or be
left with the odd seconds. With `--round 60`, Paper Review (5:44) and Music (4:46) still have to
fill 10:30, and get 5:30 and 5:00.

## The logs
CSV files with a row for each segment that aired, under its name in the plan. A file may hold one
morning or many.

    date,start,length,segment
    2026-12-14,06:00:00,5:40,World News
    2026-12-14,06:05:40,25:00,Music

Wherever names or `logged` patterns are compared, the invisible characters U+00AD, U+200B to U+200F,
U+2060 and U+FEFF are ignored. A name with only these and spaces is blank.

## A playout system's log
If every song, spot, caller and jingle is logged under its own title, add `--playout`:

    tmp/showclock examples/plan.csv examples/playout-log.csv --playout examples/names.csv --text

It names a CSV file that says which segment each title belongs to. With just its heading, rows keep
their names, but are still joined and shared.

    logged,segment
    MUS *,Music
    COM *,Ads
    Caller *,Wetin Dey Happen
    JIN *,

**Names.** A row takes the `segment` of the first line whose `logged` matches its whole name, where
`*` stands for any text, or none. With no match, it keeps its name. A `segment` has to be in the
plan, or else blank, which makes the row a jingle.

**Joining.** Leaving out jingles and rows of 0:00, a row joins the airing just before it if it has
the same name and starts at most 1:00 after that airing's end. An airing runs from its first row's
start to its rows' latest end, and is treated as one row. Its hover text lists them. So these are
6:00 of Music:

    2027-01-04,06:52:00,2:55,MUS Joromi
    2027-01-04,06:54:55,0:05,JIN Sweeper
    2027-01-04,06:55:00,3:00,MUS Ye

**Sharing.** When Traffic is dropped between two ad breaks, their spots run together. So an airing
that's longer than planned by more than the tolerance is shared with its segment's free namesakes.
Those are unmatched and weren't "not logged", with at most 5:00 of the plan, all unmatched, between
each and the next. They and the segment take rows in plan order, each as many as come nearest its
planned length, and the last takes the rest. If the segment itself would get none, nothing is shared.

**A late start.** If a morning's first airing starts at most 15:00 after the plan's first segment
was due, a namesake that's planned to end by that airing's start can be free for sharing, though it
would be "not logged". This is the one exception to that rule.

**Jingles** are never matched, and a morning of nothing else is left out, with a warning. The time
when a jingle was on and no airing was is drawn as unplanned, and totaled for each hour:

    2027-01-04  jingles between segments: 0:25

## Limits
- **Repeated names can be mistaken for each other when one is dropped or moved.** That can hide an
  overrun, or blame the wrong one. Sharing doesn't get past such a wrong match: if a late show drops
  the second Link of Link, Ads, Link, Ads, and its first is taken for the second, then one break
  "didn't air" and the other overran. Give each its own name in the plan and the logs, such as
  "Link 1" and "Link 2".
- **Which namesake a log begins or ends on is a guess.** A show that opens 12:00 late with its first
  Music, runs it 6 seconds over and skips the 06:12 Music is taken to have aired that one, which may
  be blamed. And an overrun can still be lost if it brings an airing within 5 seconds of a
  namesake's length, or if the two are at most 10:00 apart. Give each its own name.
- **A show that's 30 minutes early, or about an hour late, may not be followed.** Leave that morning
  out, or run it against a copy of the plan with that day's times.
- **The next show's rows can pass for dropped closing segments.** End the log with your own show, or
  give the closing segments names that the next show doesn't use.
- **An unplanned item of a minute or more after the last hour ends the show,** so what a late show
  airs after it is missed. Take that row out of the log.
- **"Not logged" goes by planned times, however late the show is.** If calls run to 06:45 and the
  log stops there, the 06:43 Ads "didn't air", though they may have come next. Log the whole show.
- **Without `--playout`, a segment needs to be logged in one row.** Rows aren't added up: one is
  matched, and the others are "not in the plan".

With `--playout`:
- **A segment that's interrupted is two airings,** whether by another row or by a pause of more than
  1:00. One is matched, and the other may be "not in the plan". A short interruption can be named as
  a jingle.
- **A neighboring show's rows can join ours.** If it opens with songs as ours ends with them, they
  look like an overrun. Begin and end the log with your own show.
- **An extra spot can pass for a dropped break nearby.** That break then counts as aired, and the
  overrun is hidden. The hover text shows which rows it was given.
- **Whether the show or just its log began late is a guess.** If a log leaves out the first 15:00 or
  less, a real overrun can be shared with a namesake from before it, and be hidden. If a show starts
  more than 15:00 late, opening segments that run together can still look like one's overrun. Log
  the whole show, and leave out a morning that late.

## What's proved, and what's tested
Proved, for every hour as it was read from the plan, with or without `--round`:
- A fitted hour totals exactly 3,600 seconds, with every segment in its order and no gap or overlap.
- A fixed segment starts exactly where it was fixed.
- No segment is shorter than its minimum or longer than its maximum.
- An hour is only called impossible if no choice of lengths could meet those rules.
- Each impossible hour gets a message, and then no chart or report is written.

Proved of `--round`, given the fitted lengths between two fixed starts:
- If the flexible segments' nearest multiples fill the same time and are within their limits, those
  are the lengths that they get.
- No length goes past the multiple on either side of it. So one that's round already stays as it is,
  and `--round 1` changes none.

Which lengths are rounded when the nearest multiples don't fit is only tested, and they may be fewer
than could be. It's also only tested that `--round` reaches every part of each hour.

Proved of how the mornings are judged, for the logs as they were read. An airing is one row of a
log, or with `--playout`, a run of rows after joining and sharing:
- The report and the chart are given the same plan that the mornings were judged against.
- An airing is matched to at most one segment, and only to one of its own name.
- A matched airing's overrun is as "What counts" says, and an unmatched one has none. So no overrun
  or callout is more than an airing ran beyond its planned length, or ended past its planned end.
- A segment counts one airing for each date on which any was matched to it, and no others.
- A segment is called out exactly when it overran on more than half of those airings, and at least
  two. The figure is the median of those overruns.
- A segment is never called out for more mornings than had an airing of its name that would overrun
  it. So one bad morning is never a habit.
- A segment's usual lateness is the median over its airings.
- A morning counts for every planned hour in which one of its rows, other than a jingle, was on air
  at half past.
- In each hour that a morning counts for, a segment is exactly one of aired, "didn't air" and "not
  logged". It aired if an airing was matched to it, and otherwise it's as "What counts" says.
- Giving a log's first or last airing to a namesake leaves no matched airing unmatched, and gives no
  segment a second airing. That it leaves fewer "didn't air", before joins and sharing, is checked
  on every call, by a count that's only tested.
- Joining two remarks undoes no match. It gives one unmatched airing to a segment of its name that
  would be "didn't air", and never to one that's "not logged" or more than 15:00 away.
- Until rows are shared, no hour is left with one name as both "didn't air" and "not in the plan",
  once each, with starts at most 15:00 apart.

Proved of `--playout`, for the rows as they were named:
- Every row that aired, except a jingle, is in exactly one airing, both before and after sharing.
- An airing's rows have one name, and it runs from the first one's start to their latest end.
- Sharing never leaves a matched segment unmatched. It gives no rows to one that was "not logged",
  except as "A late start" allows. If no segment had two airings before it, none has after.
- Given an hour's jingles and airings, the stretches found between segments are exactly the seconds
  when a jingle was on and no airing was, each once.

**It isn't proved that the right segment is blamed.** The proofs don't say that an airing is matched
at all, or to which of several segments of its name, or that all its rows are that segment's own. A
wrong choice can show as a "didn't air", or as an overrun for a segment that only started late.

Matching is tested against a search of every pairing, and on generated shows with a long hold-up, a
power cut or a special, lateness that builds up, jingles, and segments that were dropped, cut short
or out of order. It's only tested that a move to a neighboring hour is found, that the same hour
comes first, and that no move is guessed at among several remarks of one name. When a log's first or
last airing goes to a namesake, and to which, is only tested too.

With `--playout`, naming the rows is only tested, and so are which rows join, which namesakes are
free and how many rows each takes. Sharing is compared with a slow model. Picking out each hour's
jingles and airings, and adding up and drawing the stretches, are tried on examples.

It's proved that no file is written until it has passed the check for `.csv` files. That the check
finds them, in any case and through links, is only tested. So is ignoring invisible characters.

The drawing is only tested. The plan ring, pins, red arcs and callouts are measured back out of the
SVG for generated shows, and the drift band and labels are tried on examples. Also only tested are
reading the files, which spellings are the same name, sharing time fairly among flexible segments,
which other mornings get a ring, the report, the wording and printing of messages, the exit codes,
and that a chart is saved whole or not at all. Arithmetic and indexes are checked at run time where
they aren't proved, and the proofs cover the runs that finish.
