# The Breakfast Show Clock

`showclock` shows a radio team where their show tends to drift. You give it the plan for each hour,
and the logs of several mornings. It fits the flexible segments between the fixed ones, matches the
logs against that plan, and draws each hour as a clock face in SVG. It calls out the segments that
habitually run long, as opposed to those that just start late.

## Running it
From this folder, these commands build the program, save a chart of an example week, and print the
same findings as a report:

    stet build -o tmp/showclock
    tmp/showclock examples/plan.csv examples/week.csv -o tmp/clock.svg
    tmp/showclock examples/plan.csv examples/week.csv --text

Here is some of the report:

    The 06:00 hour, 5 mornings
    start            segment             length  aired  usual start  habitual overrun
    06:00:00  fixed  World News            5:00      5         0:00
    ...
    06:33:00         Wetin Dey Happen     10:00      5        +0:03  +2:12 on 5 of 5 mornings
    06:43:00         Ads                   2:00      5        +2:15
    06:45:00  fixed  Traffic               2:00      5        +2:15
    06:47:00         Sports                4:00      4        +1:46
    06:51:00         Music                 7:00      5        +1:58
    06:58:00  fixed  Ads                   2:00      5        +0:23
    2026-12-17  didn't air: Sports, planned for 06:47:00

The phone-in, Wetin Dey Happen, ran long every morning, typically by 2:12. The Ads after it usually
started 2:15 late, but aren't blamed for that. On one morning, Sports was dropped.

You can give any number of logs after the plan, or none to see just the plan.

| Option | What it does |
|-|-|
| `-o FILE` | It saves the chart or the report, which is otherwise printed. |
| `--text` | It writes the report in place of the chart. |
| `--title "Good Morning Lagos"` | It sets the chart's heading. |
| `--tolerance 30` | It lets a segment run 30 seconds long before that's an overrun, in place of 15. |
| `--round 30` | It rounds the flexible lengths, as "Round lengths" says. |
| `--playout FILE` | It reads logs that list every song and spot, as "A playout system's log" says. |

The command exits with 1 if an hour is impossible to fit, with 2 for a bad file or option, and with
3 if it can't write. `-o` replaces an earlier chart or report, but refuses, with exit 2, to replace
an input or any file whose name ends in `.csv`, in upper or lower case.

## The plan
The plan is a CSV file with a row for each segment, in running order.

    hour,segment,kind,start,length,min,max
    6,World News,news,0:00,5:00,,
    6,Music,music,,20:00,10:00,
    6,Traffic,traffic,30:00,2:00,,
    6,Wetin Dey Happen,calls,,20:00,5:00,24:00
    6,Ads,ads,,4:00,,

| Column | What it holds |
|-|-|
| hour | This is the segment's hour, from 0 to 23. |
| segment | This is its name. Segments that share a name, as ad breaks often do, are *namesakes*. |
| kind | This is news, music, traffic, calls, ads or other. |
| start | This fixes its start, in minutes and seconds past the hour, but not its length. If it's blank, the segment follows the one before. |
| length | This is the length that you want. With no min or max, it's exact. If it's blank, it's the min. |
| min | This is the shortest it may be. With no max, it may also stretch without limit. |
| max | This is the longest it may be. |

A segment is *flexible* if the plan allows it more than one length. Between two fixed starts, the
flexible segments all shrink or stretch by the same share of their wanted lengths, except where a
min or a max stops one.

## The logs
A log is a CSV file with a row for each segment that aired, under its name in the plan. A file may
hold one morning or many.

    date,start,length,segment
    2026-12-14,06:00:00,5:40,World News
    2026-12-14,06:05:40,25:00,Music

An *airing* is one thing that went on air on one morning. It's one row of a log, or with
`--playout`, a run of rows, such as the songs of one Music. A row of length 0:00 didn't air. Each
airing is matched to a segment of its name, or else is "not in the plan".

Wherever names or `--playout` patterns are compared, and only there, the invisible characters
U+00AD, U+200B to U+200F, U+2060 and U+FEFF are ignored. A name with only these and spaces is blank.

## Reading a face
Open the chart in a browser. Each hour's face has these parts, from the center outward:
- **The plan** is the inner ring, with a pin at each fixed start.
- **Each morning** has a ring, earliest first. Red is the time that a segment itself added, and dark
  gray wasn't in the plan. Hover over an arc for its times.
- **The drift** swells outward where the show is usually late, and inward where it's early.
- **Callouts** mark the segments that overran on more than half of the mornings that they aired, and
  on at least two.

"Usual" lateness and a callout's figure are medians, and the lower of two in the middle. A callout's
is taken over just the mornings that overran.

## What counts
**An overrun** is how far a segment ends past its planned length, counted from the later of its real
and planned starts. So a late start isn't held against it, and time before its planned start is
free. It counts, in full, only if it's more than the tolerance.

**A segment with no airing** is "not logged" if it's planned to start at or after the latest end of the
morning's rows, and nothing planned after it aired. So is one that's planned to end by the time the
first row starts, if nothing planned before it aired. Any other "didn't air". Rows of 0:00 don't
count toward those two times, but a segment with one of its name at most 5:00 from its planned
start was skipped, and "didn't air".

**A log that begins or ends on an overrun** could have that airing taken for a distant namesake
that's closer in length. So before the joins and the sharing below, a morning's first matched
airing, and then its last, goes to an unmatched namesake if all of these hold:
- Its length is more than 5 seconds from its present segment's.
- The two segments' planned starts are more than 10:00 apart, with nothing matched between them.
- The namesake's planned start is nearer to the airing's start.
- That leaves fewer "didn't air".

Of several, it takes the nearest, and then the earlier.

**A segment that moved,** like a break that's held for the news, counts for its planned hour. A
"didn't air" and a "not in the plan" of one name are joined in this way if their starts are at most
15:00 apart, and each is the only remark of its sort for that name in its hour. Those of the same
hour are joined first, and then those of neighboring hours.

## Round lengths
`--round SECONDS`, from 1 to 300, takes each flexible segment from its fitted length to the nearest
multiple of SECONDS, where it can. Exactly halfway goes up.

    tmp/showclock examples/plan.csv examples/week.csv --round 30 --text

Good Morning Lagos and the Music after it go from 1:47 and 6:13 to 2:00 and 6:00, or to 1:45 and
6:15 with `--round 15`. An exact length stays as it's written. The rounded plan is the one that's
shown, and that the mornings are judged against. Times from the logs are never rounded, and nor are
the figures worked out from them, or the tolerance.

Rounding never moves a fixed start, passes a min or a max, or makes an hour impossible. If the
nearest multiples don't fit between two fixed starts, each length there stays between the multiples
on either side of it. Moves to those multiples are tried smallest first, and each is made if the
segments that aren't yet rounded can make up the difference. So a length may go the other way, or be
left with the odd seconds. With `--round 60`, Paper Review (5:44) and Music (4:46) still have to
fill 10:30, and get 5:30 and 5:00.

## A playout system's log
If every song, spot, caller and jingle is logged under its own title, add `--playout`:

    tmp/showclock examples/plan.csv examples/playout-log.csv --playout examples/names.csv --text

It names a CSV file that says which segment each title belongs to. With just its heading, rows keep
their names, but are still joined and shared.

    logged,segment
    MUS *,Music
    COM *,Ads
    Caller *,Wetin Dey Happen
    JIN *,

**Names.** A row takes the `segment` of the first line whose `logged` matches its whole name, where
`*` stands for any text, or none. With no match, it keeps its name. A `segment` has to be in the
plan, or else blank, which makes the row a jingle.

**Joining.** Leaving out jingles and rows of 0:00, a row joins the airing just before it if it has
the same name and starts at most 1:00 after that airing's end. An airing runs from its first row's
start to its rows' latest end, and is treated as one row. Its hover text lists them. So these are
6:00 of Music:

    2027-01-04,06:52:00,2:55,MUS Joromi
    2027-01-04,06:54:55,0:05,JIN Sweeper
    2027-01-04,06:55:00,3:00,MUS Ye

**Sharing.** When Traffic is dropped between two ad breaks, their spots run together. So an airing
that's longer than planned by more than the tolerance is shared with its segment's free namesakes.
Those are unmatched and weren't "not logged", with at most 5:00 of the plan, all unmatched, between
each and the next. They and the segment take rows in plan order, each as many as come nearest its
planned length, and the last takes the rest. If the segment itself would get none, nothing is shared.

**A late start.** If a morning's first airing starts at most 15:00 after the plan's first segment
was due, a namesake that's planned to end by that airing's start can be free for sharing, though it
would be "not logged". Sharing gives rows to no other segment that's "not logged".

**Jingles** are never matched, and a morning of nothing else is left out, with a warning. The time
when a jingle was on and no airing was is drawn as unplanned, and totaled for each hour:

    2027-01-04  jingles between segments: 0:25

## Limits
- **Repeated names can be mistaken for each other when one is dropped or moved.** That can hide an
  overrun, or blame the wrong one. Sharing doesn't get past such a wrong match: if a late show drops
  the second Link of Link, Ads, Link, Ads, and its first is taken for the second, then one break
  "didn't air" and the other overran. Give each its own name in the plan and the logs, such as
  "Link 1" and "Link 2".
- **Which namesake a log begins or ends on is a guess.** A show that opens 12:00 late with its first
  Music, runs it 6 seconds over and skips the 06:12 Music is taken to have aired that one, which may
  be blamed. And an overrun can still be lost if it brings an airing within 5 seconds of a
  namesake's length, or if the two are at most 10:00 apart. Give each its own name.
- **A show that's 30 minutes early, or about an hour late, may not be followed.** Leave that morning
  out, or run it against a copy of the plan with that day's times.
- **The next show's rows can pass for dropped closing segments.** End the log with your own show, or
  give the closing segments names that the next show doesn't use.
- **An unplanned item of a minute or more after the last hour ends the show,** so what a late show
  airs after it is missed. Take that row out of the log.
- **"Not logged" goes by planned times, however late the show is.** If calls run to 06:45 and the
  log stops there, the 06:43 Ads "didn't air", though they may have come next. Log the whole show.
- **Without `--playout`, a segment needs to be logged in one row.** Rows aren't added up: one is
  matched, and the others are "not in the plan".
- **A segment that aired can be reported as "didn't air".** That can happen to a held break whose
  hour dropped another, to a break that slips past midnight, and to one of two closing segments that
  swap across the show's end. Check the log before you repay an advertiser.
- **A teaser, or the previous show's namesake, can hide a habit.** It may be matched in place of the
  real segment, which is then "not in the plan".
- **A log that begins with the hour before's late segment calls it "not in the plan".**
- **A length that's saved as 05:00:00 is five hours.** Check that a spreadsheet hasn't done that to
  your 5:00.
- **An overrun can be hard to see on the chart.** An unplanned row that overlaps it can hide its red
  arc, and past the hour's end it's only a thin line.

These limits apply only with `--playout`:
- **A file that lists thousands of titles is slow.** Patterns such as `MUS *` are fast.
- **A break that aired can be reported as "didn't air"** if it's held and runs into the next one, or
  if it runs together with another and is short enough to be within a large `--tolerance`.
- **An extra song can be blamed on the next Music,** if the two Musics run together.
- **A segment that's interrupted is two airings,** whether by another row or by a pause of more than
  1:00. One is matched, and the other may be "not in the plan". A short interruption can be named as
  a jingle.
- **A neighboring show's rows can join ours.** If it opens with songs as ours ends with them, they
  look like an overrun. Begin and end the log with your own show.
- **An extra spot can pass for a dropped break nearby.** That break then counts as aired, and the
  overrun is hidden. The hover text shows which rows it was given.
- **Whether the show or just its log began late is a guess.** If a log leaves out the first 15:00 or
  less, a real overrun can be shared with a namesake from before it, and be hidden. If a show starts
  more than 15:00 late, opening segments that run together can still look like one's overrun. Log
  the whole show, and leave out a morning that late.

## What's proved, and what's tested
A proof holds for every input, while a test tries examples or generated shows. To check both, run
`stet prove --thorough` and then `stet test --thorough --scripts`.

These are proved for every hour as it was read from the plan, with or without `--round`:
- A fitted hour totals exactly 3,600 seconds, with every segment in its order and no gap or overlap.
- A fixed segment starts exactly where it was fixed.
- No segment is shorter than its minimum or longer than its maximum.
- An hour is only called impossible if no choice of lengths could meet those rules.
- Each impossible hour gets a message, and then no chart or report is written.

These are proved of `--round`, given the fitted lengths between two fixed starts:
- If the flexible segments' nearest multiples fill the same time and are within their limits, those
  are the lengths that they get.
- No length goes past the multiple on either side of it. So one that's round already stays as it is,
  and `--round 1` changes none.

Which lengths are rounded when the nearest multiples don't fit is only tested, and they may be fewer
than could be. It's also only tested that `--round` reaches every part of each hour.

These are proved of how the mornings are judged, for the logs as they were read. With `--playout`,
the airings are those after joining and sharing:
- The report and the chart are given the same plan that the mornings were judged against.
- An airing is matched to at most one segment, and only to one of its own name.
- A matched airing's overrun is as "What counts" says, and an unmatched one has none. So no overrun
  or callout is more than an airing ran beyond its planned length, or ended past its planned end.
- A segment counts one airing for each date on which any was matched to it, and no others.
- A segment is called out exactly when it overran on more than half of those airings, and at least
  two. The figure is the median of those overruns.
- A segment is never called out for more mornings than had an airing of its name that would overrun
  it. So one bad morning is never a habit.
- A segment's usual lateness is the median over its airings.
- A morning counts for every planned hour in which one of its rows, other than a jingle, was on air
  at half past.
- In each hour that a morning counts for, a segment is exactly one of aired, "didn't air" and "not
  logged". It aired if an airing was matched to it, and otherwise it's as "What counts" says.
- Giving a log's first or last airing to a namesake leaves no matched airing unmatched, and gives no
  segment a second airing. That it leaves fewer "didn't air", before joins and sharing, is checked
  on every call, by a count that's only tested.
- Joining two remarks undoes no match. It gives one unmatched airing to a segment of its name that
  would be "didn't air", and never to one that's "not logged" or more than 15:00 away.
- Until rows are shared, no hour is left with one name as both "didn't air" and "not in the plan",
  once each, with starts at most 15:00 apart.

These are proved of `--playout`, for the rows as they were named:
- Every row that aired, except a jingle, is in exactly one airing, both before and after sharing.
- An airing's rows have one name, and it runs from the first one's start to their latest end.
- Sharing never leaves a matched segment unmatched. It gives no rows to one that was "not logged",
  except as "A late start" allows. If no segment had two airings before it, none has after.
- Given an hour's jingles and airings, the stretches found between segments are exactly the seconds
  when a jingle was on and no airing was, each once.

**It isn't proved that the right segment is blamed.** The proofs don't say that an airing is matched
at all, or to which of several segments of its name, or that all its rows are that segment's own. A
wrong choice can show as a "didn't air", or as an overrun for a segment that only started late.

Matching is tested against a search of every pairing, and on generated shows with a long hold-up, a
power cut or a special, lateness that builds up, jingles, and segments that were dropped, cut short
or out of order. It's only tested that a move to a neighboring hour is found, that the same hour
comes first, and that no move is guessed at among several remarks of one name. When a log's first or
last airing goes to a namesake, and to which, is only tested too.

With `--playout`, naming the rows is only tested, and so are which rows join, which namesakes are
free and how many rows each takes. Sharing is compared with a slow model. Picking out each hour's
jingles and airings, and adding up and drawing the stretches, are tried on examples.

It's proved that no file is written until it has passed the check for inputs and `.csv` files. That
the check finds them, in any case and through links, is only tested. So is ignoring invisible
characters.

The drawing is only tested. The plan ring, pins, red arcs and callouts are measured back out of the
SVG for generated shows, and the drift band and labels are tried on examples. Also only tested are
reading the files, which spellings are the same name, sharing time fairly among flexible segments,
which other mornings get a ring, the report, the wording and printing of messages, the exit codes,
and that a chart is saved whole or not at all. Arithmetic and indexes are checked at run time where
they aren't proved, and the proofs cover the runs that finish.

## Finding your way in the code
Start at `run` in src/main.stet. The plan is read by plan.stet, and fitted by fit.stet and
schedule.stet. The top of reading.stet lists the stages from a log to a ring. review.stet holds the
results, which report.stet prints and chart.stet draws.

A module's tests are beside it, and those of the whole command are in src/end_to_end/, with a file
for each topic. Their shared helpers are in samples.tests, outcomes.tests and main.tests. The scripts
in test/ run the built program. Keep spec functions, slow models and protractor.tests apart from the
code that they check, even where they look alike.
