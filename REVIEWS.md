# Reviews

## 2027-01-07, at 5241189
Two bugs, both with `--playout`. None was found in `--round`.

### What was tried, all on the built program
- `--round`: 3,000 random plans against a model of README.md's rule, and bad values. For each value
  from 1 to 300, the example's report and chart are those of a plan written with the rounded lengths.
- Matching, with and without `--playout`: each of the example's segments dropped, swapped or run
  long, and its log begun and ended at every row. Then 6,000 random shows that were exact, early,
  late, overrunning, full of jingles or between other shows.
- Files: a BOM, other line ends and encodings, quotes, markup, accents, odd patterns and dates, a
  file cut short or given twice, links, pipes and a full disk. Each chart of odd text parsed as XML.
- A year of whole days' logs. No picture was looked at, since the browser refused to start.

### Bugs
**1. A show that starts late gets an overrun for it.** With `MUS *,Music` as the `--playout` file:

    hour,segment,kind,start,length,min,max
    6,Music,music,,3:00,,
    6,Link,other,,1:00,,
    6,Music,music,,6:00,,
    6,Calls,calls,,50:00,,

    date,start,length,segment
    2027-01-04,06:03:00,3:00,MUS A
    2027-01-04,06:06:00,3:00,MUS B
    2027-01-04,06:09:00,3:00,MUS C
    2027-01-04,06:12:00,48:00,Calls
    (and the same four rows for 2027-01-05)

- Right: both Musics aired, Link didn't, and nothing overran. 9:00 of music was planned and 9:00
  aired, and SPEC.md says that a late start is never an overrun. The program gives that answer if
  every row starts earlier by 3:00, or by just one second.
- Seen: the 06:04 Music is called out, "+2:00 on 2 of 2 mornings", and the 06:00 Music is "not
  logged". With no Link in the plan and Calls of 51:00, nothing is dropped, and it's "+3:00".
- README.md's rule on sharing allows this, but none of its limits warns of it.

**2. A `--playout` file that lists a music library takes minutes.** A station whose songs have no
common prefix has to list them. Take examples/plan.csv, `--text`, and 10,000 lines such as
`Artist 17 - Some Song Title,Music` in random order, followed by `COM *,Ads`. The logs are whole days
of 780 rows: songs from that list, spots, and the plan's other segments.

- Right: seconds. With `Artist *,Music` in place of the 10,000 lines, a year takes 0.9 s.
- Seen: 2 min 55 s for the same report, byte for byte. A month takes 16 s.

### For the owner to decide
Each of these follows the written rules, was seen, and could hurt. Should any of them change?

Not among README.md's limits:
- **A held break that runs into the next one "didn't air".** With `--playout`, 2:00 of 06:58 Ads
  wait for a 6:00 news, and air just before the 07:06 Ads. Those are then blamed for +2:00.
- **A larger `--tolerance` can make a break "didn't air".** With `--playout`, Ads 2:00, Traffic and
  Ads 0:30 are planned, and only Traffic is dropped. Both breaks aired at 15, but only one at 30.
- **An extra song can be blamed on the next Music.** With bug 1's plan, an extra 3:00 song from 06:03
  pushes out the Link. The second Music, which then runs its 6:00, gets +2:00.
- **A log that begins with the hour before's late segment misreads it.** If the example runs 3:00
  late and is logged from 07:01, its 06:58 Ads are "not in the plan".
- **A break that slips past midnight "didn't air",** as 23:58 Ads do that are logged at 00:00.
- **`--round` can leave lengths odd when all could be round.** Fitted lengths of 4:20 and 4:20, both
  at their max, and 4:10 and 4:10 become 4:15, 4:15, 4:00 and 4:30 with `--round 30`. So two are cut
  without being rounded, though 4:00, 4:00, 4:30 and 4:30 would fit.

Already in README.md or NOTES.md:
- **A false "didn't air",** which could mean repaying an advertiser: a late Link, Ads, Link, Ads with
  the second Link dropped; closing Ads after a 1:00 alert at 08:01; a late show's log that stops at
  06:45; and closing songs that are shared into 07:00, whose news then "didn't air".
- **A dropped break that counts as aired:** the next show's Ads are taken for ours; and an extra spot
  is taken for a nearby break, even one that the log marks as skipped with a 0:00 row.
- **A false callout:** the next show's first spot joins our last break; and the example, aired
  exactly but 30 minutes early or an hour late, gets two.
- **A hidden overrun:** 14:00 of calls for a planned 10:00, with a news flash in the middle; and,
  without `--playout`, 3:00 of Ads for a planned 2:00, logged in two rows.

## 2027-01-07, a second review, at f492bc1
Two more bugs, and neither needs an option. The code hasn't changed since the review above.

### What was tried, all on the built program
- Four charts, looked at through librsvg: the example, 22 mornings with every segment called out,
  14 callouts on one side with long names, and rows that overlap or pass the hour. All were legible.
- 13,500 generated mornings whose lengths are all a few seconds off, most with two mishaps at once:
  an overrun, a swap, a drop, a hole in the log, an extra namesake, or the previous show's rows. The
  plans were the example, a copy with unique names, four like hours, and two with an hour between.
- Logs that begin or end on a segment that ran long, for each of the example's segments.
- Fitting: 2,400 random hours, each length within 3 seconds of its exact share.
- The example's rows shuffled among three files, other time zones, and 20 runs saving to one file at
  once. Each gave the same chart. Ten years of mornings took about a second.

### Bugs
**1. When a break is held for the news, the news "didn't air".**

    hour,segment,kind,start,length,min,max
    6,Calls,calls,,58:00,,
    6,Ads,ads,,2:00,,
    7,News,news,0:00,5:00,,
    7,Music,music,,55:00,,

    date,start,length,segment
    2027-01-04,06:00:00,60:00,Calls
    2027-01-04,07:00:00,5:01,News
    2027-01-04,07:05:01,2:00,Ads
    2027-01-04,07:07:01,52:59,Music

- Right: all four aired, with no remark. The news began exactly at its fixed start, and a break
  that's held for the news is README.md's own example of a move. That's the answer if it runs 5:00.
- Seen: "didn't air: News, planned for 07:00:00" and "not in the plan: News, 5:01 from 07:00:00".
  It's the same at 4:59. At 6:00 on two mornings, it's drawn gray and loses its +1:00 callout.
- It's common. On examples/plan.csv, with the 06:58 Ads held and the news within 10 seconds of its
  length, it hit 475 of 500 mornings, or 220 if the Ads varied as much. Unique names don't help, and
  nor does `--playout`. NOTES.md's rule on an out-of-order segment's hour allows it.

**2. A log that ends or begins on an overrun can call aired and unlogged segments "didn't air".**
With examples/plan.csv:

    date,start,length,segment
    2027-01-04,06:00:00,5:00,World News
    2027-01-04,06:05:00,1:47,Good Morning Lagos
    2027-01-04,06:06:47,6:13,Music
    2027-01-04,06:13:00,2:00,Ads
    2027-01-04,06:15:00,2:00,Traffic
    2027-01-04,06:17:00,5:44,Paper Review
    2027-01-04,06:22:44,6:00,Music

- Right: the 06:22:44 Music overran by 1:14, and all from 06:30 on is "not logged". Every row began
  on time to the second, and the log ends at 06:28:44. It's read that way if the last row is 5:52.
- Seen: from 5:53, that row is taken for the 06:51 Music, 28:16 early, and its overrun is lost.
  Seven segments "didn't air", among them the 06:22:44 Music itself and the 06:43 Ads.
- If the log begins with that row and goes on 1:14 late, it's taken for the 06:06:47 Music. Four
  segments then "didn't air", among them the 06:13 Ads, from before the log began.
- NOTES.md's ranking of readings allows this. But README.md warns of mistaken namesakes only when
  one is dropped or moved, and here none is.

### For the owner to decide
Each of these was seen, breaks no written rule, and could hurt. Should any of them change?
- **Closing segments that swap can lose one.** If a late example airs its 07:57 Ads on time and its
  07:51 Music from 08:00:00, that Music "didn't air", and its row isn't listed. At 07:59:59 it aired.
- **One dropped break can make a held one "didn't air".** If the 06:13 Ads are dropped, the 06:58
  Ads that air at 07:05 aren't found, though only they are within 15:00.
- **A nearby namesake can hide a habit.** A 0:10 Traffic teaser is matched in place of the 4:00 of
  Traffic after it, planned as 2:00. So is the previous show's 05:55 World News, in place of our own
  that starts on time and runs 1:00 long. The real one is "not in the plan", with no callout.
- **An overlapping row can hide a red arc.** An unplanned music bed under the calls paints them and
  their overrun dark gray. The callout still counts that morning.
- **A length in the wrong unit gets no warning.** If a spreadsheet saves a log's 5:00 as 05:00:00,
  the news is called out for "+295:00".
- **`-o` with its name forgotten replaces a log.** `showclock plan.csv -o mon.csv tue.csv wed.csv`,
  as `-o logs/*.csv` would give, saves the chart over mon.csv without a word.
