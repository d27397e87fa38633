# Reviews

## 2027-01-07, at 5241189
Two bugs, both with `--playout`. None was found in `--round`.

### What was tried, all on the built program
- `--round`: 3,000 random plans against a model of README.md's rule, and bad values. For each value
  from 1 to 300, the example's report and chart are those of a plan written with the rounded lengths.
- Matching, with and without `--playout`: each of the example's segments dropped, swapped or run
  long, and its log begun and ended at every row. Then 6,000 random shows that were exact, early,
  late, overrunning, full of jingles or between other shows.
- Files: a BOM, other line ends and encodings, quotes, markup, accents, odd patterns and dates, a
  file cut short or given twice, links, pipes and a full disk. Each chart of odd text parsed as XML.
- A year of whole days' logs. No picture was looked at, since the browser refused to start.

### Bugs
**1. A show that starts late gets an overrun for it.** With `MUS *,Music` as the `--playout` file:

    hour,segment,kind,start,length,min,max
    6,Music,music,,3:00,,
    6,Link,other,,1:00,,
    6,Music,music,,6:00,,
    6,Calls,calls,,50:00,,

    date,start,length,segment
    2027-01-04,06:03:00,3:00,MUS A
    2027-01-04,06:06:00,3:00,MUS B
    2027-01-04,06:09:00,3:00,MUS C
    2027-01-04,06:12:00,48:00,Calls
    (and the same four rows for 2027-01-05)

- Right: both Musics aired, Link didn't, and nothing overran. 9:00 of music was planned and 9:00
  aired, and SPEC.md says that a late start is never an overrun. The program gives that answer if
  every row starts earlier by 3:00, or by just one second.
- Seen: the 06:04 Music is called out, "+2:00 on 2 of 2 mornings", and the 06:00 Music is "not
  logged". With no Link in the plan and Calls of 51:00, nothing is dropped, and it's "+3:00".
- README.md's rule on sharing allows this, but none of its limits warns of it.

**2. A `--playout` file that lists a music library takes minutes.** A station whose songs have no
common prefix has to list them. Take examples/plan.csv, `--text`, and 10,000 lines such as
`Artist 17 - Some Song Title,Music` in random order, followed by `COM *,Ads`. The logs are whole days
of 780 rows: songs from that list, spots, and the plan's other segments.

- Right: seconds. With `Artist *,Music` in place of the 10,000 lines, a year takes 0.9 s.
- Seen: 2 min 55 s for the same report, byte for byte. A month takes 16 s.

### For the owner to decide
Each of these follows the written rules, was seen, and could hurt. Should any of them change?

Not among README.md's limits:
- **A held break that runs into the next one "didn't air".** With `--playout`, 2:00 of 06:58 Ads
  wait for a 6:00 news, and air just before the 07:06 Ads. Those are then blamed for +2:00.
- **A larger `--tolerance` can make a break "didn't air".** With `--playout`, Ads 2:00, Traffic and
  Ads 0:30 are planned, and only Traffic is dropped. Both breaks aired at 15, but only one at 30.
- **An extra song can be blamed on the next Music.** With bug 1's plan, an extra 3:00 song from 06:03
  pushes out the Link. The second Music, which then runs its 6:00, gets +2:00.
- **A log that begins with the hour before's late segment misreads it.** If the example runs 3:00
  late and is logged from 07:01, its 06:58 Ads are "not in the plan".
- **A break that slips past midnight "didn't air",** as 23:58 Ads do that are logged at 00:00.
- **`--round` can leave lengths odd when all could be round.** Fitted lengths of 4:20 and 4:20, both
  at their max, and 4:10 and 4:10 become 4:15, 4:15, 4:00 and 4:30 with `--round 30`. So two are cut
  without being rounded, though 4:00, 4:00, 4:30 and 4:30 would fit.

Already in README.md or NOTES.md:
- **A false "didn't air",** which could mean repaying an advertiser: a late Link, Ads, Link, Ads with
  the second Link dropped; closing Ads after a 1:00 alert at 08:01; a late show's log that stops at
  06:45; and closing songs that are shared into 07:00, whose news then "didn't air".
- **A dropped break that counts as aired:** the next show's Ads are taken for ours; and an extra spot
  is taken for a nearby break, even one that the log marks as skipped with a 0:00 row.
- **A false callout:** the next show's first spot joins our last break; and the example, aired
  exactly but 30 minutes early or an hour late, gets two.
- **A hidden overrun:** 14:00 of calls for a planned 10:00, with a news flash in the middle; and,
  without `--playout`, 3:00 of Ads for a planned 2:00, logged in two rows.
