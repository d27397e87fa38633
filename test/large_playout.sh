#!/bin/sh
# Runs the built program on a playout system's log of a whole month, with a row for every 10 seconds.
# Each link is dropped, so a day's spots are one airing, which is shared among 720 breaks. A jingle
# follows each break.
set -eu

awk 'BEGIN {
  print "hour,segment,kind,start,length,min,max"
  for (hour = 0; hour < 24; hour++)
    for (i = 0; i < 30; i++) print hour ",Ads,ads,,1:50,,\n" hour ",Link,other,,0:10,,"
}' > plan.csv

awk 'BEGIN {
  print "date,start,length,segment"
  for (day = 1; day <= 31; day++)
    for (second = 0; second < 86400; second += 10)
      printf "2027-01-%02d,%d:%02d:%02d,0:10,%s %d\n", day, second / 3600, second / 60 % 60,
        second % 60, second % 120 == 110 ? "JIN" : "COM", second
}' > log.csv

printf 'logged,segment\nCOM *,Ads\nJIN *,\n' > names.csv

"$PROGRAM" plan.csv log.csv --playout names.csv -o clock.svg

expect_lines() {
  found=$(grep -cF -- "$2" clock.svg || true)
  [ "$found" = "$1" ] || { echo "expected $1 lines with $2, but found $found"; exit 1; }
}

expect_lines 22320 "class='aired ads' d="
expect_lines 245520 " 0:10 COM "
expect_lines 744 "jingles between segments: 5:00"
expect_lines 0 "class='overrun' d="
