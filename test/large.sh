#!/bin/sh
# Runs the built program on a whole day of one-minute segments, logged for a month. Every hour's
# first segment runs 20 seconds long, and its last wins the time back.
set -eu

awk 'BEGIN {
  print "hour,segment,kind,start,length,min,max"
  for (hour = 0; hour < 24; hour++)
    for (i = 0; i < 60; i++) print hour "," (i % 2 ? "Ads,ads" : "Music,music") ",,,0:30,"
}' > plan.csv

awk 'BEGIN {
  print "date,start,length,segment"
  for (day = 1; day <= 31; day++)
    for (minute = 0; minute < 1440; minute++) {
      i = minute % 60
      printf "2027-01-%02d,%d:%02d:%02d,%s,%s\n", day, minute / 60, i, i ? 20 : 0,
        i == 0 ? "1:20" : i == 59 ? "0:40" : "1:00", i % 2 ? "Ads" : "Music"
    }
}' > log.csv

"$PROGRAM" plan.csv log.csv -o clock.svg

expect_lines() {
  found=$(grep -cF -- "$2" clock.svg || true)
  [ "$found" = "$1" ] || { echo "expected $1 lines with $2, but found $found"; exit 1; }
}

expect_lines 1440 "class='planned "
expect_lines 744 "class='track'"
expect_lines 744 "class='overrun' d="
expect_lines 24 "class='callout "
expect_lines 24 '+0:20 on 31 of 31 mornings'
expect_lines 0 "class='unplanned' d="
