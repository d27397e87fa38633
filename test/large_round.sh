#!/bin/sh
# Rounds a whole day of flexible segments that are fitted to 0:02 each. The nearest multiple of 3 is
# 0:03, but only half can have it, and the rest pay for that by going down to their min.
set -eu

awk 'BEGIN {
  print "hour,segment,kind,start,length,min,max"
  for (hour = 0; hour < 24; hour++)
    for (i = 0; i < 1800; i++) print hour ",Music,music,,,0:01,"
}' > plan.csv

"$PROGRAM" plan.csv --round 3 --text -o report.txt

for length in 0:03 0:01; do
  found=$(grep -c " $length\$" report.txt || true)
  [ "$found" = 21600 ] || { echo "expected 21600 segments of $length, but found $found"; exit 1; }
done
