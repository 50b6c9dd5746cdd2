#!/bin/sh
# Runs the built program on a race of 60,000 runners that's awkward to review. It takes about a
# second, and far longer than the limit if each recovered time is compared with all those ahead.
set -eu

# Each runner is in three clubs of about eight, and the mat misses every other one.
awk 'function clock(t) { return sprintf("%d:%02d:%02d.%02d", t / 3600, t / 60 % 60, t % 60, t * 100 % 100) }
function draw() { seed = seed * 16807 % 2147483647; return seed / 2147483647 }
BEGIN {
  seed = 1
  time = 7400
  print "bib,name,category" > "runners.csv"
  print "bib,time" > "chips.csv"
  print "time,bib" > "presses.csv"
  for (n = 1; n <= 60000; n++) {
    time += 0.6 * draw()
    print n ",,A" n % 7500 ";B" n % 7501 ";C" n % 7502 > "runners.csv"
    if (n % 2) print n "," clock(time) > "chips.csv"
    print clock(1234.5 + time) "," n > "presses.csv"
  }
}'

timeout 15 "$PROGRAM" runners.csv chips.csv presses.csv --out out > summary
grep -q 'of whom 30000 had their time recovered' summary
