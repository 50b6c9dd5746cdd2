#!/bin/sh
# Runs the built program on 20,000 runners and on 60,000, with a timer that only runs from 3:30:00 to
# 4:30:00. The crew notes the runners whom the mat missed in that hour, and two whose chips were read.
set -eu
helpers=$(cat "$(dirname "$0")/helpers.awk")

for size in 20000 60000; do
  awk -v size=$size "$helpers"'
  BEGIN {
    notes = 2
    print "bib,name,category" > "runners.csv"
    print "bib,time" > "chips.csv"
    for (n = 1; n <= size; n++) {
      t = 7400 + 4500 * (draw() + draw() + draw() + draw())
      print n ",Runner " n "," > "runners.csv"
      if (n % 50) print n "," clock(t) > "chips.csv"
      if (t < 12600 || t >= 16200) continue
      print clock(t - 12000) "," (n % 50 == 0 || notes-- > 0 ? n : "") > "unsorted"
      if (n % 50 == 0) print n "," clock(t) "0" > "missed"
    }
  }'
  { echo time,bib; LC_ALL=C sort unsorted; } > presses.csv

  "$PROGRAM" runners.csv chips.csv presses.csv --out out > summary
  grep -q '^Backup clock: offset -3:20:00.000 at the gun, gains 0.00 s an hour' summary
  awk -F, '$6 == "backup" { print $2 "," $5 }' out/results.csv | sort -n | cmp - missed
done
