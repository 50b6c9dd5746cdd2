#!/bin/sh
# Runs the built program on 60,000 runners, with a timer that jumps 40 s ahead after two thirds of
# them. Only the runners whom the mat missed are noted, so no bib shows where the clock is wrong.
set -eu
helpers=$(cat "$(dirname "$0")/helpers.awk")

awk "$helpers"'
BEGIN {
  print "bib,name,category" > "runners.csv"
  print "bib,time" > "chips.csv"
  for (n = 1; n <= 60000; n++) {
    time = 14400 * exp(0.15 * sqrt(-2 * log(draw())) * cos(6.2832 * draw()))
    print n ",," > "runners.csv"
    if (n % 25) print n "," clock(time) > "chips.csv"
    else printf "%d,%.3f\n", n, time > "missed"
    pressed = 1234.5 + time * 1.0001 + 0.5 * (draw() - draw()) + (time < 15400 ? 0 : 40)
    if (n % 37) print clock(pressed) "," (n % 25 ? "" : n) > "unsorted"
  }
}'
{ echo time,bib; LC_ALL=C sort unsorted; } > presses.csv

"$PROGRAM" runners.csv chips.csv presses.csv --out out

awk -F, 'NR == FNR { truth[$1] = $2; next }
$6 == "backup" {
  split($5, part, ":")
  error = part[1] * 3600 + part[2] * 60 + part[3] - truth[$2]
  if (error <= 1.5 && error >= -1.5) next
  wrong++
  if ($8 !~ /unsure_clock/) { print "a wrong time escaped review: " $0; escaped++ }
}
END {
  print wrong + 0 " wrong times, of which " escaped + 0 " escaped"
  exit wrong == 0 || escaped > 0
}' missed out/results.csv
