#!/bin/sh
# Runs the built program on a made-up race of 60,000 runners, as large as any marathon has been.
# The mat misses every 50th runner and the button every 37th, and every 7th bib is noted.
set -eu
helpers=$(cat "$(dirname "$0")/helpers.awk")

awk "$helpers"'
BEGIN {
  srand(1)
  print "bib,name,category" > "runners.csv"
  print "bib,time" > "chips.csv"
  for (n = 1; n <= 60000; n++) {
    time = 7400 + 4500 * (rand() + rand() + rand() + rand())
    print n ",Runner " n ",C" n % 23 > "runners.csv"
    if (n % 50) print n "," clock(time) > "chips.csv"
    pressed = 1234.5 + time * 1.0001 + 0.6 * (rand() - rand())
    if (n % 37) print clock(pressed) "," (n % 7 ? "" : n) > "unsorted"
    if (n % 50 == 0 && n % 37 && n % 7 == 0) print n "," time > "recoverable"
  }
}'
{ echo time,bib; LC_ALL=C sort unsorted; } > presses.csv

"$PROGRAM" runners.csv chips.csv presses.csv --out out > summary
grep -q 'gains 0.36 s an hour' summary

awk -F, 'function fail(why) { print why ": " $0; failed = 1 }
NR == FNR { truth[$1] = $2; left++; next }
$6 == "chip" { chips++ }
$6 == "backup" {
  split($5, part, ":")
  error = part[1] * 3600 + part[2] * 60 + part[3] - truth[$2]
  if (error > 1 || error < -1) fail("a recovered time is over a second off")
  left--
}
FNR > 1 && $7 != "" { if ($7 + 0 <= press) fail("a press is reused or out of order"); press = $7 + 0 }
END {
  if (chips != 58800 || left != 0) fail(chips " chip times, and " left " not recovered")
  exit failed
}' recoverable out/results.csv
