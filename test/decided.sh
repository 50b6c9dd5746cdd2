#!/bin/sh
# Runs the built program on 60,000 runners with 5,000 decisions, cuts its review list off, and then
# settles every item of the whole list, as it's listed. Each run takes under a second, and far longer
# than the limit if every row is tried on every read or item.
set -eu
helpers=$(cat "$(dirname "$0")/helpers.awk")

# The mat misses every 50th runner, and 3,000 of the presses are slips after the last finisher.
awk "$helpers"'
BEGIN {
  print "bib,name,category" > "runners.csv"
  print "bib,time" > "chips.csv"
  print "action,bib,time,value,note" > "decisions.csv"
  for (n = 1; n <= 60000; n++) {
    time = 7400 + 4500 * (draw() + draw() + draw() + draw())
    print n ",Runner " n ",C" n % 23 > "runners.csv"
    kind = n % 50
    if (kind) print (kind == 1 ? n + 1 : kind == 2 ? n - 1 : n) "," clock(time) > "chips.csv"
    print clock(1234.5 + time + 0.6 * (draw() - draw())) "," (n % 7 ? "" : n) > "unsorted"
    if (kind == 1) print "swap," n ",," n + 1 ",Confirmed" > "decisions.csv"
    if (n > 47500) continue
    if (kind == 0) print "time," n "," clock(time) ",,Video" > "decisions.csv"
    if (kind == 3) print "keep," n ",,,Video" > "decisions.csv"
    if (kind == 4) print "dq," n ",,,Cut the course" > "decisions.csv"
    if (kind == 5) print "reject," n ",2:00:00,,A lap to go" > "decisions.csv"
    if (kind == 5) print n ",2:00:00" > "chips.csv"
  }
  for (n = 0; n < 3000; n++) print clock(27000 + 2 * n) "," > "unsorted"
}'
{ echo time,bib; LC_ALL=C sort unsorted; } > presses.csv

run() { timeout 15 "$PROGRAM" runners.csv chips.csv presses.csv --decisions decisions.csv --out out "$@"; }

run > summary
grep -qx 'Disqualified: 950' summary
test "$(grep -c '^DQ,' out/results.csv)" = 950
test "$(grep -c ',official,' out/results.csv)" = 950
test "$(grep -c ',exchanged_chip,' out/results.csv)" = 2400
test "$(grep -c '^read_again,\|^exchanged_chips,' out/review.csv)" = 0

open=$(sed -n 's/^Items to review: //p' summary)
test "$open" -ge 5000
cut -d, -f1-7 out/results.csv > unsettled
awk -F, 'NR > 1 { print "settle," $3 "," $2 "," $1 ",Checked" }' out/review.csv > settles

# Every time here has one digit of hours, so they compare as text. The results give the winners.
awk -F, 'NR == FNR { if ($1 ~ /^[0-9]/ && (++placed[$4] <= 3 || $1 <= 3)) wins[$2] = 1; next }
{ stays = FNR == 1 || $2 <= "3:30:00.000" || $1 ~ /^(prize|exchanged_chips|unsure_clock)$/ }
{ for (n = split($3, bibs, " "); n; n--) if (bibs[n] in wins) stays = 1 }
stays' out/results.csv out/review.csv > short
kept=$(($(wc -l < short) - 1))
test "$kept" -gt 0
test "$kept" -lt "$open"

run --review-until 3:30:00 > summary
cmp short out/review.csv
grep -qx "Items to review: $kept" summary
test "$(tail -n 1 summary)" = "Items left out: $((open - kept))"
cut -d, -f1-7 out/results.csv | cmp - unsettled

cat settles >> decisions.csv
run > summary
grep -qx 'Items to review: 0' summary
grep -qx "Items settled: $open" summary
sed '1s/,review$//; 2,$s/,$//' out/results.csv | cmp - unsettled

# Once every item is settled, no cut-off leaves one out.
mv out whole
run --review-until 0:00:00 > summary
grep -qx 'Items left out: 0' summary
diff -r whole out
