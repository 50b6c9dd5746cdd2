#!/bin/sh
# Runs the built program on races of 60,000 runners that are awkward to review. Each takes about a
# second, and far longer than the limit if the work for one runner grows with the size of the field.
set -eu
helpers=$(cat "$(dirname "$0")/helpers.awk")

# Each runner is in three categories, and there are about $1 of each kind. $2 says which chips the
# mat reads. Every bib is noted, and one in $3 of them is wrong.
make_race() {
  awk -v kinds="$1" -v mat="$2" -v wrong="$3" "$helpers"'
  BEGIN {
    time = 7400
    print "bib,name,category" > "runners.csv"
    print "bib,time" > "chips.csv"
    print "time,bib" > "presses.csv"
    for (n = 1; n <= 60000; n++) {
      time += 0.6 * draw()
      print n ",,A" n % kinds ";B" n % (kinds + 1) ";C" n % (kinds + 2) > "runners.csv"
      is_read = mat == "odd" ? n % 2 : mat == "first" ? n <= 30000 : n > 30000
      if (is_read) print n "," clock(time) > "chips.csv"

      # A wrong bib is that of the runner half the field away, so every bib is still noted once.
      print clock(1234.5 + time) "," (wrong && n % wrong == 0 ? (n + 29999) % 60000 + 1 : n) > "presses.csv"
    }
  }'
}

try() {
  echo "$*"
  make_race "$1" "$2" "$3"
  timeout 15 "$PROGRAM" runners.csv chips.csv presses.csv --out out --category-prizes "$4" > summary
  grep -q 'of whom 30000 had their time recovered' summary
}

for mat in odd first last; do
  try 1 $mat 0 60000
  try 7500 $mat 0 3
  try 60000 $mat 5 3
done
