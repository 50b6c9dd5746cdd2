#!/bin/sh
# Runs the built program, $PROGRAM, on the example race. It starts in an empty folder.
set -eu
example=$(dirname "$0")/../example

"$PROGRAM" "$example/runners.csv" "$example/chips.csv" "$example/presses.csv" \
  --gun 9:00:00 --out out
diff -r "$example/expected" out

"$PROGRAM" "$example/runners.csv" "$example/chips.csv" "$example/presses.csv" \
  --gun 9:00:00 --decisions "$example/decisions.csv" --out out
diff -r "$example/decided" out

"$PROGRAM" --help | grep -q usage
