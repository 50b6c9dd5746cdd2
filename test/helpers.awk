# What the scripts share for making up a race. Each puts this before its own awk program.

# Shows a time in seconds as H:MM:SS, cut to hundredths.
function clock(t) { return sprintf("%d:%02d:%02d.%02d", t / 3600, t / 60 % 60, t % 60, t * 100 % 100) }

# Draws a number between 0 and 1. Unlike rand(), it gives the same ones in every awk.
function draw() { seed = seed * 16807 % 2147483647; return seed / 2147483647 }

BEGIN { seed = 1 }
