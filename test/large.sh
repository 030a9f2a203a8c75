#!/bin/sh
# Streams a century of readings, one a minute, through the built program.
set -eu
formats=$(dirname "$0")/../examples/classic.formats
count=52560000

size=$(yes ABC | head -c $((4 * count)) |
  "$PROGRAM" convert "$formats" - --format ibm-single --as binary --report losses.csv 2> summary |
  wc -c)

[ "$size" -eq $((8 * count)) ]
echo "$count readings: $count exact, 0 rounded, 0 underflow, 0 overflow, 0 missing" | diff - summary
[ "$(wc -l < losses.csv)" -eq 1 ]
