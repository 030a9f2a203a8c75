#!/bin/sh
# Runs the built program, $PROGRAM, on the examples. It runs in an empty folder.
set -eu
examples=$(dirname "$0")/../examples

cat "$examples/weir.dat" |
  "$PROGRAM" convert "$examples/gauge.formats" - --format vax-d --report losses.csv --out values.csv
printf 'reading,value\n1,3.25\n2,3.31\n3,\n4,4.5\n' | diff - values.csv
[ "$(cut -d, -f1,4 losses.csv | tr '\n' ' ')" = 'reading,loss 2,rounded 3,missing ' ]

"$PROGRAM" rank "$examples/gauge.formats" "$examples/weir.dat" "$examples/weir.paper" > ranks
[ "$(head -n 1 ranks)" = '1. vax-d fits 3 of 3' ]
