#!/bin/sh
# Runs the built program, $PROGRAM, on the examples. It runs in an empty folder.
set -eu
examples=$(dirname "$0")/../examples

cat "$examples/weir.dat" |
  "$PROGRAM" convert "$examples/gauge.formats" - --format vax-d --report losses.csv --out values.csv
printf 'reading,value\n1,3.25\n2,3.31\n3,\n4,4.5\n' | diff - values.csv
[ "$(cut -d, -f1,4 losses.csv | tr '\n' ' ')" = 'reading,loss 2,rounded 3,missing ' ]

# A pipe that brings nothing, as when unpacking fails, leaves those results as they are.
cat values.csv losses.csv > results
code=0
: | "$PROGRAM" convert "$examples/gauge.formats" - -f vax-d -r losses.csv -o values.csv || code=$?
[ "$code" -eq 2 ]
cat values.csv losses.csv | cmp - results

"$PROGRAM" rank "$examples/gauge.formats" "$examples/weir.dat" "$examples/weir.paper" > ranks
[ "$(head -n 1 ranks)" = '1. vax-d fits 3 of 3' ]

# The third of the sluice's records is damaged.
sluice() { "$PROGRAM" "$1" "$examples/gauge.formats" "$examples/sluice.dat" --record record "$2" "$3"; }
cp "$examples/sluice.record" record
code=0
sluice convert --format=ibm-single --report=losses.csv > values.csv || code=$?
[ "$code" -eq 1 ]
printf 'record,date,level.1,level.2,flow\n1,19780301,3.25,3.5,100.25\n2,19780302,3.75,,112.5\n3,,,,\n' |
  diff - values.csv
[ "$(sluice rank --skip=0 "$examples/sluice.paper" | head -n 1)" = '1. ibm-single fits 3 of 3' ]

# No output lands on the record's file, by a link or by redirection.
ln -s record record.link
refused() {
  code=0
  sluice "$@" 2> message || code=$?
  [ "$code" -eq 2 ]
  grep -q 'would be overwritten' message
  cmp record "$examples/sluice.record"
}
refused convert --format=ibm-single --report=record.link
refused convert --format=ibm-single --report=losses.csv >> record
refused rank --skip=0 "$examples/sluice.paper" >> record

# Ranking needs a file, however that's reached. Anything else is refused, and not taken as empty.
rank() { "$PROGRAM" rank "$examples/gauge.formats" "$1" "$examples/weir.paper"; }
ln -s "$examples/weir.dat" linked
rank linked | diff ranks -
rank /dev/stdin < linked | diff ranks -
for archive in /dev/zero /dev/stdin .; do
  code=0
  cat linked | rank "$archive" > refused || code=$?
  [ "$code" -eq 2 ]
  [ ! -s refused ]
done

# An archive isn't overwritten, even if it arrives on standard input.
cp "$examples/weir.dat" weir
code=0
"$PROGRAM" convert "$examples/gauge.formats" - -f vax-d -r losses.csv -o weir < weir || code=$?
[ "$code" -eq 2 ]
cmp weir "$examples/weir.dat"

# Nor is it added to, if standard output is redirected to it.
code=0
"$PROGRAM" convert "$examples/gauge.formats" weir -f vax-d -r losses.csv >> weir || code=$?
[ "$code" -eq 2 ]
cmp weir "$examples/weir.dat"

# The report can't take the place of the values that are printed.
code=0
"$PROGRAM" convert "$examples/gauge.formats" weir -f vax-d -r both > both || code=$?
[ "$code" -eq 2 ]

# Nor can the values replace the report, through a link to a file that isn't there yet.
ln -s new link
code=0
"$PROGRAM" convert "$examples/gauge.formats" weir -f vax-d -r new -o link || code=$?
[ "$code" -eq 2 ]
[ ! -e new ]
