#!/bin/sh
# Streams a century of readings, one a minute, through the built program.
set -eu
formats=$(dirname "$0")/../examples/classic.formats
count=52560000

size=$(yes ABC | head -c $((4 * count)) |
  "$PROGRAM" convert "$formats" - --format ibm-single --as binary --report losses.csv 2> summary |
  wc -c)

[ "$size" -eq $((8 * count)) ]
echo "$count readings: $count exact, 0 rounded, 0 underflow, 0 overflow, 0 missing" | diff - summary
[ "$(wc -l < losses.csv)" -eq 1 ]

# Then a century of two-channel records, whose marker is the line feed that `yes` adds.
printf 'time = signed 4 little\nlevel = reading\nflow = reading\nmarker 0a\n' > record
convert() { "$PROGRAM" convert "$formats" - -f ibm-single -r losses.csv --record record 2> summary; }
all_exact() {
  echo "$1 readings: $1 exact, 0 rounded, 0 underflow, 0 overflow, 0 missing" | diff - summary
  [ "$(wc -l < losses.csv)" -eq 1 ]
}

last=$(yes AAAAA4AABdAA | head -c $((13 * count)) | convert | tail -n 1)
[ "$last" = "$count,1094795585,3.2659311294555664,100.25489807128906" ]
all_exact $((2 * count))

# And the largest record that's allowed, of 10,000 columns and 1,000,000 skipped bytes.
printf 'level = 10000 readings\nskip 1000000\n' > record
last=$(tr '\0' A < /dev/zero | head -c $((1040000 * 200)) | convert | tail -n 1)
[ "$(echo "$last" | cut -d, -f1,10001-)" = 200,4.078431129455566 ]
all_exact 2000000

# Then a century of missing readings, and the largest record when it's damaged, with the longest gap.
gap=no-reading-available
with_gap() { "$PROGRAM" convert formats - -f ibm-single -r /dev/null --gap $gap "$@" 2> summary; }
awk '1; $1 == "[ibm-single]" { print "missing bytes = 41 41 41 41" }' "$formats" > formats
[ "$(tr '\0' A < /dev/zero | head -c $((4 * count)) | with_gap | grep -c ",$gap\$")" -eq $count ]
echo "$count readings: 0 exact, 0 rounded, 0 underflow, 0 overflow, $count missing" | diff - summary

echo 'marker 00' >> record
tr '\0' A < /dev/zero | head -c $((1040001 * 200)) | with_gap --record record > values.csv || [ $? -eq 1 ]
[ "$(tr , '\n' < values.csv | grep -cx $gap)" -eq 2000000 ]
grep -qx 'damaged records: 200, first at record 1' summary
