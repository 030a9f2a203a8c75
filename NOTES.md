# Notes

## Open questions
- Should a `missing value` that's below all of an eight-byte format's normalized values cover the least
  of them? It's the code's nearest 24-bit neighbor above, so by the ticket's words it does, however far
  away it is. In ibm-double, `1e-80` blanks `0010000000000000`, which is 5.4e-79.

## Rules that must always hold
1. A reading that a double can hold comes out exactly.
2. Any other reading comes out as the nearest double, and a tie goes to the even one.
3. The vector code gives the same bits as the plain version.
4. A missing-value code never becomes a water level, even if it was widened from 24 bits to eight
   bytes. Widening blanks no reading but those that would be written as the code's 24-bit neighbors.
5. Every reading that wasn't carried over exactly is in the loss report, and no other is. So is
   every incomplete or damaged column of a record.
6. Formats that fit the paper readings equally well are reported as tied, in whatever order they
   were described.
7. A zero is blanked only by a code that was given for that zero: `0`, `-0` for a negative one, or
   its word or bytes.
8. No `missing value` hides an overflow.
9. An overflow fits no figure on paper.
10. A whole reading in an undamaged record gets the value and the loss that it would get alone, under
    its own record and column.
11. Nothing in a damaged record becomes a value, or fits anything on paper.
12. `--gap` changes only the cells of the values that would have been empty.
13. The loss report is the same with `--gap` as without it.
14. A refused run leaves existing values and reports as they were.
15. A description, record or paper means the same with any of the three line endings.

## Other rules
- A reading that would round to the same double as a `missing value` is missing too.
- A `missing value` that's less than one step past the format's last value is in range, and covers
  that value alone, apart from a 24-bit neighbor below. One below the format's smallest value is out
  of range.
- Whether 24 bits hold a code is judged with its first digit at the front of the significand, even if
  the format has no exponent that low.
- A zero keeps its sign bit.
- Bits that belong to no field don't change a value, but a `missing word` or `missing bytes` does
  compare them.
- No format has infinities, NaNs or reserved operands unless they're described as missing codes.
- A description is refused if a setting is unknown, repeated or left out, if fields overlap, if the
  fraction is shorter than a digit, or if a hidden bit goes with a base above 2 or with a fraction
  that's complemented by itself.
- An output may not be an input or the other output, by any name or link. That goes for standard
  output too, in both commands, unless it's a terminal or another character device, such as
  /dev/null. One socket may be both standard input and standard output.
- With a `--skip` above 0, an empty archive is refused as shorter than that.
- The report is saved before the values. A hidden partial file is removed when its name is next
  saved.
- `rank` needs its archive to be a file, not a pipe or a device. Any other input or output may be a
  pipe. A paper reading past the archive's end is a miss.
- A paper that has no readings, or gives one twice, is refused. Tied formats are listed by name.
- A record's file is an input like any other, so no output may be it.
- `--format` has to name one of FORMATS even if the record has no use for it.
- In a marker or `missing bytes`, the spaces between bytes are optional.
- In a record, names are case-sensitive, and `skip` and `marker` are names like any other before `=`.
  `1 readings` makes the column `NAME.1`, and `1 reading` is refused.
- The limit on skipped bytes is on all of a record's `skip`s together. Markers don't count toward it.
- A column that's wholly past the archive's end is reported at the offset where it would have started.
- The argument after `--gap` is its TEXT even if it begins with a dash, as `-NA` does. So a short
  option there, such as `-fvax-d`, is taken for the gap.
- A `--gap` that's a decimal number or an infinity is refused if it could pass for a value where rule
  4 or 11 applies. That's in a reading whose format has a code, and in any column of a record that has
  a marker. The descriptions decide this, so it doesn't matter whether the archive has any gaps.
- A number could pass for a reading if it's between the format's lowest and highest values, and no
  `missing value` covers it. A zero needs `missing value = 0`. The ticket gives -999.9 as a filler, so
  that one could only if a reading can come out as exactly that, as in vax-d.
- A number could pass for a whole number if that column can hold it.
