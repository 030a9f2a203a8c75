# Notes

## Rules that must always hold
1. A reading that a double can hold comes out exactly. Any other comes out as the nearest double, and
   a tie goes to the even one.
2. The vector code gives the same bits as the plain version.
3. A missing-value code never becomes a water level, even if it was widened from 24 bits to eight
   bytes. Widening blanks no reading but those that would be written as the code's 24-bit neighbors.
4. A zero is blanked only by a code that was given for that zero: `0`, `-0` for a negative one, or
   its word or bytes.
5. No `missing value` hides an overflow, and an overflow fits no figure on paper.
6. Every reading that wasn't carried over exactly is in the loss report, and no other is. So is
   every incomplete or damaged column of a record.
7. Formats that fit the paper readings equally well are reported as tied, in whatever order they
   were described.
8. A whole reading in an undamaged record gets the value and the loss that it would get alone, under
   its own record and column.
9. Nothing in a damaged record becomes a value, or fits anything on paper.
10. `--gap` changes only the cells of the values that would have been empty, and never the report.
11. A refused run leaves existing values and reports as they were.
12. A description, record or paper means the same with any of the three line endings.

## Other rules

### Formats
- A description is refused if a setting is unknown, repeated or left out, if fields overlap, if the
  fraction is shorter than a digit, or if a hidden bit goes with a base above 2 or with a fraction
  that's complemented by itself.
- A zero keeps its sign bit.
- Bits that belong to no field don't change a value, but a `missing word` or `missing bytes` does
  compare them.
- No format has infinities, NaNs or reserved operands unless they're described as missing codes.

### Missing values
- A `missing value` that's less than one step past the format's last value is in range, and covers
  that value alone, apart from a 24-bit neighbor below. One below the format's smallest value is out
  of range.
- A `missing value` that's below all of an eight-byte format's normalized values covers the least of
  them, however far away that is, unless 24 bits hold the code. In ibm-double, `1e-80` blanks
  `0010000000000000`, which is 5.4e-79.
- Whether 24 bits hold a code is judged with its first digit at the front of the significand, even if
  the format has no exponent that low.

### Records
- Names are case-sensitive, and `skip` and `marker` are names like any other before `=`.
- `1 readings` makes the column `NAME.1`, and `1 reading` is refused.
- The limit on skipped bytes is on all of a record's `skip`s together. Markers don't count toward it.
- A column that's wholly past the archive's end is reported at the offset where it would have started.
- `--format` has to name one of FORMATS even if the record has no use for it.

### Gaps
- The argument after `--gap` is its TEXT even if it begins with a dash, as `-NA` does. So a short
  option there, such as `-fvax-d`, is taken for the gap.
- A gap counts as a number if it's a decimal or an infinity. The descriptions alone decide whether
  it's refused, so it doesn't matter whether the archive has any gaps. A format's range then runs from
  its lowest value to its highest, and either zero needs `missing value = 0`.

### Ranking
- A paper that has no readings, or gives one twice, is refused.
- Tied formats are listed by name.

### Files
- An output may not be the other output or any input, such as the record's file, by any name or link.
  That goes for standard output too, in both commands, unless it's a terminal or another character
  device, such as /dev/null. One socket may be both standard input and standard output.
- `rank` needs its archive to be a file, not a pipe or a device. Any other input or output may be a
  pipe.
- `convert` refuses an archive that's shorter than `--skip`, and gives that reason even for an empty
  one.
- The report is saved before the values. A hidden partial file is removed when its name is next
  saved.
