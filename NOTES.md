# Notes

## Open questions
- Does any archive use a decimal base, or values of more than 8 bytes? The spec normalizes by
  shifts, so a base is taken to be a power of two, and a value to fit one 64-bit lane. Other
  descriptions are refused.
- Do the gauge files have records, such as a time beside each reading, or 36-bit words packed across
  bytes? The spec doesn't say, so a file is taken to be an optional header and then nothing but
  readings, each in whole bytes.
- Did the clerks round or cut off the readings on paper? They're taken to have rounded.
- Did any gauge log a negative zero for a missing reading? `missing value = -0` is taken as 0, so it
  blanks real zeros too. It could cover the negative zero alone, which now needs a `missing word`.
- What's a negative word with a zero fraction, under `twos-complement word`? It's negated like any
  other, so the PDP-10's 0o400000000000 comes out as an exact -0. It could be read as a fraction of
  -1, or be listed as a missing code in examples/classic.formats.
- Should a `missing value` at the very end of a double's range be refused? In cray-1, one neighbor of
  1.7976931348623157e308 rounds to infinity, so every positive overflow is reported as missing. One
  that rounds to zero does the same to zeros.
- Is it enough that each output is saved whole? A run that fails between the two saves leaves a new
  report beside old values. They could be saved together, but only when both are files.

## Rules that must always hold
1. A reading that a double can hold comes out exactly.
2. Any other reading comes out as the nearest double, and a tie goes to the even one.
3. The vector code gives the same bits as the plain version.
4. A missing-value code never becomes a water level.
5. Every reading that wasn't carried over exactly is in the loss report, and no other is.
6. Formats that fit the paper readings equally well are reported as tied, in whatever order they
   were described.

## Other rules
- A reading that would round to the same double as a `missing value` is missing too.
- A `missing value` outside the format's range, or a double's, is refused. Give its word instead.
- A zero keeps its sign bit, and `missing value = 0` covers both zeros.
- Bits that belong to no field don't change a value, but a `missing word` or `missing bytes` does
  compare them.
- No format has infinities, NaNs or reserved operands unless they're described as missing codes.
- A description is refused if a setting is unknown, repeated or left out, if fields overlap, if the
  fraction is shorter than a digit, or if a hidden bit goes with a base above 2 or with a fraction
  that's complemented by itself.
- An output may not be an input or the other output, by any name or link. That goes for standard
  output too, in both commands, unless it's a terminal or another character device, such as
  /dev/null. One socket may be both standard input and standard output.
- Each output file is saved whole or not at all, the report first. A run that's killed, or whose
  reader goes away, leaves a hidden `.NAME.*.saving~` file until that name is next saved.
- `rank` needs its archive to be a file, not a pipe or a device. Any other input or output may be a
  pipe. A paper reading past the archive's end is a miss.
- A paper that has no readings, or gives one twice, is refused. Tied formats are listed by name.
