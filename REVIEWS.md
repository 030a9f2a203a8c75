# Reviews

The owner has decided all 13 points below. The widened code in 3, points 6, 7 and 8, and the bug in
`missing bytes` are fixed. Everything else stands as it is.

## 2027-01-09, at 67241f2

**No bug found.** All of this was tried on the built program.
- Values and reports, against exact fractions, on some 6,800 random formats. They had fields in any
  order, unused bits, no sign, bases up to 65536, 32-bit exponents and the largest biases.
- Missing values, paper figures and numeric gaps, against every word of over 200 small formats.
- 600 random kinds of record with `--gap`, damaged and cut short, through a pipe on 1, 2 and 4 cores,
  against the same readings converted alone.
- Odd gaps, figures, skips and file names, outputs reached through links and descriptors, full disks,
  closed streams, and the program piped into itself.
- Pipes that stall for 75 seconds, signals, two runs that save to the same names, and an archive
  that's shortened, extended or replaced during a run.
- 420 MB archives and the largest record took under 4 seconds and at most 31 MB, with no disk. A
  century took as long with `--gap` as without.

### For the owner to decide
None of these breaks a written rule, but each could hurt a user. Bytes are in hex, and the formats are
those of examples/classic.formats unless another file is named.

1. **Some gaps that the ticket allows are refused** (the open question in NOTES.md). With vax-d, even
   the river model's `--gap -999.9` exits with 2, until the format has `missing value = -999.9`. For
   examples/sluice.record no such line makes `--gap -9999` work, since `date` could hold it. Should
   these be accepted, perhaps with a warning?
2. **Other gaps that pass for values are accepted.**
   - Take the record `level = reading`, `flow = reading` in ibm-single, and the archive
     `41340000 4148`. `--gap 0` gives the row `1,3.25,0`, so the cut-off flow looks like a dry stream.
     The report lists it, and the exit code is 1. With a marker or a code, that gap is refused.
   - `--gap 0D0` and `--gap 0x0` count as words, and fill missing and damaged cells. Fortran reads the
     first as 0, and C the second.
3. **A code that's stored a little differently becomes a water level,** called exact, with exit 0.
   - In the vax-d of examples/gauge.formats, `79c59af900000000` is a single-precision -999.9 that was
     widened. It's written as -999.9000244140625, despite `missing value = -999.9`.
   - `missing word` compares unused bits. In pdp-10 with `missing word = 0o377777777777`, `07ffffffff`
     is missing, but `f7ffffffff` is 1.7014118219281863e+38. A `mask` avoids that.
4. **A code's neighbor can be a real reading.** In ibm-single, `missing value = 99999999` also blanks
   `475f5e10`, which is exactly 100000000. The report keeps its bytes.
5. **A record that lost a byte can still give a value.** With `marker 05`, `level = reading` in
   ibm-single, `05410000 0541480000 0541200000` gives record 1 the level 0.00000476837158203125, called
   exact. Only records 2 and 3 are called damaged. Should README.md warn that the record before the
   first damaged one is suspect, unless it ends with a marker?
6. **A comment runs on past a lone carriage return,** which is how old Macs ended lines. The record file
   `level = reading # m<CR>flow = reading<CR>` is read as one column, so flows come out as levels, with
   exit 0. A `missing value` or a paper's line after such a comment is dropped in the same way. Should
   such a file be refused?

## 2027-01-09, at b938c2a

**One small bug found,** which needs a mistake in a description. This review looked where the one above
didn't. Formats are again those of examples/classic.formats.
- All 2^32 words of each of the five classic four-byte formats, against a decoder in C, with readings
  numbered past 2^32. Both commands on readings 40 GB into a file.
- The text of 3.5 million doubles against Python's, at every exponent and around powers of two and ten.
- A build without AVX-512, against the usual build and through test/fractions_check.py.
- Some 800 runs with one system call made to fail, non-blocking pipes, a reset socket, a terminal, and
  a standard input that's partly read. No run that exited with 0 had a wrong or short output.
- Mistyped codes, other text encodings, repeated options, and gaps that look like options.
- 1,000 codes on a century of readings, and a paper of 36,500 lines. Each took under 3 seconds.

### Bug: `missing bytes` takes numbers that aren't bytes in hex, and the code becomes a water level
- **Input.** Add `missing bytes = 0 60 28 142` to microsoft-single. Those are the bytes of 9999 in
  decimal, as BASIC's PEEK or `od -tu1` shows them. Convert the archive `003c1c8e 00005082 06028142`.
- **The right answer** is exit 2, with the file and the line. `142` is no byte in hex, README.md gives
  2 for bad input, and a code must never become a water level. `marker 0 60 28 142` is refused, and so
  is `missing bytes = 0 192 249 138`. README.md shows hex only by its example, so the slip is easy.
- **What it did.** It exited with 0 and no warning, and wrote `1,9999`, `2,3.25` and `3,`. So the code
  is a level, called exact, and the unrelated reading `06028142` is reported as missing.
  `missing bytes = 127 255 0 0` and `0 0 128 255` are accepted in ibm-single too.

### For the owner to decide
Each of these looks deliberate, but could hurt a user. They're numbered on from the list above.

7. **`--gap` can swallow an option.** If `$FILLER` is empty, `--gap $FILLER --skip=8` makes `--skip=8`
   the gap. The header then comes out as a water level and every reading's number is shifted, with
   exit 0. Should a gap that begins with one of the command's options be refused?
8. **An empty archive replaces good outputs, with exit 0.** After `zcat mistyped.gz | rescue convert
   FORMATS - --out values.csv --report losses.csv`, both files hold only their headers. The summary
   does say `0 readings`. Should that be refused, as an empty paper is?
9. **A closing marker doesn't protect the last record** (compare 5). With `level = reading`, `marker 0a`
   in ibm-single, the second record of `41340000 0a 410000 0a` has lost a byte. Its marker is read as
   part of the level, 0.0000095367431640625, which is called exact. The exit code is 1, but the report
   is empty.
10. **A figure that's beyond a format's values can fit it.** README.md doesn't say that a paper's "range"
    takes in zero, and one step past the last value.
    - Copy ibm-single with `bias = 0` and `point = right`, so that it holds only whole numbers. Its 0
      fits any figure between -1 and 1. On `4080000000000000 4040000000000000` with the paper `2 0.25`,
      it reads a 0 and ties with ibm-double, which reads 0.25.
    - A format whose largest value is 15, in steps of 1, fits the figure 15.9.
11. **A code that a clerk copied onto the paper counts against the right format.** On `c33e7e66` with
    the paper `1 -999.9`, ibm-single with `missing value = -999.9` ranks below ibm-single without it.
    The line for the miss does show why.
12. **A zero with leftover bits can be negative.** In microsoft-single and turbo-pascal-real, any word
    whose exponent is 0 is a plain zero, but `0000d000` in the first is written as `-0`. So
    `missing value = -0` blanks it.
13. **Ties grow with the square of the candidates.** Trying 6,144 generated formats on examples/weir.dat
    prints 760 MB in 4 seconds, and 12,288 print 3 GB and need as much memory. Each format that fits
    nothing names all the others.
