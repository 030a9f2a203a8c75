# Reviews

## 2027-01-09, at 67241f2

**No bug found.** All of this was tried on the built program.
- Values and reports, against exact fractions, on some 6,800 random formats. They had fields in any
  order, unused bits, no sign, bases up to 65536, 32-bit exponents and the largest biases.
- Missing values, paper figures and numeric gaps, against every word of over 200 small formats.
- 600 random kinds of record with `--gap`, damaged and cut short, through a pipe on 1, 2 and 4 cores,
  against the same readings converted alone.
- Odd gaps, figures, skips and file names, outputs reached through links and descriptors, full disks,
  closed streams, and the program piped into itself.
- Pipes that stall for 75 seconds, signals, two runs that save to the same names, and an archive
  that's shortened, extended or replaced during a run.
- 420 MB archives and the largest record took under 4 seconds and at most 31 MB, with no disk. A
  century took as long with `--gap` as without.

### For the owner to decide
None of these breaks a written rule, but each could hurt a user. Bytes are in hex, and the formats are
those of examples/classic.formats unless another file is named.

1. **Some gaps that the ticket allows are refused** (the open question in NOTES.md). With vax-d, even
   the river model's `--gap -999.9` exits with 2, until the format has `missing value = -999.9`. For
   examples/sluice.record no such line makes `--gap -9999` work, since `date` could hold it. Should
   these be accepted, perhaps with a warning?
2. **Other gaps that pass for values are accepted.**
   - Take the record `level = reading`, `flow = reading` in ibm-single, and the archive
     `41340000 4148`. `--gap 0` gives the row `1,3.25,0`, so the cut-off flow looks like a dry stream.
     The report lists it, and the exit code is 1. With a marker or a code, that gap is refused.
   - `--gap 0D0` and `--gap 0x0` count as words, and fill missing and damaged cells. Fortran reads the
     first as 0, and C the second.
3. **A code that's stored a little differently becomes a water level,** called exact, with exit 0.
   - In the vax-d of examples/gauge.formats, `79c59af900000000` is a single-precision -999.9 that was
     widened. It's written as -999.9000244140625, despite `missing value = -999.9`.
   - `missing word` compares unused bits. In pdp-10 with `missing word = 0o377777777777`, `07ffffffff`
     is missing, but `f7ffffffff` is 1.7014118219281863e+38. A `mask` avoids that.
4. **A code's neighbor can be a real reading.** In ibm-single, `missing value = 99999999` also blanks
   `475f5e10`, which is exactly 100000000. The report keeps its bytes.
5. **A record that lost a byte can still give a value.** With `marker 05`, `level = reading` in
   ibm-single, `05410000 0541480000 0541200000` gives record 1 the level 0.00000476837158203125, called
   exact. Only records 2 and 3 are called damaged. Should README.md warn that the record before the
   first damaged one is suspect, unless it ends with a marker?
6. **A comment runs on past a lone carriage return,** which is how old Macs ended lines. The record file
   `level = reading # m<CR>flow = reading<CR>` is read as one column, so flows come out as levels, with
   exit 0. A `missing value` or a paper's line after such a comment is dropped in the same way. Should
   such a file be refused?
