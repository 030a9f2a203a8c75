# Old Float Rescuer

`rescue` converts archived measurements from obsolete floating-point formats to doubles, and reports
exactly what couldn't be carried over. If you don't know a file's format, it ranks your candidates
against a few readings from paper. Build it with `stet build -o tmp/rescue`.

## Finding the format

    $ tmp/rescue rank examples/gauge.formats examples/weir.dat examples/weir.paper
    1. vax-d fits 3 of 3
    2. vax-f fits 1 of 3
       reading 2 is 0, but the paper has 3.31
       reading 3 is 3.309999942779541, but the paper has missing
    3. ibm-single fits 0 of 3
       reading 1 is 4683743612465316000, but the paper has 3.25
       reading 2 is 0, but the paper has 3.31
       reading 3 is 1.9197111325623887e+22, but the paper has missing

Each line of the paper has a reading's number, from 1, and then its value or `missing`. The paper's
values are taken to be rounded, not cut off. So a reading fits if it's within half a unit of the
paper's last digit, and you should keep the zero in `3.20`. It also fits if it's the nearest that the
format can store, above or below, unless the paper's value is outside the format's range. `0.00` and
`-0.00` each fit either zero, if it isn't missing. An overflow fits no figure. Formats that fit the
same number of readings share a rank, and are marked `tied with` each other.

## Converting

    $ tmp/rescue convert examples/gauge.formats examples/weir.dat --format vax-d --report tmp/losses.csv
    reading,value
    1,3.25
    2,3.31
    3,
    4,4.5
    4 readings: 2 exact, 1 rounded, 0 underflow, 0 overflow, 1 missing
    $ cat tmp/losses.csv
    reading,offset,bytes,loss,exact,written,error
    2,8,53410ad7703dd7a3,rounded,59627659066385367*2^-54,3.31,1*2^-54
    3,16,79c599f999999a99,missing,,,

Each value is the shortest decimal that reads back as its double, and the summary goes to standard
error. `--out FILE` saves the values, `--as binary` writes them as little-endian doubles, and `-`
reads the archive from standard input. Both commands take `--skip BYTES` to pass over a header.
After that, an archive has to be nothing but readings, unless you describe its [records](#records).
Words that are packed across bytes aren't supported.

In the report, `error` is the written double less the exact value, and `loss` is one of these.

| Loss | The reading | It's written as |
|-|-|-|
| rounded | lies between two doubles | the nearer, or in a tie the even one |
| underflow | isn't zero, but rounds to it | 0 or -0 |
| overflow | rounds past the largest double | Infinity or -Infinity |
| missing | is a missing-value code | an empty cell, or in binary a NaN |
| incomplete | is cut off by the end of the file | nothing |

The exit code is 0 even with losses, but 1 for an incomplete reading, 2 for bad input, and 3 if the
output couldn't be written. Each output file is saved whole or not at all, but after exit 3 the
values and the report may be from different runs, so make both again. A run that's killed, or whose
reader goes away, may leave a hidden `.NAME.*.saving~` file, which is safe to delete.

After exit 2, existing values and reports are as they were. An archive that has no bytes at all, as
when unpacking fails, is refused in that way. One that's just its skipped header is converted.

A century of readings, one a minute, needs about 5 MB of memory, and its time is mostly the disk's.
These are seconds on four Xeon cores, with a disk that takes 1.6 GB a second, and in brackets with no
disk. bench/century.py measures them.

| Format | CSV | Binary |
|-|-|-|
| ibm-single or vax-f | 1.0 (0.4) | 0.32 (0.13) |
| vax-d, with 4 GB of loss report | 3.6 (1.0) | 2.9 (0.9) |

Values below 2^-17 or from 2^52 up take several times as long to write as text. Set `STET_CORES` to
use fewer cores.

## Records

If an archive has dates or several channels, list a record's fields in order in a file, and give
either command `--record FILE`. Records follow one another, after any `--skip`.

    $ cat examples/sluice.record
    # One day at the sluice. The flow meter had its own computer.
    marker 6e 00
    date = signed 4 little
    skip 2
    level = 2 readings
    flow = reading vax-d
    $ tmp/rescue convert examples/gauge.formats examples/sluice.dat --format ibm-single \
        --record examples/sluice.record --report tmp/losses.csv
    record,date,level.1,level.2,flow
    1,19780301,3.25,3.5,100.25
    2,19780302,3.75,,112.5
    3,,,,
    6 readings: 5 exact, 0 rounded, 0 underflow, 0 overflow, 1 missing
    damaged records: 1, first at record 3
    $ head -n 3 tmp/losses.csv
    record,column,offset,bytes,loss,exact,written,error
    2,level.2,36,c33e7e66,missing,,,
    3,date,50,cfd22d01,damaged,,,

| Line | The field |
|-|-|
| `NAME = reading` | A reading in the chosen format. Add a format's name to use that one and its codes. If every reading names one, `--format` isn't needed |
| `NAME = N readings` | The same, as the columns `NAME.1` to `NAME.N` |
| `NAME = signed SIZE ORDER` | A whole number in two's complement, of 1 to 6 bytes, in an order as in a format. No code applies to it |
| `NAME = unsigned SIZE ORDER` | The same, but never negative |
| `skip N` | Bytes to pass over |
| `marker 6e 00` | Bytes, in hex, that every record must have there |

A name is made of ASCII letters, digits, `-` and `_`, is used once, and isn't `record`. Counts are at
least 1. A record needs a reading, and can have up to 10,000 columns and 1,000,000 skipped bytes.

Binary output has each record's columns as doubles, whole numbers too, without the record's number.
The report's `offset` is where the column starts in the file. Either of these makes the exit code 1.
- If any marker byte that a record has is wrong, all its columns are `damaged`. The next record is
  read from its usual place.
- If the last record is cut short, even in a skip or a marker, it still gets its row. Unless it's
  damaged, its whole columns are converted, and the others are `incomplete`.

A damaged or incomplete column is an empty cell, or in binary a NaN. Its row in the report has
whatever bytes it has, and the summary doesn't count it.

`rank` tries each format as the chosen one, so the record's length can differ between them. Each line
of the paper has a record, a column that's a reading, and its value, as in `2 level.2 missing`
(examples/sluice.paper). A reading fits in its own format. A damaged one fits nothing, and nor does an
incomplete one, which is listed as past the end of the archive.

On four cores and with no disk, a century of records, one a minute, with a time and two readings,
takes about 1 second in ibm-single and 2 in vax-d. Memory doesn't grow with the archive. It's under
15 MB for those, about 30 MB for the largest record, and 120 KB more for each format that a record
uses.

## Filling the gaps

For a program that won't load an empty cell, give `convert` the option `--gap TEXT`. It writes TEXT in
each cell of the values that would be empty: a missing reading, or a record's damaged or incomplete
column. The report, the summary and the exit code stay the same, and it takes about as long.

    $ tmp/rescue convert examples/gauge.formats examples/weir.dat --format vax-d \
        --report tmp/losses.csv --gap NA
    reading,value
    1,3.25
    2,3.31
    3,NA
    4,4.5
    4 readings: 2 exact, 1 rounded, 0 underflow, 0 overflow, 1 missing

TEXT is 1 to 20 printable ASCII characters, with no space, comma or double quote. It can't begin with
two dashes and a letter, so `--gap $EMPTY --skip=4` is refused. Write `'\N'` in quotes, or the shell
drops its backslash. `--gap` can't be used with `--as binary`.

**A number that could be taken for a value is refused,** since `--gap 0` would make a missing reading
look like a dry stream. That's checked for each format that has a code, and for every column of a
record that has a marker.
- A reading could be any number in its format's range that no `missing value` covers. So to use
  `--gap -9999`, add `missing value = -9999` to the format.
- The river model's `-999.9` needs that line only in a format whose readings can come out as exactly
  -999.9, as vax-d's can and ibm-single's can't.
- A whole number could be any that its column can hold.

## Describing a format

examples/classic.formats has eleven to copy from. A description begins with `[name]`, each setting
is a line such as `bias = 64`, and `#` begins a comment. A value is ±significand × base^(exponent -
bias). Its *word* is its bytes, most significant first, and **bit 0 is the least significant**,
though many old manuals count from the other end.

In a description, a record or a paper, a line can end with LF, CR LF or a lone CR, in any mixture.

| Setting | Value |
|-|-|
| bytes | 1 to 8. Longer values aren't supported |
| order | `big`, `little`, or the file's bytes from most to least significant, as in `2 1 4 3` |
| sign | A bit, or `none`. Add `ones-complement` or `twos-complement` if a negative fraction is stored that way, and then `word` if the exponent is complemented along with it |
| exponent | Its highest and lowest bits, as in `30-23`. It can have up to 32 |
| exponent sign | Optional. A bit, and perhaps `ones-complement` or `twos-complement` |
| bias | A whole number |
| base | A power of two, from 2 to 65536. Decimal formats aren't supported |
| fraction | Its highest and lowest bits |
| hidden bit | `yes` if the significand has a 1 in front of the fraction, or else `no` |
| lowest exponent | Only with a hidden bit: `zero`, `subnormal`, or `zero-or-ordinary` if it means zero only when the fraction is 0 |
| point | Where the point is in the significand: `left`, `after-first-bit` or `right` |

Under `twos-complement word` with no hidden bit, a negative word with a zero fraction is -0, such as
the PDP-10's 0o400000000000. If you know it for a missing-value code, describe it as one.

Add any number of missing-value codes, in any of these ways.
- `missing value = -999.9` covers the number, normalized or not. If the format can't store it
  exactly, it covers the neighbor on each side, since some machines rounded and some cut off.
- `missing value = -0` covers just the readings that would be written as -0: a negative zero with
  any exponent, and a negative reading that underflows. `missing value = 0` covers those, and the
  ones that would be written as 0.
- `missing word = 0x80000000` gives a word in hex, or in octal after `0o`. To compare only some bits,
  add `mask 0xff800000`.
- `missing bytes = ff ff ff ff` gives the bytes as they are in the file, **in hex.** As in a marker,
  each byte is two hex digits in either case, and spaces may come only between bytes.

Old programs often stored a single-precision code in a double. So **in an eight-byte format,** a
`missing value` also covers its neighbor on each side among the normalized values that use only the
significand's first 24 bits, counting any hidden bit. In vax-d, -999.9 also covers -999.8999633789062
and -999.9000244140625. That adds the readings that would be written as those two numbers, and none
between them. Nothing is added if 24 bits hold the code exactly, as they do 9999. A neighbor is left
out if it's outside the format's range, or would come out as a zero or an infinity, and no description
is refused for it. **A code that was stored in any other way needs its own line.**

A `missing value` is refused in these cases, and you have to give its word or its bytes instead.
- It's outside the format's range. That includes -0 if the sign is `none`, or `twos-complement`
  without `word`.
- It isn't zero, but it or a neighbor in the format's full precision comes out as a zero or an
  infinity. In cray-1, `1.7976931348623157e308` is refused, and `1.79e308` isn't.

## What's proved

These hold for every format and every archive, in the functions that the command really calls. They
start from what the program made of your files, and from the number that the *plain version* takes
from a word. That's the simple code that converts one word at a time (`Layout.decode` and
`Format.convert_word`). Whether those match what you wrote is [only tested](#whats-only-tested).

- **Rounding.** A number that a double can hold becomes that double. Any other becomes the nearest
  one, with its sign, and a tie goes to the even one. Overflow begins halfway from the largest double
  to 2^1024. A number is called exact, rounded, underflow or overflow just when it is
  (`Exact.to_double`).
- **The vector code** gives the plain version's bits and outcome for each reading of a block,
  whichever lane it takes, and never panics (`Block.convert`).
- **Missing codes.** A word that matches a code, or rounds to a double that a `missing value` covers,
  becomes a gap or a NaN, and no other does. A `missing value` that's accepted and isn't zero covers
  its own number, normalized or not. If that falls between two normalized values above the lowest
  exponent, it covers both, and no double beyond theirs unless it's widened (`stored_code` and
  `Figure.stored_span`).
- **Widened codes.** Widening refuses no `missing value`, adds nothing in a shorter format, and in
  eight bytes adds at most two doubles (`value_codes`). For a code that's between two of the format's
  normalized 24-bit values above the lowest exponent, it adds just their doubles, apart from a zero or
  an infinity. For a code that is such a value, it adds nothing (`Figure.single_neighbors`). Which
  neighbors are found at the ends of the format's range is only tested.
- **Zeros and overflows.** A `missing value` of -0 covers the double -0 alone, and one of 0 covers
  just the two zeros. No other `missing value` blanks a reading that would be written as a zero, and
  none blanks an overflow (`value_codes` and `Format.convert_word`).
- **The values.** Each whole reading gets one CSV row with its number, or eight bytes, in order
  (`Converter.convert`). A zero is `0` or `-0`. A magnitude from 2^-17 up to 2^52 is a decimal that's
  nearer to its double than to any other, so it reads back (`text_reads_back`). The rest are as the
  standard library prints them, which is trusted.
- **The report** has a row, in order, for each reading that's missing, incomplete or not its double's
  exact value, and for no other. The row has the right number, offset, bytes, loss and double, and the
  exact value and the error in lowest terms (`losses_of`).
- **Records.** Given where each column and marker is, each record gets one row, in order, with its
  number and its columns. A whole reading in an undamaged record gets the value and the report row
  that it would get alone, under its own record and column. If any marker byte that a record has is
  wrong, its row has only gaps or NaNs. The report has those readings' rows, one for each damaged or
  incomplete column, and no others (`RecordConverter.convert`).
- **Gaps.** The text of `--gap` is 1 to 20 of the allowed characters, and doesn't begin with two
  dashes and a letter (`gap.parse`). It goes in each cell of the values that would have been empty,
  and no other cell changes (`gap_fills_only_empty_cells`). The report is the same with any gap
  (`report_ignores_gap`). Refusing a gap that could be taken for a water level is only tested.
- **Rounds and cores.** However an archive, with or without records, is cut into rounds and shares,
  their outputs add up to what converting it in one piece gives (`Pipeline.run_round`).
- **Fits.** A missing reading fits `missing` on paper, and nothing else. An overflow fits nothing, and
  nor does a reading that's damaged or past the archive's end (`Known.agrees_with` and
  `ranking.miss`). Whether any other reading fits a figure is only tested.
- **Ranks.** Given how many readings each format fits, the list has each format once, and a better fit
  ranks ahead. Two formats share a rank and name each other after `tied with` exactly when they fit
  as many. The order of the formats makes no difference (`standings`).

Apart from the plain version and the vector code above, these say what a call gives if it returns.
Bounds and overflows that aren't proved, such as the room for a row, are checked as the program runs,
and would stop it.

## What's only tested

- That a description means what this page says: reading its text, and the number that the plain
  version takes from a word. That's checked on known values from each classic format, and against
  Python's exact fractions on some 280 random formats, by a script that runs the built program
  (test/fractions_check.py).
- Reading a decimal figure, which `missing value`s are accepted, and that one covers no more than it
  should if the format holds it exactly, or at the ends of the format's range. They're compared with a
  search of all the values of one-byte formats, in the middle of a double's range and at both ends,
  and the Python script tries the readings around a code in wider ones. The 24-bit neighbors are tried
  on random eight-byte formats, at both ends of their range and of a double's.
- Reading the paper, trying every format on each of its lines, fetching the right reading's bytes,
  whether it's near enough to the paper's figure, and what the line for a miss says. Nearness is
  compared with a search of one-byte formats, and the Python script works out whole rankings by itself.
- Reading a record's file, where that puts each column and marker, which format a column gets, the
  value of a whole number, and the count of damaged records. The Python script works out the values,
  the report and the ranks for some 90 random kinds of record.
- That the three line endings mean the same, and how the bytes of a code or a marker may be spaced.
  Both are tried in random mixtures.
- That an empty archive is refused, and that a refused run leaves old values and reports alone.
- Which numbers are refused as gaps, and that a gap leaves the summary and the exit code alone. On
  random formats, whatever a reading is written as has to count as a number that could be taken for
  one. The Python script runs each of its CSV conversions again with a gap.
- That a decimal is the *shortest* that reads back, and the counts in the summary. All the text is
  compared with a plain version's (src/plain.tests) and with Python's.
- The way from the archive to the rounds, and from their outputs to the files, with the headers, the
  command line and the exit codes. That's tested on a simulated machine, with crashes and failing
  disks. A script checks that real threads give what one core does, in files and in pipes.
- That no output lands on an input or on the other output. A script tries each pair of files by name,
  by link and by redirection, and the record's file in a few of those ways.
