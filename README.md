# Old Float Rescuer

Old computers each stored fractions in their own way, so modern programs can't read the measurements
that they left behind. `rescue` is a command that converts such an archive, for example a river gauge's
water levels, to *doubles*, which are the 64-bit numbers that programs use today. It reports every
reading that couldn't be carried over exactly, and it keeps codes for missing readings from being
taken for measurements. If you don't know an archive's format, it can help you find out.

- [Converting an archive](#converting-an-archive)
- [Describing a format](#describing-a-format) and its [missing-value codes](#missing-value-codes)
- [Finding the format](#finding-the-format)
- [Records](#records), for an archive that has dates or several channels
- [Filling the gaps](#filling-the-gaps), for a program that won't load an empty cell
- [Speed and memory](#speed-and-memory)
- [What's proved](#whats-proved) and [what's only tested](#whats-only-tested)
- [Changing the program](#changing-the-program)

## Converting an archive

First build the program with `stet build -o tmp/rescue`. Run that, and all the examples on this page,
from the project's top folder.

To convert an archive, give `rescue convert` a file that describes formats, the archive itself, and a
name for the loss report. If the file describes more than one format, choose one with `--format`. In
this example, a VAX wrote four water levels, and the third is the gauge's code for a missing reading.

    $ tmp/rescue convert examples/gauge.formats examples/weir.dat --format vax-d --report tmp/losses.csv
    reading,value
    1,3.25
    2,3.31
    3,
    4,4.5
    4 readings: 2 exact, 1 rounded, 0 underflow, 0 overflow, 1 missing

The values are printed as CSV, and each is the shortest decimal that reads back as its double. The
last line is a summary, which goes to standard error. These options are there if you need them.

- `--out FILE` saves the values in a file.
- `--as binary` writes the values as little-endian doubles.
- `--skip BYTES` passes over a header at the start of the archive.
- `-` in place of the archive's name reads it from standard input.

After any header, an archive has to be nothing but readings, unless you describe its
[records](#records). Readings that are packed across byte boundaries aren't supported.

### The loss report

The report has a row for each reading that wasn't carried over exactly.

    $ cat tmp/losses.csv
    reading,offset,bytes,loss,exact,written,error
    2,8,53410ad7703dd7a3,rounded,59627659066385367*2^-54,3.31,1*2^-54
    3,16,79c599f999999a99,missing,,,

A row gives the reading's number, where it starts in the archive, and its bytes in hex. `exact` is the
value that was stored, `written` is the double that it became, and `error` is that double less the
exact value. `loss` is one of these.

| Loss | The reading | It's written as |
|-|-|-|
| rounded | lies between two doubles | the nearer, or in a tie the even one |
| underflow | isn't zero, but rounds to it | 0 or -0 |
| overflow | rounds past the largest double | Infinity or -Infinity |
| missing | is a missing-value code | an empty cell, or in binary a NaN |
| incomplete | is cut off by the end of the file | nothing |

### If something goes wrong

| Exit code | What it means |
|-|-|
| 0 | The archive was converted, with or without losses. |
| 1 | The archive was converted, but it ends partway through a reading or a record, or has a damaged record. |
| 2 | The input was refused, and any existing values and report are as they were. |
| 3 | The output couldn't be written. |

An archive that has no bytes at all, as when unpacking fails, is refused. One that's just its skipped
header is converted.

Each output file is saved whole or not at all. But after exit 3 the values and the report may be from
different runs, so make both again. A run that's killed, or whose reader goes away, may leave a hidden
`.NAME.*.saving~` file, which is safe to delete.

## Describing a format

The file examples/classic.formats describes eleven well-known formats, so you can often copy one and
add your archive's own codes. This one is from examples/gauge.formats.

    [ibm-single]
    bytes = 4
    order = big
    sign = 31
    exponent = 30-24
    bias = 64
    base = 16
    fraction = 23-0
    hidden bit = no
    point = left
    missing value = -999.9

A description begins with its name in brackets, each setting has its own line, and `#` begins a
comment. In a description, a record or a paper, a line can end with LF, CR LF or a lone CR, in any
mixture.

A reading's value is ±significand × base^(exponent - bias). The *significand* is the fraction, with
any hidden bit in front of it. The reading's *word* is its bytes, most significant first, and **bit 0
is the least significant**, though many old manuals count from the other end.

| Setting | Value |
|-|-|
| bytes | 1 to 8. Longer values aren't supported |
| order | `big`, `little`, or the file's bytes from most to least significant, as in `2 1 4 3` |
| sign | A bit, or `none`. Add `ones-complement` or `twos-complement` if a negative fraction is stored that way, and then `word` if the exponent is complemented along with it |
| exponent | Its highest and lowest bits, as in `30-23`. It can have up to 32 |
| exponent sign | Optional. A bit, and perhaps `ones-complement` or `twos-complement` |
| bias | A whole number |
| base | A power of two, from 2 to 65536. Decimal formats aren't supported |
| fraction | Its highest and lowest bits |
| hidden bit | `yes` if the significand has a 1 in front of the fraction, or else `no` |
| lowest exponent | Only with a hidden bit: `zero`, `subnormal`, or `zero-or-ordinary` if it means zero only when the fraction is 0 |
| point | Where the point is in the significand: `left`, `after-first-bit` or `right` |

Under `twos-complement word` with no hidden bit, a negative word with a zero fraction is -0, such as
the PDP-10's 0o400000000000. If you know it for a missing-value code, describe it as one.

### Missing-value codes

A gauge that had no reading often stored a code, such as -999.9. A reading that one of your codes
*covers* is reported as missing, and never comes out as a number. You can add any number of codes, in
any of these ways.

- `missing value = -999.9` covers the number, normalized or not. (A *normalized* significand has no
  zero digits in front.) If the format can't store the number exactly, it covers the neighbor on each
  side, since some machines rounded and some cut off. It also covers any reading that would round to
  the same double as one of those.
- `missing value = -0` covers just the readings that would be written as -0: a negative zero with
  any exponent, and a negative reading that underflows. `missing value = 0` covers those, and the
  ones that would be written as 0.
- `missing word = 0x80000000` gives a word in hex, or in octal after `0o`. To compare only some bits,
  add `mask 0xff800000`.
- `missing bytes = ff ff ff ff` gives the bytes as they are in the file, **in hex.** As in a marker,
  each byte is two hex digits in either case. Spaces are optional, and may come only between bytes.

Old programs often stored a single-precision code in a double. So **in an eight-byte format,** a
`missing value` also covers its neighbor on each side among the normalized values that use only the
significand's first 24 bits, counting any hidden bit. In vax-d, -999.9 also covers -999.8999633789062
and -999.9000244140625. That adds the readings that would be written as those two numbers, and none
between them. Nothing is added if 24 bits hold the code exactly, as they do 9999. A neighbor is left
out if it's outside the format's range, or would come out as a zero or an infinity, and no description
is refused for it. **A code that was stored in any other way needs its own line.**

A `missing value` is refused in these cases, and you have to give its word or its bytes instead.
- It's outside the format's range. That includes -0 if the sign is `none`, or `twos-complement`
  without `word`.
- It isn't zero, but it or a neighbor in the format's full precision comes out as a zero or an
  infinity. In cray-1, `1.7976931348623157e308` is refused, and `1.79e308` isn't.

## Finding the format

If you know a few of an archive's readings from paper, `rescue rank` tries each of your formats on
them, and lists the formats from best to worst. Copy those readings into a file, which is called the
*paper*. Each line has a reading's number, counting from 1, and then its value or `missing`.

    $ cat examples/weir.paper
    # From the keeper's ledger: a reading's number, and its level in metres.
    1 3.25
    2 3.31
    3 missing
    $ tmp/rescue rank examples/gauge.formats examples/weir.dat examples/weir.paper
    1. vax-d fits 3 of 3
    2. vax-f fits 1 of 3
       reading 2 is 0, but the paper has 3.31
       reading 3 is 3.309999942779541, but the paper has missing
    3. ibm-single fits 0 of 3
       reading 1 is 4683743612465316000, but the paper has 3.25
       reading 2 is 0, but the paper has 3.31
       reading 3 is 1.9197111325623887e+22, but the paper has missing

Formats that fit the same number of readings share a rank, and are marked `tied with` each other.
`rank` takes `--skip BYTES`, as `convert` does.

**On paper, write `missing` for a code.** If you copy the code itself, such as `-999.9`, it counts as a
miss against a format that has that code.

These rules decide whether a reading fits a figure on the paper.

- The figures are taken to be rounded, not cut off. So a reading fits if it's within half a unit of the
  figure's last digit, and you should keep the zero in `3.20`.
- A reading also fits if it's the nearest that the format can store, above or below, unless the figure
  is outside the format's range.
- **For a figure on paper, a format's range takes in zero, and one step past its last value.** So in a
  format that holds only the whole numbers up to 15, a reading of 0 fits `0.25`, and 15 fits `15.9`.
- `0.00` and `-0.00` each fit either zero, if it isn't missing.
- An overflow fits no figure, and a reading that's past the archive's end fits nothing.

## Records

If an archive has dates or several channels, list a record's fields in order in a file, and give
either command `--record FILE`. Records follow one another, after any `--skip`.

    $ cat examples/sluice.record
    # One day at the sluice. The flow meter had its own computer.
    marker 6e 00
    date = signed 4 little
    skip 2
    level = 2 readings
    flow = reading vax-d
    $ tmp/rescue convert examples/gauge.formats examples/sluice.dat --format ibm-single \
        --record examples/sluice.record --report tmp/losses.csv
    record,date,level.1,level.2,flow
    1,19780301,3.25,3.5,100.25
    2,19780302,3.75,,112.5
    3,,,,
    6 readings: 5 exact, 0 rounded, 0 underflow, 0 overflow, 1 missing
    damaged records: 1, first at record 3
    $ head -n 3 tmp/losses.csv
    record,column,offset,bytes,loss,exact,written,error
    2,level.2,36,c33e7e66,missing,,,
    3,date,50,cfd22d01,damaged,,,

Each line of the record's file is one of these.

| Line | The field |
|-|-|
| `NAME = reading` | A reading in the chosen format. Add a format's name to use that one and its codes. If every reading names one, `--format` isn't needed |
| `NAME = N readings` | The same, as the columns `NAME.1` to `NAME.N` |
| `NAME = signed SIZE ORDER` | A whole number in two's complement, of 1 to 6 bytes, in an order as in a format. No code applies to it |
| `NAME = unsigned SIZE ORDER` | The same, but never negative |
| `skip N` | Bytes to pass over |
| `marker 6e 00` | Bytes, in hex, that every record must have there |

A name is made of ASCII letters, digits, `-` and `_`, is used once, and isn't `record`. Counts are at
least 1. A record needs a reading, and can have up to 10,000 columns and 1,000,000 skipped bytes.

Binary output has each record's columns as doubles, whole numbers too, without the record's number.
The report's `offset` is where the column starts in the file. Either of these makes the exit code 1.
- If any marker byte that a record has is wrong, all its columns are `damaged`. The next record is
  read from its usual place.
- If the last record is cut short, even in a skip or a marker, it still gets its row. Unless it's
  damaged, its whole columns are converted, and the others are `incomplete`.

A damaged or incomplete column is an empty cell, or in binary a NaN. Its row in the report has
whatever bytes it has, and the summary doesn't count it.

**A record that lost a byte can give a wrong value that's called exact,** since the bytes after the loss
are read from the wrong place until a marker shows it. So suspect the record before the first damaged
one. Suspect a last record that's cut short too, even if it ends with a marker.

`rank` tries each format as the chosen one, so the record's length can differ between them. Each line
of the paper has a record, a column that's a reading, and its value, as in `2 level.2 missing`
(examples/sluice.paper). A reading fits in its own format. A damaged one fits nothing, and nor does an
incomplete one, which is listed as past the end of the archive.

## Filling the gaps

For a program that won't load an empty cell, give `convert` the option `--gap TEXT`. It writes TEXT in
each cell of the values that would be empty: a missing reading, or a record's damaged or incomplete
column. The report, the summary and the exit code stay the same, and it takes about as long.

    $ tmp/rescue convert examples/gauge.formats examples/weir.dat --format vax-d \
        --report tmp/losses.csv --gap NA
    reading,value
    1,3.25
    2,3.31
    3,NA
    4,4.5
    4 readings: 2 exact, 1 rounded, 0 underflow, 0 overflow, 1 missing

TEXT is 1 to 20 printable ASCII characters, with no space, comma or double quote. It can't begin with
two dashes and a letter, so `--gap $EMPTY --skip=4` is refused. Write `'\N'` in quotes, or the shell
drops its backslash. `--gap` can't be used with `--as binary`.

**A number that could be taken for a value is refused,** since `--gap 0` would make a missing reading
look like a dry stream. That's checked for each format that has a code, and for every column of a
record that has a marker.
- A reading could be any number in its format's range that no `missing value` covers. So to use
  `--gap -9999`, add `missing value = -9999` to the format.
- `-999.9` is an exception, because the river model that loads these values takes it to mean no
  reading. It needs that line only in a format whose readings can come out as exactly -999.9, as
  vax-d's can and ibm-single's can't.
- A whole number could be any that its column can hold.

**A numeric gap is accepted for a record that has no marker and no codes,** so a column that's cut off
gets it. With `--gap 0`, a cut-off flow then looks like a dry stream, though the report lists it and
the exit code is 1.

## Speed and memory

A century of readings, one a minute, needs about 5 MB of memory, and its time is mostly the disk's.
These are seconds on four Xeon cores, with a disk that takes 1.6 GB a second, and in brackets with no
disk. bench/century.py measures them.

| Format | CSV | Binary |
|-|-|-|
| ibm-single or vax-f | 1.0 (0.4) | 0.32 (0.13) |
| vax-d, with 4 GB of loss report | 3.6 (1.0) | 2.9 (0.9) |

Values below 2^-17 or from 2^52 up take several times as long to write as text. Set `STET_CORES` to
use fewer cores.

On four cores and with no disk, a century of records, one a minute, with a time and two readings,
takes about 1 second in ibm-single and 2 in vax-d. Memory doesn't grow with the archive. It's under
15 MB for those, about 30 MB for the largest record, and 120 KB more for each format that a record
uses.

## What's proved

A test tries some inputs, but a proof covers them all. Stet's compiler has proved the statements below
for every format and every archive, about the code that the command really runs.

The proofs start from what the program understood of your files, and from the number that the *plain
version* takes from a reading's bytes. The plain version is simple code that converts one reading at a
time. That it reads a format as your description intends is [only tested](#whats-only-tested).

- **Rounding is correct.** A number that a double can hold becomes that double. Any other becomes the
  nearest one, with its sign, and a tie goes to the even one. Overflow begins halfway from the largest
  double to 2^1024. A number is called exact, rounded, underflow or overflow just when it is.
- **The fast code agrees with the plain version.** The program converts many readings at once with the
  processor's vector instructions. That step gives each reading the same double, bit for bit, and the
  same kind of loss as the plain version does, and it never crashes.
- **A code never comes out as a number.** A reading that matches a code, or rounds to a double that a
  `missing value` covers, is written as missing, and no other reading is.
- **A `missing value` covers its number.** If it's accepted and isn't zero, it covers that number,
  normalized or not. If the number falls between two normalized values above the format's lowest
  exponent, it covers both, and no double beyond theirs apart from its 24-bit neighbors.
- **The 24-bit rule adds little.** It never gets a code refused, adds nothing in a format shorter than
  eight bytes, and adds at most two doubles. For a code that's between two of the format's normalized
  24-bit values above the lowest exponent, it adds just their doubles, apart from a zero or an
  infinity. For a code that is such a value, it adds nothing.
- **A `missing value` hides no overflow, and no zero that it doesn't name.** One of -0 covers the double
  -0 alone, and one of 0 covers just the two zeros. No other blanks a reading that would be written as
  a zero.
- **Every whole reading is written once, in order.** It gets one CSV row with its number, or eight
  bytes. A zero is written as `0` or `-0`. A value whose size is from 2^-17 up to 2^52 is written as a
  decimal that reads back as the same double. The rest are printed by Stet's standard library, which
  is trusted.
- **The report is complete and right.** It has a row, in order, for each reading that's missing,
  incomplete or not exactly its double, and for no other. The row has the right number, offset, bytes,
  loss and double, and gives the exact value and the error in lowest terms.
- **A record's readings are converted as they would be alone.** Given where each column and marker is,
  each record gets one row, in order, with its number and its columns. A whole reading in an undamaged
  record gets the value and the report row that it would get alone, under its own record and column.
  If any marker byte that a record has is wrong, its row has only gaps or NaNs. The report has those
  readings' rows, one for each damaged or incomplete column, and no others.
- **A gap fills only empty cells.** The text of `--gap` is 1 to 20 of the allowed characters, and
  doesn't begin with two dashes and a letter. It goes in each cell of the values that would have been
  empty, and no other cell changes. The report is the same with any gap.
- **Sharing the work changes nothing.** The program cuts an archive into pieces for several cores.
  However it's cut, with or without records, the pieces' outputs add up to what converting it in one
  piece gives.
- **A reading that has no value fits no figure.** A missing reading fits `missing` on paper, and nothing
  else. An overflow fits nothing, and nor does a reading that's damaged or past the archive's end.
- **Ties are reported.** Given how many readings each format fits, the ranking lists each format once,
  and a better fit ranks ahead. Two formats share a rank and name each other after `tied with` exactly
  when they fit as many. The order in which you described the formats makes no difference.

The plain version and the vector step are proved never to crash. The other statements are only about
what the program gives if it finishes. Any limit that isn't proved, such as the room for a row, is
checked as the program runs, and would stop it.

## What's only tested

Many of these tests use a Python script, test/fractions_check.py, which shares no code with the program.
It works out the answers with exact fractions, and compares them with the built program's.

- **That a description means what this page says** is checked on known values from each classic format,
  and by the script on some 280 random formats. That includes the number that the plain version takes
  from a reading's bytes.
- **Which `missing value`s are accepted** is compared with a search of all the values of one-byte
  formats, in the middle of a double's range and at both ends. So are the reading of a decimal figure,
  and what a code covers if the format holds it exactly or if it's at an end of the format's range. The
  script tries the readings around a code in wider formats.
- **Which 24-bit neighbors a code has at the ends of a format's range** is tried on random eight-byte
  formats, and at both ends of a double's range too.
- **Whether a reading is near enough to a figure on paper** is compared with a search of one-byte
  formats. The script also works out whole rankings, which tests reading the paper, trying every
  format on each line, fetching the right reading's bytes, and what the line for a miss says.
- **That a record's file means what this page says** is checked by the script on some 90 random kinds of
  record. That covers where each column and marker is, which format a column gets, the value of a whole
  number, and the count of damaged records.
- **The three line endings,** and the ways to space the bytes of a code or a marker, are tried in random
  mixtures.
- **Which numbers are refused as gaps** is tried on examples and on random formats, where whatever a
  reading is written as has to count as a number that could be taken for one. The script runs each of
  its CSV conversions again with a gap, to see that the summary and the exit code stay the same.
- **That each decimal is the shortest that reads back,** and that the summary's counts are right, is
  checked by comparing all the output with a slow, simple writer's and with the script's.
- **Reading the archive and saving the files** are tested on a simulated machine, with crashes and
  failing disks. So are the headers, the command line and the exit codes, that an empty archive is
  refused, and that a refused run leaves old results alone. Another script checks that several real
  cores give what one does, in files and in pipes.
- **That no output lands on an input or on the other output** is tried for each pair of files by name,
  by link and by redirection, and for the record's file in a few of those ways.

## Changing the program

`stet prove` checks the proofs, and `stet test --scripts` runs the tests, including the examples on
this page. NOTES.md has the rules that must always hold, and the finer points that this page leaves
out.

Start reading at src/main.stet, and then src/command/convert.stet or src/command/rank.stet. A module's
tests are beside it in a .tests file, and its lemmas are in src/proofs/. The tests of whole commands
are in src/end_to_end/, with a file for each subject, and the scripts in test/ run the built program.

| Subject | Its files in src/ | Its main claims are on |
|-|-|-|
| Reading descriptions | catalog, record_file, paper, figure, lines | |
| The plain version | layout, double, format | `Exact.to_double`, `Format.convert_word` |
| What a code covers | format, neighbors | `value_codes`, `stored_code`, `Figure.stored_span`, `Figure.single_neighbors` |
| The vector code | vector, ordinary, decoder, lane, marks | `Block.convert` |
| The values | converter, values, shortest, digits, counter | `Converter.convert`, `text_reads_back` |
| The report and the summary | losses, origin, rounding, tally | `Reporter.add`, `only_exact_readings_have_no_row` |
| Records | record, channel, record_converter, record_values, record_losses | `RecordConverter.convert` |
| Gaps | gap, lookalike | `gap.parse`, `gap_fills_only_empty_cells`, `report_ignores_gap` |
| Sharing the work | pipeline, any_converter | `Pipeline.run_round` |
| Ranking | paper, ranking | `Known.agrees_with`, `ranking.miss`, `standings` |
