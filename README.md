# Old Float Rescuer

`rescue` converts archived measurements from obsolete floating-point formats to doubles, and reports
exactly what couldn't be carried over. If you don't know a file's format, it ranks your candidates
against a few readings from paper. Build it with `stet build -o tmp/rescue`.

## Finding the format

    $ tmp/rescue rank examples/gauge.formats examples/weir.dat examples/weir.paper
    1. vax-d fits 3 of 3
    2. vax-f fits 1 of 3
       reading 2 is 0, but the paper has 3.31
       reading 3 is 3.309999942779541, but the paper has missing
    3. ibm-single fits 0 of 3
       reading 1 is 4683743612465316000, but the paper has 3.25
       reading 2 is 0, but the paper has 3.31
       reading 3 is 1.9197111325623887e+22, but the paper has missing

Each line of the paper has a reading's number, from 1, and then its value or `missing`. A reading
fits if it's within half a unit of the paper's last digit, so keep the zero in `3.20`. It also fits
if it's the nearest that the format can store, above or below. Formats that fit the same number of
readings share a rank, and are marked `tied with` each other.

## Converting

    $ tmp/rescue convert examples/gauge.formats examples/weir.dat --format vax-d --report tmp/losses.csv
    reading,value
    1,3.25
    2,3.31
    3,
    4,4.5
    4 readings: 2 exact, 1 rounded, 0 underflow, 0 overflow, 1 missing
    $ cat tmp/losses.csv
    reading,offset,bytes,loss,exact,written,error
    2,8,53410ad7703dd7a3,rounded,59627659066385367*2^-54,3.31,1*2^-54
    3,16,79c599f999999a99,missing,,,

Each value is the shortest decimal that reads back as its double, and the summary goes to standard
error. `--out FILE` saves the values, `--as binary` writes them as little-endian doubles, and `-`
reads the archive from standard input. Both commands take `--skip BYTES` to pass over a header.

In the report, `error` is the written double less the exact value, and `loss` is one of these.

| Loss | The reading | It's written as |
|-|-|-|
| rounded | lies between two doubles | the nearer, or in a tie the even one |
| underflow | isn't zero, but rounds to it | 0 or -0 |
| overflow | rounds past the largest double | Infinity or -Infinity |
| missing | is a missing-value code | an empty cell, or in binary a NaN |
| incomplete | is cut off by the end of the file | nothing |

The exit code is 0 even with losses, but 1 for an incomplete reading, 2 for bad input, and 3 if the
output couldn't be written.

A century of readings, one a minute, needs about 5 MB of memory, and its time is mostly the disk's.
These are seconds on four Xeon cores, with a disk that takes 1.6 GB a second, and in brackets with no
disk. bench/century.py measures them.

| Format | CSV | Binary |
|-|-|-|
| ibm-single or vax-f | 1.0 (0.4) | 0.32 (0.13) |
| vax-d, with 4 GB of loss report | 3.6 (1.0) | 2.9 (0.9) |

Values below 2^-17 or from 2^52 up take several times as long to write as text. Set `STET_CORES` to
use fewer cores.

## Describing a format

examples/classic.formats has eleven to copy from. A description begins with `[name]`, each setting
is a line such as `bias = 64`, and `#` begins a comment. A value is ±significand × base^(exponent -
bias). Its *word* is its bytes, most significant first, and **bit 0 is the least significant**,
though many old manuals count from the other end.

| Setting | Value |
|-|-|
| bytes | 1 to 8 |
| order | `big`, `little`, or the file's bytes from most to least significant, as in `2 1 4 3` |
| sign | A bit, or `none`. Add `ones-complement` or `twos-complement` if a negative fraction is stored that way, and then `word` if the exponent is complemented along with it |
| exponent | Its highest and lowest bits, as in `30-23`. It can have up to 32 |
| exponent sign | Optional. A bit, and perhaps `ones-complement` or `twos-complement` |
| bias | A whole number |
| base | A power of two, from 2 to 65536 |
| fraction | Its highest and lowest bits |
| hidden bit | `yes` if the significand has a 1 in front of the fraction, or else `no` |
| lowest exponent | Only with a hidden bit: `zero`, `subnormal`, or `zero-or-ordinary` if it means zero only when the fraction is 0 |
| point | Where the point is in the significand: `left`, `after-first-bit` or `right` |

Add any number of missing-value codes, in any of these ways.
- `missing value = -999.9` covers the number, normalized or not. If the format can't store it
  exactly, it covers the neighbor on each side, since some machines rounded and some cut off.
- `missing word = 0x80000000` gives a word in hex, or in octal after `0o`. To compare only some bits,
  add `mask 0xff800000`.
- `missing bytes = ff ff ff ff` gives the bytes as they are in the file.

## What's proved

For one reading, in any layout:
- The general vector lane takes the same exact number from a word as the plain version, and rounds
  its magnitude to the same bits. Most real readings take a shorter lane, which is only tested.
- In the plain version and that general lane, a magnitude that a double can hold becomes that double,
  and a finite result is called exact if and only if it is.
- In both, the bits that are dropped are rounded to nearest, with ties to even. For a number that no
  double holds, how many are dropped and where overflow begins are only tested.
- In the plain version, a word that matches a code gives no number, and no reading comes out in the
  range of a `missing value`. Working out that range is only tested.

Also, formats get the same rank exactly when they miss the same number of paper readings, and fewer
misses rank ahead. Finding the misses and printing the ranks are only tested.

## What's only tested

- The shorter lane, for blocks of normalized readings, and the rest of the vector code (shuffles,
  signs, missing codes and loops) are compared with the plain version, bit for bit, on generated
  formats.
- The text of the values and of the report is compared with a plain version's (src/plain.tests), byte
  for byte, and so is sharing the work among cores. A script checks that real threads give what one
  core does, in files and in pipes.
- That a description means what this page says is checked on known values from each classic format.
  The built program's values and reports are also compared with Python's exact fractions and
  shortest decimals, on 240 random formats.
- The command line and the files are tested on a simulated machine, with crashes and failing disks.
