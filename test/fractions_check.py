#!/usr/bin/env python3
"""Checks the built program's values, loss reports and ranks against Python's exact fractions.

It shares nothing with the program, and it's the test that runs the real vector instructions.
"""
import bisect
import copy
import csv
import math
import os
import random
import struct
import subprocess
from collections import Counter
from decimal import Context, Decimal
from fractions import Fraction

CODINGS = ["", "ones-complement", "twos-complement"]
OUTCOMES = ["exact", "rounded", "underflow", "overflow", "missing"]
ZERO_CODES = {"0": ["0", "-0"], "-0": ["-0"]}
GAPS = ["NA", "\\N", "-", "NULL", "no-reading-available"]
rng = random.Random(1)


def signed(sign, digits, coding):
    """The integer that a sign bit and a string of binary digits stand for."""
    number = int(digits, 2)
    if sign != "1":
        return number
    if coding == "":
        return -number
    return number - 2 ** len(digits) + (coding == "ones-complement")


class Format:
    """A random format, whose word is a sign, perhaps an exponent's sign, an exponent and a fraction."""

    def __init__(self, size):
        self.size = size
        self.order = rng.sample(range(size), size)
        self.coding = rng.choice(CODINGS)
        self.negates_word = self.coding != "" and rng.random() < 0.5
        self.exponent_coding = rng.choice([None, None, None] + CODINGS)
        self.signs = 1 if self.exponent_coding is None else 2
        self.exponent_width = min(rng.choice([5, 8, 11, 12]), 8 * size - self.signs - 4)
        self.fraction_width = 8 * size - self.signs - self.exponent_width
        self.bias = 2 ** (self.exponent_width - 1) if self.signs == 1 else 0
        self.lowest = None
        if self.coding == "" or self.negates_word:
            self.lowest = rng.choice([None, "zero", "zero-or-ordinary", "subnormal"])
        self.base = 2 if self.lowest else rng.choice([2, 4, 8, 16])
        self.point = rng.choice(["left", "after-first-bit", "right"])
        self.code = rng.randbytes(size)
        self.missing_value = None

    def description(self, name="random"):
        top = 8 * self.size - 1
        lines = [
            f"[{name}]",
            f"bytes = {self.size}",
            f"order = {' '.join(str(at + 1) for at in self.order)}",
            f"sign = {top} {self.coding} {'word' if self.negates_word else ''}",
            f"exponent sign = {top - 1} {self.exponent_coding}" if self.signs == 2 else "",
            f"exponent = {top - self.signs}-{self.fraction_width}",
            f"bias = {self.bias}",
            f"base = {self.base}",
            f"fraction = {self.fraction_width - 1}-0",
            f"hidden bit = {'yes' if self.lowest else 'no'}",
            f"lowest exponent = {self.lowest}" if self.lowest else "",
            f"point = {self.point}",
            f"missing bytes = {self.code.hex()}",
            f"missing value = {self.missing_value}" if self.missing_value else "",
        ]
        return "\n".join(lines)

    def decode(self, stored):
        """Returns the sign, as 1 or -1, and the exact value."""
        bits = "".join(f"{stored[at]:08b}" for at in self.order)
        sign, rest = bits[0], bits[1:]
        if self.negates_word:
            rest = f"{abs(signed(sign, rest, self.coding)):064b}"[-len(rest):]
        digits = rest[-self.fraction_width:]
        fraction = abs(signed(sign, digits, "" if self.negates_word else self.coding))
        exponent_digits = rest[self.signs - 1:-self.fraction_width]
        exponent = signed(rest[:self.signs - 1], exponent_digits, self.exponent_coding)

        lowest = 0 if self.signs == 1 else min(
            signed("1", digit * self.exponent_width, self.exponent_coding) for digit in "01")
        if self.lowest == "subnormal" and exponent == lowest:
            exponent += 1
        elif self.lowest and exponent == lowest and (self.lowest == "zero" or fraction == 0):
            fraction = 0
        elif self.lowest:
            fraction += 2 ** self.fraction_width

        precision = self.fraction_width + bool(self.lowest)
        places = {"left": precision, "after-first-bit": precision - 1, "right": 0}[self.point]
        value = Fraction(fraction, 2 ** places) * Fraction(self.base) ** (exponent - self.bias)
        return (-1, -value) if sign == "1" else (1, value)

    def is_normalized(self, stored):
        """Whether the significand's first digit isn't zero, for a format that has no complements."""
        word = int.from_bytes(bytes(stored[at] for at in self.order), "big")
        if self.lowest:
            is_lowest = (word >> self.fraction_width) % 2 ** self.exponent_width == 0
            return not is_lowest or self.lowest == "zero-or-ordinary" and self.decode(stored)[1] != 0
        return word % 2 ** self.fraction_width * self.base >= 2 ** self.fraction_width

    def around(self, number, step=1):
        """The readings near a number at each exponent, for a format that has no complements."""
        readings = []
        fractions = range(0, 2 ** self.fraction_width, step)
        for exponent in range(2 ** self.exponent_width):
            def stored(fraction):
                word = ((number < 0) << self.exponent_width | exponent) << self.fraction_width | fraction
                ordered = word.to_bytes(self.size, "big")
                return bytes(ordered[self.order.index(at)] for at in range(self.size))
            at = bisect.bisect(fractions, abs(number), key=lambda each: abs(self.decode(stored(each))[1]))
            readings += map(stored, fractions[max(at - 20, 0):at + 20])
        return readings

    def neighbors(self, figure):
        """The doubles of the nearest values on each side, or None if the figure is out of range."""
        number = Fraction(figure)
        values = [self.decode(stored)[1] for stored in self.around(number)]
        below = [value for value in values if 0 != value <= number]
        above = [value for value in values if 0 != value >= number]
        return (float(max(below)), float(min(above))) if below and above else None

    def single_neighbors(self, figure):
        """The nearest values on each side, of the normalized ones that use only 24 bits."""
        number, step = Fraction(figure), 2 ** max(self.fraction_width + bool(self.lowest) - 24, 0)
        values = sorted(self.decode(stored)[1] for stored in self.around(number, step) if self.is_normalized(stored))
        return [value for value in values if value <= number][-1:] + [value for value in values if value >= number][:1]

    def covers(self, nearest):
        """Whether the missing value takes in a reading that would be written as this double."""
        if self.missing_value in ZERO_CODES:
            return shortest(nearest) in ZERO_CODES[self.missing_value]
        return self.span[0] <= nearest <= self.span[1] or nearest in self.widened

    def expected(self, stored):
        """Returns the double, the outcome and the exact value."""
        if stored == self.code:
            return math.nan, "missing", None
        sign, value = self.decode(stored)
        try:
            nearest = math.copysign(float(value), sign)
        except OverflowError:
            return sign * math.inf, "overflow", value
        if self.missing_value and self.covers(nearest):
            return math.nan, "missing", None
        if nearest == value:
            return nearest, "exact", value
        return nearest, "rounded" if nearest else "underflow", value


def shortest(value):
    """The shortest decimal that reads back as the double, as Python finds it and JavaScript lays it out."""
    if not math.isfinite(value):
        return {"nan": "", "inf": "Infinity", "-inf": "-Infinity"}[repr(value)]
    decimal = Decimal(repr(value)).normalize()
    return format(decimal, "f" if -7 < decimal.adjusted() < 21 else "e")


def parse_exact(text):
    if not text:
        return None
    significand, scale = text.split("*2^")
    return int(significand) * Fraction(2) ** int(scale)


def convert(encoding, *options):
    arguments = ["convert", "formats", "archive", "--report", "losses", "--as", encoding, *options]
    return subprocess.run([os.environ["PROGRAM"], *arguments], capture_output=True, check=True)


def check_gap(without, run_with):
    """Takes the run that has just ended. A gap fills its empty cells, and changes nothing else."""
    gap = GAPS[len(without.stdout) % len(GAPS)]
    with open("losses", "rb") as report:
        losses = report.read()
    os.remove("losses")
    run = run_with("--gap", gap)
    rows = [[cell or gap for cell in line.split(",")] for line in without.stdout.decode().splitlines()]
    assert run.stdout.decode() == "".join(",".join(row) + "\n" for row in rows), gap
    assert (run.returncode, run.stderr) == (without.returncode, without.stderr)
    with open("losses", "rb") as report:
        assert report.read() == losses


def check(described, readings):
    with open("formats", "w") as formats, open("archive", "wb") as archive:
        formats.write(described.description())
        archive.write(b"".join(readings))
    expected = [described.expected(stored) for stored in readings]
    doubles = b"".join(struct.pack("<d", nearest) for nearest, _, _ in expected)
    assert convert("binary").stdout == doubles

    run = convert("csv")
    rows = list(csv.reader(run.stdout.decode().splitlines()))[1:]
    assert [int(number) for number, _ in rows] == list(range(1, len(readings) + 1))
    assert b"".join(struct.pack("<d", float(value or "nan")) for _, value in rows) == doubles
    assert [value for _, value in rows] == [shortest(nearest) for nearest, _, _ in expected]

    with open("losses") as report:
        rows = list(csv.DictReader(report))
    lossy = [at for at, (_, outcome, _) in enumerate(expected) if outcome != "exact"]
    assert [int(row["reading"]) - 1 for row in rows] == lossy
    for at, row in zip(lossy, rows):
        nearest, outcome, value = expected[at]
        error = Fraction(nearest) - value if math.isfinite(nearest) else None
        assert (int(row["offset"]), row["bytes"]) == (at * described.size, readings[at].hex()), row
        assert (row["loss"], row["written"]) == (outcome, shortest(nearest)), row
        assert (parse_exact(row["exact"]), parse_exact(row["error"])) == (value, error), row

    counts = Counter(outcome for _, outcome, _ in expected)
    summary = ", ".join(f"{counts[outcome]} {outcome}" for outcome in OUTCOMES)
    assert run.stderr.decode() == f"{len(readings)} readings: {summary}\n"
    check_gap(run, lambda *options: convert("csv", *options))
    return counts


def any_reading(size):
    return bytes(rng.choice([0, 0x80, 0xFF, *rng.randbytes(3)]) for _ in range(size))


seen = Counter()
for trial in range(200):
    described = Format(min(1 + trial % 10, 8))
    count = rng.randrange(4096, 5000) if trial < 10 else rng.randrange(1, 600)  # Some span rounds.
    readings = [any_reading(described.size) for _ in range(count)]
    readings.insert(rng.randrange(count + 1), described.code)
    try:
        seen += check(described, readings)
    except Exception:
        print(described.description())
        raise

# Normalized readings of everyday sizes take other paths than random bytes do.
for trial in range(40):
    described = Format(rng.choice([4, 8, 8]))
    while described.coding or described.signs == 2 or described.exponent_width > 8:
        described = Format(described.size)
    readings = [described.code]
    while len(readings) < 1000:
        stored = rng.randbytes(described.size)
        if described.lowest or described.is_normalized(stored):
            if Fraction(1, 2 ** 20) < abs(described.decode(stored)[1]) < 2 ** 70:
                readings.append(stored)
    try:
        check(described, readings)
    except Exception:
        print(described.description())
        raise

assert all(seen[outcome] > 100 for outcome in OUTCOMES), seen


def simple_format(size):
    """A format with few enough exponents that `around` can search them all."""
    while True:
        described = Format(size)
        if not described.coding and described.signs == 1 and described.exponent_width == 5:
            return described


def any_figure(value, most_digits):
    return Context(prec=rng.randint(1, most_digits)).divide(value.numerator, value.denominator)


# A missing value covers its two neighbors, normalized or not, and nothing beyond them. In eight bytes
# it also covers its two 24-bit neighbors, but not the readings that are next to those.
covered = 0
for trial in range(40):
    described = simple_format(rng.choice([2, 4, 6, 8, 8]))
    figure = any_figure(described.decode(rng.randbytes(described.size))[1], 22)
    described.span = described.neighbors(figure)
    if described.span:
        described.missing_value = figure
        singles = described.single_neighbors(figure)
        described.widened = [float(single) for single in singles if described.size == 8]
        readings = [stored for number in [Fraction(figure), *singles] for stored in described.around(number)]
        try:
            assert check(described, readings)["missing"] > 0
        except Exception:
            print(described.description())
            raise
        covered += 1

assert covered > 30, covered


def fits(described, stored, figure):
    nearest, outcome, _ = described.expected(stored)
    if figure == "missing" or outcome == "missing":
        return figure == outcome
    half = Fraction(10) ** figure.as_tuple().exponent / 2
    if float(Fraction(figure) - half) <= nearest <= float(Fraction(figure) + half):
        return True
    return nearest in (described.neighbors(figure) or [])


def headings(fit, count):
    for name in sorted(fit, key=lambda name: (-fit[name], name)):
        rank = 1 + sum(other > fit[name] for other in fit.values())
        tied = ", ".join(other for other in sorted(fit) if other != name and fit[other] == fit[name])
        yield f"{rank}. {name} fits {fit[name]} of {count}" + (f", tied with {tied}" if tied else "")


# The rivals differ from the true format in one setting, so they fit some readings and often tie.
fits_seen = set()
for trial in range(12):
    true = simple_format(rng.choice([2, 3, 4]))
    candidates = {name: copy.copy(true) for name in ["true", "twin", "bias", "code", "order"]}
    candidates["bias"].bias += 1
    candidates["code"].code = rng.randbytes(true.size)
    candidates["order"].order = true.order[:-2] + true.order[:-3:-1]
    readings = [true.code] + [rng.randbytes(true.size) for _ in range(5)]

    # Some figures are off by about the format's last bit.
    values = [true.decode(stored)[1] for stored in readings[1:]]
    errors = [Fraction(rng.randint(-3, 3), 2 ** (true.fraction_width + 1)) for _ in values]
    figures = ["missing"] + [any_figure(value * (1 + error), 10) for value, error in zip(values, errors)]
    fit = {name: sum(fits(described, *known) for known in zip(readings, figures))
           for name, described in candidates.items()}
    fits_seen |= set(fit.values())

    with open("formats", "w") as formats, open("archive", "wb") as archive, open("paper", "w") as paper:
        names = rng.sample(sorted(candidates), len(candidates))
        formats.write("\n".join(candidates[name].description(name) for name in names))
        archive.write(b"".join(readings))
        paper.write("".join(f"{at + 1} {figure}\n" for at, figure in enumerate(figures)))
    printed = subprocess.check_output([os.environ["PROGRAM"], "rank", "formats", "archive", "paper"], text=True)
    assert [line for line in printed.splitlines() if line[0].isdigit()] == list(headings(fit, 6)), printed

assert len(fits_seen) > 4, fits_seen

# A code of zero covers the zeros that it names, in blocks of zeros and among other readings.
for trial in range(40):
    described = Format(rng.randint(1, 8))
    while described.coding == "twos-complement" and not described.negates_word:
        described = Format(described.size)
    readings = [any_reading(described.size) for _ in range(300)]
    zeros = [bytes(first if at == described.order[0] else rest for at in range(described.size))
             for first, rest in [(0, 0), (0x80, 0), (0xFF, 0xFF)]]
    for described.missing_value in ZERO_CODES:
        try:
            check(described, zeros * 50 + readings)
        except Exception:
            print(described.description())
            raise


class Site:
    """A random record, whose fields are each a name or None, and a meaning.

    That is a marker's bytes, a count to skip, a whole number's order and sign, or a format's name.
    """

    def __init__(self, formats, most_readings):
        self.formats, self.lines, self.fields = formats, [], []
        kinds = ["reading"] + rng.choices(["marker", "skip", "whole", "reading", "readings"], k=rng.randrange(8))
        for at, kind in enumerate(rng.sample(kinds, len(kinds))):
            size, named = rng.randint(1, 6), rng.choice(["", *formats])
            if kind == "marker":
                marker = rng.randbytes(size)
                self.add(f"marker {marker.hex(' ')}", [(None, marker)])
            elif kind == "skip":
                self.add(f"skip {size}", [(None, size)])
            elif kind == "whole":
                order, sign = rng.sample(range(size), size), rng.choice(["signed", "unsigned"])
                self.add(f"c{at} = {sign} {size} {' '.join(str(k + 1) for k in order)}", [(f"c{at}", (order, sign))])
            elif kind == "reading":
                self.add(f"c{at} = reading {named}", [(f"c{at}", named)])
            else:
                count = rng.randint(1, most_readings)
                self.add(f"c{at} = {count} readings {named}", [(f"c{at}.{k + 1}", named) for k in range(count)])

    def add(self, line, fields):
        self.lines.append(line)
        self.fields += fields

    def size_of(self, meaning, chosen):
        if isinstance(meaning, str):
            return self.formats[meaning or chosen].size
        return meaning if isinstance(meaning, int) else len(meaning[0] if isinstance(meaning, tuple) else meaning)

    def any_record(self, chosen):
        stored = b""
        for _, meaning in self.fields:
            if isinstance(meaning, bytes) and rng.random() < 0.95:
                stored += meaning
            elif isinstance(meaning, str) and rng.random() < 0.1:
                stored += self.formats[meaning or chosen].code
            else:
                stored += any_reading(self.size_of(meaning, chosen))
        return stored

    def records(self, archive, at, chosen):
        """Yields each record's columns as (name, offset, bytes, flaw, meaning), and where it ends."""
        while at < len(archive):
            columns, is_damaged = [], False
            for name, meaning in self.fields:
                size = self.size_of(meaning, chosen)
                stored = archive[at:at + size]
                is_damaged |= isinstance(meaning, bytes) and not meaning.startswith(stored)
                if name:
                    columns.append((name, at, stored, "incomplete" if len(stored) < size else None, meaning))
                at += size
            yield [(*column[:3], "damaged" if is_damaged else column[3], column[4]) for column in columns], at

    def run(self, archive, command, *arguments):
        with open("formats", "w") as formats, open("archive", "wb") as file, open("record", "w") as record:
            formats.write("\n".join(described.description(name) for name, described in self.formats.items()))
            file.write(archive)
            record.write("\n".join(self.lines))
        words = [command, "formats", "archive", *arguments, "--record", "record", "--skip", "3"]
        return subprocess.run([os.environ["PROGRAM"], *words], capture_output=True)


def check_records(site, archive):
    lines, doubles, rows, counts, damaged = [], b"", [], Counter(), []
    end = 3
    for number, (columns, end) in enumerate(site.records(archive, 3, "f0"), 1):
        damaged += [number] * (columns[0][3] == "damaged")
        values = []
        for name, offset, stored, flaw, meaning in columns:
            if flaw:
                nearest, outcome, value = math.nan, flaw, None
            elif isinstance(meaning, tuple):
                ordered = bytes(stored[at] for at in meaning[0])
                nearest, outcome = float(int.from_bytes(ordered, "big", signed=meaning[1] == "signed")), "exact"
            else:
                nearest, outcome, value = site.formats[meaning or "f0"].expected(stored)
                counts[outcome] += 1
            values.append(nearest)
            if outcome != "exact":
                error = Fraction(nearest) - value if math.isfinite(nearest) else None
                rows.append([str(number), name, str(offset), stored.hex(), outcome, value, shortest(nearest), error])
        lines.append(",".join([str(number), *map(shortest, values)]))
        doubles += struct.pack(f"<{len(values)}d", *values)

    header = ",".join(["record", *(name for name, _ in site.fields if name)])
    messages = [f"{counts.total()} reading{'s' * (counts.total() != 1)}: "
                + ", ".join(f"{counts[outcome]} {outcome}" for outcome in OUTCOMES)]
    messages += [f"damaged records: {len(damaged)}, first at record {first}" for first in damaged[:1]]
    messages += ["rescue: the archive ends partway through a record"] * (end > len(archive))
    for encoding, printed in [("csv", "\n".join([header, *lines, ""]).encode()), ("binary", doubles)]:
        run = site.run(archive, "convert", "-f", "f0", "-r", "losses", "--as", encoding)
        assert (run.returncode, run.stderr.decode().splitlines()) == (len(messages) > 1, messages), run.stderr
        assert run.stdout == printed
        with open("losses") as report:
            written = list(csv.reader(report))[1:]
        assert [[*row[:5], parse_exact(row[5]), row[6], parse_exact(row[7])] for row in written] == rows
        if encoding == "csv":
            check_gap(run, lambda *options: site.run(archive, "convert", "-f", "f0", "-r", "losses", *options))
    return Counter(row[4] for row in rows)


# Records of every shape, of which some span rounds, and some are wider than a block or a round.
seen = Counter()
for trial in range(80):
    site = Site({f"f{at}": Format(rng.choice([1, 2, 3, 4, 6, 8, 8])) for at in range(3)}, [3, 3, 40, 1500][trial % 4])
    count = max(rng.randrange(8000 if trial < 12 else 500) // len(site.fields), 2)
    archive = b"HDR" + b"".join(site.any_record("f0") for _ in range(count))
    try:
        seen += check_records(site, archive[:max(len(archive) - rng.choice([0, rng.randrange(30)]), 3)])
    except Exception:
        print(*site.lines, *(described.description(name) for name, described in site.formats.items()), sep="\n")
        raise

assert all(seen[loss] > 20 for loss in [*OUTCOMES[1:], "damaged", "incomplete"]), seen

# The paper is taken from one format's records, and the others' records may have other lengths.
for trial in range(12):
    site = Site({f"f{at}": simple_format(rng.choice([2, 2, 3])) for at in range(3)}, 3)
    archive = (b"HDR" + b"".join(site.any_record("f0") for _ in range(4)))[:-1]
    places = {chosen: {(number, name): (site.formats[meaning or chosen], stored, flaw)
                       for number, (columns, _) in enumerate(site.records(archive, 3, chosen), 1)
                       for name, _, stored, flaw, meaning in columns if isinstance(meaning, str)}
              for chosen in site.formats}
    known = {}
    for place, (described, stored, flaw) in rng.sample(list(places["f0"].items()), 4):
        known[place] = "missing" if flaw or stored == described.code else any_figure(described.decode(stored)[1], 6)
    with open("paper", "w") as paper:
        paper.write("".join(f"{number} {name} {figure}\n" for (number, name), figure in known.items()))
    fit = {chosen: sum(place in found and not found[place][2] and fits(*found[place][:2], figure)
                       for place, figure in known.items())
           for chosen, found in places.items()}
    printed = site.run(archive, "rank", "paper").stdout.decode()
    assert [line for line in printed.splitlines() if line[0].isdigit()] == list(headings(fit, 4)), printed
