#!/usr/bin/env python3
"""Times the conversion of centuries of readings, one a minute, in each of the gauges' formats.

    bench/century.py PROGRAM ARCHIVES OUTPUT

The archives take 1.7 GB, and are made in the folder ARCHIVES unless they're there already. OUTPUT is
a folder with room for 6 GB, or /dev/null to leave out the disk's time.
"""
import os
import random
import subprocess
import sys
import time
from fractions import Fraction

FORMATS = os.path.join(os.path.dirname(os.path.abspath(__file__)), "../examples/gauge.formats")
READINGS_IN_A_YEAR = 525_960


def ibm(value):
    exponent = (int(abs(value)).bit_length() + 3) // 4
    fraction = round(abs(value) * 2 ** 24 / 16 ** exponent)
    return ((value < 0) << 31 | (exponent + 64) << 24 | min(fraction, 0xFFFFFF)).to_bytes(4, "big")


def vax(value, size):
    exponent, width = int(abs(value)).bit_length(), 8 * size - 9
    significand = round(abs(value) * 2 ** (width + 1 - exponent))
    word = ((value < 0) << (width + 8)) + ((exponent + 127) << width) + significand
    stored = word.to_bytes(size, "big")
    return bytes(stored[at ^ 1] for at in range(size))


def levels(rng):
    millimetres = 4000
    while True:
        millimetres = min(max(millimetres + rng.randint(-9, 9), 1000), 7000)
        yield Fraction(millimetres, 1000)


def flows(rng):
    while True:
        yield 50 + 300 * Fraction(rng.getrandbits(64), 2 ** 64)


def make_archive(path, encode, kind):
    rng = random.Random(1)
    values = kind(rng)
    year = b"".join(
        encode(Fraction(-9999, 10) if rng.random() < 0.01 else next(values))
        for _ in range(READINGS_IN_A_YEAR))
    with open(path, "wb") as archive:
        for _ in range(100):
            archive.write(year)


def time_run(command, outputs):
    """Returns the seconds that passed, and the seconds of processor time."""
    os.sync()
    start = time.monotonic()
    with open(os.devnull, "w") as nowhere:
        child = subprocess.Popen(command, stdout=nowhere, stderr=nowhere)
    _, status, usage = os.wait4(child.pid, 0)
    elapsed = time.monotonic() - start
    assert status == 0, command
    for path in outputs:
        os.remove(path)
    return elapsed, usage.ru_utime + usage.ru_stime


def main(program, archives, output):
    encoders = {"ibm-single": ibm, "vax-f": lambda x: vax(x, 4), "vax-d": lambda x: vax(x, 8)}
    outputs = [] if output == os.devnull else [f"{output}/losses", f"{output}/values"]
    options = ["-r", outputs[0], "-o", outputs[1]] if outputs else ["-r", os.devnull]
    for name, encode in encoders.items():
        for kind in [levels, flows]:
            archive = f"{archives}/{name}.{kind.__name__}"
            if not os.path.exists(archive):
                make_archive(archive, encode, kind)
            for encoding in ["csv", "binary"]:
                command = [program, "convert", FORMATS, archive, "-f", name, "--as", encoding]
                runs = [time_run(command + options, outputs)]
                while len(runs) < 10 and runs[0][0] < 1:
                    runs.append(time_run(command + options, outputs))
                elapsed, busy = sorted(runs)[len(runs) // 2]
                print(f"{name:11}{kind.__name__:7}{encoding:7}{elapsed:7.3f} s,{busy:7.3f} s of CPU")


if __name__ == "__main__":
    main(*sys.argv[1:])
