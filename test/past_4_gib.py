#!/usr/bin/env python3
"""Checks the offsets that the built program, $PROGRAM, notices in an input of over 4 GiB."""
import os
import subprocess

import instrument
from instrument import HALF, NAN

BINS = 65_535
RECORD_SIZE = instrument.record_size(BINS)
COUNT = 2**32 // RECORD_SIZE + 4  # The last three records begin past 4 GiB.
ANYWHERE = "laser-sizer: the damage could be anywhere in the file, so any row may be wrong"


def offset(index):
    return instrument.offset(index, BINS)


def header(promised):
    return instrument.header(promised, 0, 10_000, BINS)


def decode(argument, pieces=()):
    """Pipes the pieces to the program, and returns its exit code, its rows and its messages."""
    with open("out", "wb") as out, open("err", "wb") as err:
        command = [os.environ["PROGRAM"], argument]
        with subprocess.Popen(command, stdin=subprocess.PIPE, stdout=out, stderr=err) as run:
            run.stdin.writelines(pieces)
    with open("out") as out, open("err") as err:
        return run.returncode, out.read().splitlines()[1:], err.read().splitlines()


def record(number, last_fraction):
    return instrument.record(number, [0] * (BINS - 1) + [last_fraction])


# Every byte of the records is zero, until the last three.
BLANKS = COUNT - 3
assert offset(BLANKS) > 2**32
ending = record(1, NAN) + record(2, HALF) + record(3, 0)
rows = ["2" + ",0" * (BINS - 1) + ",10000"]
all_zero = "all of its fractions are zero"
notices = [f"refused sample 0 at byte {offset(i)}: {all_zero}" for i in range(BLANKS)] + [
    f"refused sample 1 at byte {offset(BLANKS)}: the fraction for phi 65534 to 65535 is NaN",
    f"suspect sample 2 at byte {offset(BLANKS + 1)}: its fractions add up to 0.500, not 1",
    f"refused sample 3 at byte {offset(BLANKS + 2)}: {all_zero}",
]

# Through a pipe, with a header that promises the most records that it can.
pieces = [header(2**32 - 1), *[bytes(RECORD_SIZE)] * BLANKS, ending]
cut_short = (
    f"laser-sizer: the file is cut short: record {COUNT + 1} of 4294967295, "
    f"at byte {offset(COUNT)}, has 0 of its {RECORD_SIZE} bytes"
)
assert decode("-", pieces) == (2, rows, notices + [cut_short, ANYWHERE]), "wrong output from a pipe"

# From a file with a byte too many. The blank records are a hole, which takes no room on the disk.
try:
    with open("in", "wb") as file:
        file.write(header(COUNT))
        file.seek(offset(BLANKS))
        file.write(ending + b"\0")
    extra = f"laser-sizer: there's more data after the last record, at byte {offset(COUNT)}"
    assert decode("in") == (2, rows, notices + [extra, ANYWHERE]), "wrong output from a file"
finally:
    os.remove("in")
