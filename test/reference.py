#!/usr/bin/env python3
"""Compares the built program, $PROGRAM, with Python's own half floats and exact fractions."""
import math
import os
import random
import struct
import subprocess
from fractions import Fraction

HEADER_SIZE = 16
LARGEST = 0x7BFF


def largest_remainder(values):
    total = sum(map(Fraction, values))
    exact = [Fraction(value) * 10_000 / total for value in values]
    shares = [math.floor(share) for share in exact]
    ranked = sorted(range(len(values)), key=lambda i: (shares[i] - exact[i], i))
    for i in ranked[: 10_000 - sum(shares)]:
        shares[i] += 1
    return shares


def check(samples, repeats=1):
    """Decodes a file that has these samples' bit patterns, `repeats` times over."""
    bins = len(samples[0])
    records, rows, refused = [], [], []
    for number, patterns in enumerate(samples):
        record = struct.pack(f"<I{bins}H", number, *patterns)
        records.append(record)
        values = struct.unpack_from(f"<{bins}e", record, 4)
        if all(math.isfinite(value) and value >= 0 for value in values) and any(values):
            rows.append(",".join(map(str, [number, *largest_remainder(values)])))
        else:
            refused.append(number)

    with open("in", "wb") as file:
        file.write(struct.pack("<4sIiHH", b"LSZ1", len(samples) * repeats, -10_000, 1250, bins))
        file.write(b"".join(records) * repeats)
    run = subprocess.run([os.environ["PROGRAM"], "in"], capture_output=True, text=True)

    heading, *table = run.stdout.splitlines()
    assert heading.count(",") == bins, f"wrong heading for {bins} bins"
    assert table == rows * repeats, f"wrong table for {bins} bins"
    reports = [
        f"refused sample {number} at byte "
        f"{HEADER_SIZE + (repeat * len(samples) + number) * (4 + 2 * bins)}"
        for repeat in range(repeats)
        for number in refused
    ]
    assert [line.split(":")[0] for line in run.stderr.splitlines()] == reports
    assert run.returncode == (1 if refused else 0)


def random_sample(bins):
    # A few distinct values make many ties.
    levels = [0] + [random.randint(0, LARGEST) for _ in range(random.choice([1, 3, bins]))]
    patterns = random.choices(levels, k=bins)
    if random.random() < 0.1:
        patterns[random.randrange(bins)] = random.randrange(0x7C00, 0x10000)
    return patterns


random.seed(1)

# Every bit pattern, beside a fraction of about its size.
check([[bits, bits & 0x7800] for bits in range(0x10000)])

# Every length of the vector loops' tails.
for bins in range(1, 41):
    check([random_sample(bins) for _ in range(50)])

# The most bins that a header allows, and a long file of an ordinary width.
check([[LARGEST] * 65_535, random_sample(65_535), random_sample(65_535)])
check([random_sample(100) for _ in range(500)], repeats=200)
