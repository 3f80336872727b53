#!/usr/bin/env python3
"""Compares the built program, $PROGRAM, with Python's own half floats and exact fractions."""
import math
import os
import random
import subprocess
from decimal import Decimal
from fractions import Fraction

import instrument
from instrument import INFINITY, LARGEST, MINUS_ZERO, NAN, NEGATIVE


def largest_remainder(values):
    total = sum(map(Fraction, values))
    exact = [Fraction(value) * 10_000 / total for value in values]
    shares = [math.floor(share) for share in exact]
    ranked = sorted(range(len(values)), key=lambda i: (shares[i] - exact[i], i))
    for i in ranked[: 10_000 - sum(shares)]:
        shares[i] += 1
    return shares


def merged_row(values, merge):
    """Rounds the sums of every `merge` neighbouring bins."""
    starts = range(0, len(values), merge)
    return largest_remainder([sum(map(Fraction, values[i : i + merge])) for i in starts])


def phi_text(ten_thousandths):
    return f"{Decimal(ten_thousandths).scaleb(-4):.4f}".rstrip("0").rstrip(".")


def reason_to_refuse(values, names):
    for value, name in zip(values, names):
        if math.isnan(value):
            return f"the fraction for {name} is NaN"
        if math.isinf(value):
            return f"the fraction for {name} is infinite"
        if value < 0:
            return f"the fraction for {name} is negative"
    return None if any(values) else "all of its fractions are zero"


def suspect_total(values):
    """The total as it's written, if it's below 0.95 or above 1.05."""
    total = sum(map(Fraction, values))
    if Fraction("0.95") <= total <= Fraction("1.05"):
        return None
    return Decimal(math.floor(total * 1000 + Fraction(1, 2))).scaleb(-3)


def check(samples, repeats=1, first_edge=-10_000, width=1250, merge=None):
    """Decodes a file that has these samples' bit patterns, `repeats` times over."""
    bins = len(samples[0])
    edges = [phi_text(first_edge + width * i) for i in range(bins + 1)]
    names = [f"phi {coarse} to {fine}" for coarse, fine in zip(edges, edges[1:])]
    group_size = merge or 1
    kept = edges[:-1:group_size] + edges[-1:]
    columns = [f"phi {coarse} to {fine}" for coarse, fine in zip(kept, kept[1:])]
    numbers = [random.getrandbits(32) for _ in samples]
    rows, verdicts = [], []
    for index, (number, patterns) in enumerate(zip(numbers, samples)):
        values = instrument.values_of(patterns)
        if reason := reason_to_refuse(values, names):
            verdicts.append(("refused", index, number, reason))
        else:
            rows.append(",".join(map(str, [number, *merged_row(values, group_size)])) + "\n")
            if (total := suspect_total(values)) is not None:
                reason = f"its fractions add up to {total}, not 1"
                verdicts.append(("suspect", index, number, reason))

    with open("in", "wb") as file:
        file.write(instrument.whole_file(numbers, samples, first_edge, width, repeats))
    options = ["--merge", str(merge)] if merge else []
    run = subprocess.run([os.environ["PROGRAM"], *options, "in"], capture_output=True)

    heading, *table = run.stdout.decode().splitlines(keepends=True)
    assert heading == ",".join(["sample", *columns]) + "\n", f"wrong heading for {bins} bins"
    assert table == rows * repeats, f"wrong table for {bins} bins"
    notices = [
        f"{verdict} sample {number} at byte "
        f"{instrument.offset(repeat * len(samples) + index, bins)}: {reason}\n"
        for repeat in range(repeats)
        for verdict, index, number, reason in verdicts
    ]
    assert run.stderr.decode() == "".join(notices), f"wrong messages for {bins} bins"
    assert run.returncode == (1 if len(rows) < len(samples) else 0), f"wrong code for {bins} bins"


def random_sample(bins):
    # A few distinct values make many ties.
    levels = [0] + [random.randint(0, LARGEST) for _ in range(random.choice([1, 3, bins]))]
    patterns = random.choices(levels, k=bins)
    if random.random() < 0.1:
        patterns[random.randrange(bins)] = random.randrange(0x7C00, 0x10000)
    return patterns


def flawed_samples(bins, first_bad):
    """A sample for each flaw at `first_bad`, with another flaw in the last bin if that's later."""
    for flaw, later in [(NAN, NEGATIVE), (INFINITY, NAN), (NEGATIVE, INFINITY)]:
        patterns = [LARGEST] * bins
        patterns[-1] = later
        patterns[first_bad] = flaw
        yield patterns


def adding_up_to(steps):
    """Three fractions whose total is exactly this many steps of 2^-24."""
    parts = [steps >> 14 << 14, steps & 0x3FF8, steps & 7]
    return instrument.patterns_of([part / 2**24 for part in parts])


random.seed(1)

# Every bit pattern, beside a fraction of about its size.
check([[bits, bits & 0x7800] for bits in range(0x10000)])

# The totals that are nearest to 0.95, 1 and 1.05, on both sides.
for percent in [95, 100, 105]:
    nearest = [adding_up_to(percent * 2**24 // 100 + steps) for steps in range(-20, 21)]
    check(nearest)
    check(nearest, merge=2)

# Every length of the vector loops' tails.
for bins in range(1, 41):
    check([random_sample(bins) for _ in range(50)])

# The most bins that a header allows, and a long file of an ordinary width.
check([[LARGEST] * 65_535, random_sample(65_535), random_sample(65_535)])
check([random_sample(100) for _ in range(500)], repeats=200)

# A flaw in each bin of an ordinary record, and in the widest one's, around 8 and 15 bits of index.
check([sample for bad in range(100) for sample in flawed_samples(100, bad)])
for bad in [0, 255, 256, 32_767, 32_768, 65_534]:
    check(list(flawed_samples(65_535, bad)))

# A wide record of zeros is refused, but the least sediment in its last bin is enough.
check([[0] * 65_534 + [last] for last in [0, MINUS_ZERO, 1]])

# Bins' names at the ends of the header's ranges, and on both sides of 0 phi.
for first_edge in [-(2**31), -150, 2**31 - 1]:
    for width in [1, 65_535]:
        check(list(flawed_samples(65_535, 65_534)), first_edge=first_edge, width=width)

# Every way to merge a few bins, and an ordinary file in half and whole phi.
for bins in range(1, 13):
    for merge in range(1, bins + 2):
        check([random_sample(bins) for _ in range(20)], merge=merge)
for merge in [4, 8]:
    check([random_sample(100) for _ in range(200)], merge=merge)

# The most bins, merged with and without some left over, at both ends of the header's ranges.
widest = [[LARGEST] * 65_535, random_sample(65_535), [LARGEST] * 65_534 + [NAN]]
for merge in [1, 2, 255, 32_768, 65_534, 65_535]:
    check(widest, first_edge=2**31 - 1 if merge % 2 else -(2**31), width=65_535, merge=merge)
