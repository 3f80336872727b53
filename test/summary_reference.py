#!/usr/bin/env python3
"""Compares the summaries of the built program, $PROGRAM, with Python's exact fractions."""
import math
import os
import random
import subprocess
from decimal import Decimal, getcontext
from fractions import Fraction
from itertools import accumulate

import instrument
from instrument import LARGEST, QUARTER, TWO

getcontext().prec = 40
CLASSES = [(-math.inf, -1), (-1, 4), (4, 8), (8, math.inf)]


def three_decimals(value):
    thousandths = math.floor(abs(value) * 1000 + Fraction(1, 2))
    sign = "-" if value < 0 and thousandths else ""
    return f"{sign}{thousandths // 1000}.{thousandths % 1000:03}"


def classes(shares, edges):
    width = edges[1] - edges[0]
    bins = [bin for bin in zip(shares, edges, edges[1:]) if bin[0]]
    exact = [
        10_000 * sum(share * max(min(b, fine) - max(a, coarse), 0) / width for share, a, b in bins)
        for coarse, fine in CLASSES
    ]
    floors = [math.floor(share) for share in exact]
    ranked = sorted(range(4), key=lambda i: (floors[i] - exact[i], i))
    return [floors[i] + (i in ranked[: 10_000 - sum(floors)]) for i in range(4)]


def percentile(percent, coarser, edges):
    """`coarser` has the share of the sample that's coarser than each edge."""
    wanted = Fraction(percent, 100)
    if at := [edge for share, edge in zip(coarser, edges) if share == wanted]:
        return (at[0] + at[-1]) / 2
    i = sum(share < wanted for share in coarser) - 1
    part = (wanted - coarser[i]) / (coarser[i + 1] - coarser[i])
    return edges[i] + part * (edges[i + 1] - edges[i])


def sizes_allowed(phi):
    """There are two only if the size is within a millionth of a micrometre of a half."""
    size = Fraction(1000 / Decimal(2) ** (Decimal(phi.numerator) / phi.denominator))
    return {three_decimals(size + Fraction(error, 10**6)) for error in [-1, 1]}


def cells_allowed(values, edges):
    total = sum(values)
    shares = [value / total for value in values]
    coarser = [0, *accumulate(shares)]
    p5, p10, p16, p25, p50, p75, p84, p90, p95 = (
        percentile(percent, coarser, edges) for percent in [5, 10, 16, 25, 50, 75, 84, 90, 95]
    )
    statistics = [
        (p16 + p50 + p84) / 3,
        (p84 - p16) / 4 + (p95 - p5) / Fraction("6.6"),
        (p16 + p84 - 2 * p50) / (2 * (p84 - p16)) + (p5 + p95 - 2 * p50) / (2 * (p95 - p5)),
        (p95 - p5) / (Fraction("2.44") * (p75 - p25)),
    ]
    return [
        {three_decimals(total)},
        *({str(share)} for share in classes(shares, edges)),
        *map(sizes_allowed, [p90, p50, p10]),
        *({three_decimals(statistic)} for statistic in statistics),
    ]


def check(samples, first_edge, width, repeats=1):
    """Summarizes a file that has these samples' bit patterns, `repeats` times over."""
    bins = len(samples[0])
    edges = [Fraction(first_edge + width * i, 10_000) for i in range(bins + 1)]
    file = instrument.whole_file(range(len(samples)), samples, first_edge, width, repeats)
    command = [os.environ["PROGRAM"], "--summary", "-"]
    run = subprocess.run(command, input=file, capture_output=True)
    assert run.returncode == 0, f"wrong code for {bins} bins"

    exact_samples = [list(map(Fraction, instrument.values_of(patterns))) for patterns in samples]
    totals = map(sum, exact_samples)
    endings = {
        number: f"its fractions add up to {three_decimals(total)}, not 1\n"
        for number, total in enumerate(totals)
        if abs(total - 1) > Fraction("0.05")
    }
    warnings = [
        f"suspect sample {number} at byte {instrument.offset(index, bins)}: {endings[number]}"
        for index, number in enumerate([*range(len(samples))] * repeats)
        if number in endings
    ]
    assert run.stderr.decode() == "".join(warnings), f"wrong warnings for {bins} bins"

    rows = run.stdout.decode().splitlines()[1:]
    assert len(rows) == len(samples) * repeats and rows == rows[: len(samples)] * repeats
    for number, (values, row) in enumerate(zip(exact_samples, rows)):
        allowed, cells = [{str(number)}, *cells_allowed(values, edges)], row.split(",")
        is_right = len(cells) == 13 and all(cell in texts for cell, texts in zip(cells, allowed))
        assert is_right, f"{bins} bins of {width} from {first_edge}: {row} isn't {allowed}"


def random_sample(bins):
    # A few small whole numbers make ties, halves and percentiles that fall in runs of empty bins.
    whole_numbers = instrument.patterns_of([0, 0, 1, 2, 5])
    any_patterns = [0] + [random.randint(1, LARGEST) for _ in range(random.choice([1, 3, bins]))]
    patterns = random.choices(random.choice([whole_numbers, any_patterns]), k=bins)
    return patterns if any(patterns) else random_sample(bins)


random.seed(1)

for _ in range(200):
    bins = random.randint(1, 12)
    step = random.choice([1, 5, 625, 2500])
    widest = min(320_000 // bins, random.choice([4 * step, 65_535]))
    width = random.randrange(step, widest + 1, step)
    first_edge = random.randrange(-120_000, 200_001 - bins * width, step)
    check([random_sample(bins) for _ in range(20)], first_edge, width)

# The largest sizes need the most precision, and the narrowest bins have the closest percentiles.
for first_edge, width in [(-120_000, 1), (-120_000, 999), (199_992, 1)]:
    check([random_sample(8) for _ in range(300)], first_edge, width)

# The most bins, over the whole range. A narrow peak with far tails has a huge kurtosis.
peaked = [QUARTER] + [0] * 63_998 + [QUARTER]
peaked[32_000] = TWO
check([[LARGEST] * 64_000, peaked], -120_000, 5)
check([random_sample(65_535)], -100_000, 4)

# A long file of an ordinary width.
check([random_sample(100) for _ in range(100)], -20_000, 1250, repeats=1000)
