"""Writes bytes as the instrument does, for the scripts beside this one to decode."""
import struct

HEADER_SIZE = 16

# Bit patterns of 16-bit floats.
MINUS_ZERO, QUARTER, HALF, TWO, LARGEST = 0x8000, 0x3400, 0x3800, 0x4000, 0x7BFF
NAN, INFINITY, NEGATIVE = 0x7E00, 0x7C00, 0xB800


def header(record_count, first_edge, width, bins):
    """The edge and the width are in ten-thousandths of a phi."""
    return struct.pack("<4sIiHH", b"LSZ1", record_count, first_edge, width, bins)


def record(number, patterns):
    return struct.pack(f"<I{len(patterns)}H", number, *patterns)


def whole_file(numbers, samples, first_edge, width, repeats):
    """A file that has these samples' bit patterns, `repeats` times over."""
    records = b"".join(map(record, numbers, samples))
    return header(len(samples) * repeats, first_edge, width, len(samples[0])) + records * repeats


def record_size(bins):
    return 4 + 2 * bins


def offset(index, bins):
    """Where the record at `index` begins."""
    return HEADER_SIZE + index * record_size(bins)


def values_of(patterns):
    return struct.unpack(f"<{len(patterns)}e", struct.pack(f"<{len(patterns)}H", *patterns))


def patterns_of(values):
    return struct.unpack(f"<{len(values)}H", struct.pack(f"<{len(values)}e", *values))
