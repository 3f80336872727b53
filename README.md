# Laser sizer bin decoder

Turns a laser particle sizer's binary file into a CSV table, with a row for each sample and a column for each phi bin, in hundredths of a percent. It rounds by largest remainder, so every row adds up to exactly 10,000.

## Running it

    stet release -o out/laser-sizer
    out/laser-sizer samples/beach.lsz

The table goes to standard output:

    sample,phi 0 to 0.5,phi 0.5 to 1,phi 1 to 1.5,phi 1.5 to 2
    101,1000,2000,3999,3001
    102,3334,3333,3333,0
    105,0,1429,2857,5714

Refused samples go to standard error, each with the offset at which its record begins:

    refused sample 103 at byte 40: the fraction for phi 1 to 1.5 is NaN
    refused sample 104 at byte 52: all of its fractions are zero

Give `-` as the file to read standard input. It holds one record at a time, and decodes a million samples of 100 bins in about 1.5 seconds.

| Exit code | Meaning |
|-|-|
| 0 | Every sample is in the table. |
| 1 | Some samples were refused, and all the others are in the table. |
| 2 | The command line is wrong, or the file can't be read, has a bad header, is cut short or goes on after its last record. |
| 3 | The table couldn't be written in full. |

## The file format

Numbers are little-endian. A file begins with a header of 16 bytes:

| Offset | Type | Holds |
|-|-|-|
| 0 | 4 bytes | `LSZ1` |
| 4 | u32 | The number of records |
| 8 | i32 | The coarse edge of the first bin, in ten-thousandths of a phi |
| 12 | u16 | The width of each bin, in ten-thousandths of a phi, at least 1 |
| 14 | u16 | The number of bins, at least 1 |

The records follow with no padding. Each has a u32 sample number, and then an IEEE 754 16-bit float for each bin, from coarse to fine. A bin's exact share is its fraction divided by the total of its record's fractions.

## What's proved

Each fraction is first read as a whole number of steps of 2^-24. From those numbers, it's proved that:

- An accepted sample's bins add up to exactly 10,000.
- Rounding gives each bin the floor of its exact share, or one more.
- The bins that get one more have the largest remainders, and a tie goes to the lower index.
- Rounding leaves an empty bin at 0, and never gives a fuller bin less than an emptier one.
- A record is accepted exactly when each of its fractions was read as valid, and at least one is above zero.

## What's only tested

- Reading a fraction, which includes telling that it's a NaN, infinite or negative. All 65,536 bit patterns are tested.
- Reading the header, finding each record, passing its fractions to the rounding in order, writing the table, and the refusals' offsets and reasons. Whole runs are compared with a plain model, and with Python's 16-bit floats and exact fractions, up to 65,535 bins.
- That no file crashes the program. A few indexes and sums are checked as it runs.
