# Laser sizer bin decoder

Turns a laser particle sizer's binary file into a CSV table, with a row for each sample and a column for each phi bin, in hundredths of a percent. It rounds by largest remainder, so every row adds up to exactly 10,000.

## Running it

    stet release -o out/laser-sizer
    out/laser-sizer samples/beach.lsz

The table goes to standard output:

    sample,phi 0 to 0.5,phi 0.5 to 1,phi 1 to 1.5,phi 1.5 to 2
    101,1000,2000,3999,3001
    102,3334,3333,3333,0
    105,0,1429,2857,5714

Refused samples go to standard error, each with the offset at which its record begins:

    refused sample 103 at byte 40: the fraction for phi 1 to 1.5 is NaN
    refused sample 104 at byte 52: all of its fractions are zero

Give `-` as the file to read standard input. It holds one record at a time, and decodes a million samples of 100 bins in about 1.5 seconds.

| Exit code | Meaning |
|-|-|
| 0 | Every sample is in the table. |
| 1 | Some samples were refused, and all the others are in the table. |
| 2 | The command line is wrong, or the file can't be read, has a bad header, is cut short or goes on after its last record. |
| 3 | The table or the list of refusals couldn't be written in full. |
| 141 | The program that was reading the table stopped early, as `head` does. |

## The file format

Numbers are little-endian. A file begins with a header of 16 bytes:

| Offset | Type | Holds |
|-|-|-|
| 0 | 4 bytes | `LSZ1` |
| 4 | u32 | The number of records |
| 8 | i32 | The coarse edge of the first bin, in ten-thousandths of a phi |
| 12 | u16 | The width of each bin, in ten-thousandths of a phi, at least 1 |
| 14 | u16 | The number of bins, at least 1 |

The records follow with no padding. Each has a u32 sample number, and then an IEEE 754 16-bit float for each bin, from coarse to fine. A bin's exact share is its fraction divided by the total of its record's fractions.

## What's proved

For every record, from its own bytes:

- It's accepted exactly when none of its fractions is a NaN, infinite or negative, and at least one is above zero.
- An accepted sample's bins add up to exactly 10,000, and each gets the floor of its exact share, or one more.
- The bins that get one more have the largest remainders, and a tie goes to the lower index.
- An empty bin stays at 0, and a fuller bin never gets less than an emptier one.
- An accepted sample's row is its number and then those shares, in decimal and in the bins' order.
- No row is made for a refused sample, and it's reported once. The reason is its first bad bin with that bin's flaw, or else that every fraction is zero.

For every input, as long as it doesn't change while it's read:

- Given its bytes, a header is accepted exactly when it fits the format above, and each of its fields is read from the right bytes.
- The records are taken once each and in order, and a refusal is given the offset at which its record begins.
- Unless a read fails, a record is only reported as cut short if it really is.
- Once the command line is accepted, a run that exits with 0 or 1 has decoded every record that the header promises, and nothing follows them. It's 0 exactly when all were accepted.
- If a refusal can't be written, the exit code is 3.
- No input crashes the program, unless memory runs out.

The prover can't reason about a float that's made from bits. So the build reads all 65,536 patterns and compares each with IEEE 754's definition, and the proofs go on from that result. They trust the compiler, Stet's standard library and the operating system.

## What's only tested

- That the heading and each finished row reach standard output, with nothing else, and that a table which couldn't be written exits with 3.
- The wording of the heading and of the messages, which includes the bins' names and printing a refusal's number, offset and reason.
- Opening the file and fetching its header, and that a sound file is decoded to its end and exits with 0 or 1.
- That a bad command line or a damaged file exits with 2, as does a file that's cut short while it's being read.
- That the built program reads all 65,536 patterns as the build did.

Whole runs are compared with a plain model, and with Python's 16-bit floats and exact fractions, up to 65,535 bins. Offsets are tested past 4 GiB, from a file and from a pipe.
