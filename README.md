# Laser sizer bin decoder

Turns a laser particle sizer's binary file into a CSV table, with a row for each sample and a column for each phi bin, in hundredths of a percent. It rounds by largest remainder, so every row adds up to exactly 10,000. With `--merge N`, it makes the bins wider. With `--summary`, it prints each sample's classes, percentiles and statistics instead.

## Running it

    stet release -o out/laser-sizer
    out/laser-sizer samples/beach.lsz

The table goes to standard output:

    sample,phi 0 to 0.5,phi 0.5 to 1,phi 1 to 1.5,phi 1.5 to 2
    101,1000,2000,3999,3001
    102,3334,3333,3333,0
    105,0,1429,2857,5714

Refused samples go to standard error, each with the offset at which its record begins:

    refused sample 103 at byte 40: the fraction for phi 1 to 1.5 is NaN
    refused sample 104 at byte 52: all of its fractions are zero

Give `-` as the file to read standard input. It holds one record at a time, and decodes a million samples of 100 bins in about 1.5 seconds.

| Exit code | Meaning |
|-|-|
| 0 | Every sample is in the table, though some may be suspect. |
| 1 | Some samples were refused, and all the others are in the table. |
| 2 | The command line is wrong, or the file can't be read, has a bad header, is cut short, goes on after its last record or changed during the run. Or `--summary` was given, and a bin lies outside phi -12 to 20. |
| 3 | The table, a refusal or a warning couldn't be written in full. |
| 141 | The program that was reading the table stopped early, as `head` does. |

## When rows can't be trusted

These messages go to standard error, and are the same with `--merge` or `--summary`.

### A suspect sample

    suspect sample 101 at byte 16: its fractions add up to 6552.900, not 1

The sample's fractions add up to less than 0.95 or more than 1.05, so its record is probably damaged. It keeps its row, which is scaled to 10,000 like any other, and the exit code doesn't change, so read the warnings even after a 0. They come with the refusals, in the file's order. The exact total decides, but it's written as in the summary, so one that's just outside can show as 0.950 or 1.050.

### A file of the wrong length

    laser-sizer: the file is cut short: record 5 of 5, at byte 64, has 10 of its 12 bytes
    laser-sizer: the damage could be anywhere in the file, so any row may be wrong

The second line follows whenever a file is shorter or longer than its header says. The first only shows where that came to light. Records have no markers, so if bytes were lost or added in the middle, every row from there on can be wrong, or be a sample that never existed. The rows are still printed, and the exit code is 2.

### A file that changed

    laser-sizer: the file changed while it was being read, so any row may be wrong

The file's size or modification time wasn't the same when the run ended as when it began, so the table may mix two versions, or lack records that were added. The table is still finished, and the exit code is 2. Run it again once nothing is writing to the file. A run that already exits with 2 or 3 doesn't say this too.

A file that's only renamed, removed or replaced by another under its name is read whole, with no message.

### What isn't noticed

The format has no checksum, so a run with no message doesn't show that a file is sound.

- Damage that leaves a sample's total near 1 isn't noticed, and nor is a damaged sample number.
- A damaged first edge or bin width in the header isn't noticed, and it shifts every summary. The summary doesn't name the bins, so **check the bin table's heading** against the instrument's bins.
- A change during a run isn't noticed on standard input or in a pipe. Nor is one that keeps both the file's size and its modification time, because the time was put back, or because the disk's clock hadn't ticked since the write before.

## Merging bins

To compare with a sieve stack, `--merge N` makes one bin of every N neighbouring bins. The example's bins are half a phi wide, so this gives whole phi:

    out/laser-sizer --merge 2 samples/beach.lsz

It prints:

    sample,phi 0 to 1,phi 1 to 2
    101,3000,7000
    102,6667,3333
    105,1429,8571

Merging starts from the coarse end. If fewer than N bins are left at the fine end, they become one narrower bin, so an N that's at least the number of bins gives a single bin. `--merge 1` gives the ordinary table.

**A merged bin can differ from the sum of its cells in the ordinary table.** Those cells are already rounded, and adding them up adds up their errors. Six equal bins print as 1667, 1667, 1667, 1667, 1666 and 1666, whose halves add up to 5001 and 4999, but `--merge 3` shows 5000 and 5000. It adds the exact shares, and rounds them once by largest remainder, so each merged bin gets the floor of its exact share or one more. With many narrow bins, expect most rows to differ from a spreadsheet's sums by a few hundredths of a percent.

The option can come before or after the file. N is a whole number from 1 to 65535. If it's missing or anything else, or `--summary` is given too, no table is printed and the exit code is 2. Otherwise the samples, refusals, warnings and exit codes are the same as without it, and a refusal still names the instrument's own bin.

## The summary

    out/laser-sizer --summary samples/beach.lsz

The option can come before or after the file. It prints this table in place of the bins:

    sample,total,gravel,sand,silt,clay,D10 um,D50 um,D90 um,mean phi,sorting phi,skewness,kurtosis
    101,1.000,0,10000,0,0,280.606,420.426,707.092,1.211,0.523,-0.154,0.964
    102,1.000,0,10000,0,0,392.292,594.604,901.250,0.750,0.460,0.000,0.738
    105,1.000,0,10000,0,0,265.632,338.564,554.785,1.484,0.402,-0.334,0.884

Everything comes from the bins' exact shares, with each bin's sediment spread evenly in phi between its edges. Below, pN is the phi at which N% of the sample is coarser. If that's true all across a run of empty bins, it's the middle of the run.

| Column | Holds |
|-|-|
| total | The sum of the record's fractions as stored. One that's outside 0.95 to 1.05 gets a warning. |
| gravel, sand, silt, clay | The shares below phi -1, from -1 to 4, from 4 to 8 and above 8, in hundredths of a percent. A bin that straddles boundaries is split by the width that lies in each class. |
| D10 um, D50 um, D90 um | The sizes in micrometres that 10%, 50% and 90% are *finer* than. They come from p90, p50 and p10, and the size at phi p is 1000 / 2^p. |
| mean phi | (p16 + p50 + p84) / 3 |
| sorting phi | (p84 - p16) / 4 + (p95 - p5) / 6.6 |
| skewness | (p16 + p84 - 2 p50) / (2 (p84 - p16)) + (p5 + p95 - 2 p50) / (2 (p95 - p5)) |
| kurtosis | (p95 - p5) / (2.44 (p75 - p25)) |

The last four are Folk and Ward's statistics. For example, sample 102 has a third in each of three bins from phi 0 to 1.5. So it's all sand, p50 is 0.75, and D50 is 1000 / 2^0.75, or 594.604.

The classes are rounded by largest remainder, and a tie goes to the coarser class. They add up to exactly 10,000, and can differ a little from sums of the bin table's cells. The other figures are rounded once, to three decimals, with halves away from zero. A size within a millionth of a micrometre of a half may round either way.

Every bin has to lie within phi -12 to 20, even an empty one, or no table is printed. Otherwise refusals, warnings and exit codes are the same as for the bin table. A million samples of 100 bins take about 5 seconds.

## The file format

Numbers are little-endian. A file begins with a header of 16 bytes:

| Offset | Type | Holds |
|-|-|-|
| 0 | 4 bytes | `LSZ1` |
| 4 | u32 | The number of records |
| 8 | i32 | The coarse edge of the first bin, in ten-thousandths of a phi |
| 12 | u16 | The width of each bin, in ten-thousandths of a phi, at least 1 |
| 14 | u16 | The number of bins, at least 1 |

The records follow with no padding. Each has a u32 sample number, and then an IEEE 754 16-bit float for each bin, from coarse to fine. A bin's exact share is its fraction divided by the total of its record's fractions. There's no checksum, so damage that turns one valid fraction into another isn't refused.

## What's proved

For every record:

- It's accepted exactly when none of its fractions is a NaN, infinite or negative, and at least one is above zero.
- An accepted sample's bins add up to exactly 10,000, and each gets the floor of its exact share, or one more.
- The bins that get one more have the largest remainders, and a tie goes to the lower index.
- An empty bin stays at 0, and a fuller bin never gets less than an emptier one.
- In the bin table, an accepted sample's row is its number and then those shares, in decimal and in the bins' order.
- A refused sample gets no row, and is reported once. The reason is its first bad bin and what's wrong with it, or else that every fraction is zero.
- An accepted sample gets a warning exactly when its fractions' exact total is below 0.95 or above 1.05. It gets just one, before its row is made, from its own number, offset and total.

For every record and every N of `--merge`:

- All of the above holds, with the merged bins in the row and the instrument's own in a refusal. A merged bin's exact share is the sum of its bins' exact shares, and no sediment is lost or counted twice.
- The merged shares are the sums of the ordinary table's cells whenever those sums keep the rounding rules above.
- `--merge 1` makes the same rows as no option does.

For every summary, before its figures are written as text:

- A record is accepted, refused or warned of by the same rules as for the bin table, with the same report.
- The fractions are added up exactly. Turning that sum into the total column is only tested.
- The four classes add up to exactly 10,000, and each gets the floor of its exact share, or one more. Those that get one more have the largest remainders, a tie goes to the coarser class, and a class with no sediment shows 0.
- The percentiles are exact and in order: 10% of the sample is coarser than p10, and so on. One that could be anywhere in a run of empty bins is put in its middle. Working out the sizes and statistics from them is only tested.
- Adding empty bins at either end, within phi -12 to 20, changes neither the sum, the classes nor the percentiles.

For every input, as long as it doesn't change while it's read:

- Once it's been read, a header is accepted exactly when it fits the format above. Each of its fields comes from the right bytes.
- The records are taken once each and in order, and a refusal or a warning is given the offset at which its record begins.
- Unless a read fails, a record is only reported as cut short if it really is.
- Apart from `--help`, a run that exits with 0 or 1 has decoded every record that the header promises, and the file has nothing after them. The code is 0 if all were accepted, and 1 if not.
- If a refusal or a warning can't be written, the exit code is 3, unless the table's reader stops early and so ends the run with 141.
- No sample is summarized if a bin lies outside phi -12 to 20.
- No input crashes the program, unless memory runs out.

For an ordinary file that's given by name, even one that changes:

- A run only exits with 0 or 1 if a size and a modification time were looked up before the file was read and again after the table was written, and were the same. It only fails as changed if they weren't. That they're the open file's is only tested.

The proofs rely on each 16-bit float being read correctly. The build checks that by trying all 65,536 of them against IEEE 754's definition. The proofs also trust the compiler, Stet's standard library and the operating system.

## What's only tested

- That the heading and each finished row reach standard output, with nothing else, and that a table which couldn't be written exits with 3.
- The wording of the heading and of the messages, which includes the names of bins and merged bins, and printing a refusal's or a warning's number, offset, reason and total.
- Opening the file and fetching its header, and that a sound file is decoded to its end and exits with 0 or 1.
- That the file and the options are taken from the command line as given, and that a bad N is refused, as is `--merge` with `--summary`.
- That a bad command line or a damaged file exits with 2, as does a file that's cut short while it's being read.
- That the line about damage anywhere follows just when a file's length is wrong.
- That a file which is overwritten, added to or given another time during a run is reported, with exit code 2, and that one which is renamed, removed or replaced isn't. Each is tried before every file operation of a simulated run, and all but the time on a real disk too.
- The summary's sizes, which use floats. That includes their accuracy, and that D10 is never above D50, nor D50 above D90.
- The four statistics' formulas, which use exact fractions, and writing a summary's row, with its total and its rounding to three decimals.
- That `--summary` accepts any bins within phi -12 to 20, and otherwise prints no heading and exits with 2.
- That the built program reads all 65,536 floats as the build did.

Whole runs are compared with a plain model, and with Python's 16-bit floats and exact fractions, up to 65,535 bins. So are merged bins. Summaries are compared with Python's exact fractions, and their sizes with its 40-digit decimals. Offsets are tested past 4 GiB, from a file and from a pipe.
