# Laser sizer bin decoder

A laser particle sizer measures how much of a sediment sample falls in each range of grain sizes, and saves that in a binary file. This program turns the file into a CSV table, with a row for each sample and a column for each range, or *bin*. Every row adds up to exactly 100%, and the program tells you which samples it left out, and why.

Sizes are given in *phi*, the scale that sedimentologists use. Phi 0 is a grain of 1 mm, and each step up halves the size, so phi 1 is 0.5 mm and phi -1 is 2 mm. The bins run from coarse to fine.

## Decoding a file

From the project's folder, build the program and run it on the sample file:

    stet release -o out/laser-sizer
    out/laser-sizer samples/beach.lsz

The table goes to standard output:

    sample,phi 0 to 0.5,phi 0.5 to 1,phi 1 to 1.5,phi 1.5 to 2
    101,1000,2000,3999,3001
    102,3334,3333,3333,0
    105,0,1429,2857,5714

The cells are in hundredths of a percent, so 1000 means 10%, and a row adds up to 10,000. Here, 10% of sample 101's volume lies between phi 0 and phi 0.5.

Rounding each bin on its own could leave a row at 99.99% or 100.01%, so the program rounds by *largest remainder*. Each bin's exact share is rounded down, and the spare hundredths go to the bins that lost the most by that. A tie goes to the coarser bin, which is why sample 102's three equal bins begin with 3334.

The file holds each bin as a fraction of the sample's volume. A sample is refused if one of its fractions is NaN (not a number), infinite or negative, or if they're all zero. It gets no row, and a line on standard error gives the offset at which its record begins, and the first thing that's wrong with it. The sample file has two such records, so this run exits with 1:

    refused sample 103 at byte 40: the fraction for phi 1 to 1.5 is NaN
    refused sample 104 at byte 52: all of its fractions are zero

Give `-` as the file to read standard input. The program holds one record at a time, and decodes a million samples of 100 bins in about 1.5 seconds.

## Merging bins

To compare with a sieve stack, `--merge N` makes one bin of every N neighbouring bins. The example's bins are half a phi wide, so this gives whole phi:

    out/laser-sizer --merge 2 samples/beach.lsz

It prints:

    sample,phi 0 to 1,phi 1 to 2
    101,3000,7000
    102,6667,3333
    105,1429,8571

Merging starts from the coarse end. If fewer than N bins are left at the fine end, they become one narrower bin, so an N that's at least the number of bins gives a single bin. `--merge 1` gives the ordinary table.

**A merged bin can differ from the sum of its cells in the ordinary table.** Those cells are already rounded, and adding them up adds up their errors. Six equal bins print as 1667, 1667, 1667, 1667, 1666 and 1666, whose halves add up to 5001 and 4999, but `--merge 3` shows 5000 and 5000. It adds the exact shares, and rounds them once by largest remainder, so each merged bin gets the floor of its exact share or one more. With many narrow bins, expect most rows to differ from a spreadsheet's sums by a few hundredths of a percent.

The option can come before or after the file. N is a whole number from 1 to 65535. If it's missing or anything else, or `--summary` is given too, even with an N of 1, no table is printed and the exit code is 2. Otherwise the samples, refusals, warnings and exit codes are the same as without it, and a refusal still names the instrument's own bin.

## The summary

With `--summary`, each sample is described by its classes, three typical sizes and four statistics:

    out/laser-sizer --summary samples/beach.lsz

The option can come before or after the file. It prints this table in place of the bins:

    sample,total,gravel,sand,silt,clay,D10 um,D50 um,D90 um,mean phi,sorting phi,skewness,kurtosis
    101,1.000,0,10000,0,0,280.606,420.426,707.092,1.211,0.523,-0.154,0.964
    102,1.000,0,10000,0,0,392.292,594.604,901.250,0.750,0.460,0.000,0.738
    105,1.000,0,10000,0,0,265.632,338.564,554.785,1.484,0.402,-0.334,0.884

Everything comes from the bins' exact shares, with each bin's sediment spread evenly in phi between its edges. Below, pN is the phi at which N% of the sample is coarser. If that's true all across a run of empty bins, it's the middle of the run.

| Column | Holds |
|-|-|
| total | The sum of the record's fractions as stored. One that's outside 0.95 to 1.05 gets a warning. |
| gravel, sand, silt, clay | The shares below phi -1, from -1 to 4, from 4 to 8 and above 8, in hundredths of a percent. A bin that straddles boundaries is split by the width that lies in each class. |
| D10 um, D50 um, D90 um | The sizes in micrometres that 10%, 50% and 90% are *finer* than. They come from p90, p50 and p10. |
| mean phi | (p16 + p50 + p84) / 3 |
| sorting phi | (p84 - p16) / 4 + (p95 - p5) / 6.6 |
| skewness | (p16 + p84 - 2 p50) / (2 (p84 - p16)) + (p5 + p95 - 2 p50) / (2 (p95 - p5)) |
| kurtosis | (p95 - p5) / (2.44 (p75 - p25)) |

The last four are Folk and Ward's statistics. For example, sample 102 has a third in each of three bins from phi 0 to 1.5. So it's all sand, p50 is 0.75, and D50 is 1000 / 2^0.75, or 594.604 micrometres.

The classes are rounded by largest remainder, and a tie goes to the coarser class. They add up to exactly 10,000, and can differ a little from sums of the bin table's cells. The other figures are rounded once, to three decimals, with halves away from zero. A size within a millionth of a micrometre of a half may round either way.

Every bin has to lie within phi -12 to 20, even an empty one, or no table is printed. Otherwise refusals, warnings and exit codes are the same as for the bin table. A million samples of 100 bins take about 5 seconds.

## Exit codes

| Exit code | Meaning |
|-|-|
| 0 | Every sample is in the table, though some may be suspect. |
| 1 | Some samples were refused, and all the others are in the table. |
| 2 | The command line is wrong, or the file can't be read, has a bad header, is cut short, goes on after its last record or changed during the run. Or `--summary` was given, and a bin lies outside phi -12 to 20. |
| 3 | The table, a refusal or a warning couldn't be written in full. |
| 141 | The program that was reading the table stopped early, as `head` does. |

## When rows can't be trusted

These messages go to standard error, and are the same with `--merge` or `--summary`.

### A suspect sample

    suspect sample 101 at byte 16: its fractions add up to 6552.900, not 1

The sample's fractions add up to less than 0.95 or more than 1.05, so its record is probably damaged. It keeps its row, which is scaled to 10,000 like any other, and the exit code doesn't change, so read the warnings even after a 0. They come with the refusals, in the file's order. The exact total decides, but it's written as in the summary, so one that's just outside can show as 0.950 or 1.050.

### A file of the wrong length

    laser-sizer: the file is cut short: record 5 of 5, at byte 64, has 10 of its 12 bytes
    laser-sizer: the damage could be anywhere in the file, so any row may be wrong

The second line follows whenever a file is shorter or longer than its header says. The first only shows where that came to light. Records have no markers, so if bytes were lost or added in the middle, every row from there on can be wrong, or be a sample that never existed. The rows are still printed, and the exit code is 2.

### A file that changed

    laser-sizer: the file changed while it was being read, so any row may be wrong

The file's size or modification time wasn't the same when the run ended as when it began, so the table may mix two versions, or lack records that were added. The table is still finished, and the exit code is 2. Run it again once nothing is writing to the file. A run that already exits with 2 or 3 doesn't say this too.

A file that's only renamed, removed or replaced by another under its name is read whole, with no message.

### What isn't noticed

The format has no checksum, so a run with no message doesn't show that a file is sound.

- Damage that leaves a sample's total near 1 isn't noticed, and nor is a damaged sample number.
- A damaged first edge or bin width in the header isn't noticed, and it shifts every summary. The summary doesn't name the bins, so **check the bin table's heading** against the instrument's bins.
- A change during a run isn't noticed on standard input or in a pipe. Nor is one that keeps both the file's size and its modification time, because the time was put back, or because the disk's clock hadn't ticked since the write before.

## The file format

Numbers are little-endian. A file begins with a header of 16 bytes:

| Offset | Type | Holds |
|-|-|-|
| 0 | 4 bytes | `LSZ1` |
| 4 | u32 | The number of records |
| 8 | i32 | The coarse edge of the first bin, in ten-thousandths of a phi |
| 12 | u16 | The width of each bin, in ten-thousandths of a phi, at least 1 |
| 14 | u16 | The number of bins, at least 1 |

The records follow with no padding. Each has a u32 sample number, and then an IEEE 754 16-bit float for each bin, from coarse to fine. A bin's exact share is its fraction divided by the total of its record's fractions, whatever that is, so a fraction above 1 is accepted. There's no checksum, so damage that turns one valid fraction into another isn't refused.

## What's proved

The compiler proves these promises for every input.

- **Rows add up.** A sample's bins, merged bins or classes add up to exactly 10,000, and are rounded by largest remainder, as described above. One that's empty stays at 0, and a fuller one never shows less than an emptier one. In a table of bins, the row that's made is the sample's number and then just those shares.
- **Bad records are refused, and doubtful ones get a warning.** A record is refused exactly when a fraction is NaN, infinite or negative, or all are zero. It gets no row, and one message that's made from its number, offset and first fault. An accepted sample gets one warning, before its row is made, exactly when its total is outside 0.95 to 1.05. That's so for every kind of table.
- **No sample is skipped.** If the file doesn't change while it's read, its records are taken once each and in order, as its header lays them out. Apart from `--help`, a run only exits with 0 or 1 if it decoded them all and nothing follows them, and only with 0 if all were accepted.
- **A lost message or a changed file fails the run.** If a refusal or a warning can't be written, the exit code is 3, unless the table's reader ends the run first with 141. A run on an ordinary file that's given by name only exits with 0 or 1 if the size and time that it looked up before and after are the same, and only fails as changed if they aren't.
- **Merging loses nothing.** A merged bin's exact share is the sum of its bins' exact shares. The row is the sums of the ordinary table's cells whenever those keep the rounding rules, and `--merge 1` makes the ordinary rows.
- **A summary starts from exact figures.** Its fractions are added up exactly, and its percentiles are exact and in order. Adding empty bins at either end changes neither those nor the classes, and no sample is summarized if a bin lies outside phi -12 to 20.
- **No input crashes the program,** unless memory runs out.

The proofs rely on each 16-bit float being read correctly, which the build checks by trying all 65,536 of them. They also trust the compiler, Stet's standard library and the operating system. `stet prove --list-claims` lists every claim in full.

## What's only tested

- **Output.** The tests check that the heading and each finished row reach standard output, and that a lost table exits with 3. They also cover the wording of headings and messages, and the numbers in those messages.
- **The command line and the file.** They check that the options are read as given, that the file is opened and its header fetched, and that a sound file is decoded to its end. A bad command line, a damaged file or bins that can't be summarized have to exit with 2, and any other bins have to get their summary.
- **Damage and changes.** They check that the line about damage anywhere follows just when a file's length is wrong. They cut, overwrite, extend, rename, remove and replace a file during a run, on a simulated disk and on a real one. That the size and time are the open file's is only tested too.
- **The summary's figures.** The sizes, which use floats, and the four statistics are only tested, as is writing them and the total to three decimals. That includes that D10 is never above D50, nor D50 above D90.

Whole runs are compared with a plain model, and with Python's 16-bit floats and exact fractions, on all 65,536 floats and on up to 65,535 bins. Offsets are tested past 4 GiB.

## Working on it

Run `stet prove --thorough` and then `stet test --thorough --scripts` to check a change. NOTES.md has the rules that must always hold.

In src/, main.stet takes the options and chooses the exit code, and conversion.stet leads a run through the other modules, each of which begins by saying what it's for. A module's tests are beside it, and the tests of whole runs are in src/end_to_end/, with a file for each subject. The scripts in test/ try the built program.
