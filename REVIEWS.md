# Reviews

The owner has since decided all seven gaps below. For gap 1, the rounding rules win. Gaps 2 to 5 and 7 now get a message, and README.md gives gap 6 as a limit.

## 2027-01-07, at a106d86

**No bug found.** All of this was tried on the built program.

- **Answers.** 2,000 random files and all 65,536 bit patterns were compared with a new model in exact fractions, as the bin table, with `--merge` and with `--summary`. They had 1 to 65,535 bins, ties, tiny and huge fractions, -0, runs of empty bins, and edges on and just past phi -12 and 20. About 176,000 rows matched, as did the headings, refusals and exit codes.
- **Command lines.** A bad, missing, huge or repeated N, `--merge` with `--summary`, and files with names like `--merge` and `2`.
- **Input.** The sample file cut at every byte, and twice over. A header that promises 2^32 - 1 records. Links, a FIFO, slow and stalled pipes, and the program's own output. A file that's replaced, removed or cut short during a run.
- **Output.** Standard output and error that are closed, full, limited in size or stalled.
- **Speed.** A million samples of 100 bins take 1.3 seconds, or 6.4 with `--summary`. 500 samples of 65,535 bins take under a second, even if every bin ties.

### Gaps, for the owner to decide

None of these breaks a rule in NOTES.md, but each could mislead a user, and none gives a warning.

1. **A merged bin is often not the sum of its cells**, though the ticket asks for the sum. This is the open question in NOTES.md. Six equal bins with `--merge 3` give 5000 and 5000, where the cells add up to 5001 and 4999. Of 2,000 bell-shaped samples of 100 bins, 1,983 differed from the sums with `--merge 10`, by up to 4 hundredths in a bin.
2. **One flipped bit can give a wrong row.** Flip bit 0x40 of byte 21 in samples/beach.lsz, and `101,1000,2000,3999,3001` becomes `101,9999,0,1,0`. Only `--summary` hints at it, with a total of 6552.900. NOTES.md accepts this, since the format has no checksum.
3. **A file that's overwritten during a run gives a mixed table.** One of 20,000 samples gave rows from both versions, and exited with 0. NOTES.md accepts this too.
4. **Data that's added to a file during a run isn't noticed.** With one more record appended to a file of 20,000, and the header left alone, the run printed 20,000 rows and exited with 0. A second run on the same file exited with 2. It could matter if a file is decoded while the instrument is still writing it.

## 2027-01-07, at 695b188

**No bug found.** This review looked where the one above didn't. It tried both `stet build`'s program and the release, with which README.md's examples match.

- **Summaries.** The release's figures for 120,000 samples matched a new exact model. Most were every mix of a few whole numbers, or of extreme fractions, in four bins, so that 10,794 statistics fell exactly on a half. The rest were symmetric, or had up to three peaks in 100 bins.
- **Bins.** Tables of 1 to 69 bins, and of sizes around 128, 256 and 10,000, matched too, merged or not, both natively and on Valgrind's processor. So did headings at the largest and smallest first edge.
- **Command lines.** `--merge=2`, an N such as `+2`, `010`, `0.5` or `2,3`, shortened options, two files, a folder, and names with spaces, newlines or bytes that aren't UTF-8.
- **Streams.** Standard input that starts partway through a file, non-blocking pipes and sockets, output to a terminal, a locked file, and a reader of standard error that has gone.
- **Interruptions.** Signals, stopping and resuming, `nohup`, a read or write that fails partway, and a limit on the table's size at every byte. No partial table exited with 0 or 1.
- **Speed and memory.** A million samples that are all refused take under 2 seconds. A million summaries took 7 to 9 seconds, where README.md says about 5. Memory stayed under 15 MB.

### More gaps, for the owner to decide

The four above still stand. These break no rule either, and come from the format having no checksum or record markers. Offsets count from 0.

5. **Bytes lost from the middle of a file give wrong rows, and the message blames the end.** Remove bytes 22 and 23 from samples/beach.lsz. Sample 101 becomes `101,1250,4999,3751,0`, samples 894763008 and 0 appear, and the message is "the file is cut short: record 5 of 5". The exit code is 2, but a user could take the rows that were printed to be sound, as they are when only the end is missing. With 512 bytes removed near the start of 200 samples, 193 of the 197 rows were wrong. A wrong number of bins in the header does the same, and so does a copy that turns LF into CR LF, which is reported as extra data.
6. **A damaged first edge shifts every sample, and the summary gives no hint.** Flip bit 0x80 of byte 9 in samples/beach.lsz. Sample 101 goes from all sand to 81% silt, and its D50 from 420.426 to 43.378. Unlike in gap 2, its total is still 1.000, and the exit code doesn't change. Only the names of the bins show it, and the summary's table has none.
7. **A record whose end has been zeroed is accepted,** as might happen after a power cut. Zero bytes 36 to 39 of samples/beach.lsz, and `102,3334,3333,3333,0` becomes `102,5000,5000,0,0` with no warning. Only `--summary` hints at it, with a total of 0.667.
