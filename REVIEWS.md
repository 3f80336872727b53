# Reviews

## 2027-01-07, at a106d86

**No bug found.** All of this was tried on the built program.

- **Answers.** 2,000 random files and all 65,536 bit patterns were compared with a new model in exact fractions, as the bin table, with `--merge` and with `--summary`. They had 1 to 65,535 bins, ties, tiny and huge fractions, -0, runs of empty bins, and edges on and just past phi -12 and 20. About 176,000 rows matched, as did the headings, refusals and exit codes.
- **Command lines.** A bad, missing, huge or repeated N, `--merge` with `--summary`, and files with names like `--merge` and `2`.
- **Input.** The sample file cut at every byte, and twice over. A header that promises 2^32 - 1 records. Links, a FIFO, slow and stalled pipes, and the program's own output. A file that's replaced, removed or cut short during a run.
- **Output.** Standard output and error that are closed, full, limited in size or stalled.
- **Speed.** A million samples of 100 bins take 1.3 seconds, or 6.4 with `--summary`. 500 samples of 65,535 bins take under a second, even if every bin ties.

### Gaps, for the owner to decide

None of these breaks a rule in NOTES.md, but each could mislead a user, and none gives a warning.

1. **A merged bin is often not the sum of its cells**, though the ticket asks for the sum. This is the open question in NOTES.md. Six equal bins with `--merge 3` give 5000 and 5000, where the cells add up to 5001 and 4999. Of 2,000 bell-shaped samples of 100 bins, 1,983 differed from the sums with `--merge 10`, by up to 4 hundredths in a bin.
2. **One flipped bit can give a wrong row.** Flip bit 0x40 of byte 21 in samples/beach.lsz, and `101,1000,2000,3999,3001` becomes `101,9999,0,1,0`. Only `--summary` hints at it, with a total of 6552.900. NOTES.md accepts this, since the format has no checksum.
3. **A file that's overwritten during a run gives a mixed table.** One of 20,000 samples gave rows from both versions, and exited with 0. NOTES.md accepts this too.
4. **Data that's added to a file during a run isn't noticed.** With one more record appended to a file of 20,000, and the header left alone, the run printed 20,000 rows and exited with 0. A second run on the same file exited with 2. It could matter if a file is decoded while the instrument is still writing it.
