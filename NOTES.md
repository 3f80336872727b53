# Notes

## Open questions about the spec
None.

## Rules that must always hold
1. Every row of my bin table adds up to exactly 10,000 hundredths.
2. Each bin gets the floor of its exact share, or one more.
3. The spare hundredths go to the largest remainders, and a tie goes to the bin with the lower index.
4. Rounding never puts sediment in an empty bin, or shows a fuller bin as less than an emptier one.
5. A record with a NaN, an infinity, a negative fraction or only zeros never appears in the table, and I'm told why, with its byte offset.
6. No sample goes missing silently: each is a row or a refusal, in the file's order, and I'm told if the file is cut short.
7. My four classes add up to exactly 10,000. Each gets the floor of its exact share or one more, and a class with no sediment shows 0.
8. D10 is never above D50, nor D50 above D90, and empty bins at either end of a sample never change its summary.
9. The summary has the same samples as the bin table, in the same order, with the same refusals and warnings.
10. `--merge 1` gives exactly the table that I get without it.
11. Merging never changes which samples are in the table, their order, the refusals or the warnings.
12. A sample whose total is outside 0.95 to 1.05 never gets a row without my being warned, or the run failing. I'm warned of no other sample.
13. When I'm told that a file is shorter or longer than its header says, I'm also told that any row may be wrong.
14. If an ordinary file that I gave by name has another size or modification time when the run ends, the run fails.
15. I'm never told that an unchanged file has changed.

## Other rules
- -0 is zero, and isn't negative. A record that has only 0 and -0 is refused as all zero.
- Shares are scaled by the record's own total, whatever it is, so a fraction above 1 is accepted.
- The file's layout is the one in README.md.
- A warning is written just before its sample's row.
- A name such as `/dev/stdin` that leads to an ordinary file is checked for changes like any other name.
- If the file's size and time can't be looked up, the system's error is reported, and the exit code is 2.
- `--summary` needs every bin's edges within phi -12 to 20, or it prints no table and exits with 2. That goes by the header alone, so it applies to empty bins too, and to a file with no records.
- Rules 1 to 4 hold for merged bins too. A merged bin's exact share is the sum of its bins' exact shares, and it's rounded once. A row is the sums of the unmerged cells whenever those sums keep the rules.
- `--merge N` takes N from 1 to 65535, and can't go with `--summary`, even if N is 1. If it's given more than once, each N has to be valid, and the last is used.
- The summary comes from the bins' exact shares, with each bin's sediment spread evenly in phi. Its total, sizes and statistics are rounded once, to three decimals, with halves away from zero, and are never `-0.000`. A size within a millionth of a micrometre of a half may round either way.
- The classes are rounded by largest remainder, and a tie goes to the coarser class.
- A percentile that holds all across a run of empty bins is the middle of the run.
- A record with several bad fractions is refused once, for the first of them. -infinity is reported as infinite, and a NaN as NaN whatever its sign.
- If a file is cut short or has extra data, the whole records that its header counts are still printed, and the exit code is 2 even if some were refused.
- A file that's cut short during the run, after its header was read, gets the line about damage anywhere too. So does a read that fails as busy, which looks the same. A run that stops because `--summary` can't take the bins has no rows, and doesn't check the length.
- If the table, a refusal or a warning can't be written in full, the exit code is 3, even if the file is also cut short or has extra data, and that damage isn't reported. If the table's reader goes away, it's 141, with no message.
- If a refusal or a warning can't be written, the table is still finished.
- Sample numbers needn't be unique or in order.
- A file with no records gives just the heading, and exits with 0.
