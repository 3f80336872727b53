# Notes

## Open questions about the spec
None.

## Rules that must always hold
1. A sample's bins, its merged bins and its four classes each add up to exactly 10,000 hundredths. Each gets the floor of its exact share, or one more. The spare hundredths go to the largest remainders, and a tie goes to the coarser, which has the lower index.
2. Rounding never puts sediment where there's none, or shows a larger share as less than a smaller one.
3. A record with a NaN, an infinity, a negative fraction or only zeros never appears in the table, and I'm told why, with its byte offset.
4. No sample goes missing silently: each is a row or a refusal, in the file's order.
5. A sample whose total is outside 0.95 to 1.05 never gets a row without my being warned, or the run failing. I'm warned of no other sample.
6. Every kind of table has the same samples, in the same order, with the same refusals and warnings. With `--merge 1`, it's exactly the ordinary table.
7. D10 is never above D50, nor D50 above D90, and empty bins at either end of a sample never change its summary.
8. If a file is shorter or longer than its header says, I'm told so, and also that any row may be wrong.
9. If an ordinary file that I gave by name has another size or modification time when the run ends, the run fails. I'm never told that an unchanged file has changed.

## Other rules
- -0 is zero, and isn't negative. A record that has only 0 and -0 is refused as all zero.
- -infinity is refused as infinite, and a NaN as NaN whatever its sign.
- A warning is written just before its sample's row.
- Sample numbers needn't be unique or in order.
- A file with no records gives just the heading, and exits with 0.
- If `--merge` is given more than once, each N has to be valid, and the last is used.
- `--summary` checks the range of the bins by the header alone, even in a file with no records. If they're out of range, the file's length isn't checked.
- A summary never shows `-0.000`.
- In a file of the wrong length, only the whole records that the header counts are decoded, and the exit code is 2 even if some were refused.
- A file that's cut short during the run, after its header was read, gets the line about damage anywhere. So does a read that fails as busy, which looks the same.
- A name such as `/dev/stdin` that leads to an ordinary file is checked for changes like any other name.
- If the file's size and time can't be looked up, the system's error is reported, and the exit code is 2.
- If a refusal or a warning can't be written, the table is still finished.
- If any output is lost, the exit code is 3 even if the file also has the wrong length, and that damage isn't reported.
- If the table's reader goes away, there's no message.
