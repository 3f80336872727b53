# Notes

## Open questions about the spec
- **Is -0 a negative fraction?** Its sign bit is set, but its value is zero, so it's read as zero. A record that has only 0 and -0 is refused as all zero.
- **Must a record's fractions add up to 1?** 16-bit floats seldom do, and the spec gives no tolerance. So a bin's exact share is its fraction divided by the record's total, whatever that is, and a fraction above 1 is accepted. One flipped bit can thus turn four quarters into 10000,0,0,0 with no warning, which a limit on the total would catch.
- **What's the layout of a file?** The spec calls it invented and doesn't give it, so it's defined in README.md. It has no checksum, so damage that turns one valid fraction into another isn't noticed.
- **Should a file that changes during a run be refused?** Today that's only noticed if it has become too short. If it's overwritten in place, the table can mix both versions, even within a row, and the exit code can still be 0. Anything appended during the run is ignored. The alternative is to compare the file's size and modification time before and after, and exit with 2, which would also fail a run whose file was only touched.

## Rules that must always hold
1. Every row of my table adds up to exactly 10,000 hundredths.
2. Each bin gets the floor of its exact share, or one more.
3. The spare hundredths go to the largest remainders, and a tie goes to the bin with the lower index.
4. Rounding never puts sediment in an empty bin, or shows a fuller bin as less than an emptier one.
5. A record with a NaN, an infinity, a negative fraction or only zeros never appears in the table, and I'm told why, with its byte offset.
6. No sample goes missing silently: each is a row or a refusal, in the file's order, and I'm told if the file is cut short.

## Other rules
- A record with several bad fractions is refused once, for the first of them. -infinity is reported as infinite, and a NaN as NaN whatever its sign.
- If a file is cut short or has extra data, the whole records before that point are still printed, and the exit code is 2 even if some were refused.
- If the table or the list of refusals can't be written in full, the exit code is 3, even if the file is also cut short or has extra data, and that damage isn't reported. If the table's reader goes away, it's 141, with no message.
- If a refusal can't be written, the table is still finished.
- Sample numbers needn't be unique or in order.
- A file with no records gives just the heading, and exits with 0.
