# Reviews

## 2027-01-07, at d94c777
**No bug found.**

### What I tried
- An independent model, written from README.md and NOTES.md, on 2,000 random sets of files with about
  148,000 readings. They had level rows, dry rows, changes of table, fades of both signs while phasing,
  gaps just at the limit, and dates before 1970. Every line of `convert` and `floods` agreed, and so did
  the peaks, ranks, volumes and marks of `compare`. 43 sets were rightly refused for too great a flow.
- About 200 odd files and options: forms of times and numbers, line endings, ditto marks, repeated lines
  and columns, half-filled fades, empty files, and the limits of heights, flows and years.
- Files cut short, linked, or replaced during a run, a full disk, and `convert` piped into itself.
- 15.8 million readings, which took 19 s and 1.5 GB. With a million readings, tables of 10,000 rows, 360
  tables or a correction for every day took about 2 s. A table for every day, 10,950 in all, took 25 s.

### For the owner to decide
These all follow README.md or NOTES.md, but could hurt a user. The worst come first. They use
example/ratings.csv unless they give a table.

1. **Should misspelled fade headings be refused?** Under `fade from,fade to`, the line
   `2008-12-01,2009-02-01,0.18,1.5,3.5` has no fade, and nothing says so. A flood at 4.5 m in 2010 gets
   the whole shift, which is what the fade was meant to stop.
2. **Should a logger's code for "no reading" be refused?** A height of -9999 is within the limits, and
   gets a flow of 0, as an estimate. Hourly heights of 1, 4, -9999, 4 and 1 in 2010, with
   `--threshold 200`, give a `whole` flood with an unmarked peak. Its new excess is 535,046 m3, marked,
   against 802,570 without that line.
3. **Should `floods` mention water that's above the table but under the threshold?** 4.7 m in 2000 is
   above the table, and is estimated at 456.528 m3/s. With `--threshold 500` the list is empty, with no
   warning, though the true flow may have been a flood. Ranks and return periods never have a mark either.
4. **Should `compare` mark a peak whose crest may have been missed?** A reading of 4 m just before a gap
   of ten days is a year's unmarked peak, and only the Days column of the volumes hints at the gap. Also, one
   flood on the night of 30 September is the peak of two years, and can rank both first and second.
5. **Should a record that's all gaps be refused?** With weekly readings and the default `--max-gap`, every
   volume and excess is an unmarked 0, the change is 0.0%, and every return period is 0.00.
6. **Should a table with no dry row be accepted when its heights are elevations?** Depth is then measured
   from the gauge's zero. Adding 100 m to the 1995 table and the readings moves the new flow at 1.5 m from
   31.284 to 29.204, unmarked, and the estimate at 6 m from 882.134 to 1,193.283.
7. **Should a table that barely rises be accepted?** With the rows (0.2, 0), (1.2, 10) and (2.2, 10.1), a
   millimetre of water gets 9.056 m3/s, unmarked, where the old method gives 0.010.
8. **Should a new table cut a correction short without a word?** `2005-09-01,2006-01-01,0.3` reaches 0.074
   and drops to 0 on 2005-10-01. Though it has ended, it still makes a correction for the new table,
   `2005-11-01,2005-12-01,0.1`, bad data, as one that "begins before the last is complete".
9. **Should a last line with no line ending get a warning?** A file that's cut in its last number is
   accepted, so a height of 4.5 is read as 4, or a shift of 0.18 as 0.1.
10. **Is it right to refuse a steep fade?** This is NOTES.md's open question. 0.5 fading from 2.0 to 2.2 is
    refused, though the ticket allows it. I agree, since accepting it as written would break SPEC.md. But
    0.5 fading from 2.0 to 2.5 is accepted, and gives both of those heights an unmarked 100.000 m3/s in 2010.
