# Reviews

The owner has answered questions 1 to 16. The inputs in 1, 2, 6 and 16, and a date with an offset in 13,
are now refused, as README.md says under "Bad data". All the rest stays as it is.

## 2027-01-07, at d94c777
**No bug found.**

### What I tried
- An independent model, written from README.md and NOTES.md, on 2,000 random sets of files with about
  148,000 readings. They had level rows, dry rows, changes of table, fades of both signs while phasing,
  gaps just at the limit, and dates before 1970. Every line of `convert` and `floods` agreed, and so did
  the peaks, ranks, volumes and marks of `compare`. 43 sets were rightly refused for too great a flow.
- About 200 odd files and options: forms of times and numbers, line endings, ditto marks, repeated lines
  and columns, half-filled fades, empty files, and the limits of heights, flows and years.
- Files cut short, linked, or replaced during a run, a full disk, and `convert` piped into itself.
- 15.8 million readings, which took 19 s and 1.5 GB. With a million readings, tables of 10,000 rows, 360
  tables or a correction for every day took about 2 s. A table for every day, 10,950 in all, took 25 s.

### For the owner to decide
These all follow README.md or NOTES.md, but could hurt a user. The worst come first. They use
example/ratings.csv unless they give a table.

1. **Should misspelled fade headings be refused?** Under `fade from,fade to`, the line
   `2008-12-01,2009-02-01,0.18,1.5,3.5` has no fade, and nothing says so. A flood at 4.5 m in 2010 gets
   the whole shift, which is what the fade was meant to stop.
2. **Should a logger's code for "no reading" be refused?** A height of -9999 is within the limits, and
   gets a flow of 0, as an estimate. Hourly heights of 1, 4, -9999, 4 and 1 in 2010, with
   `--threshold 200`, give a `whole` flood with an unmarked peak. Its new excess is 535,046 m3, marked,
   against 802,570 without that line.
3. **Should `floods` mention water that's above the table but under the threshold?** 4.7 m in 2000 is
   above the table, and is estimated at 456.528 m3/s. With `--threshold 500` the list is empty, with no
   warning, though the true flow may have been a flood. Ranks and return periods never have a mark either.
4. **Should `compare` mark a peak whose crest may have been missed?** A reading of 4 m just before a gap
   of ten days is a year's unmarked peak, and only the Days column of the volumes hints at the gap. Also, one
   flood on the night of 30 September is the peak of two years, and can rank both first and second.
5. **Should a record that's all gaps be refused?** With weekly readings and the default `--max-gap`, every
   volume and excess is an unmarked 0, the change is 0.0%, and every return period is 0.00.
6. **Should a table with no dry row be accepted when its heights are elevations?** Depth is then measured
   from the gauge's zero. Adding 100 m to the 1995 table and the readings moves the new flow at 1.5 m from
   31.284 to 29.204, unmarked, and the estimate at 6 m from 882.134 to 1,193.283.
7. **Should a table that barely rises be accepted?** With the rows (0.2, 0), (1.2, 10) and (2.2, 10.1), a
   millimetre of water gets 9.056 m3/s, unmarked, where the old method gives 0.010.
8. **Should a new table cut a correction short without a word?** `2005-09-01,2006-01-01,0.3` reaches 0.074
   and drops to 0 on 2005-10-01. Though it has ended, it still makes a correction for the new table,
   `2005-11-01,2005-12-01,0.1`, bad data, as one that "begins before the last is complete".
9. **Should a last line with no line ending get a warning?** A file that's cut in its last number is
   accepted, so a height of 4.5 is read as 4, or a shift of 0.18 as 0.1.
10. **Is it right to refuse a steep fade?** This is NOTES.md's open question. 0.5 fading from 2.0 to 2.2 is
    refused, though the ticket allows it. I agree, since accepting it as written would break SPEC.md. But
    0.5 fading from 2.0 to 2.5 is accepted, and gives both of those heights an unmarked 100.000 m3/s in 2010.

## 2027-01-07, a second review, at 42b2d92
**No bug found.** I looked where the review above didn't, and its ten questions are still open.

### What I tried
- The rest of `compare`'s report, against a model fed from `convert`: the heading, dates, moves, days,
  percents, and both lists of largest differences. It agreed on 1,426 random sets of files, which had
  offsets, microseconds, heights as elevations or below zero, and starts from the year 1 to 9990.
- A build from before the fades. Without a fade, `convert`, `compare` and `floods` printed the same bytes
  on 60 records of 30 years. The given cases pass too, and a fresh release prints README.md's examples.
- `make-up`, at both ends of the calendar, with odd intervals and seeds, and one seed at two intervals.
- About 100 forms of dates, times, numbers and headings, as spreadsheets and databases write them.
- Running it through a link, in another time zone, with closed or slow streams, and 16 at once. With the
  C module missing or damaged, or its process killed or paused, it printed the right answer or none.
- 10,000 water years, 360 tables of 3,400 rows, 500 extra columns, and a note of 3 million lines, each in
  under 4 s. 95 million readings, in a file of 2.6 GB, took 118 s and 8.7 GB.

### For the owner to decide
As above, README.md or NOTES.md allows these, or says nothing of them. The worst come first.

11. **Should a correction be able to change the old method's floods?** NOTES.md says that the old method
    ignores corrections, but a reading is high by either method, and they share one list. Take daily heights
    of 1, 4.5, five of 3.4, 4.4 and 1 from 2010-01-01, with `--threshold 200`. That's two floods, with old
    ranks 1 and 2. With example/corrections.csv it's one: the old peak of 371.800 is gone, and the first
    flood's old excess goes from 16,560,029 to 31,403,549 m3. On README.md's record, no old figure changed
    at a threshold of 50, 100, 150 or 200.
12. **Should a table that no reading uses be mentioned?** With 2016 mistyped as 2106 in the ratings, the
    2005 table stays in force, and takes the corrections that were meant for the newer one. With
    example/corrections.csv, 3.5 m on 2021-01-01 gets an unmarked 172.228 m3/s, and not 156.242. `convert`
    shows the table's date, but `floods` doesn't, and nor do the peaks and volumes of `compare`.
13. **Should a date with an offset be refused?** A table from `2010-01-02-08:00` is accepted, and its
    offset is dropped, so it's used at 2010-01-02T01:00:00Z, seven hours early. A reading's offset does
    count. So, as days begin at midnight UTC, a record that ends at `2010-09-30T23:00:00-08:00` gets a
    ranked peak for 2011, and one that starts at `1995-10-01T00:00:00+10:00` is older than every table.
14. **Should a file that holds two gauges be refused?** A `station` column is ignored like any other. If
    the ratings have A's table from 2000 and B's from 2005, A's readings in 2010 get B's flows, unmarked.
15. **Should a decimal comma be caught where the note is left off?** Under `begins,complete,shift,note`,
    the line `2008-12-01,2009-02-01,0,18` is a shift of 0. Under `time,height,note`, a height of `4,5` is
    4 m. Nothing says so, though both are refused in a file with no note column.
16. **Should the check for ditto marks count a lone carriage return as a line ending?** Outside quotes,
    one is refused. But `time,height,note\n2010-01-02T00:00:00Z,1,"\r2010-01-03T00:00:00Z,6,"\n` is
    accepted, without its flood of 6 m. It takes a file with mixed line endings, so it should be rare.
