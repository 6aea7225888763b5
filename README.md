# riverflow

Converts a flood district's gauge heights to river flows in two ways, and shows what changes.

- **The old method** is the C module in legacy/. It picks the rating table by date, and joins the
  table's rows with straight lines.
- **The new method** uses the table that the C module picked, but joins the rows with logarithmic
  segments, `flow = C * (height - dry height) ^ b`. It also phases in dated corrections for a
  shifting riverbed, which may fade out at high water.

Above the highest row, and between the dry height and the lowest row that flows, the new method follows
that formula through two rows that flow. One is the row at that end. The other is the nearest whose flow
differs from the end row's by at least a tenth of the end row's flow, or the row at the other end if none
differs so much. A table whose flowing rows all list the same flow is refused. The rule can't know of a
change in the channel beyond the table, such as where the river spills over its banks.

## Running it
Building needs a C compiler. Keep the folder out/riverflow.foreign beside the program.

    stet release -o out/riverflow

    out/riverflow make-up --from 1995-10-01 --to 2025-09-30 > out/readings.csv
    out/riverflow compare example/ratings.csv out/readings.csv --corrections example/corrections.csv
    out/riverflow convert example/ratings.csv out/readings.csv --corrections example/corrections.csv

`make-up` invents a record, and `convert` lists each reading's old and new flow as CSV. `compare`
ranks each year's flood peak, compares volumes, and lists where the methods differ most, with an `e`
after each estimate. A peak also gets one if any of that year's water was above its table, since that
flood may really have been the greatest. The peaks begin like this:

    Rank  Was    Move  Year    Old date  Old peak      New date   New peak    Change
       1    1          2011  2011-01-13   802.311 e  2011-01-13  1,064.173 e  +32.6% e
       2    2          2001  2001-02-05   696.340 e  2001-02-05    952.432 e  +36.8% e
       3    3          1997  1996-11-20   695.980 e  1996-11-20    926.849 e  +33.2% e
       4    5    up 1  2004  2004-01-04   648.280 e  2004-01-04    770.334 e  +18.8% e
       5    4  down 1  2007  2007-04-02   654.701 e  2007-04-02    728.693 e  +11.3% e
       6    6          2018  2018-01-16   593.745    2018-01-16    584.978     -1.5%

`floods` lists every flood as CSV, and not just one a year, with the biggest new peak first:

    out/riverflow floods example/ratings.csv out/readings.csv --corrections example/corrections.csv \
      --threshold 200

That finds 30 floods. The fifth biggest isn't in the report above, since it was 1997's second:

    start,end,cover,old_time,old_peak,old_basis,old_rank,old_years,old_excess,old_excess_basis,new_time,new_peak,new_basis,new_rank,new_years,new_excess,new_excess_basis
    2011-01-12T20:00:00Z,2011-01-16T07:00:00Z,whole,2011-01-13T11:00:00Z,802.311,estimate,1,30.00,97171517,estimate,2011-01-13T11:00:00Z,1064.173,estimate,1,30.00,127485108,estimate
    2001-02-05T03:00:00Z,2001-02-08T22:00:00Z,whole,2001-02-05T18:00:00Z,696.340,estimate,2,15.00,95727024,estimate,2001-02-05T18:00:00Z,952.432,estimate,2,15.00,125760175,estimate
    1996-11-19T15:00:00Z,1996-11-22T20:00:00Z,whole,1996-11-20T06:00:00Z,695.980,estimate,3,10.00,78585336,estimate,1996-11-20T06:00:00Z,926.849,estimate,3,10.00,98723192,estimate
    2004-01-04T00:00:00Z,2004-01-07T02:00:00Z,whole,2004-01-04T15:00:00Z,648.280,estimate,5,6.00,68508720,estimate,2004-01-04T15:00:00Z,770.334,estimate,4,7.50,72533858,estimate
    1997-04-10T13:00:00Z,1997-04-13T11:00:00Z,whole,1997-04-11T03:00:00Z,608.140,estimate,6,5.00,59738832,estimate,1997-04-11T03:00:00Z,740.481,estimate,5,6.00,68909134,estimate

A reading is high if its flow by either method is at least `--threshold`. High readings are one flood
while they're at most `--apart` apart (120h by default), or are neighbours with no gap between them. A
gap is a time between readings that's longer than `--max-gap` (48h).

| Column | |
|-|-|
| `start`, `end` | The flood's first and last high readings. |
| `cover` | `partial` if the crest may have been missed, in a gap or beyond an end of the record. |
| `time`, `peak`, `basis` | The greatest flow, when it was first reached, and `estimate` if it's marked as a year's peak would be. |
| `rank` | 1 for the biggest peak by that method. It's empty, as `years` is, if that peak is under the threshold. |
| `years` | The return period: the years that the record covers, without its gaps, divided by the number of floods at least as big. |
| `excess`, `excess_basis` | The water above the threshold in m3, and `estimate` if any of the flood's readings is one. |

**A return period only counts the past record, and is as uncertain as the estimated peaks behind it.**
It isn't a forecast: the biggest flood in 30 years gets 30.00, however rare it really is. It has no mark
of its own, and even that of a peak within the table depends on the estimates that rank above it.

Each command has `--help`. The exit code is 1 for bad data, 2 for a wrong command line or a file
that can't be read, and 3 if output was lost, or 141 if it was to a closed pipe.
A million readings take a second or two, and up to 110 MB. If each is a flood of its own, `floods`
takes about four seconds and 350 MB.

## The files
They're CSV with a header. Heights and shifts are in metres and flows in m3/s, to three places.

| File | Columns | |
|-|-|-|
| Ratings | `from,height,flow` | The lines that share a date are one table, from its lowest height up. Its highest row with a flow of 0 is the dry height, which is otherwise the gauge's zero. |
| Corrections | `begins,complete,shift`, and optionally `fade_from,fade_to` | In order of date. The shift is added to the height. Between the two dates it moves steadily from the last shift to this one, and then it holds. |
| Readings | `time,height` | In order of time, as in `2001-02-05T18:00:00Z`. Give `-` to read standard input. |

A flood drowns out a gravel bar or a dredged reach, so a correction can fade between two gauge heights:

    begins,complete,shift,fade_from,fade_to
    2008-12-01,2009-02-01,0.18,1.5,3.5

A height as read gets the whole shift at or below `fade_from`, and none at or above `fade_to`. Between
them the shift shrinks along a straight line, to the nearest millimetre, so this one is 0.090 at 2.5 m.
While a correction phases in, a reading's shift moves from what the last one gives its height to what
this one does. With both cells empty or missing, a correction is the same at every height.

A line is refused if it fills only one of the two, or if `fade_to` isn't above `fade_from`. **It's also
refused if its shift is greater than `fade_to - fade_from`,** since the shift would shrink faster than
the water rose, and higher water would get less flow. A negative shift can fade over any distance.

## Bad data
Some files could be read, but can't say what was meant. `convert`, `compare` and `floods` refuse these
with exit code 1, no output, and a message that says what's wrong and where.

- **A table that has no row with a flow of 0, and whose lowest row is above 5 m,** even if no reading uses
  it. Its heights may be above sea level, so add a row for the dry height. Exactly 5 m is accepted.
  Elevations of 5 m or less still need their dry row: without it they're accepted, and get wrong flows.
- **A reading more than 20 m below the lowest row of its own table, or more than 20 m above the highest,**
  by its height as read. It's likely to be a logger's code for "no reading", such as -9999 or 99.99. Remove
  its line, and use `--max-gap` to say how long a gap can be bridged. Exactly 20 m is accepted, as an
  estimate. A code within 20 m of the table, such as -9.99, is still taken as a height.
- **A heading in the corrections that contains "fade", in any capitals, and isn't `fade_from` or `fade_to`,**
  even if its cells are empty. Those two may have capitals, and spaces around them. Other columns are
  ignored, as is such a heading in the ratings or the readings, so a slip such as `fdae_from` isn't seen.
- **A table's or a correction's date that has any offset,** as in `2010-01-02-08:00` or `2010-01-02Z`. Their
  days begin at midnight UTC. A reading's time may have an offset.
- **A quoted cell that has taken in a line of data,** as two ditto marks (`"`) do, in any of the three files.
  That's a cell of several lines, with two or more commas, and a date at the start of a line or after a
  comma. A lone carriage return counts as a line ending. The message gives the line where the quote opens.

## What's proved
These hold for all tables, corrections and readings that the program accepts. The proofs begin once the
files have been read. It's only tested that every good line is accepted and kept with its own values,
that a bad line stops the command, and that the right digits are printed. The proofs don't rule out a panic.

**The new method**
- Without a correction, a listed height gets exactly its listed flow.
- With the same table and at the same time, higher water never gets less flow, whatever the
  corrections and their fades are, and beyond the table too.
- Beyond either end of the rows that flow, the curve's two rows are chosen as the top of this page says,
  and the higher one lists more flow. That the curve goes through them, and so rises, is only tested.
- A table has no shift until one of its own corrections begins. At each height, the shift then moves
  steadily from the table's last shift, or from zero, to the new one. It's right to the nearest
  millimetre, and never overshoots. Once complete, it holds until the next correction or table begins.
- A complete correction's shift is whole at or below `fade_from`, zero at or above `fade_to`, and on the
  straight line between them, to the nearest millimetre with a half going away from zero. Without a
  fade, it's whole at every height.
- Once a fading correction is complete, and until the next begins, water at or above its `fade_to` gets
  just the flow and the mark that it would get with no corrections.

**Estimates**
- An old flow is an estimate just when its height is beyond the table. A new flow is one just when
  its height is beyond the table either as read or as corrected.
- For each method, a volume is an estimate just when one of its readings is.
- For each method, a year's peak is an estimate just when a reading with that flow is one, or any of the
  year's readings is above its table. For the new method, that's either as read or as corrected.
- In each line of `convert` and each row of `compare`, the old and the new figure have their own
  method's mark, and a change has one just when either of them does.

**Years and ranks**
- Each water year that has a reading is summed up once. Its peaks and its marks come from all of its
  own readings and no others. A peak is the year's greatest flow, on a date when it was reached.
- By either method, one year ranks above another just when its peak is bigger. The rows of peaks
  have every year once, in order of new rank, each with its own two ranks and two dates.

**Floods**
- Every high reading is in exactly one flood, and no two floods overlap. A flood begins and ends with
  a high reading. A high reading is in the same flood as the last high one just when they're at most
  `--apart` apart, or are neighbours with no gap between them.
- A flood is partial just when it holds the record's first or last reading, or there's a gap just
  before, between or just after its readings.
- For each method, a flood's peak is its greatest flow, at a time when it was reached. It's marked as a
  year's peak is, but from the flood's own readings. Its excess is an estimate just when one of those is.
- So if a flood rose above its table by one method, its line marks that method's peak and excess. Water
  that's above the table but outside every flood, as under a high `--threshold`, marks nothing.
- The list has every flood once, with the biggest new peak first, and the earlier first among equals.
- A method gives a rank and a return period just when its peak reaches the threshold. The rank is one
  more than the number of bigger peaks. The return period is the time covered, divided by the number
  at least as big, to a hundredth of a year with a half going up. Adding up that time is only tested.
- By either method, a flood with a bigger peak never has a worse rank or a shorter return period.

**Volumes and differences**
- A reading stands for the time halfway to each of its neighbours, to a microsecond, and for none of a
  gap. Making volumes of those times is only tested.
- The lists of largest differences are empty just when the two methods give every reading the same flow.
  That the differences listed are the largest is only tested.

**Refusals**
- A table is refused just when its heights don't rise, its flow falls, fewer than two rows flow, those
  that flow all list the same flow, or it has no dry row, and its lowest row is at or below 0 m or
  above 5 m.
- Each correction that's accepted has a table in force when it begins.
- A correction clashes with an earlier one just when it begins before that one is complete, even if a new
  table has ended that one, or when both take effect at once on the same day.
- A fade is refused just when it has only one height, `fade_to` isn't above `fade_from`, or the shift is
  greater than the distance between them.
- The new method refuses a height only if, as corrected, it's above the table, and the curve
  has passed 100,000,000 m3/s there. The curve's formula is only tested.

## What's checked at run time
Nothing is proved of the C code. Its answers are checked on every call, and a wrong table, or a flow
that isn't between those of the rows on either side, stops the program before it prints anything. Any
other wrong flow would pass. Given that those checks pass, it's proved that:

- Each reading is converted once, by both methods with the newest table that had begun by its date.
- The old method gives a listed height exactly its listed flow. Any other height gets no less than
  the rows below it, and no more than the rows above.
- No flow is given for a reading that's more than 20 m beyond its table, as read.
- A record that has been read is refused only for such a reading, one that's older than every table, one
  that the new method refuses, or one above its table to which the C module gave over 100,000,000 m3/s.

## What's only tested
These are compared with plain versions, on generated inputs:
- That between and beyond the rows, the old flows are on the straight line and the new ones follow
  the logarithmic formula, to the nearest litre a second. (A new flow can be off by a few parts in a
  billion more, where rows are millimetres apart and kilometres deep.) So it's only tested that the
  old flow never falls between two neighbouring rows, or beyond the table.
- That a half millimetre of a phased change goes to the even one, with fades or without.
- That the volumes are the trapezoid rule's, and that the years' add up to the whole.
- The whole report, which covers what the proofs of its rows leave out: the counts in its heading,
  the digits of flows, volumes and changes, the Move column, that a peak's date is the first on which
  it was reached, which rows of volumes and differences are listed, that each row of volumes is given
  its own year's figures, and laying the rows out as text.
- Each whole line of `floods`, which adds the amount of each excess, the time that the record covers,
  that a peak's time is the first at which it was reached, and writing the cells as text.

Parsing the files, the command line, passing the results to the output, and making up records are
tested on examples and some generated inputs. That includes refusing misspelled fade headings, dates with
offsets, and ditto marks, whatever the line endings. A script runs a million readings through the
built program, and checks the report's totals and its volumes' marks against the listing. Another does
so for each flood's start, end, peaks and excesses, and ranks a million floods. A third checks that
with fades, low water keeps its whole shift and high water gets none.

NOTES.md has any open questions and the smaller rules, and REVIEWS.md has a reviewer's questions.
