# riverflow

Converts a flood district's gauge heights to river flows in two ways, and shows what changes.

- **The old method** is the C module in legacy/. It picks the rating table by date, and joins the
  table's rows with straight lines.
- **The new method** uses the table that the C module picked, but joins the rows with logarithmic
  segments, `flow = C * (height - dry height) ^ b`. It also phases in dated corrections for a
  shifting riverbed.

Above the highest row, and between the dry height and the lowest row that flows, the new method follows
that formula through two rows that flow. One is the row at that end. The other is the nearest whose flow
differs from the end row's by at least a tenth of the end row's flow, or the row at the other end if none
differs so much. A table whose flowing rows all list the same flow is refused. The rule can't know of a
change in the channel beyond the table, such as where the river spills over its banks.

## Running it
Building needs a C compiler. Keep the folder out/riverflow.foreign beside the program.

    stet release -o out/riverflow

    out/riverflow make-up --from 1995-10-01 --to 2025-09-30 > out/readings.csv
    out/riverflow compare example/ratings.csv out/readings.csv --corrections example/corrections.csv
    out/riverflow convert example/ratings.csv out/readings.csv --corrections example/corrections.csv

`make-up` invents a record, and `convert` lists each reading's old and new flow as CSV. `compare`
ranks each year's flood peak, compares volumes, and lists where the methods differ most, with an `e`
after each estimate. A peak also gets one if any of that year's water was above its table, since that
flood may really have been the greatest. The peaks begin like this:

    Rank  Was    Move  Year    Old date  Old peak      New date   New peak    Change
       1    1          2011  2011-01-13   802.311 e  2011-01-13  1,064.173 e  +32.6% e
       2    2          2001  2001-02-05   696.340 e  2001-02-05    952.432 e  +36.8% e
       3    3          1997  1996-11-20   695.980 e  1996-11-20    926.849 e  +33.2% e
       4    5    up 1  2004  2004-01-04   648.280 e  2004-01-04    770.334 e  +18.8% e
       5    4  down 1  2007  2007-04-02   654.701 e  2007-04-02    728.693 e  +11.3% e
       6    6          2018  2018-01-16   593.745    2018-01-16    584.978     -1.5%

Each command has `--help`. The exit code is 1 for bad data, 2 for a wrong command line or a file
that can't be read, and 3 if output was lost, or 141 if it was to a closed pipe.
A million readings take a second or two, and up to 135 MB.

## The files
They're CSV with a header. Heights and shifts are in metres and flows in m3/s, to three places.

| File | Columns | |
|-|-|-|
| Ratings | `from,height,flow` | The lines that share a date are one table, from its lowest height up. Its highest row with a flow of 0 is the dry height, which is otherwise the gauge's zero. |
| Corrections | `begins,complete,shift` | In order of date. The shift is added to the height. Between the two dates it moves steadily from the last shift to this one, and then it holds. |
| Readings | `time,height` | In order of time, as in `2001-02-05T18:00:00Z`. Give `-` to read standard input. |

## What's proved
These hold for all tables, corrections and readings. The proofs don't rule out a panic.

**The new method**
- Without a correction, a listed height gets exactly its listed flow.
- With the same table and at the same time, higher water never gets less flow, whatever the
  corrections are, and beyond the table too.
- Beyond either end of the rows that flow, the two rows that are chosen are those of the rule above, and
  the higher one lists more flow. That the curve goes through them, and so rises, is only tested.
- There's no shift until one of the table's corrections begins. It then moves steadily from that
  table's last shift, or from zero, to the nearest millimetre, and never overshoots. It's whole from
  when it's complete until the next correction begins, for as long as its table is in force.

**Estimates**
- An old flow is an estimate just when its height is beyond the table. A new flow is one just when
  its height is beyond the table either as read or as corrected.
- For each method, a volume is an estimate just when one of its readings is, and a peak just when a
  reading that reached it is, or any reading of that water year is above its own table. For the old
  method that's the height as read, and for the new either as read or as corrected. So a reading below
  its table marks the peak only if it reached it.
- In each line of `convert` and each row of `compare`, the old and the new figure have their own
  method's mark, and a change has one just when either of them does.

**Years and ranks**
- Each water year that has a reading is summed up once. Its peaks and its marks come from all of its
  own readings and no others. A peak is the year's greatest flow, on a date when it was reached.
- By either method, one year ranks above another just when its peak is bigger. The rows of peaks
  have every year once, in order of new rank, each with its own two ranks and two dates.

**Volumes and differences**
- The time that a reading stands for is half of the gap on either side, to a microsecond, leaving out
  a gap that's longer than `--max-gap`. Making volumes of those times is only tested.
- No difference is found just when the two methods give every reading the same flow.

**Refusals**
- Once its lines have been read, a table is refused just when its heights don't rise, its flow falls,
  fewer than two rows flow, those that flow all list the same flow, or it has flow at or below 0 m and
  no dry row.
- Each correction that's accepted has a table in force when it begins. It clashes with an earlier one
  just when it begins before that one is complete, or both take effect at once on the same day. It's
  only tested that one with a table, dates in order and no clash is always accepted.
- The new method refuses a height only if, as corrected, it's above the table, and the curve
  has passed 100,000,000 m3/s there. The curve's formula is only tested.

## What's checked at run time
Nothing is proved of the C code. Its answers are checked on every call, and a wrong table, or a flow
that isn't between those of the rows on either side, stops the program before it prints anything. Any
other wrong flow would pass. Given that those checks pass, it's proved that:

- Each reading is converted once, by both methods with the newest table that had begun by its date.
- The old method gives a listed height exactly its listed flow. Any other height gets no less than
  the rows below it, and no more than the rows above.
- A record that has been read is refused only for a reading that's older than every table, one that
  the new method refuses, or one above its table to which the C module gave over 100,000,000 m3/s.

## What's only tested
These are compared with plain versions, on generated inputs:
- That between and beyond the rows, the old flows are on the straight line and the new ones follow
  the logarithmic formula, to the nearest litre a second. (A new flow can be off by a few parts in a
  billion more, where rows are millimetres apart and kilometres deep.) So it's only tested that the
  old flow never falls between two neighbouring rows, or beyond the table.
- That the volumes are the trapezoid rule's, and that the years' add up to the whole.
- The whole report, which covers what the proofs of its rows leave out: the counts in its heading,
  the digits of flows, volumes and changes, the Move column, that a peak's date is the first on which
  it was reached, which rows of volumes and differences are listed, that each row of volumes is given
  its own year's figures, and laying the rows out as text.

Parsing the files, the command line, passing the results to the output, and making up records are
tested on examples and some generated inputs. A script runs a million readings through the built
program, and checks the report's totals and its volumes' marks against the listing.

NOTES.md has the open questions and the smaller rules.
