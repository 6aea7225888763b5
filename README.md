# riverflow

A flood district estimates a river's flow from the height of the water at a gauge, using measured tables
called ratings. riverflow converts a record of heights to flows in two ways, and shows how the past
floods change in size and rank.

- **The old method** is the district's C module, in legacy/. It picks the rating table by date, and joins
  the table's rows with straight lines.
- **The new method** uses the same table, but joins its rows with logarithmic curves. It also phases in
  dated corrections for a shifting riverbed, which the old method ignores.

## An example
These commands build the program, make up thirty years of hourly readings, and compare the two methods
on them. Run them from this folder. Building needs `stet` and a C compiler, and takes a minute or two.

    stet release -o out/riverflow
    out/riverflow make-up --from 1995-10-01 --to 2025-09-30 > out/readings.csv
    out/riverflow compare example/ratings.csv out/readings.csv --corrections example/corrections.csv

After a short heading, the report ranks each year's highest flow, in m3/s:

    Rank  Was    Move  Year    Old date  Old peak      New date   New peak    Change
       1    1          2011  2011-01-13   802.311 e  2011-01-13  1,064.173 e  +32.6% e
       2    2          2001  2001-02-05   696.340 e  2001-02-05    952.432 e  +36.8% e
       3    3          1997  1996-11-20   695.980 e  1996-11-20    926.849 e  +33.2% e
       4    5    up 1  2004  2004-01-04   648.280 e  2004-01-04    770.334 e  +18.8% e
       5    4  down 1  2007  2007-04-02   654.701 e  2007-04-02    728.693 e  +11.3% e
       6    6          2018  2018-01-16   593.745    2018-01-16    584.978     -1.5%

So the flood of 2004 was the fifth biggest by the old method, and is the fourth by the new one. An `e`
marks an estimate, which rests on water beyond what the table measured. The report goes on to compare
each year's volume, and to list the readings where the methods differ most.

Before you use your own records, read [The files](#the-files) and [Limits](#limits).

## What's proved, and what's only tested
The compiler proves the main rules for all tables, corrections and readings that the program accepts.
The proofs begin once the files have been read, and they don't rule out a panic.

**It's proved** that without a correction, the new method gives a listed height exactly its listed flow.
At any one time, it never gives higher water less flow, whatever the corrections are. A correction phases
in and fades as this page describes, to the nearest millimetre. By either method, a reading beyond its
table is marked as an estimate, and so is a volume or an excess that includes it, and the peak of a year
or a flood that rose above its table. Each year's and each flood's peak is the greatest of its own
flows, and a bigger peak never ranks below a smaller one. Every reading that reaches the flood threshold
is in exactly one flood, and a bigger flood never has a shorter return period. A table or a fade that has
been read is refused for just the reasons under [Bad data](#bad-data).

**The C module is checked as it runs,** since nothing is proved of C code. A wrong table, or a flow that
isn't between those of the rows on either side, stops the program before it prints anything. Any other
wrong flow would pass. Given those checks, it's proved that each reading is converted with the newest
table that had begun, that the old method too gives a listed height its listed flow, and that no reading
more than 20 m beyond its table gets a flow.

**The size of every other flow is only tested.** On generated tables, the tests compare the old flows with
the straight line, and the new ones with the logarithmic formula, to the nearest litre a second. So it's
only tested that the old flow never falls between two rows or beyond the table, and that the new curve
goes on rising above the table. The amounts of volumes and excesses, the time that a record covers, and
which differences are the largest are only tested too, against plain versions of the report and of the
list of floods. Reading the files and the command line, printing the results and making up records are
tested on examples and some generated inputs. That includes refusing misspelled fade headings, dates with
offsets and ditto marks. The scripts in test/ run a million readings through the built program.

`stet prove --list-claims` lists all that's proved, and `stet test --scripts` runs the tests.

## The commands
`compare`, `convert` and `floods` each take the ratings and the readings, and optionally `--corrections`.
Give `-` for the readings to read standard input. Each command has `--help`. If you move the program,
keep the folder riverflow.foreign beside it.

`compare` prints the report above. Its years are water years, which run from October to September and are
named for the year in which they end. `convert` lists each reading's old and new flow as CSV:

    out/riverflow convert example/ratings.csv out/readings.csv --corrections example/corrections.csv

`floods` lists every flood as CSV, and not just one a year. The biggest new peak comes first, and the
earlier flood among equals:

    out/riverflow floods example/ratings.csv out/readings.csv --corrections example/corrections.csv \
      --threshold 200

That finds 30 floods. The fifth biggest isn't in the report above, since it was 1997's second:

    start,end,cover,old_time,old_peak,old_basis,old_rank,old_years,old_excess,old_excess_basis,new_time,new_peak,new_basis,new_rank,new_years,new_excess,new_excess_basis
    2011-01-12T20:00:00Z,2011-01-16T07:00:00Z,whole,2011-01-13T11:00:00Z,802.311,estimate,1,30.00,97171517,estimate,2011-01-13T11:00:00Z,1064.173,estimate,1,30.00,127485108,estimate
    2001-02-05T03:00:00Z,2001-02-08T22:00:00Z,whole,2001-02-05T18:00:00Z,696.340,estimate,2,15.00,95727024,estimate,2001-02-05T18:00:00Z,952.432,estimate,2,15.00,125760175,estimate
    1996-11-19T15:00:00Z,1996-11-22T20:00:00Z,whole,1996-11-20T06:00:00Z,695.980,estimate,3,10.00,78585336,estimate,1996-11-20T06:00:00Z,926.849,estimate,3,10.00,98723192,estimate
    2004-01-04T00:00:00Z,2004-01-07T02:00:00Z,whole,2004-01-04T15:00:00Z,648.280,estimate,5,6.00,68508720,estimate,2004-01-04T15:00:00Z,770.334,estimate,4,7.50,72533858,estimate
    1997-04-10T13:00:00Z,1997-04-13T11:00:00Z,whole,1997-04-11T03:00:00Z,608.140,estimate,6,5.00,59738832,estimate,1997-04-11T03:00:00Z,740.481,estimate,5,6.00,68909134,estimate

A reading is high if its flow by either method is at least `--threshold`. High readings are one flood
while they're at most `--apart` apart (120h by default), or are neighbours with no gap between them. A
gap is a time between readings that's longer than `--max-gap` (48h by default). A flood runs from its
first high reading to its last, dips included, and a new year, table or correction doesn't end it.

| Column | |
|-|-|
| `start`, `end` | The flood's first and last high readings. |
| `cover` | `partial` if the crest may have been missed, because the flood holds the record's first or last reading, or there's a gap just before, between or just after its readings. It still counts like any other. |
| `time`, `peak`, `basis` | When the greatest flow was first reached, that flow, and `estimate` if it is one. |
| `rank` | 1 for the biggest peak by that method. It's empty, as `years` is, if that peak is under the threshold. |
| `years` | The return period: the years that the record covers, without its gaps, divided by the number of floods at least as big. |
| `excess`, `excess_basis` | The water above the threshold in m3, and `estimate` if any of the flood's readings is one. |

**A return period only counts the past record, and is as uncertain as the estimated peaks behind it.**
It isn't a forecast: the biggest flood in 30 years gets 30.00, however rare it really is. It has no mark
of its own, and even that of a peak within the table depends on the estimates that rank above it.

The exit code is 1 for bad data, 2 for a wrong command line or a file that can't be read, and 3 if output
was lost, or 141 if it was to a closed pipe. It's 101 if the C module's process dies.

A million readings take a second or two, and about 100 MB. If each is a flood of its own, `floods` takes
a few seconds and 350 MB.

## The files
They're CSV with a header, and columns that aren't named here are ignored. Heights and shifts are in
metres and flows in m3/s, to three places. Days begin at midnight UTC.

| File | Columns | |
|-|-|-|
| Ratings | `from,height,flow` | The lines that share a date are one table, from its lowest height up. Its highest row with a flow of 0 is the dry height, which is otherwise the gauge's zero. |
| Corrections | `begins,complete,shift`, and optionally `fade_from,fade_to` | In order of date. The shift is added to the height. Between the two dates it moves steadily from the table's last shift, or from zero, to this one. It then holds until the next correction or table begins. |
| Readings | `time,height` | In order of time, as in `2001-02-05T18:00:00Z`. |

A flood drowns out a gravel bar or a dredged reach, so a correction can fade between two gauge heights:

    begins,complete,shift,fade_from,fade_to
    2008-12-01,2009-02-01,0.18,1.5,3.5

A height as read gets the whole shift at or below `fade_from`, and none at or above `fade_to`. Between
them the shift shrinks along a straight line, to the nearest millimetre, so this one is 0.090 at 2.5 m.
While a correction phases in, a reading's shift moves from what the last one gives its height to what
this one does. A correction is the same at every height if both cells are empty, or the file doesn't have
those columns. The cells can't be left off, since a line with fewer cells than its header is refused.

## Curves and estimates
Between two rows that flow, the new method follows `flow = C * (height - dry height) ^ b` through both.
Above the highest row, and between the dry height and the lowest row that flows, it follows that formula
through two rows that flow. One is the row at that end. The other is the nearest whose flow differs from
the end row's by at least a tenth of the end row's flow, or the row at the other end if none differs so
much. **The rule can't know of a change in the channel beyond the table,** such as where the river spills
over its banks.

An old flow is an estimate if its height is below the table's lowest row or above its highest. A new flow
is one if its height is so either as read or as corrected. A volume is an estimate if any of its readings
is, and a change is one if either of its figures is. The peak of a year or a flood is an estimate if a
reading with that flow is one. It's also one if any of that year's or flood's water was above its table,
since that water may really have been the greatest flow.

## Bad data
`convert`, `compare` and `floods` skip nothing. They refuse bad data with exit code 1, no output, and a
message that says what's wrong and where. Besides a line that can't be read or is out of order, that
includes:

- **A table that gives no curve,** even if no reading uses it. Its heights have to rise, its flow mustn't
  fall, and two of its rows have to list different flows above zero.
- **A table that has no row with a flow of 0, and whose lowest row is at or below 0 m, or above 5 m,** even
  if no reading uses it. Add a row for the dry height. Heights that start above 5 m may be elevations above
  sea level, though exactly 5 m is accepted. Elevations of 5 m or less still need their dry row: without it
  they're accepted, and get wrong flows.
- **A reading that's older than every table,** or whose flow would be over 100,000,000 m3/s.
- **A reading more than 20 m below the lowest row of its own table, or more than 20 m above the highest,**
  by its height as read. It's likely to be a logger's code for "no reading", such as -9999 or 99.99. Remove
  its line, and use `--max-gap` to say how long a gap can be bridged. Exactly 20 m is accepted, as an
  estimate. A code within 20 m of the table, such as -9.99, is still taken as a height.
- **A correction that begins before every table,** so leave an old table's corrections out with the table.
- **A correction that begins before the last one is complete,** even if a new table has ended that one.
- **A fade that has only one of its heights, or whose `fade_to` isn't above `fade_from`.**
- **A fade whose shift is greater than `fade_to - fade_from`,** even if no reading is in it. The shift would
  shrink faster than the water rose, and higher water would get less flow. A negative shift can fade over
  any distance.
- **A heading in the corrections that contains "fade", in any capitals, and isn't `fade_from` or `fade_to`,**
  even if its cells are empty. Those two may have capitals, and spaces around them. Other columns are
  ignored, as is such a heading in the ratings or the readings, so a slip such as `fdae_from` isn't seen.
- **A table's or a correction's date that has any offset,** as in `2010-01-02-08:00` or `2010-01-02Z`. A
  reading's time may have an offset.
- **A quoted cell that has taken in a line of data,** as two ditto marks (`"`) do, in any of the three files.
  That's a cell of several lines, with two or more commas, and a date at the start of a line or after a
  comma. A lone carriage return counts as a line ending. The message gives the line where the quote opens.
  Any other quoted note may have several lines.

## Limits
The program gives no warning of these.

- The files are for one gauge. A column of stations is ignored, so one gauge's readings could get
  another's table.
- A table that no reading uses isn't pointed out. If its year is mistyped, as 2106 for 2016, the table
  before it stays in force.
- A last line that's cut short in its last number is read as it stands, so 4.5 may be read as 4.
- A decimal comma can pass unseen on a line that leaves off its note. Under `time,height,note`, a height
  of `4,5` is then 4 m, with the note "5".
- An option that's given twice takes its last value.
- A correction can join two floods, and so change their old figures too, since both methods share one
  list of floods.
- Water that's above the table but outside every flood, as under a high `--threshold`, marks nothing in
  the list of floods.
- A table whose flow barely rises is accepted, though the curve beyond it is nearly level. With the rows
  (0.2, 0), (1.2, 10) and (2.2, 10.1), the new method gives 9.056 m3/s a millimetre above the dry height,
  unmarked, and 10.201 at 4.2 m.
- A new flow can be off by a few parts in a billion more than its rounding, where rows are millimetres
  apart and kilometres deep.

NOTES.md has the rules that must always hold, and the smaller ones that this page leaves out.
