# riverflow

Converts a flood district's gauge heights to river flows in two ways, and shows what changes.

- **The old method** is the C module in legacy/. It picks the rating table by date, and joins the
  table's rows with straight lines.
- **The new method** uses the table that the C module picked, but joins the rows with logarithmic
  segments, `flow = C * (height - dry height) ^ b`. It also phases in dated corrections for a
  shifting riverbed.

## Running it
Building needs a C compiler. Keep the folder out/riverflow.foreign beside the program.

    stet release -o out/riverflow

    out/riverflow make-up --from 1995-10-01 --to 2025-09-30 > out/readings.csv
    out/riverflow compare example/ratings.csv out/readings.csv --corrections example/corrections.csv
    out/riverflow convert example/ratings.csv out/readings.csv --corrections example/corrections.csv

`make-up` invents a record, and `convert` lists each reading's old and new flow as CSV. `compare`
ranks each year's flood peak, compares volumes, and lists where the methods differ most, with an `e`
after each estimate. Its peaks begin like this:

    Rank  Was    Move  Year    Old date  Old peak      New date   New peak    Change
       1    1          2011  2011-01-13   802.311 e  2011-01-13  1,064.173 e  +32.6% e
       2    2          2001  2001-02-05   696.340 e  2001-02-05    952.432 e  +36.8% e
       3    3          1997  1996-11-20   695.980 e  1996-11-20    926.849 e  +33.2% e
       4    5    up 1  2004  2004-01-04   648.280 e  2004-01-04    770.334 e  +18.8% e
       5    4  down 1  2007  2007-04-02   654.701 e  2007-04-02    728.693 e  +11.3% e
       6    6          2018  2018-01-16   593.745    2018-01-16    584.978     -1.5%

Each command has `--help`. The exit code is 1 for bad data, 2 for a wrong command line or a file
that can't be read, and 3 if output was lost. A million readings take about a second and 110 MB.

## The files
They're CSV with a header. Heights and shifts are in metres and flows in m3/s, to three places.

| File | Columns | |
|-|-|-|
| Ratings | `from,height,flow` | The lines that share a date are one table, from its lowest height up. Its highest row with a flow of 0 is the dry height, which is otherwise the gauge's zero. |
| Corrections | `begins,complete,shift` | In order of date. The shift is added to the height. Between the two dates it moves steadily from the last shift to this one, and then it holds. |
| Readings | `time,height` | In order of time, as in `2001-02-05T18:00:00Z`. Give `-` to read standard input. |

## What's proved
These hold for every table and reading, whenever the program gives an answer.

- Without a correction, the new method gives a listed height exactly its listed flow.
- With the same table and at the same time, it never gives higher water less flow, whatever the
  corrections are, and beyond the table too.
- A reading beyond its table is an estimate by both methods. So is a volume that includes one, a
  peak that one reached, and a change to or from any of those. Each is written with its mark.
  Dividing the readings into years, and putting each figure in its column, are only tested.
- There's no shift until a correction begins. It then stays between where it set out from and its
  full value, and has that value once it's complete. That it sets out from the last correction's
  value, and moves at a steady rate, is only tested.
- A bigger flood gets a better rank number than a smaller one. The rows' order is only tested.

## What's only tested
- All of the C module: its choice of table, and its flows. Its answers are checked at run time to be
  one for each reading, and in range.
- That the new flows between and beyond the rows are the logarithmic formula's, to the nearest litre
  a second, and that the volumes are the trapezoid rule's. Both are compared with plain versions, on
  generated inputs.
- Reading the files, finding the largest differences, and making up records.

NOTES.md has the open questions and the smaller rules.
