// The report that `compare` prints, and its options.
import server/scenarios { CommandResult }
import ../main { Files, dredged, error_exit, run_tool, scoured, six_rows, square_law, two_tables }

with scenarios

// The bed was scoured in 2001, so that year's flood was bigger than 2000's, though it stood lower.
const three_crests = """
  time,height
  2000-06-01T00:00:00Z,2
  2000-06-02T00:00:00Z,3
  2001-06-01T00:00:00Z,2.8
  2001-06-02T00:00:00Z,1
  2003-06-01T00:00:00Z,5
  2003-06-02T00:00:00Z,4
  """

test "compare ranks the peaks, adds up the volumes and marks the estimates" {
  expected = """
    Readings: 6, from 2000-06-01 to 2003-06-02
    Beyond the table: 1 by the old method, 1 by the new
    An e marks an estimate: a figure that uses a reading beyond the table.

    Flood peaks, in m3/s: the highest flow of each water year (October to September)
    Rank  Was    Move  Year    Old date  Old peak      New date  New peak    Change
       1    1          2003  2003-06-01   315.000 e  2003-06-01   375.000 e  +19.0% e
       2    3    up 1  2001  2001-06-01   100.000    2001-06-01   108.900     +8.9%
       3    2  down 1  2000  2000-06-02   110.000    2000-06-02    90.000    -18.2%

    Volumes, in m3, over the days that the readings cover
    Year  Days  Old volume    New volume    Change
    2000   1.0   7,344,000     5,616,000    -23.5%
    2001   1.0   4,752,000     5,676,480    +19.5%
    2003   1.0  23,976,000 e  26,568,000 e  +10.8% e
     All   3.0  36,072,000 e  37,860,480 e   +5.0% e

    Largest differences in m3/s: the worst reading in each stretch of a table
         Table         Stretch                  Time  Height  Shift  Old flow    New flow    Change
    2002-10-01      over 4.000  2003-06-01T00:00:00Z   5.000  0.000   315.000 e   375.000 e  +19.0% e
    2000-01-01  1.000 to 4.000  2000-06-01T00:00:00Z   2.000  0.000    60.000      40.000    -33.3%

    Largest differences in percent: the worst reading in each stretch of a table
         Table         Stretch                  Time  Height  Shift  Old flow    New flow     Change
    2000-01-01  1.000 to 4.000  2001-06-02T00:00:00Z   1.000  0.500    10.000      22.500    +125.0%
    2002-10-01      over 4.000  2003-06-01T00:00:00Z   5.000  0.000   315.000 e   375.000 e   +19.0% e

    """
  files = Files { ratings: two_tables, readings: three_crests, corrections: scoured }
  expect run_tool("compare ratings - --corrections corrections", files)
    == CommandResult { stdout: expected }
}

test "years with equal peaks share a rank" {
  readings = """
    time,height
    2001-01-01T00:00:00Z,1
    2001-01-02T00:00:00Z,4
    2002-01-01T00:00:00Z,4
    2002-01-02T00:00:00Z,2
    2003-01-01T00:00:00Z,2
    """
  expected = """
    Readings: 5, from 2001-01-01 to 2003-01-01
    Beyond the table: 0 by the old method, 0 by the new
    An e marks an estimate: a figure that uses a reading beyond the table.

    Flood peaks, in m3/s: the highest flow of each water year (October to September)
    Rank  Was  Move  Year    Old date  Old peak      New date  New peak    Change
       1    1        2001  2001-01-02   160.000    2001-01-02   160.000      0.0%
       1    1        2002  2002-01-01   160.000    2002-01-01   160.000      0.0%
       3    3        2003  2003-01-01    40.000    2003-01-01    40.000      0.0%

    Volumes, in m3, over the days that the readings cover
    Year  Days  Old volume    New volume    Change
    2001   1.0   7,344,000     7,344,000      0.0%
    2002   1.0   8,640,000     8,640,000      0.0%
    2003   0.0           0             0      0.0%
     All   2.0  15,984,000    15,984,000      0.0%

    Largest differences in m3/s: the worst reading in each stretch of a table
    The methods agree on every reading.

    Largest differences in percent: the worst reading in each stretch of a table
    The methods agree on every reading.

    """
  files = Files { ratings: square_law, readings }
  expect run_tool("compare ratings readings", files) == CommandResult { stdout: expected }
}

test "compare uses and prints the faded shifts" {
  readings = """
    time,height
    2008-01-12T00:00:00Z,2.5
    2008-01-12T01:00:00Z,4.1
    2008-01-12T02:00:00Z,2.5
    2009-03-30T00:00:00Z,2.5
    2009-03-30T01:00:00Z,4.0
    2009-03-30T02:00:00Z,2.5
    2010-02-09T00:00:00Z,2.0
    2010-02-09T01:00:00Z,5.0
    2010-02-09T02:00:00Z,2.0
    """
  expected = """
    Readings: 9, from 2008-01-12 to 2010-02-09
    Beyond the table: 0 by the old method, 0 by the new
    An e marks an estimate: a figure that uses a reading beyond the table.

    Flood peaks, in m3/s: the highest flow of each water year (October to September)
    Rank  Was  Move  Year    Old date  Old peak      New date  New peak    Change
       1    1        2010  2010-02-09   491.000    2010-02-09   491.000      0.0%
       2    2        2008  2008-01-12   312.200    2008-01-12   292.656     -6.3%
       3    3        2009  2009-03-30   292.333    2009-03-30   274.312     -6.2%

    Volumes, in m3, over the days that the readings cover
    Year  Days  Old volume    New volume    Change
    2008   0.1   1,483,920     1,413,562     -4.7%
    2009   0.1   1,412,399     1,373,591     -2.7%
    2010   0.1   2,011,500     2,030,674     +1.0%
     All   0.3   4,907,819     4,817,826     -1.8%

    Largest differences in m3/s: the worst reading in each stretch of a table
         Table         Stretch                  Time  Height  Shift  Old flow    New flow    Change
    2005-10-01  3.500 to 5.000  2008-01-12T01:00:00Z   4.100  0.000   312.200     292.656     -6.3%
    2005-10-01  2.500 to 3.500  2009-03-30T00:00:00Z   2.500  0.090   100.000     107.241     +7.2%
    2005-10-01  1.500 to 2.500  2010-02-09T00:00:00Z   2.000  0.135    67.750      73.076     +7.9%

    Largest differences in percent: the worst reading in each stretch of a table
         Table         Stretch                  Time  Height  Shift  Old flow    New flow    Change
    2005-10-01  1.500 to 2.500  2010-02-09T00:00:00Z   2.000  0.135    67.750      73.076     +7.9%
    2005-10-01  2.500 to 3.500  2009-03-30T00:00:00Z   2.500  0.090   100.000     107.241     +7.2%
    2005-10-01  3.500 to 5.000  2008-01-12T01:00:00Z   4.100  0.000   312.200     292.656     -6.3%

    """
  files = Files { ratings: six_rows, readings, corrections: dredged }
  expect run_tool("compare ratings - --corrections corrections", files)
    == CommandResult { stdout: expected }
}

test "a record with no readings can be converted, but not compared" {
  files = Files { ratings: two_tables, readings: "time,height\n" }
  expect run_tool("convert ratings -", files).stdout.lines().size == 1
  expect run_tool("compare ratings -", files) == error_exit(1, "there are no readings to compare")
}

// Marks

// The second reading is lower, but by then the shift is 0.1 m, which lifts it over the table.
test "a figure that only a correction makes an estimate is marked, on its own date" {
  readings = "time,height\n2001-01-01T00:00:00Z,4\n2001-01-03T00:00:00Z,3.95"
  expected = """
    Readings: 2, from 2001-01-01 to 2001-01-03
    Beyond the table: 0 by the old method, 1 by the new
    An e marks an estimate: a figure that uses a reading beyond the table.

    Flood peaks, in m3/s: the highest flow of each water year (October to September)
    Rank  Was  Move  Year    Old date  Old peak      New date  New peak    Change
       1    1        2001  2001-01-01   160.000    2001-01-03   164.025 e   +2.5% e

    Volumes, in m3, over the days that the readings cover
    Year  Days  Old volume    New volume    Change
    2001   2.0  27,432,000    27,995,760 e   +2.1% e
     All   2.0  27,432,000    27,995,760 e   +2.1% e

    Largest differences in m3/s: the worst reading in each stretch of a table
         Table         Stretch                  Time  Height  Shift  Old flow    New flow    Change
    2000-01-01  1.000 to 4.000  2001-01-03T00:00:00Z   3.950  0.100   157.500     164.025 e   +4.1% e

    Largest differences in percent: the worst reading in each stretch of a table
         Table         Stretch                  Time  Height  Shift  Old flow    New flow    Change
    2000-01-01  1.000 to 4.000  2001-01-03T00:00:00Z   3.950  0.100   157.500     164.025 e   +4.1% e

    """
  files = Files { ratings: two_tables, readings, corrections: scoured }
  expect run_tool("compare ratings - --corrections corrections", files)
    == CommandResult { stdout: expected }
}

test "a peak is marked if the year's water was above its table, but not for low water" {
  ratings = """
    from,height,flow
    2000-10-01,1,10
    2000-10-01,2,40
    2000-10-01,3,90
    2001-02-01,1,10
    2001-02-01,3,90
    2001-02-01,6,900
    """
  readings = """
    time,height
    2001-01-10T00:00:00Z,5
    2001-03-10T00:00:00Z,4.2
    2002-03-10T00:00:00Z,4.5
    2002-08-10T00:00:00Z,0.5
    """
  expected = """
    Readings: 4, from 2001-01-10 to 2002-08-10
    Beyond the table: 2 by the old method, 2 by the new
    An e marks an estimate: a figure that uses a reading beyond the table.

    Flood peaks, in m3/s: the highest flow of each water year (October to September)
    Rank  Was  Move  Year    Old date  Old peak      New date  New peak    Change
       1    1        2002  2002-03-10   495.000    2002-03-10   346.103    -30.1%
       2    2        2001  2001-03-10   414.000 e  2001-03-10   275.213 e  -33.5% e

    Volumes, in m3, over the days that the readings cover
    Year  Days  Old volume    New volume    Change
    2001   0.0           0 e           0 e    0.0% e
    2002   0.0           0 e           0 e    0.0% e
     All   0.0           0 e           0 e    0.0% e

    Largest differences in m3/s: the worst reading in each stretch of a table
         Table         Stretch                  Time  Height  Shift  Old flow    New flow    Change
    2001-02-01  3.000 to 6.000  2002-03-10T00:00:00Z   4.500  0.000   495.000     346.103    -30.1%
    2000-10-01      over 3.000  2001-01-10T00:00:00Z   5.000  0.000   190.000 e   250.000 e  +31.6% e
    2001-02-01     under 1.000  2002-08-10T00:00:00Z   0.500  0.000     0.000 e     2.500 e  from 0 e

    Largest differences in percent: the worst reading in each stretch of a table
         Table         Stretch                  Time  Height  Shift  Old flow    New flow    Change
    2001-02-01     under 1.000  2002-08-10T00:00:00Z   0.500  0.000     0.000 e     2.500 e  from 0 e
    2001-02-01  3.000 to 6.000  2001-03-10T00:00:00Z   4.200  0.000   414.000     275.213    -33.5%
    2000-10-01      over 3.000  2001-01-10T00:00:00Z   5.000  0.000   190.000 e   250.000 e  +31.6% e

    """
  files = Files { ratings, readings }
  expect run_tool("compare ratings -", files) == CommandResult { stdout: expected }
}

test "the new peak is marked for water above the table as read or as corrected" {
  ratings = """
    from,height,flow
    2000-10-01,1,10
    2000-10-01,2,40
    2000-10-01,3,90
    2002-02-01,1,10
    2002-02-01,3,90
    2002-02-01,6,900
    """
  readings = """
    time,height
    2001-10-10T00:00:00Z,2.9
    2002-03-10T00:00:00Z,4.2
    2002-11-10T00:00:00Z,6.1
    2003-03-10T00:00:00Z,5.9
    """
  corrections = """
    begins,complete,shift
    2001-10-01,2001-10-01,0.2
    2002-11-01,2002-11-01,-0.3
    2003-01-01,2003-01-01,0
    """
  expected = """
    Readings: 4, from 2001-10-10 to 2003-03-10
    Beyond the table: 1 by the old method, 2 by the new
    An e marks an estimate: a figure that uses a reading beyond the table.

    Flood peaks, in m3/s: the highest flow of each water year (October to September)
    Rank  Was  Move  Year    Old date  Old peak      New date  New peak    Change
       1    1        2003  2002-11-10   927.000 e  2003-03-10   851.128 e   -8.2% e
       2    2        2002  2002-03-10   414.000    2002-03-10   275.213 e  -33.5% e

    Volumes, in m3, over the days that the readings cover
    Year  Days  Old volume    New volume    Change
    2002   0.0           0             0 e    0.0% e
    2003   0.0           0 e           0 e    0.0% e
     All   0.0           0 e           0 e    0.0% e

    Largest differences in m3/s: the worst reading in each stretch of a table
         Table         Stretch                  Time  Height   Shift  Old flow    New flow    Change
    2002-02-01  3.000 to 6.000  2002-03-10T00:00:00Z   4.200   0.000   414.000     275.213    -33.5%
    2002-02-01      over 6.000  2002-11-10T00:00:00Z   6.100  -0.300   927.000 e   804.142 e  -13.3% e
    2000-10-01  2.000 to 3.000  2001-10-10T00:00:00Z   2.900   0.200    85.000      96.100 e  +13.1% e

    Largest differences in percent: the worst reading in each stretch of a table
         Table         Stretch                  Time  Height   Shift  Old flow    New flow    Change
    2002-02-01  3.000 to 6.000  2002-03-10T00:00:00Z   4.200   0.000   414.000     275.213    -33.5%
    2002-02-01      over 6.000  2002-11-10T00:00:00Z   6.100  -0.300   927.000 e   804.142 e  -13.3% e
    2000-10-01  2.000 to 3.000  2001-10-10T00:00:00Z   2.900   0.200    85.000      96.100 e  +13.1% e

    """
  files = Files { ratings, readings, corrections }
  expect run_tool("compare ratings - --corrections corrections", files)
    == CommandResult { stdout: expected }
}

// Options

test "--max-gap says how long a gap the volumes bridge" {
  files = Files { ratings: two_tables, readings: three_crests }
  expect run_tool("compare ratings - --max-gap 23h", files).stdout.contains(" All   0.0  ")
  expect run_tool("compare ratings - --max-gap 8736h", files).stdout.contains(" All  367.0  ")
  expect run_tool("compare ratings - --max-gap=-1h", files).exit_code == 2
}

test "by default, the volumes bridge a gap of 48 hours and no more" {
  readings = "time,height\n2000-06-01T00:00:00Z,2\n2000-06-03T00:00:00Z,2\n2000-06-05T00:00:01Z,2"
  expect run_tool("compare ratings -", Files { ratings: two_tables, readings }).stdout
    .contains(" All   2.0  ")
}

test "--top limits the differences, and there may be none" {
  files = Files { ratings: two_tables, readings: three_crests }
  expect run_tool("compare ratings - --top 1", files).stdout.count(":00Z") == 2
  expect run_tool("compare ratings - --top {Int.max_value()}", files)
    == run_tool("compare ratings -", files)

  listed = Files { ..files, readings: "time,height\n2000-01-01T00:00:00Z,4" }
  expect run_tool("compare ratings -", listed).stdout
    .ends_with("The methods agree on every reading.\n")
}

test "an option that's given twice takes its last value" {
  readings = """
    time,height
    2001-09-29T00:00:00Z,1.5
    2001-09-30T00:00:00Z,3
    2001-10-01T00:00:00Z,5
    2001-10-02T00:00:01Z,0.5
    2001-10-02T12:00:01Z,1
    """
  expected = """
    Readings: 5, from 2001-09-29 to 2001-10-02
    Beyond the table: 2 by the old method, 2 by the new
    An e marks an estimate: a figure that uses a reading beyond the table.

    Flood peaks, in m3/s: the highest flow of each water year (October to September)
    Rank  Was  Move  Year    Old date  Old peak      New date  New peak    Change
       1    1        2002  2001-10-01   220.000 e  2001-10-01   250.000 e  +13.6% e
       2    2        2001  2001-09-30   100.000    2001-09-30    90.000    -10.0%

    Volumes, in m3, over the days that the readings cover
    Year  Days  Old volume    New volume    Change
    2001   1.5   9,720,000     8,748,000    -10.0%
    2002   1.0   9,720,000 e  11,070,000 e  +13.9% e
     All   2.5  19,440,000 e  19,818,000 e   +1.9% e

    Largest differences in m3/s: the worst reading in each stretch of a table
         Table     Stretch                  Time  Height  Shift  Old flow    New flow    Change
    2000-10-01  over 4.000  2001-10-01T00:00:00Z   5.000  0.000   220.000 e   250.000 e  +13.6% e

    Largest differences in percent: the worst reading in each stretch of a table
         Table      Stretch                  Time  Height  Shift  Old flow    New flow    Change
    2000-10-01  under 1.000  2001-10-02T00:00:01Z   0.500  0.000     0.000 e     2.500 e  from 0 e

    """
  files = Files { ratings: square_law, readings }
  expect run_tool("compare ratings readings --top 3 --max-gap 24h --top 1", files)
    == CommandResult { stdout: expected }
}
