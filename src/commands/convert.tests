// The flows that `convert` lists.
import server/scenarios { CommandResult }
import ../main { Files, dredged, run_tool, six_rows, usual_files }

with scenarios

test "convert lists both flows of each reading, and what they rest on" {
  expected = """
    time,height,table,shift,old_flow,old_basis,new_flow,new_basis
    2000-06-01T00:00:00Z,1.000,2000-01-01,0.000,10.000,table,10.000,table
    2000-06-01T04:00:00.250Z,2.000,2000-01-01,0.000,60.000,table,40.000,table
    2001-01-06T00:00:00Z,2.000,2000-01-01,0.250,60.000,table,50.625,table
    2001-06-01T00:00:00Z,3.600,2000-01-01,0.500,140.000,table,168.100,estimate
    2002-10-01T00:00:00Z,0.500,2002-10-01,0.000,0.000,estimate,3.750,estimate

    """
  expect run_tool("convert ratings {each("readings", "-")} --corrections corrections", usual_files)
    == CommandResult { stdout: expected }
}

test "a spreadsheet's ratings are read, and a reading's table goes by its time in UTC" {
  ratings = "\u{feff}Flow, From ,Height,Note\r\n"
    + "15,2002-10-01 00:00:00,1,\"new weir, left bank\"\r\n"
    + "10,2000-10-01,1,\r\n"
    + "240,2002-10-01 00:00:00,4,\r\n"
    + "160,2000-10-01,4,\"silt\r\nand gravel\"\r\n"
  readings = """
    height,time
    2,2002-10-01T01:59:59.25+02:00
    2,2002-09-30T16:00:00-08:00
    3,2002-10-01T06:00:00Z
    """
  expected = """
    time,height,table,shift,old_flow,old_basis,new_flow,new_basis
    2002-09-30T23:59:59.250Z,2.000,2000-10-01,0.000,60.000,table,40.000,table
    2002-10-01T00:00:00Z,2.000,2002-10-01,0.000,90.000,table,60.000,table
    2002-10-01T06:00:00Z,3.000,2002-10-01,0.000,165.000,table,135.000,table

    """
  files = Files { ratings, readings }
  expect run_tool("convert ratings -", files) == CommandResult { stdout: expected }
}

// Beyond the table

test "floods go on rising above a table whose last two rows list the same flow" {
  ratings = """
    from,height,flow
    2000-10-01,1,10
    2000-10-01,2,40
    2000-10-01,3.99,160
    2000-10-01,4,160
    """
  readings = """
    time,height
    2001-01-01T00:00:00Z,3.995
    2001-01-02T00:00:00Z,4
    2001-01-03T00:00:00Z,5
    2001-01-04T00:00:00Z,6
    """
  expected = """
    time,height,table,shift,old_flow,old_basis,new_flow,new_basis
    2001-01-01T00:00:00Z,3.995,2000-10-01,0.000,160.000,table,160.000,table
    2001-01-02T00:00:00Z,4.000,2000-10-01,0.000,160.000,table,160.000,table
    2001-01-03T00:00:00Z,5.000,2000-10-01,0.000,160.000,estimate,250.000,estimate
    2001-01-04T00:00:00Z,6.000,2000-10-01,0.000,160.000,estimate,360.000,estimate

    """
  files = Files { ratings, readings }
  expect run_tool("convert ratings -", files) == CommandResult { stdout: expected }
}

test "the flow falls away to the dry height, though the lowest two rows are level" {
  ratings = """
    from,height,flow
    2000-10-01,0.2,0
    2000-10-01,1.2,10
    2000-10-01,1.3,10
    2000-10-01,2.2,40
    """
  readings = """
    time,height
    2001-01-01T00:00:00Z,0.2
    2001-01-02T00:00:00Z,0.201
    2001-01-03T00:00:00Z,0.7
    2001-01-04T00:00:00Z,1.2
    2001-01-05T00:00:00Z,1.25
    """
  expected = """
    time,height,table,shift,old_flow,old_basis,new_flow,new_basis
    2001-01-01T00:00:00Z,0.200,2000-10-01,0.000,0.000,table,0.000,table
    2001-01-02T00:00:00Z,0.201,2000-10-01,0.000,0.010,table,0.000,table
    2001-01-03T00:00:00Z,0.700,2000-10-01,0.000,5.000,table,2.500,table
    2001-01-04T00:00:00Z,1.200,2000-10-01,0.000,10.000,table,10.000,table
    2001-01-05T00:00:00Z,1.250,2000-10-01,0.000,10.000,table,10.000,table

    """
  files = Files { ratings, readings }
  expect run_tool("convert ratings -", files) == CommandResult { stdout: expected }
}

test "beyond either end, a row that differs by exactly a tenth counts" {
  ratings = """
    from,height,flow
    2000-10-01,1,10
    2000-10-01,1.05,10.999
    2000-10-01,1.1,11
    2000-10-01,2,40
    2000-10-01,3.6,90
    2000-10-01,3.9,90.001
    2000-10-01,4,100
    """
  readings = """
    time,height
    2001-01-01T00:00:00Z,0.5
    2001-01-02T00:00:00Z,1.05
    2001-01-03T00:00:00Z,3.9
    2001-01-04T00:00:00Z,5
    """
  expected = """
    time,height,table,shift,old_flow,old_basis,new_flow,new_basis
    2001-01-01T00:00:00Z,0.500,2000-10-01,0.000,0.010,estimate,5.000,estimate
    2001-01-02T00:00:00Z,1.050,2000-10-01,0.000,10.999,table,10.999,table
    2001-01-03T00:00:00Z,3.900,2000-10-01,0.000,90.001,table,90.001,table
    2001-01-04T00:00:00Z,5.000,2000-10-01,0.000,199.990,estimate,125.000,estimate

    """
  files = Files { ratings, readings }
  expect run_tool("convert ratings -", files) == CommandResult { stdout: expected }
}

test "if no row differs by a tenth, the curve goes through the two ends" {
  ratings = """
    from,height,flow
    2000-10-01,2,100
    2000-10-01,2.05,101
    2000-10-01,2.1,105
    """
  readings = """
    time,height
    2001-01-01T00:00:00Z,1
    2001-01-02T00:00:00Z,2.05
    2001-01-03T00:00:00Z,4.2
    2001-01-04T00:00:00Z,2.1
    """
  corrections = """
    begins,complete,shift
    2001-01-04,2001-01-04,0.9
    """
  expected = """
    time,height,table,shift,old_flow,old_basis,new_flow,new_basis
    2001-01-01T00:00:00Z,1.000,2000-10-01,0.000,80.000,estimate,50.000,estimate
    2001-01-02T00:00:00Z,2.050,2000-10-01,0.000,101.000,table,101.000,table
    2001-01-03T00:00:00Z,4.200,2000-10-01,0.000,273.000,estimate,210.000,estimate
    2001-01-04T00:00:00Z,2.100,2000-10-01,0.900,105.000,table,150.000,estimate

    """
  files = Files { ratings, readings, corrections }
  expect run_tool("convert ratings - --corrections corrections", files)
    == CommandResult { stdout: expected }
}

test "a reading just 20 m beyond its table is an estimate, however it's corrected" {
  ratings = """
    from,height,flow
    2000-10-01,250,0
    2000-10-01,251,10
    2000-10-01,254,160
    2004-03-01,5,25
    2004-03-01,10,100
    """
  readings = """
    time,height
    2001-01-01T00:00:00Z,252
    2001-01-02T00:00:00Z,230
    2001-01-03T00:00:00Z,274
    2005-01-01T00:00:00Z,7
    2005-01-02T00:00:00Z,-15
    2005-01-03T00:00:00Z,30
    """
  expected = """
    time,height,table,shift,old_flow,old_basis,new_flow,new_basis
    2001-01-01T00:00:00Z,252.000,2000-10-01,0.000,60.000,table,40.000,table
    2001-01-02T00:00:00Z,230.000,2000-10-01,0.000,0.000,estimate,0.000,estimate
    2001-01-03T00:00:00Z,274.000,2000-10-01,0.000,1160.000,estimate,5760.000,estimate
    2005-01-01T00:00:00Z,7.000,2004-03-01,0.000,55.000,table,49.000,table
    2005-01-02T00:00:00Z,-15.000,2004-03-01,0.000,0.000,estimate,0.000,estimate
    2005-01-03T00:00:00Z,30.000,2004-03-01,1.000,400.000,estimate,961.000,estimate

    """
  corrections = "begins,complete,shift\n2005-01-03,2005-01-03,1\n"
  files = Files { ratings, readings, corrections }
  expect run_tool("convert ratings - --corrections corrections", files)
    == CommandResult { stdout: expected }
}

// Corrections

test "a correction phases in, and ends when the next one or a new table takes over" {
  ratings = """
    from,height,flow
    2000-10-01,1,10
    2000-10-01,2,40
    2000-10-01,4,160
    2001-06-06,1,20
    2001-06-06,4,320
    """
  readings = """
    time,height
    2001-01-06T00:00:00Z,2
    2001-01-10T12:00:00Z,2
    2001-01-11T00:00:00Z,2
    2001-06-05T00:00:00Z,2
    2001-06-06T00:00:00Z,2
    2001-06-11T00:00:00Z,2
    2001-07-06T00:00:00Z,2
    """
  corrections = """
    begins,complete,shift
    2001-01-01,2001-01-11,0.2
    2001-01-11,2001-01-11,-0.1
    2001-06-01,2001-06-11,0.4
    2001-07-01,2001-07-11,0.2
    """
  expected = """
    time,height,table,shift,old_flow,old_basis,new_flow,new_basis
    2001-01-06T00:00:00Z,2.000,2000-10-01,0.100,40.000,table,44.100,table
    2001-01-10T12:00:00Z,2.000,2000-10-01,0.190,40.000,table,47.961,table
    2001-01-11T00:00:00Z,2.000,2000-10-01,-0.100,40.000,table,36.100,table
    2001-06-05T00:00:00Z,2.000,2000-10-01,0.100,40.000,table,44.100,table
    2001-06-06T00:00:00Z,2.000,2001-06-06,0.000,120.000,table,80.000,table
    2001-06-11T00:00:00Z,2.000,2001-06-06,0.000,120.000,table,80.000,table
    2001-07-06T00:00:00Z,2.000,2001-06-06,0.100,120.000,table,88.200,table

    """
  files = Files { ratings, readings, corrections }
  expect run_tool("convert ratings readings --corrections corrections", files)
    == CommandResult { stdout: expected }
}

type Day = Int where 1 <= it <= 9

// There's a reading each midnight, and each correction has a shift of its own.
test "a correction is whole on its last day, unless it's superseded or the file is refused" (
  table_days: (Day, Day),
  drawn_days: [Day; 4],
) {
  starts = Set.of([table_days.0, table_days.1])
  first_start = min(table_days.0, table_days.1)
  days = drawn_days.sorted()
  entries = [(days[0], days[1], "0.100"), (days[2], days[3], "0.200")]

  var ratings = "from,height,flow\n"
  var corrections = "begins,complete,shift\n"
  var readings = "time,height\n"
  for day in starts { ratings.add("2000-01-0{day},1,10\n2000-01-0{day},4,160\n") }
  for (begins, complete, shift) in entries {
    corrections.add("2000-01-0{begins},2000-01-0{complete},{shift}\n")
  }

  for day in first_start..=9 { readings.add("2000-01-0{day}T00:00:00Z,2\n") }

  files = Files { ratings, readings, corrections }
  outcome = run_tool("convert ratings - --corrections corrections", files)
  if outcome.exit_code != 0 {
    expect outcome.exit_code == 1 and (days[0] < first_start or days[0] == days[3])
    return
  }

  lines = outcome.stdout.lines()[1..]
  for at, (begins, complete, shift) in entries {
    has_table = starts.any(start => start <= begins)
    is_superseded = (has_table and starts.any(start => begins < start <= complete))
      or (at == 0 and complete == days[3])
    expect is_superseded
      or lines.any(
        line => line.starts_with("2000-01-0{complete}") and line.split(',').get(3) == shift
      )
  }
}

// Fades

test "a correction fades out between its two heights" {
  readings = """
    time,height
    2009-03-01T00:00:00Z,0.62
    2009-03-01T01:00:00Z,1.5
    2009-03-01T02:00:00Z,2.0
    2009-03-01T03:00:00Z,2.5
    2009-03-01T04:00:00Z,3.0
    2009-03-01T05:00:00Z,3.5
    2009-03-01T06:00:00Z,5.0
    2009-03-01T07:00:00Z,5.2
    """
  expected = """
    time,height,table,shift,old_flow,old_basis,new_flow,new_basis
    2009-03-01T00:00:00Z,0.620,2005-10-01,0.180,6.076,table,8.680,table
    2009-03-01T01:00:00Z,1.500,2005-10-01,0.180,35.500,table,44.922,table
    2009-03-01T02:00:00Z,2.000,2005-10-01,0.135,67.750,table,73.076,table
    2009-03-01T03:00:00Z,2.500,2005-10-01,0.090,100.000,table,107.241,table
    2009-03-01T04:00:00Z,3.000,2005-10-01,0.045,146.500,table,147.301,table
    2009-03-01T05:00:00Z,3.500,2005-10-01,0.000,193.000,table,193.000,table
    2009-03-01T06:00:00Z,5.000,2005-10-01,0.000,491.000,table,491.000,table
    2009-03-01T07:00:00Z,5.200,2005-10-01,0.000,530.733,estimate,543.579,estimate

    """
  files = Files { ratings: six_rows, readings, corrections: dredged }
  expect run_tool("convert ratings - --corrections corrections", files)
    == CommandResult { stdout: expected }
}

test "a faded shift is rounded, with a half going away from zero" {
  corrections = """
    begins,complete,shift,fade_from,fade_to
    2006-01-01,2006-01-01,0.15,1,3
    2007-01-01,2007-01-01,-0.15,1,3
    """
  readings = """
    time,height
    2006-06-01T00:00:00Z,1.1
    2006-06-01T01:00:00Z,2.94
    2006-06-01T02:00:00Z,2.98
    2006-06-01T03:00:00Z,2.999
    2007-06-01T00:00:00Z,1.1
    2007-06-01T01:00:00Z,2.94
    2007-06-01T02:00:00Z,2.98
    2007-06-01T03:00:00Z,2.999
    """
  expected = """
    time,height,table,shift,old_flow,old_basis,new_flow,new_basis
    2006-06-01T00:00:00Z,1.100,2005-10-01,0.143,20.174,table,23.767,table
    2006-06-01T01:00:00Z,2.940,2005-10-01,0.005,140.920,table,138.008,table
    2006-06-01T02:00:00Z,2.980,2005-10-01,0.002,144.640,table,141.415,table
    2006-06-01T03:00:00Z,2.999,2005-10-01,0.000,146.407,table,142.992,table
    2007-06-01T00:00:00Z,1.100,2005-10-01,-0.143,20.174,table,13.256,table
    2007-06-01T01:00:00Z,2.940,2005-10-01,-0.005,140.920,table,137.093,table
    2007-06-01T02:00:00Z,2.980,2005-10-01,-0.002,144.640,table,141.044,table
    2007-06-01T03:00:00Z,2.999,2005-10-01,0.000,146.407,table,142.992,table

    """
  files = Files { ratings: six_rows, readings, corrections }
  expect run_tool("convert ratings - --corrections corrections", files)
    == CommandResult { stdout: expected }
}

test "each correction has its own fade as one gives way to the next" {
  corrections = """
    begins,complete,shift,fade_from,fade_to
    2006-01-01,2006-01-11,0.2,1,3
    2006-03-01,2006-03-11,-0.12,2,4
    2006-05-01,2006-05-11,0.1,,
    """
  readings = """
    time,height
    2006-01-06T00:00:00Z,2.0
    2006-02-01T00:00:00Z,2.0
    2006-03-01T00:00:00Z,2.0
    2006-03-03T00:00:00Z,3.0
    2006-03-06T00:00:00Z,2.0
    2006-03-11T00:00:00Z,3.0
    2006-05-05T00:00:00Z,4.5
    2006-05-06T00:00:00Z,2.5
    2006-05-11T00:00:00Z,4.5
    """
  expected = """
    time,height,table,shift,old_flow,old_basis,new_flow,new_basis
    2006-01-06T00:00:00Z,2.000,2005-10-01,0.050,67.750,table,67.354,table
    2006-02-01T00:00:00Z,2.000,2005-10-01,0.100,67.750,table,70.695,table
    2006-03-01T00:00:00Z,2.000,2005-10-01,0.100,67.750,table,70.695,table
    2006-03-03T00:00:00Z,3.000,2005-10-01,-0.012,146.500,table,141.971,table
    2006-03-06T00:00:00Z,2.000,2005-10-01,-0.010,67.750,table,63.441,table
    2006-03-11T00:00:00Z,3.000,2005-10-01,-0.060,146.500,table,137.550,table
    2006-05-05T00:00:00Z,4.500,2005-10-01,0.040,391.667,table,381.989,table
    2006-05-06T00:00:00Z,2.500,2005-10-01,0.005,100.000,table,100.396,table
    2006-05-11T00:00:00Z,4.500,2005-10-01,0.100,391.667,table,395.285,table

    """
  files = Files { ratings: six_rows, readings, corrections }
  expect run_tool("convert ratings - --corrections corrections", files)
    == CommandResult { stdout: expected }
}

test "the faded shift decides whether a height is beyond the table" {
  ratings = """
    {six_rows}
    2010-01-01,0.35,0
    2010-01-01,1.00,8.82
    2010-01-01,2.40,78.2
    """
  corrections = """
    note,fade_to,begins,complete,fade_from,shift
    dredged,6,2008-12-01,2009-02-01,2,0.3
    """
  readings = """
    time,height
    2009-12-31T00:00:00Z,4.8
    2009-12-31T01:00:00Z,4.9
    2009-12-31T02:00:00Z,4.95
    2009-12-31T03:00:00Z,6.0
    2010-01-01T00:00:00Z,1.0
    """
  expected = """
    time,height,table,shift,old_flow,old_basis,new_flow,new_basis
    2009-12-31T00:00:00Z,4.800,2005-10-01,0.090,451.267,table,463.437,table
    2009-12-31T01:00:00Z,4.900,2005-10-01,0.083,471.133,table,486.678,table
    2009-12-31T02:00:00Z,4.950,2005-10-01,0.079,481.067,table,498.426,estimate
    2009-12-31T03:00:00Z,6.000,2005-10-01,0.000,689.667,estimate,786.855,estimate
    2010-01-01T00:00:00Z,1.000,2010-01-01,0.000,8.820,table,8.820,table

    """
  files = Files { ratings, readings, corrections }
  expect run_tool("convert ratings - --corrections corrections", files)
    == CommandResult { stdout: expected }
}

test "a fade's headings may have capitals, and notes and readings may mention fades" {
  corrections = """
    begins,complete,shift,Fade_From,FADE_TO,note
    2008-12-01,2009-02-01,0.18,1.5,3.5,"dredged\rfades in a flood"
    """
  readings = """
    time,height,signal fade
    2010-01-01T00:00:00-08:00,2.5,no
    2010-01-01T09:00:00Z,4.5,yes
    """
  expected = """
    time,height,table,shift,old_flow,old_basis,new_flow,new_basis
    2010-01-01T08:00:00Z,2.500,2005-10-01,0.090,100.000,table,107.241,table
    2010-01-01T09:00:00Z,4.500,2005-10-01,0.000,391.667,table,373.275,table

    """
  files = Files { ratings: six_rows, readings, corrections }
  expect run_tool("convert ratings - --corrections corrections", files)
    == CommandResult { stdout: expected }
}
