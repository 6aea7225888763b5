// What `floods` lists, and its options.
import server/scenarios { CommandResult }
import ../main { Files, dredged, run_tool, six_rows, square_law }

with scenarios

const flood_header = """
  start,end,cover,old_time,old_peak,old_basis,old_rank,old_years,old_excess,old_excess_basis,new_time,new_peak,new_basis,new_rank,new_years,new_excess,new_excess_basis

  """

// Where floods begin and end

test "by default, high readings 120 hours apart are one flood, and no further" {
  readings = """
    time,height
    2001-01-01T00:00:00Z,1
    2001-01-02T00:00:00Z,3
    2001-01-03T00:00:00Z,1
    2001-01-04T00:00:00Z,1
    2001-01-05T00:00:00Z,1
    2001-01-06T00:00:00Z,1
    2001-01-07T00:00:00Z,4
    2001-01-08T00:00:00Z,1
    2001-01-09T00:00:00Z,1
    2001-01-10T00:00:00Z,1
    2001-01-11T00:00:00Z,1
    2001-01-12T00:00:01Z,3.5
    2001-01-13T00:00:00Z,1
    """
  expected = """
    2001-01-02T00:00:00Z,2001-01-07T00:00:00Z,whole,2001-01-07T00:00:00Z,160.000,table,1,0.03,13824000,table,2001-01-07T00:00:00Z,160.000,table,1,0.03,12960000,table
    2001-01-12T00:00:01Z,2001-01-12T00:00:01Z,whole,2001-01-12T00:00:01Z,130.000,table,2,0.02,6912000,table,2001-01-12T00:00:01Z,122.500,table,2,0.02,6264000,table

    """
  files = Files { ratings: square_law, readings }
  expect run_tool("floods ratings - --threshold 50", files)
    == CommandResult { stdout: flood_header + expected }
}

test "--apart splits floods but not neighbours, and half a cubic metre goes up" {
  readings = """
    time,height
    2001-01-01T00:00:00Z,1
    2001-01-02T00:00:00Z,3
    2001-01-03T00:00:00Z,4
    2001-01-04T00:00:00Z,1
    2001-01-05T00:00:00Z,3
    2001-01-06T00:00:00Z,1
    2001-02-01T00:00:00Z,1
    2001-02-01T00:00:01Z,2
    2001-02-01T00:00:02Z,1
    """
  expected = """
    2001-01-02T00:00:00Z,2001-01-03T00:00:00Z,whole,2001-01-03T00:00:00Z,160.000,table,1,0.01,15984000,table,2001-01-03T00:00:00Z,160.000,table,1,0.01,15120000,table
    2001-01-05T00:00:00Z,2001-01-05T00:00:00Z,whole,2001-01-05T00:00:00Z,100.000,table,2,0.01,5400000,table,2001-01-05T00:00:00Z,90.000,table,2,0.01,4536000,table
    2001-02-01T00:00:01Z,2001-02-01T00:00:01Z,whole,2001-02-01T00:00:01Z,40.000,table,3,0.00,3,table,2001-02-01T00:00:01Z,40.000,table,3,0.00,3,table

    """
  files = Files { ratings: square_law, readings }
  expect run_tool("floods ratings - --threshold 37.5 --apart 12h", files)
    == CommandResult { stdout: flood_header + expected }
}

// Without the correction, the five days at 2.9 m would be under the threshold by both methods.
test "a correction can join two floods, for the old method too" {
  readings = """
    time,height
    2001-01-01T00:00:00Z,1
    2001-01-02T00:00:00Z,3.8
    2001-01-03T00:00:00Z,2.9
    2001-01-04T00:00:00Z,2.9
    2001-01-05T00:00:00Z,2.9
    2001-01-06T00:00:00Z,2.9
    2001-01-07T00:00:00Z,2.9
    2001-01-08T00:00:00Z,3.6
    2001-01-09T00:00:00Z,1
    """
  corrections = """
    begins,complete,shift
    2000-12-01,2000-12-01,0.3
    """
  expected = """
    2001-01-02T00:00:00Z,2001-01-08T00:00:00Z,whole,2001-01-02T00:00:00Z,148.000,table,1,0.02,7257600,table,2001-01-02T00:00:00Z,168.100,estimate,1,0.02,11422080,estimate

    """
  files = Files { ratings: square_law, readings, corrections }
  expect run_tool("floods ratings readings --corrections corrections --threshold 100", files)
    == CommandResult { stdout: flood_header + expected }
}

test "a flood beside a gap or at an end of the record is partial" {
  readings = """
    time,height
    2001-01-01T00:00:00Z,3.9
    2001-01-02T00:00:00Z,1
    2001-01-10T00:00:00Z,1
    2001-01-11T00:00:00Z,3.8
    2001-01-14T00:00:00Z,3
    2001-01-15T00:00:00Z,1
    2001-02-01T00:00:00Z,1
    2001-02-03T00:00:00Z,3.7
    2001-02-05T00:00:00Z,1
    2001-03-01T00:00:00Z,3.6
    2001-03-02T00:00:00Z,1
    2001-03-31T00:00:00Z,1
    2001-04-01T00:00:00Z,3.5
    2001-04-03T00:00:01Z,1
    2001-04-30T00:00:00Z,1
    2001-05-01T00:00:00Z,3.4
    """
  expected = """
    2001-01-01T00:00:00Z,2001-01-01T00:00:00Z,partial,2001-01-01T00:00:00Z,154.000,table,1,0.03,4492800,table,2001-01-01T00:00:00Z,152.100,table,1,0.03,4410720,table
    2001-01-11T00:00:00Z,2001-01-14T00:00:00Z,partial,2001-01-11T00:00:00Z,148.000,table,2,0.01,6393600,table,2001-01-11T00:00:00Z,144.400,table,2,0.01,5806080,table
    2001-02-03T00:00:00Z,2001-02-03T00:00:00Z,whole,2001-02-03T00:00:00Z,142.000,table,3,0.01,15897600,table,2001-02-03T00:00:00Z,136.900,table,3,0.01,15016320,table
    2001-03-01T00:00:00Z,2001-03-01T00:00:00Z,partial,2001-03-01T00:00:00Z,136.000,table,4,0.01,3715200,table,2001-03-01T00:00:00Z,129.600,table,4,0.01,3438720,table
    2001-04-01T00:00:00Z,2001-04-01T00:00:00Z,partial,2001-04-01T00:00:00Z,130.000,table,5,0.01,3456000,table,2001-04-01T00:00:00Z,122.500,table,5,0.01,3132000,table
    2001-05-01T00:00:00Z,2001-05-01T00:00:00Z,partial,2001-05-01T00:00:00Z,124.000,table,6,0.00,3196800,table,2001-05-01T00:00:00Z,115.600,table,6,0.00,2833920,table

    """
  files = Files { ratings: square_law, readings }
  expect run_tool("floods ratings - --threshold 50", files)
    == CommandResult { stdout: flood_header + expected }
}

// Their figures and ranks

test "each method ranks the floods that reach the threshold by its own flows" {
  corrections = """
    begins,complete,shift
    2002-10-01,2003-01-01,0.5
    """
  readings = """
    time,height
    2001-01-01T00:00:00Z,1
    2001-02-01T00:00:00Z,3.2
    2001-03-01T00:00:00Z,1
    2002-02-01T00:00:00Z,2.2
    2002-03-01T00:00:00Z,1
    2003-02-01T00:00:00Z,3
    2003-03-01T00:00:00Z,1
    2004-02-01T00:00:00Z,2
    2004-03-01T00:00:00Z,1
    2005-01-01T00:00:00Z,1
    """
  expected = """
    2003-02-01T00:00:00Z,2003-02-01T00:00:00Z,whole,2003-02-01T00:00:00Z,100.000,table,2,2.00,788400000,table,2003-02-01T00:00:00Z,122.500,table,1,4.00,1143180000,table
    2001-02-01T00:00:00Z,2001-02-01T00:00:00Z,whole,2001-02-01T00:00:00Z,112.000,table,1,4.00,158025600,table,2001-02-01T00:00:00Z,102.400,table,2,2.00,133557120,table
    2004-02-01T00:00:00Z,2004-02-01T00:00:00Z,whole,2004-02-01T00:00:00Z,40.000,table,,,0,table,2004-02-01T00:00:00Z,62.500,table,3,1.33,197640000,table
    2002-02-01T00:00:00Z,2002-02-01T00:00:00Z,whole,2002-02-01T00:00:00Z,52.000,table,3,1.33,31536000,table,2002-02-01T00:00:00Z,48.400,table,,,0,table

    """
  files = Files { ratings: square_law, readings, corrections }
  expect run_tool(
    "floods ratings - --corrections corrections --threshold 50 --max-gap 9000h",
    files,
  ) == CommandResult { stdout: flood_header + expected }
}

test "equal floods share a rank, and one that just reaches the threshold counts" {
  readings = """
    time,height
    2001-01-01T00:00:00Z,1
    2001-04-11T00:00:00Z,2
    2001-07-20T00:00:00Z,1
    2001-10-28T00:00:00Z,4
    2002-02-05T00:00:00Z,4
    2002-05-16T00:00:00Z,1
    2002-08-24T00:00:00Z,3
    2002-12-02T00:00:00Z,1
    2003-03-12T00:00:00Z,4
    2003-06-20T00:00:00Z,1
    2003-09-28T00:00:00Z,1.999
    2004-01-06T00:00:00Z,1
    """
  expected = """
    2001-10-28T00:00:00Z,2002-02-05T00:00:00Z,whole,2001-10-28T00:00:00Z,160.000,table,1,1.51,2073600000,table,2001-10-28T00:00:00Z,160.000,table,1,1.51,2073600000,table
    2003-03-12T00:00:00Z,2003-03-12T00:00:00Z,whole,2003-03-12T00:00:00Z,160.000,table,1,1.51,1036800000,table,2003-03-12T00:00:00Z,160.000,table,1,1.51,1036800000,table
    2002-08-24T00:00:00Z,2002-08-24T00:00:00Z,whole,2002-08-24T00:00:00Z,100.000,table,3,1.00,518400000,table,2002-08-24T00:00:00Z,90.000,table,3,1.00,432000000,table
    2001-04-11T00:00:00Z,2001-04-11T00:00:00Z,whole,2001-04-11T00:00:00Z,40.000,table,4,0.75,0,table,2001-04-11T00:00:00Z,40.000,table,4,0.75,0,table

    """
  files = Files { ratings: square_law, readings }
  expect run_tool("floods ratings - --threshold 40 --max-gap 2400h", files)
    == CommandResult { stdout: flood_header + expected }
}

test "a flood's marks come from its own readings, across a new year and table" {
  ratings = """
    from,height,flow
    2000-10-01,1,10
    2000-10-01,2,40
    2000-10-01,3,90
    2001-10-01,1,10
    2001-10-01,2,40
    2001-10-01,6,360
    """
  corrections = """
    begins,complete,shift
    2002-01-01,2002-01-01,0.2
    """
  readings = """
    time,height
    2001-09-29T00:00:00Z,1
    2001-09-30T00:00:00Z,4
    2001-10-01T00:00:00Z,5
    2001-10-02T00:00:00Z,1
    2001-11-01T00:00:00Z,1
    2001-11-02T00:00:00Z,3
    2001-11-03T00:00:00Z,0.5
    2001-11-04T00:00:00Z,4
    2001-11-05T00:00:00Z,1
    2001-12-01T00:00:00Z,0.5
    2001-12-02T00:00:00Z,3
    2001-12-03T00:00:00Z,0.5
    2002-01-01T00:00:00Z,1
    2002-01-02T00:00:00Z,5.9
    2002-01-03T00:00:00Z,1
    """
  expected = """
    2002-01-02T00:00:00Z,2002-01-02T00:00:00Z,whole,2002-01-02T00:00:00Z,352.000,table,1,0.03,26092800,table,2002-01-02T00:00:00Z,372.100,estimate,1,0.03,27829440,estimate
    2001-09-30T00:00:00Z,2001-10-01T00:00:00Z,whole,2001-10-01T00:00:00Z,280.000,estimate,2,0.02,27648000,estimate,2001-10-01T00:00:00Z,250.000,estimate,2,0.02,26784000,estimate
    2001-11-02T00:00:00Z,2001-11-04T00:00:00Z,whole,2001-11-04T00:00:00Z,200.000,table,3,0.01,19008000,estimate,2001-11-04T00:00:00Z,160.000,table,3,0.01,12960000,estimate
    2001-12-02T00:00:00Z,2001-12-02T00:00:00Z,whole,2001-12-02T00:00:00Z,120.000,table,4,0.01,6048000,table,2001-12-02T00:00:00Z,90.000,table,4,0.01,3456000,table

    """
  files = Files { ratings, readings, corrections }
  expect run_tool("floods ratings - --corrections corrections --threshold 50", files)
    == CommandResult { stdout: flood_header + expected }
}

test "floods uses the faded shifts" {
  readings = """
    time,height
    2008-01-12T00:00:00Z,2.0
    2008-01-12T01:00:00Z,3.6
    2008-01-12T02:00:00Z,2.0
    2009-03-30T00:00:00Z,2.0
    2009-03-30T01:00:00Z,3.0
    2009-03-30T02:00:00Z,3.5
    2009-03-30T03:00:00Z,2.0
    2009-07-11T00:00:00Z,2.0
    2009-07-11T01:00:00Z,3.05
    2009-07-11T02:00:00Z,2.0
    2010-02-09T00:00:00Z,2.0
    2010-02-09T01:00:00Z,2.95
    2010-02-09T02:00:00Z,2.0
    """
  expected = """
    2008-01-12T01:00:00Z,2008-01-12T01:00:00Z,whole,2008-01-12T01:00:00Z,212.867,table,1,0.00,226321,table,2008-01-12T01:00:00Z,207.906,table,1,0.00,208462,table
    2009-03-30T02:00:00Z,2009-03-30T02:00:00Z,whole,2009-03-30T02:00:00Z,193.000,table,2,0.00,154800,table,2009-03-30T02:00:00Z,193.000,table,2,0.00,154800,table
    2009-07-11T01:00:00Z,2009-07-11T01:00:00Z,whole,2009-07-11T01:00:00Z,151.150,table,3,0.00,4140,table,2009-07-11T01:00:00Z,151.668,table,3,0.00,6005,table

    """
  files = Files { ratings: six_rows, readings, corrections: dredged }
  expect run_tool("floods ratings - --corrections corrections --threshold 150", files)
    == CommandResult { stdout: flood_header + expected }
}

// The threshold

const one_crest = """
  time,height
  2001-01-01T00:00:00Z,1
  2001-01-02T00:00:00Z,4
  2001-01-03T00:00:00Z,1
  """

test "with no floods or no readings, there's just the header" {
  files = Files { ratings: square_law, readings: each(one_crest, "time,height\n") }
  expect run_tool("floods ratings - --threshold 160.001", files)
    == CommandResult { stdout: flood_header }
}

test "--threshold is needed, above zero, and written as a table's flows are" {
  files = Files { ratings: square_law, readings: one_crest }
  for flow in ["0", "-1", "0.0001", "50.0001", "5e1", "1,000", "100000000.001", "nan", ""] {
    outcome = run_tool("floods ratings - --threshold={flow}", files)
    expect outcome.exit_code == 2 and outcome.stdout.is_empty()
    expect outcome.stderr.contains("threshold")
  }

  for flow in ["0.001", ".5", "5.", "+50", "050", "50.0000", "100000000"] {
    expect run_tool("floods ratings - --threshold {flow}", files).exit_code == 0
  }

  expect run_tool("floods ratings -", files).exit_code == 2
  expect run_tool("floods ratings - --threshold 1 --apart=-1h", files).exit_code == 2
}
