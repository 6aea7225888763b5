// Bad data stops a command with exit code 1, a message and no output.
import server/scenarios
import ../main {
  Files, dredged, error_exit, five_readings, run_tool, scoured, six_rows, square_law, two_tables,
  usual_files,
}

with scenarios

// Its curve passes the greatest flow within a metre of its top.
const steep = "from,height,flow\n2000-01-01,1,10\n2000-01-01,2,10000000"

// Every command has to refuse the files as bad data, with this message and no output.
fn expect_refused(files: Files, message: Str) {
  command = each("convert", "compare", "floods --threshold 200")
  expect run_tool("{command} ratings - --corrections corrections", files) == error_exit(1, message)
}

// Any file

test "a file is refused if it lacks a column, or isn't UTF-8" {
  expect run_tool("convert readings readings", usual_files)
    == error_exit(1, "readings: there's no column named from")
  expect run_tool("convert ratings readings", Files { ratings: two_tables, readings: [0xe9] })
    == error_exit(1, "readings: the text isn't UTF-8")
}

test "ditto marks don't hide a flood behind a lone carriage return" {
  readings = "time,height,note\n2010-01-02T00:00:00Z,1,\"\r2010-01-03T00:00:00Z,6,\"\n"
  expect_refused(
    Files { ratings: six_rows, readings },
    "standard input: line 2: a quote isn't closed on its line, and takes in another line of data",
  )
}

// Changes one byte of one file, or cuts the file off there.
test "damaged input is used or refused" (position: u16, new_byte: u8?) {
  fading = "begins,complete,shift,fade_from,fade_to\n2001-01-01,2001-01-11,0.5,1.9,2.5"
  (at, corrections) = each((0, scoured), (1, scoured), (2, scoured), (2, fading))
  command = each("convert", "compare", "floods --threshold 50")
  var texts = [two_tables, five_readings, corrections].map(text => copy text.bytes)
  edit damaged = texts[at]
  offset = Int(position) % damaged.size
  if new_byte is some(byte) { damaged[offset] = byte } else { damaged.truncate(offset) }

  files = Files { ratings: texts[0], readings: texts[1], corrections: texts[2] }
  outcome = run_tool("{command} ratings readings --corrections corrections", files)
  expect outcome.exit_code == 0 or (outcome.exit_code == 1 and outcome.stdout.is_empty())
}

test "floods refuses what convert does, in the same words" {
  (operands, ratings, readings) = each(
    ("readings readings", two_tables, five_readings),
    ("ratings x", two_tables, five_readings),
    ("ratings readings --corrections ratings", two_tables, five_readings),
    ("ratings -", two_tables, "time,height\n1999-12-31T23:59:59Z,1"),
    ("ratings -", two_tables, five_readings + "\n2003-01-01T00:00:00Z,9999"),
    ("ratings -", steep, "time,height\n2003-01-01T00:00:00Z,9"),
  )

  files = Files { ratings, readings }
  outcome = run_tool("floods {operands} --threshold 1", files)
  expect outcome.exit_code != 0 and outcome == run_tool("convert {operands}", files)
}

// Ratings

test "a table that lists only one flow is refused, even if no reading uses it" {
  ratings = """
    from,height,flow
    2000-10-01,1,10
    2000-10-01,2,40
    2005-10-01,0.2,0
    2005-10-01,1,10
    2005-10-01,2,10
    """
  readings = "time,height\n2001-01-01T00:00:00Z,1.5"
  expect_refused(
    Files { ratings, readings },
    "ratings: the table from 2005-10-01 lists the same flow in every row that flows",
  )
}

test "a table that starts above 5 m needs its dry row, even if no reading uses it" {
  (lowest, highest, reading) =
    each(("251", "254", "2005-01-01T00:00:00Z,252"), ("5.001", "8", "2001-01-01T00:00:00Z,2"))
  ratings = "{square_law}\n2004-03-01,{lowest},10\n2004-03-01,{highest},160\n"
  readings = "time,height\n{reading}\n"
  expect_refused(
    Files { ratings, readings },
    "ratings: the table from 2004-03-01 starts above 5.000 m, so add a row for the dry height, with a flow of 0",
  )
}

test "a table's date doesn't lose its offset" {
  ratings = """
    from,height,flow
    2000-10-01,1,10
    2000-10-01,2,40
    2010-01-02-08:00,1,20
    2010-01-02-08:00,2,80
    """
  readings = "time,height\n2010-01-02T01:00:00Z,1\n"
  expect_refused(
    Files { ratings, readings },
    "ratings: line 4: from: a date can't have an offset, since days begin at midnight UTC",
  )
}

// Corrections

test "a correction that is older than every table is refused" {
  expect_refused(
    Files { ..usual_files, corrections: "begins,complete,shift\n1991-01-01,2001-01-11,0.5" },
    "corrections: line 2: the correction begins before every table",
  )
}

test "a correction's dates don't lose their offsets" {
  (dates, column) =
    each(("2010-01-02+10:00,2010-02-01", "begins"), ("2010-01-02,2010-02-01Z", "complete"))
  readings = "time,height\n2010-01-02T01:00:00Z,1\n"
  corrections = "begins,complete,shift\n{dates},0.1\n"
  expect_refused(
    Files { ratings: six_rows, readings, corrections },
    "corrections: line 2: {column}: a date can't have an offset, since days begin at midnight UTC",
  )
}

test "misspelled fade headings aren't ignored" {
  readings = "time,height\n2010-01-01T00:00:00Z,4.5\n"
  corrections = "begins,complete,shift,fade from,fade to\n2008-12-01,2009-02-01,0.18,1.5,3.5\n"
  expect_refused(
    Files { ratings: six_rows, readings, corrections },
    "corrections: the heading \"fade from\" has to be fade_from or fade_to, or not contain \"fade\"",
  )
}

test "a fade with a missing column is refused, with its line" {
  corrections = """
    begins,complete,shift,fade_to
    2006-01-01,2006-02-01,0.05,
    2008-12-01,2009-02-01,0.18,3.5
    """
  readings = "time,height\n2009-03-01T00:00:00Z,2.5\n"
  expect_refused(
    Files { ratings: six_rows, readings, corrections },
    "corrections: line 3: only one of fade_from and fade_to is given",
  )
}

test "a fade of no length is refused, with its line" {
  corrections = """
    begins,complete,shift,fade_from,fade_to
    2008-12-01,2009-02-01,-0.14,2.5,2.5
    """
  readings = "time,height\n2009-03-01T00:00:00Z,2.5\n"
  expect_refused(
    Files { ratings: six_rows, readings, corrections },
    "corrections: line 2: fade_to isn't above fade_from",
  )
}

// It would look up 2 m at 2.5, and 2.2 m at 2.2.
test "every command refuses a fade that would give higher water less flow" {
  corrections = "{dredged}\n2010-01-01,2010-01-01,0.5,2,2.2"
  readings = "time,height\n2010-03-01T00:00:00Z,2\n2010-03-01T01:00:00Z,2.2\n"
  expect_refused(
    Files { ratings: six_rows, readings, corrections },
    "corrections: line 3: the shift is over fade_to - fade_from, so higher water would get less flow",
  )
}

// Readings

test "a reading that is older than every table is refused" {
  expect_refused(
    Files { ratings: two_tables, readings: "time,height\n1999-12-31T23:59:59Z,1" },
    "the reading at 1999-12-31T23:59:59.000Z is older than every table",
  )
}

test "a reading whose flow would be over the limit is refused" {
  expect_refused(
    Files { ratings: steep, readings: "time,height\n2003-01-01T00:00:00Z,9" },
    "the reading at 2003-01-01T00:00:00.000Z would be over 100000000.000 m3/s",
  )
}

test "nothing is printed, even if only the last reading is refused" {
  expect_refused(
    Files { ratings: two_tables, readings: "{five_readings}\n2003-01-01T00:00:00Z,9999" },
    "the reading at 2003-01-01T00:00:00.000Z is 9999.000 m, more than 20.000 m beyond its table",
  )
}

test "a logger's code for no reading isn't taken for a height" {
  code = each("-9999.000", "99.990")
  readings = """
    time,height
    2010-01-01T00:00:00Z,1
    2010-01-01T01:00:00Z,4
    2010-01-01T02:00:00Z,{code}
    2010-01-01T03:00:00Z,4
    2010-01-01T04:00:00Z,1
    """
  expect_refused(
    Files { ratings: six_rows, readings },
    "the reading at 2010-01-01T02:00:00.000Z is {code} m, more than 20.000 m beyond its table",
  )
}

// The correction would bring it within 20 m, and the later table reaches higher.
test "a reading is too far out by its own table, and its height as read" {
  ratings = "{six_rows}\n2016-03-01,0.35,0\n2016-03-01,1,8.82\n2016-03-01,9,1500\n"
  readings =
    "time,height\n2010-01-01T00:00:00Z,2\n2010-01-01T06:00:00Z,25.001\n2010-01-01T12:00:00Z,2\n"
  corrections = "begins,complete,shift\n2009-01-01,2009-01-01,-0.5\n"
  expect_refused(
    Files { ratings, readings, corrections },
    "the reading at 2010-01-01T06:00:00.000Z is 25.001 m, more than 20.000 m beyond its table",
  )
}
