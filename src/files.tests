import ./samples { date, table_of }

// The message with which a file is refused, or else "accepted".
pub fn verdict<T>(parse: fn() -> T fails BadFile) -> Text {
  _ = parse() catch bad { return "{bad}" }
  "accepted"
}

fn readings_verdict(lines: Str) -> Text { verdict(() => parse_readings("time,height\n{lines}")) }

fn parse_with_one_table(text: Str) -> Schedule {
  table = table_of([(1, 5), (2, 9)]) catch _ { panic("the table has no flaw") }
  parse_corrections(text, [table])
}

const three_ratings = "from,height,flow\n2000-01-01,1,5\n2000-01-01,2,6\n2000-01-01,3,7"

const three_corrections = """
  begins,complete,shift
  2000-01-01,2000-01-02,1
  2000-02-01,2000-02-02,2
  2000-03-01,2000-03-02,3
  """

pub const three_readings = """
  height, time
  1, 2000-01-01T00:00:00Z
  2, +002000-01-02T00:00:00Z
  3, 2000-01-03T00:00Z
  """

pub table FileKind | plain: Str {
  ratings          | three_ratings
  corrections      | three_corrections
  readings         | three_readings
}

pub type Contents = tables(List<Table>) | schedule(Schedule) | readings(List<Reading>)

pub fn FileKind.parse(self, text: Str) -> Contents {
  match self {
    :ratings => :tables(parse_tables(text))
    :corrections => :schedule(parse_with_one_table(text))
    :readings => :readings(parse_readings(text))
  }
}

pub type NoteColumn = Int where 0 <= it <= 2

// Adds a column to a file, with the first note as its heading.
// `ending` is for the lines that end inside quotes.
pub fn with_notes(plain: Str, column: NoteColumn, notes: [Text], ending: Str = "\n") -> Text {
  var text = ""
  for at, line in plain.lines() {
    var cells = line.split(',').map(cell => "{cell}")
    cells.insert(column, notes[at])
    text.add(cells.join(","))
    text.add(if text.count("\"") % 2 == 1 { ending } else { "\n" })
  }

  text
}

// Ratings

test "lines that share a date are one table, wherever they are" {
  text = """
    Flow, From, Height, Note
    5, 2010-06-01, 1, after the flood
    4, 2000-01-01, 1,
    9.5, 2010-06-01, 2,
    8, 2000-01-01, 2.25,
    """
  expect parse_tables(text)
    == [table_of([(1, 5), (2, 9.5)], "2010-06-01"), table_of([(1, 4), (2.25, 8)], "2000-01-01")]
}

test "a flawed table is named by its date" {
  expect verdict(() => parse_tables("from,height,flow\n2000-01-01,1,5\n2000-01-01,2,4"))
    == "the table from 2000-01-01 lists less flow at 2.000 m than at the height before"
}

test "a flow can't be negative" {
  expect verdict(() => parse_tables("from,height,flow\n2000-01-01,1,-5"))
    == "line 2: flow: must be 0 to 100000000"
}

test "a lone flow is read just as a table's is" {
  for text in [
    "50", "+.5", "5.", " 50", "5e1", "5E-01", "1.0001", "1.0000", "-1", "100000001", "",
  ] {
    tables = parse_tables("from,height,flow\n2000-01-01,1,0.001\n2000-01-01,2,{text}") catch _ {
      []
    }

    expect parse_flow(text) == tables.first().map(table => table.rows[1].flow)
  }

  expect parse_flow(each("5,0", "5\n6", "5\"\n\"6", "\"5\"", "5\",\"")) is none
}

// Readings

test "a reading's time may have any offset" {
  readings = parse_readings("time,height\n2000-01-01T02:00:00+02:00,-0.25\n")
  expect readings.map(reading => "{reading.time} {reading.height}")
    == ["2000-01-01T00:00:00.000Z -0.250"]
}

test "every reading that is written is read back" (steps: List<(u32, Height)>) {
  var now = date("1969-12-31").start_of_day(), readings = List<Reading>(), text = "time,height\n"
  for (wait, height) in steps {
    now += 1ms * (Int(wait) + 1)
    readings.push(Reading { time: now, height })
    text.add("{now},{height}\n")
  }

  expect parse_readings(text) == readings
}

test "readings are in order of time, with no two at once" {
  second = each("2000-01-02T00:00:00Z", "2000-01-01T00:00:00Z")
  expect readings_verdict("2000-01-02T00:00:00Z,1\n{second},1")
    == "line 3: the time isn't later than the reading before"
}

test "an offset can't carry a time off the calendar" {
  outside = each(
    "0000-01-01T00:00:00+10:00",
    "0000-01-01T00:00:59.999999+00:01",
    "9999-12-31T23:00:00-01:00",
  )
  expect readings_verdict("{outside},1") == "line 2: the time is outside the years 0 to 9999 in UTC"
  expect readings_verdict("0000-01-01T00:00:00Z,1\n9999-12-31T23:59:59.999999Z,1") == "accepted"
}

test "a height that is blank, too fine or out of range is refused" {
  height = each("", "1.0001", "10000.001", "NaN")
  expect readings_verdict("2000-01-01T00:00:00Z,{height}").starts_with("line 2: height: ")
}

// Corrections

test "a correction's dates are the starts of those days" {
  schedule = parse_with_one_table("begins,complete,shift\n2000-01-01,2000-01-11,-0.05\n")
  begins = date("2000-01-01").start_of_day()
  expect schedule.corrections == [Correction { begins, complete: begins + 240h, shift: -0.05 }]
}

test "corrections that run backward or overlap are refused" {
  first = "begins,complete,shift\n2000-01-01,2000-02-01,0.1\n"
  expect verdict(() => parse_with_one_table("{first}2000-03-02,2000-03-01,0"))
    == "line 3: the correction is complete before it begins"
  expect verdict(() => parse_with_one_table("{first}2000-01-31,2000-03-01,0"))
    == "line 3: the correction begins before the last is complete"
}

test "two corrections can't both take effect at once on one day" {
  first = "begins,complete,shift\n2000-06-01,2000-06-01,0.1\n"
  expect verdict(() => parse_with_one_table("{first}2000-06-01,2000-06-01,0.3"))
    == "line 3: the correction and the last both take effect at once, on the same day"
  expect verdict(() => parse_with_one_table("{first}2000-06-01,2000-06-02,0.3")) == "accepted"
}

fn with_fade(cells: Str) -> Schedule {
  parse_with_one_table("begins,complete,shift,fade_from,fade_to\n2000-01-01,2000-01-01,{cells}")
}

test "a fade's columns may be filled, empty or missing" {
  expect with_fade("0.1, -0.5, 2").corrections[0].fade == Fade { from: -0.5, to: 2 }

  plain = parse_with_one_table("begins,complete,shift\n2000-01-01,2000-01-01,0.1")
  expect with_fade(each("0.1,,", "0.1, , ", "0.1,\"\",\"\"")) == plain
  expect parse_with_one_table("begins,complete,shift,fade_to\n2000-01-01,2000-01-01,0.1,") == plain
}

test "a fade needs both of its heights, in order" {
  expect verdict(() => with_fade(each("0.1,1,", "0.1,,2")))
    == "line 2: only one of fade_from and fade_to is given"
  expect verdict(() => with_fade(each("0,2,2", "-0.1,2,1.999")))
    == "line 2: fade_to isn't above fade_from"
}

test "a fade's heights are written and limited as others are" {
  height = each("1.0001", "10000.001", "-10000.001", "NaN", "5e1", "none")
  expect verdict(() => with_fade("0,{height},9")).starts_with("line 2: fade_from: ")
  expect verdict(() => with_fade("0,0,{height}")).starts_with("line 2: fade_to: ")
  expect verdict(() => with_fade("10000,-10000,10000")) == "accepted"
}

test "a fade is refused if higher water would get less flow" {
  expect verdict(() => with_fade("0.201,2,2.2"))
    == "line 2: the shift is over fade_to - fade_from, so higher water would get less flow"
  expect verdict(() => with_fade(each("0.2,2,2.2", "-10000,2,2.001"))) == "accepted"
}

table Lead | letters: Str | is_blank: Bool {
  nothing  | ""           | true
  space    | " "          | true
  word     | "no "        | false
  letter   | "x"          | false
}

table Tail   | letters: Str | ends_a_column: Bool {
  from       | "_from"      | true
  to         | "_TO "       | true
  nothing    | ""           | false
  spaced     | " from"      | false
  hyphened   | "-to"        | false
  joined     | "To"         | false
  with_unit  | "_from (m)"  | false
  hard_space | "_to\u{a0}"  | false
}

test "a heading that has fade in it is used or refused in the corrections, and ignored elsewhere" (
  capitals: [Bool; 4],
  column: NoteColumn,
) {
  (lead, tail, cell) = (each(Lead.all), each(Tail.all), each("", "2"))
  word = List.filled_by(4, at => (if capitals[at] { "FADE" } else { "fade" })[at..at + 1]).join("")
  heading = "{lead.letters}{word}{tail.letters}"
  notes: List<Text> = [heading, cell, cell, cell]

  outcome = verdict(() => parse_with_one_table(with_notes(three_corrections, column, notes)))
  if not (lead.is_blank and tail.ends_a_column) {
    expect outcome.starts_with("the heading \"{heading}\" ")
  } else if cell == "" {
    expect outcome == "accepted"
  } else {
    expect outcome == "line 2: only one of fade_from and fade_to is given"
  }

  for file in FileKind.all.filter(kind => kind != :corrections) {
    expect file.parse(with_notes(file.plain, column, notes)) == file.parse(file.plain)
  }
}

test "the first misspelled fade heading is the one quoted, even with no lines below it" {
  expect verdict(() => parse_with_one_table("fade_to,begins,Faded,complete,faded,shift,fade from"))
    == "the heading \"Faded\" has to be fade_from or fade_to, or not contain \"fade\""
}
