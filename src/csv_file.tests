// What's refused in any CSV file, tried on the district's three.
import ./corrections { Correction }
import ./files {
  FileKind, NoteColumn, parse_corrections, parse_readings, parse_tables, three_readings, verdict,
  with_notes,
}
import ./samples { table_of }

test "a file needs its header" {
  text = each("", "2000-01-01T00:00:00Z,1\n")
  expect verdict(() => parse_readings(text)) == "there's no column named time"
}

test "a fault in the CSV itself is given with its line" {
  expect verdict(() => parse_readings("time,height,Height\n"))
    == "line 1: two columns have the same name"
}

// Notes and ditto marks

test "two ditto marks don't hide the lines between them" {
  text = """
    time,height,note
    2000-06-01T00:00:00Z,1,read by hand
    2000-06-02T00:00:00Z,2,"
    2000-06-03T00:00:00Z,9,"
    2000-06-04T00:00:00Z,1,
    """
  expect verdict(() => parse_readings(text))
    == "line 3: a quote isn't closed on its line, and takes in another line of data"
}

test "a stray quote in the header doesn't hide the data" {
  expect verdict(() => parse_readings("height,time,,\"\n1,2000-01-01T00:00:00Z,\",,\n"))
    == "line 1: a quote isn't closed on its line, and takes in another line of data"
}

test "the line that's given is the ditto mark's own, after a note of two lines in its row" {
  text = """
    time,height,note,by
    2000-06-01T00:00:00Z,1,"silt
    and gravel","
    2000-06-02T00:00:00Z,9,,"
    """
  expect verdict(() => parse_readings(text))
    == "line 3: a quote isn't closed on its line, and takes in another line of data"
}

const line_endings: [Str] = ["\n", "\r\n", "\r"]

// A position in `line_endings`.
type Break = Int where 0 <= it <= 2

// Lines are numbered by their line feeds, as in every other message.
test "whatever notes come before a ditto mark, the line that's given is its own" (
  breaks: [List<Break>; 4],
) {
  notes = breaks.map(drawn => "\"silt{drawn.map(at => line_endings[at]).join("sand")}\"")
  header = "time,height,note,more,by\n"
  before = each(
    "time,height,{notes[0]},more,",
    "{header}2000-06-01T00:00:00Z,1,{notes[0]},{notes[1]},\n2000-06-02T00:00:00Z,1,{notes[2]},{notes[3]},",
  )
  text = "{before}\"{each(line_endings)}2000-06-03T00:00:00Z,9,,,\"\n"
  expect verdict(() => parse_readings(text)).starts_with("line {before.count("\n") + 1}: a quote ")
}

table Scrap | letters: Str {
  quote     | "\""
  comma     | ","
  space     | " "
  word      | "silt"
  day       | "2000-01-01"
}

test "whatever is typed in the notes, a file is read whole or refused" (
  column: NoteColumn,
  typed: [List<Scrap>; 4],
) {
  var notes = typed.map(scraps => scraps.map(scrap => scrap.letters).join(""))

  // Quotes that pair up across lines would seldom be drawn.
  if each(none, (0, 1), (0, 3), (1, 2), (1, 3), (2, 3)) is some((opens, closes)) {
    notes[opens].insert(0, "\"")
    notes[closes].add("\"")
  }

  ending = each(line_endings)
  for file in FileKind.all {
    found = file.parse(with_notes(file.plain, column, notes, ending)) catch _ { continue }
    expect found == file.parse(file.plain)
  }
}

// What each of the three files says of one note, which is quoted as CSV asks.
fn verdicts_on(note: Str, row: Size, column: NoteColumn) -> List<Text> {
  var notes: List<Text> = ["", "", "", ""]
  notes[row] = "\"{note.replace("\"", "\"\"")}\""
  FileKind.all.map(file => verdict(() => file.parse(with_notes(file.plain, column, notes))))
}

test "a note is accepted or refused alike, however its lines end" (
  column: NoteColumn,
  typed: [List<Scrap>; 3],
) {
  lines = typed.map(scraps => scraps.map(scrap => scrap.letters).join(""))
  (first, second) = (each(line_endings), each(line_endings))
  row = each(0, 2)
  expect verdicts_on("{lines[0]}{first}{lines[1]}{second}{lines[2]}", row, column)
    == verdicts_on(lines.join("\n"), row, column)
}

test "a note in quotes may have commas, quotes, dates and several lines" {
  note = each(
    "silt, 2000-01-01, gravel",
    "a 6\"\" pipe",
    "silt, sand,\nand gravel, on 2000-01-01",
    "surveyed\n2000-01-01",
  )
  text = with_notes(three_readings, each(0, 1, 2), List.filled(4, "\"{note}\""))
  expect parse_readings(text) == parse_readings(three_readings)
}

// Dates with offsets

data Offset { is_west: Bool, hours: Int where 0 <= it <= 14, minutes: Int where 0 <= it <= 59 }

fn Offset.text(self) -> Text {
  "{if @is_west { "-" } else { "+" }}{@hours.zero_pad(2)}:{@minutes.zero_pad(2)}"
}

test "in every column of dates, a date is read as its own day, unless it has an offset" (
  day: time.Date,
  drawn: Offset,
) {
  clock = each("", "T00:00:00", " 00:00:00.000")
  offset = each("", "Z", "{drawn.text()}")
  cell = each("{day}{clock}{offset}", " {day}{clock}{offset}\t", "\"{day}{clock}{offset}\"")

  rows = "height, From ,flow\n1,{day},5\n2,{cell},9"
  tables = [table_of([(1, 5), (2, 9)], "{day}")]
  begins = "Complete,shift,Begins\n{day},1,{cell}"
  complete = "Complete,shift,Begins\n{cell},1,{day}"

  if offset == "" {
    expect parse_tables(rows) == tables
    for text in [begins, complete] {
      expect parse_corrections(text, tables).corrections
        == [Correction { begins: day.start_of_day(), complete: day.start_of_day(), shift: 1 }]
    }
  } else {
    reason = "a date can't have an offset, since days begin at midnight UTC"
    expect verdict(() => parse_tables(rows)) == "line 3: from: {reason}"
    expect verdict(() => parse_corrections(begins, tables)) == "line 2: begins: {reason}"
    expect verdict(() => parse_corrections(complete, tables)) == "line 2: complete: {reason}"
  }
}

test "a cell that's no date isn't said to have an offset" {
  cell = each("", "Z", "-08:00", "2000-1-1", "01-Jan-2000", "2000-01-01T06:00:00", "2000-01-0é")
  expect verdict(() => parse_tables("from,height,flow\n{cell},1,5"))
    .contains("line 2: from: must be")
}
