// Reads the district's CSV files. Columns are found by name, and other columns are ignored.
import csv
import time
import ./conversion { Reading }
import ./corrections { Correction, Fade, Schedule }
import ./rating { Row, Table }
import ./units { Flow, Height, Shift }

pub data BadFile { message: LogLine }

data ReadingLine { time: Moment, height: Height }
data RatingLine { from: time.Date, height: Height, flow: Flow }
data FlowLine { flow: Flow }

data CorrectionLine {
  begins: time.Date,
  complete: time.Date,
  shift: Shift,
  fade_from: Height?,
  fade_to: Height?,
}

ReadingLine is csv.Csv
RatingLine is csv.Csv
CorrectionLine is csv.Csv
FlowLine is csv.Csv

// What a file's columns need, beyond cells of the right types.
data Columns { dates: [Str] = [], may_fade: Bool = false }

const fade_columns: [Str] = ["fade_from", "fade_to"]
const offset_starts = ascii_set("Z+-")
const line_ends = ascii_set("\n\r")
const cell_ends = ascii_set(",\n\r")

// This goes by shape, since csv reads more forms of a time than `time.parse` does.
fn begins_like_a_date(text: Str) -> Bool {
  text.split('-').list() is [year, month, _, ..]
    and [year, month].all(part => part.to_int() is not none)
}

// Two stray quotes, such as ditto marks, make one valid cell of all that's between them. Unlike a
// note of several lines, it has the commas of two or more other columns, one of which is a date.
fn refuse_hidden_lines(row: [Text], first_line: Size) {
  for at, cell in row {
    if cell.find_in(line_ends) is none or cell.count(",") < 2 { continue }
    if cell.split_in(cell_ends).any(piece => begins_like_a_date(piece.trim())) {
      line = first_line + row[..at].sum(earlier => earlier.count("\n"))
      fail BadFile {
        message: "line {line}: a quote isn't closed on its line, and takes in another line of data",
      }
    }
  }
}

fn column_named(heading: Str) -> Text { heading.trim().lower_ascii() }

// The fade's columns are optional, so a misspelled one would pass for a column to ignore.
fn refuse_misspelled_fades(headings: [Text]) {
  for heading in headings {
    name = column_named(heading)
    if name.contains("fade") and not fade_columns.has(name) {
      fail BadFile {
        message: "the heading {quoted_line(heading)} has to be fade_from or fade_to, or not contain \"fade\"",
      }
    }
  }
}

fn is_date_with_offset(cell: Str) -> Bool {
  day = cell.first_bytes("YYYY-MM-DD".size)
  time.Date.parse(day) is not none and cell.bytes[day.size..].find_in(offset_starts) is not none
}

// This looks at the cells as they're written, since csv reads such a date and drops its offset.
fn refuse_offsets(reader: csv.Reader, date_columns: [Str]) {
  for name in date_columns {
    if reader.get(name) is some(cell) and is_date_with_offset(cell.trim()) {
      fail BadFile {
        message: "line {reader.line}: {name}: a date can't have an offset, since days begin at midnight UTC",
      }
    }
  }
}

// Calls `handle` with each record and the number of its line.
fn each_record<T: csv.Csv + Owned>(text: Str, columns: Columns, handle: fn(T, Size) fails BadFile) {
  optional_columns = if columns.may_fade { fade_columns } else { [] }
  {
    var reader = csv.named_reader(text, ',')
    refuse_hidden_lines(reader.names, reader.line)
    if columns.may_fade { refuse_misspelled_fades(reader.names) }
    reader.rename_columns(column_named)

    // Without this test, an empty file or a lone line of data would pass for a file of no records.
    for name in csv.column_names<T>() {
      if not reader.names.has(name) and not optional_columns.has(name) {
        fail BadFile { message: "there's no column named {name}" }
      }
    }

    options = csv.RecordOptions { allow_missing: optional_columns, trim_cells: true }
    while reader.next() {
      refuse_hidden_lines(reader.row, reader.line)
      refuse_offsets(reader, columns.dates)
      handle(reader.decode<T>(options), reader.line)
    }
  } catch e {
    fail match e {
      BadFile(bad) => bad
      csv.ParseError(reason) => BadFile { message: "line {reason.line}: {reason.kind.message()}" }
      csv.RecordError(reason) => BadFile {
        message: "line {reason.line}: {reason.column}: {reason.message}",
      }
    }
  }
}

// Reads a flow as a table's cell. `Decimal.read` would also accept forms such as 5e1.
pub fn parse_flow(text: Str) -> Flow? {
  if text.has('"') { return none }
  lines = csv.decode<FlowLine>("flow\n\"{text}\"", ',') catch _ { return none }
  lines.first()?.flow
}

// The lines that share a date are one table.
pub fn parse_tables(text: Str) -> List<Table> {
  var rows_by_date = Map<time.Date, List<Row>>()
  each_record<RatingLine>(text, Columns { dates: ["from"] }, (line, _) => {
    rows_by_date.get_or_insert(line.from, []).push(Row { height: line.height, flow: line.flow })
  })

  rows_by_date.map((from, rows) => Table.of(from, rows) catch flaw {
    fail BadFile { message: "the table from {from} {flaw}" }
  })
}

fn fade_of(entry: CorrectionLine, line: Size) -> Fade? {
  claim match (entry.fade_from, entry.fade_to) {
    (none, none) => succeeds and result is none
    (some(from), some(to)) => if from < to and from + entry.shift <= to {
      succeeds and result == Fade { from, to }
    } else {
      fails
    }
    else => fails
  }

  if entry.fade_from is none and entry.fade_to is none { return none }
  (some(from), some(to)) = (entry.fade_from, entry.fade_to)
    else fail BadFile { message: "line {line}: only one of fade_from and fade_to is given" }

  if to <= from {
    fail BadFile { message: "line {line}: fade_to isn't above fade_from" }
  }

  fade = Fade { from, to }
  if not fade.has_room_for(entry.shift) {
    fail BadFile {
      message: "line {line}: the shift is over fade_to - fade_from, so higher water would get less flow",
    }
  }

  fade
}

pub fn parse_corrections(text: Str, tables: [Table]) -> Schedule {
  // Each correction has a table to apply to.
  claim if succeeds {
    every correction in result.corrections {
      tables.any(table => table.from.start_of_day() <= correction.begins)
    }
  }

  var schedule = Schedule()
  columns = Columns { dates: ["begins", "complete"], may_fade: true }
  each_record<CorrectionLine>(text, columns, (entry, line) => {
    begins = entry.begins.start_of_day()
    complete = entry.complete.start_of_day()
    if complete < begins {
      fail BadFile { message: "line {line}: the correction is complete before it begins" }
    }

    if tables.all(table => entry.begins < table.from) {
      fail BadFile { message: "line {line}: the correction begins before every table" }
    }

    fade = fade_of(entry, line)
    schedule.add(Correction { begins, complete, shift: entry.shift, fade }) catch clash {
      fail BadFile { message: "line {line}: {clash.message}" }
    }
  })

  schedule
}

pub fn parse_readings(text: Str) -> List<Reading> {
  claim if succeeds { conversion.is_in_order(result) }

  var readings = List<Reading>()
  each_record<ReadingLine>(text, Columns {}, (entry, line) => {
    // An offset can carry a time past the calendar's ends, where it would be given the wrong date.
    if not (time.min_millis <= entry.time.ms() <= time.max_millis) {
      fail BadFile { message: "line {line}: the time is outside the years 0 to 9999 in UTC" }
    }

    if readings.last() is some(last) and entry.time <= last.time {
      fail BadFile { message: "line {line}: the time isn't later than the reading before" }
    }

    readings.push(Reading { time: entry.time, height: entry.height })
  })

  readings
}
