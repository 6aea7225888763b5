// Reads any CSV file as records, and refuses what csv alone would misread. Columns are found by
// name, and other columns are ignored.
import csv
import format
import time

// What's wrong with a file, and where, if it's in one place.
pub data BadFile { line: Int? = none, column: Text? = none, reason: LogLine }

pub BadFile is Shown {
  fn text(self) -> LogLine {
    line = @line else return @reason
    place: LogLine = "line {line}:"
    if @column is some(name) { "{place} {name}: {@reason}" } else { "{place} {@reason}" }
  }
}

// A caller's reason to refuse a record. `each_record` adds where it is.
pub data BadRecord { reason: LogLine }

const offset_starts = ascii_set("Z+-")
const line_ends = ascii_set("\n\r")
const cell_ends = ascii_set(",\n\r")

// This goes by shape, since csv reads more forms of a time than `time.parse` does.
fn begins_like_a_date(text: Str) -> Bool {
  text.split('-').list() is [year, month, _, ..]
    and [year, month].all(part => part.to_int() is not none)
}

// Two stray quotes, such as ditto marks, make one valid cell of all that's between them. Unlike a
// note of several lines, it has the commas of two or more other columns, one of which is a date.
fn refuse_hidden_lines(row: [Text], first_line: Size) {
  for at, cell in row {
    if cell.find_in(line_ends) is none or cell.count(",") < 2 { continue }
    if cell.split_in(cell_ends).any(piece => begins_like_a_date(piece.trim())) {
      fail BadFile {
        line: first_line + row[..at].sum(earlier => earlier.count("\n")),
        reason: "a quote isn't closed on its line, and takes in another line of data",
      }
    }
  }
}

fn is_date_with_offset(cell: Str) -> Bool {
  day = cell.first_bytes("YYYY-MM-DD".size)
  time.Date.parse(day) is not none and cell.bytes[day.size..].find_in(offset_starts) is not none
}

// This looks at the cells as they're written, since csv reads such a date and drops its offset.
fn refuse_offsets(reader: csv.Reader, date_columns: [Text]) {
  for name in date_columns {
    if reader.get(name) is some(cell) and is_date_with_offset(cell.trim()) {
      fail BadFile {
        line: reader.line,
        column: name,
        reason: "a date can't have an offset, since days begin at midnight UTC",
      }
    }
  }
}

fn malformed(fault: csv.ParseError) -> BadFile {
  BadFile { line: fault.line, reason: "{fault.kind.message()}" }
}

fn open(text: Str) -> csv.Reader {
  reader = csv.named_reader(text, ',') catch fault { fail malformed(fault) }
  refuse_hidden_lines(reader.names, reader.line)
  reader
}

// As they're written, and including those of the columns that are ignored.
pub fn headings(text: Str) -> List<Text> { open(text).names }

pub fn column_named(heading: Str) -> Text { heading.trim().lower_ascii() }

fn fields_of<T: csv.Csv>() -> List<format.Field> {
  :record(fields) = format.layout<T, csv.Format>.shape() else panic("a line is read as a record")
  fields
}

// Calls `handle` with each line's record. T's fields name the columns: one that's optional may be
// missing, and a `time.Date` can't have an offset.
pub fn each_record<T: csv.Csv + Owned>(text: Str, handle: fn(T) fails BadRecord) {
  fields = fields_of<T>()
  optional_columns = fields.filter(field => field.may_be_missing).map(field => field.name)
  date_columns =
    fields.filter(field => field.shape is :parsed("time.Date")).map(field => field.name)
  options = csv.RecordOptions {
    allow_missing: optional_columns.map(name => name[..]),
    trim_cells: true,
  }

  var reader = open(text)
  {
    reader.rename_columns(column_named)

    // Without this test, an empty file or a lone line of data would pass for a file of no records.
    for field in fields {
      if not field.may_be_missing and not reader.names.has(field.name) {
        fail BadFile { reason: "there's no column named {field.name}" }
      }
    }

    while reader.next() {
      refuse_hidden_lines(reader.row, reader.line)
      refuse_offsets(reader, date_columns)
      handle(reader.decode<T>(options))
    }
  } catch e {
    fail match e {
      BadFile(bad) => bad
      BadRecord(bad) => BadFile { line: reader.line, reason: bad.reason }
      csv.ParseError(fault) => malformed(fault)
      csv.RecordError(fault) => BadFile {
        line: fault.line,
        column: fault.column,
        reason: "{fault.message}",
      }
    }
  }
}

data LoneCell<T> { value: T }

LoneCell<T: csv.Csv> is csv.Csv

// Reads a value just as it would be read from a file's cell. csv only reads whole rows, so this
// makes a row of one cell, in quotes so that no comma, quote or line ending in the text can end it.
pub fn parse_cell<T: csv.Csv + Owned>(text: Str) -> T? {
  row = "\"{text.replace("\"", "\"\"")}\""
  var reader = csv.reader(row, ',')
  {
    _ = reader.next()
    reader.decode<LoneCell<T>>().value
  } catch _ {
    none
  }
}
