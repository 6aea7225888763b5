// What the district's three files mean: the ratings, the corrections and the readings.
import csv
import time
import ./conversion { Reading }
import ./corrections { Correction, Fade, Schedule }
import ./csv_file { BadFile, BadRecord, each_record }
import ./rating { Row, Table }
import ./units { Flow, Height, Shift }

data ReadingLine { time: Moment, height: Height }
data RatingLine { from: time.Date, height: Height, flow: Flow }

data CorrectionLine {
  begins: time.Date,
  complete: time.Date,
  shift: Shift,
  fade_from: Height?,
  fade_to: Height?,
}

ReadingLine is csv.Csv
RatingLine is csv.Csv
CorrectionLine is csv.Csv

// Reads a flow as a table's cell. `Decimal.read` would also accept forms such as 5e1.
pub fn parse_flow(text: Str) -> Flow? { csv_file.parse_cell<Flow>(text) }

// The lines that share a date are one table.
pub fn parse_tables(text: Str) -> List<Table> {
  var rows_by_date = Map<time.Date, List<Row>>()
  each_record<RatingLine>(text, line => {
    rows_by_date.get_or_insert(line.from, []).push(Row { height: line.height, flow: line.flow })
  })

  rows_by_date.map((from, rows) => Table.of(from, rows) catch flaw {
    fail BadFile { reason: "the table from {from} {flaw}" }
  })
}

// The fade's columns are optional, so a misspelled one would pass for a column to ignore.
fn refuse_misspelled_fades(headings: [Text]) {
  for heading in headings {
    name = csv_file.column_named(heading)
    if name.contains("fade") and not csv.column_names<CorrectionLine>().has(name) {
      fail BadFile {
        reason: "the heading {quoted_line(heading)} has to be fade_from or fade_to, or not contain \"fade\"",
      }
    }
  }
}

fn fade_of(line: CorrectionLine) -> Fade? {
  claim match (line.fade_from, line.fade_to) {
    (none, none) => succeeds and result is none
    (some(from), some(to)) => if from < to and from + line.shift <= to {
      succeeds and result == Fade { from, to }
    } else {
      fails
    }
    else => fails
  }

  if line.fade_from is none and line.fade_to is none { return none }
  (some(from), some(to)) = (line.fade_from, line.fade_to)
    else fail BadRecord { reason: "only one of fade_from and fade_to is given" }

  if to <= from { fail BadRecord { reason: "fade_to isn't above fade_from" } }

  fade = Fade { from, to }
  if not fade.has_room_for(line.shift) {
    fail BadRecord {
      reason: "the shift is over fade_to - fade_from, so higher water would get less flow",
    }
  }

  fade
}

pub fn parse_corrections(text: Str, tables: [Table]) -> Schedule {
  // Each correction has a table to apply to.
  claim if succeeds {
    every correction in result.corrections {
      tables.any(table => table.from.start_of_day() <= correction.begins)
    }
  }

  refuse_misspelled_fades(csv_file.headings(text))

  var schedule = Schedule()
  each_record<CorrectionLine>(text, line => {
    begins = line.begins.start_of_day()
    complete = line.complete.start_of_day()
    if complete < begins {
      fail BadRecord { reason: "the correction is complete before it begins" }
    }

    if tables.all(table => line.begins < table.from) {
      fail BadRecord { reason: "the correction begins before every table" }
    }

    fade = fade_of(line)
    schedule.add(Correction { begins, complete, shift: line.shift, fade }) catch clash {
      fail BadRecord { reason: clash.message }
    }
  })

  schedule
}

pub fn parse_readings(text: Str) -> List<Reading> {
  claim if succeeds { conversion.is_in_order(result) }

  var readings = List<Reading>()
  each_record<ReadingLine>(text, line => {
    // An offset can carry a time past the calendar's ends, where it would be given the wrong date.
    if not (time.min_millis <= line.time.ms() <= time.max_millis) {
      fail BadRecord { reason: "the time is outside the years 0 to 9999 in UTC" }
    }

    if readings.last() is some(last) and line.time <= last.time {
      fail BadRecord { reason: "the time isn't later than the reading before" }
    }

    readings.push(Reading { time: line.time, height: line.height })
  })

  readings
}
