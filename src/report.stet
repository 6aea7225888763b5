// The report that compares the two methods.
import time
import unicode
import ./cells
import ./conversion { Conversion }
import ./differences { Difference, Stretch }
import ./listing
import ./periods { Period, Year }
import ./ranking { Ranked }
import ./rating { Table }

// How many of the largest differences to list.
pub type Top = Int where it >= 1

pub fn text(tables: [Table], record: [Conversion], max_gap: Duration, top: Top) -> Text {
  require record.size > 0
  proved require conversion.is_in_order(record.map(converted => converted.reading))

  summary = periods.summarize(record, max_gap)
  by_amount = differences.largest(tables, record, :amount)
  by_share = differences.largest(tables, record, :share)
  sections = [
    heading(record),
    peaks(summary.years),
    volumes(summary.years, summary.whole),
    largest_differences("in m3/s", tables, by_amount.first_items(top)),
    largest_differences("in percent", tables, by_share.first_items(top)),
  ]
  sections.join("\n")
}

fn heading(record: [Conversion]) -> Text {
  first = time.date(record[0].reading.time)
  last = time.date(record[record.size - 1].reading.time)
  old_estimates = record.count(converted => converted.old_flow.is_estimate).with_commas()
  new_estimates = record.count(converted => converted.new_flow.is_estimate).with_commas()
  """
    Readings: {record.size.with_commas()}, from {first} to {last}
    Beyond the table: {old_estimates} by the old method, {new_estimates} by the new
    An e marks an estimate: a figure that uses a reading beyond the table.

    """
}

fn peaks(years: [Year]) -> Text {
  var rows: List<List<Text>> = [
    ["Rank", "Was", "Move", "Year", "Old date", "Old peak  ", "New date", "New peak  ", "Change  "],
  ]
  for Ranked { year, old_rank, new_rank } in ranking.rank_years(years) {
    (older, newer) = (year.period.older.peak, year.period.newer.peak)
    rows.push([
      "{new_rank}",
      "{old_rank}",
      cells.movement(old_rank, new_rank),
      "{year.number}",
      "{time.date(older.time)}",
      cells.flow(older.flow),
      "{time.date(newer.time)}",
      cells.flow(newer.flow),
      cells.flow_change(older.flow, newer.flow),
    ])
  }

  section("Flood peaks, in m3/s: the highest flow of each water year (October to September)", rows)
}

fn volumes(years: [Year], whole: Period) -> Text {
  var rows: List<List<Text>> = [["Year", "Days", "Old volume  ", "New volume  ", "Change  "]]
  for year in years { rows.push(volume_row("{year.number}", year.period)) }
  rows.push(volume_row("All", whole))
  section("Volumes, in m3, over the days that the readings cover", rows)
}

fn volume_row(label: Str, period: Period) -> List<Text> {
  (older, newer) = (period.older.volume, period.newer.volume)
  days = (period.covered.float_seconds() / 86_400.0).to_fixed(1)
  [label, days, cells.volume(older), cells.volume(newer), cells.volume_change(older, newer)]
}

fn largest_differences(measure: Str, tables: [Table], found: [Difference]) -> Text {
  title = "Largest differences {measure}: the worst reading in each stretch of a table"
  if found.is_empty() { return "{title}\nThe methods agree on every reading.\n" }

  var rows: List<List<Text>> = [
    ["Table", "Stretch", "Time", "Height", "Shift", "Old flow  ", "New flow  ", "Change  "],
  ]
  for Difference { stretch, converted } in found {
    rows.push([
      "{tables[converted.table_index].from}",
      stretch_text(stretch),
      listing.time_text(converted.reading.time),
      "{converted.reading.height}",
      "{converted.shift}",
      cells.flow(converted.old_flow),
      cells.flow(converted.new_flow),
      cells.flow_change(converted.old_flow, converted.new_flow),
    ])
  }

  section(title, rows)
}

fn stretch_text(stretch: Stretch) -> Text {
  match stretch {
    :under(bottom) => "under {bottom}"
    :between(low, high) => "{low} to {high}"
    :over(top) => "over {top}"
  }
}

// The first row names the columns.
fn section(title: Str, rows: [List<Text>]) -> Text {
  grid = unicode.format_table(rows, List.filled(rows[0].size, unicode.Align.right))
  var lines = "{title}\n"
  for line in grid.lines() { lines.add("{line.trim_end()}\n") }
  lines
}
