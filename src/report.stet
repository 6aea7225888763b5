// The report that compares the two methods.
import time
import unicode
import ./cells
import ./conversion { Conversion }
import ./periods { Period, Year }
import ./totals

pub fn text(record: [Conversion], max_gap: Duration) -> Text {
  require record.size > 0

  summary = periods.summarize(record, max_gap)
  sections = [heading(record), peaks(summary.years), volumes(summary.years, summary.whole)]
  sections.join("\n")
}

fn heading(record: [Conversion]) -> Text {
  first = time.date(record[0].reading.time)
  last = time.date(record[record.size - 1].reading.time)
  old_estimates = record.count(converted => converted.old_flow.is_estimate).with_commas()
  new_estimates = record.count(converted => converted.new_flow.is_estimate).with_commas()
  """
    Readings: {record.size.with_commas()}, from {first} to {last}
    Beyond the table: {old_estimates} by the old method, {new_estimates} by the new
    An e marks an estimate: a figure that uses a reading beyond the table.

    """
}

fn peaks(years: [Year]) -> Text {
  old_peaks = years.map(year => year.period.older.peak.flow.value)
  new_peaks = years.map(year => year.period.newer.peak.flow.value)

  var rows: List<List<Text>> = [
    ["Rank", "Was", "Move", "Year", "Old date", "Old peak  ", "New date", "New peak  ", "Change  "],
  ]
  for year in years.sorted_by(year => -year.period.newer.peak.flow.value.units) {
    (older, newer) = (year.period.older.peak, year.period.newer.peak)
    old_rank = totals.rank(older.flow.value, old_peaks)
    new_rank = totals.rank(newer.flow.value, new_peaks)
    rows.push([
      "{new_rank}",
      "{old_rank}",
      cells.movement(old_rank, new_rank),
      "{year.number}",
      "{time.date(older.time)}",
      cells.flow(older.flow),
      "{time.date(newer.time)}",
      cells.flow(newer.flow),
      cells.flow_change(older.flow, newer.flow),
    ])
  }

  section("Flood peaks, in m3/s: the highest flow of each water year (October to September)", rows)
}

fn volumes(years: [Year], whole: Period) -> Text {
  var rows: List<List<Text>> = [["Year", "Days", "Old volume  ", "New volume  ", "Change  "]]
  for year in years { rows.push(volume_row("{year.number}", year.period)) }
  rows.push(volume_row("All", whole))
  section("Volumes, in m3, over the days that the readings cover", rows)
}

fn volume_row(label: Str, period: Period) -> List<Text> {
  (older, newer) = (period.older.volume, period.newer.volume)
  days = (period.covered.float_seconds() / 86_400.0).to_fixed(1)
  [label, days, cells.volume(older), cells.volume(newer), cells.volume_change(older, newer)]
}

// The first row names the columns.
fn section(title: Str, rows: [List<Text>]) -> Text {
  grid = unicode.format_table(rows, List.filled(rows[0].size, unicode.Align.right))
  var lines = "{title}\n"
  for line in grid.lines() { lines.add("{line.trim_end()}\n") }
  lines
}
