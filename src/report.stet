// The report that compares the two methods.
import time
import unicode
import ./cells { has_mark }
import ./conversion { Conversion }
import ./differences { Difference, Stretch }
import ./listing
import ./periods { Period, Year }
import ./ranking { RankedYear }
import ./rating { Table }

// How many of the largest differences to list.
pub type Top = Int where it >= 1

pub fn text(tables: [Table], record: [Conversion], max_gap: Duration, top: Top) -> Text {
  require record.size > 0
  proved require conversion.is_in_order(record.map(converted => converted.reading))

  summary = periods.summarize(record, max_gap)
  by_amount = differences.largest(tables, record, :amount)
  by_share = differences.largest(tables, record, :share)
  sections = [
    heading(record),
    peaks(summary.years),
    volumes(summary.years, summary.whole),
    largest_differences("in m3/s", tables, by_amount.first_items(top)),
    largest_differences("in percent", tables, by_share.first_items(top)),
  ]
  sections.join("\n")
}

fn heading(record: [Conversion]) -> Text {
  first = time.date(record[0].reading.time)
  last = time.date(record[record.size - 1].reading.time)
  old_estimates = record.count(converted => converted.older.flow.is_estimate).with_commas()
  new_estimates = record.count(converted => converted.newer.flow.is_estimate).with_commas()
  """
    Readings: {record.size.with_commas()}, from {first} to {last}
    Beyond the table: {old_estimates} by the old method, {new_estimates} by the new
    An e marks an estimate: a figure that uses a reading beyond the table.

    """
}

fn peaks(years: [Year]) -> Text {
  section(
    "Flood peaks, in m3/s: the highest flow of each water year (October to September)",
    ["Rank", "Was", "Move", "Year", "Old date", "Old peak  ", "New date", "New peak  ", "Change  "],
    peak_rows(years),
  )
}

// Each method's figure has its own mark, and the change between them has one if either does.
spec fn has_marks(old_cell: Str, new_cell: Str, change: Str, older: Bool, newer: Bool) -> Bool {
  has_mark(old_cell) == older
    and has_mark(new_cell) == newer
    and has_mark(change) == (older or newer)
}

spec fn shows_peaks(row: [Text], ranked: RankedYear) -> Bool {
  (older, newer) = (ranked.year.period.older.peak, ranked.year.period.newer.peak)
  row is [rank, was, _, year, old_date, old_peak, new_date, new_peak, change]
    and rank == "{ranked.new_rank}"
    and was == "{ranked.old_rank}"
    and year == "{ranked.year.number}"
    and old_date == time.date(older.time).text()
    and new_date == time.date(newer.time).text()
    and has_marks(old_peak, new_peak, change, older.flow.is_estimate, newer.flow.is_estimate)
}

fn peak_rows(years: [Year]) -> List<List<Text>> {
  claim result.size == years.size
  claim every at, ranked in ranking.rank_years(years) { shows_peaks(result[at], ranked) }

  ranking.rank_years(years).map(peak_row)
}

fn peak_row(ranked: RankedYear) -> List<Text> {
  claim shows_peaks(result, ranked)

  (older, newer) = (ranked.year.period.older.peak, ranked.year.period.newer.peak)
  [
    "{ranked.new_rank}",
    "{ranked.old_rank}",
    cells.movement(ranked.old_rank, ranked.new_rank),
    "{ranked.year.number}",
    "{time.date(older.time)}",
    cells.flow(older.flow),
    "{time.date(newer.time)}",
    cells.flow(newer.flow),
    cells.flow_change(older.flow, newer.flow),
  ]
}

fn volumes(years: [Year], whole: Period) -> Text {
  section(
    "Volumes, in m3, over the days that the readings cover",
    ["Year", "Days", "Old volume  ", "New volume  ", "Change  "],
    years.map(year => volume_row("{year.number}", year.period)) + [volume_row("All", whole)],
  )
}

fn volume_row(label: Str, period: Period) -> List<Text> {
  claim result is [_, _, old_volume, new_volume, change]
    and has_marks(
      old_volume, new_volume, change, period.older.volume.is_estimate,
      period.newer.volume.is_estimate,
    )

  (older, newer) = (period.older.volume, period.newer.volume)
  days = (period.covered.float_seconds() / 86_400.0).to_fixed(1)
  [label, days, cells.volume(older), cells.volume(newer), cells.volume_change(older, newer)]
}

fn largest_differences(measure: Str, tables: [Table], found: [Difference]) -> Text {
  title = "Largest differences {measure}: the worst reading in each stretch of a table"
  if found.is_empty() { return "{title}\nThe methods agree on every reading.\n" }

  section(
    title,
    ["Table", "Stretch", "Time", "Height", "Shift", "Old flow  ", "New flow  ", "Change  "],
    found.map(difference => difference_row(tables, difference.stretch, difference.converted)),
  )
}

fn difference_row(tables: [Table], stretch: Stretch, converted: Conversion) -> List<Text> {
  claim result is [_, _, _, _, _, old_flow, new_flow, change]
    and has_marks(
      old_flow, new_flow, change, converted.older.flow.is_estimate,
      converted.newer.flow.is_estimate,
    )

  [
    "{tables[converted.table_index].from}",
    stretch_text(stretch),
    listing.time_text(converted.reading.time),
    "{converted.reading.height}",
    "{converted.shift}",
    cells.flow(converted.older.flow),
    cells.flow(converted.newer.flow),
    cells.flow_change(converted.older.flow, converted.newer.flow),
  ]
}

fn stretch_text(stretch: Stretch) -> Text {
  match stretch {
    :under(bottom) => "under {bottom}"
    :between(low, high) => "{low} to {high}"
    :over(top) => "over {top}"
  }
}

fn section(title: Str, columns: List<Text>, rows: [List<Text>]) -> Text {
  grid = unicode.format_table([columns] + rows, List.filled(columns.size, unicode.Align.right))
  var lines = "{title}\n"
  for line in grid.lines() { lines.add("{line.trim_end()}\n") }
  lines
}
