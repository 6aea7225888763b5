// The whole report is compared with a plain version, which uses none of the code that it checks.
import ./conversion { MethodResult, Reading }
import ./marked { Marked }
import ./samples { Few, moment, table_of }
import ./units { CubicMetresPerSecond, Flow, Metres }

data Entry {
  days_later: u8,
  has_second_table: Bool,
  metres: Few,
  shift: Few,
  older: Marked<Few>,
  newer: Marked<Few>,
}

fn twin_tables() -> List<Table> {
  ["2000-01-01", "2000-02-02"].map(from => table_of([(1, 1), (2, 2), (3, 3)], from))
}

fn whole_flow(few: Marked<Few>) -> Marked<Flow> {
  Marked { value: CubicMetresPerSecond.units(1000 * few.value), is_estimate: few.is_estimate }
}

fn record_of_entries(entries: [Entry]) -> List<Conversion> {
  var now = moment("2000-09-27T00:00:00Z"), record = List<Conversion>()
  for entry in entries {
    now += 24h * (Int(entry.days_later) + 1)
    record.push(Conversion {
      reading: Reading { time: now, height: Metres.units(1000 * entry.metres) },
      table_index: if entry.has_second_table { 1 } else { 0 },
      shift: Metres.units(entry.shift),
      older: MethodResult { flow: whole_flow(entry.older), is_above_table: entry.metres > 3 },
      newer: MethodResult {
        flow: whole_flow(entry.newer),
        is_above_table: 1000 * entry.metres + entry.shift > 3000,
      },
    })
  }

  record
}

// A reading as the plain version sees it, with its flows in whole cubic metres a second.
data Point {
  day: Text,
  year: Int,
  seconds: Int,
  stretch: Text,
  gauge: Text,
  older: Marked<Int>,
  newer: Marked<Int>,
  is_read_above: Bool,
  is_corrected_above: Bool,
}

fn in_cubic_metres(flow: Marked<Flow>) -> Marked<Int> {
  Marked { value: flow.value.units / 1000, is_estimate: flow.is_estimate }
}

fn point_at(record: [Conversion], at: Int, max_gap: Duration) -> Point {
  Conversion { reading, table_index, shift, older, newer } = record[at]
  var seconds = 0
  for neighbour in [at - 1, at + 1] {
    other = record.get(neighbour) else continue
    gap = (other.reading.time - reading.time).seconds().abs()
    if gap <= max_gap.seconds() { seconds += gap / 2 }
  }

  stretches = ["under 1.000", "1.000 to 2.000", "2.000 to 3.000", "2.000 to 3.000", "over 3.000"]
  Point {
    day: "{time.date(reading.time)}",
    year: time.date(reading.time + 24h * 92).year,  // October to December is 92 days.
    seconds,
    stretch: "{twin_tables()[table_index].from} {stretches[reading.height.units / 1000]}",
    gauge: "{reading.height} {shift}",
    older: in_cubic_metres(older.flow),
    newer: in_cubic_metres(newer.flow),
    is_read_above: reading.height > 3,
    is_corrected_above: reading.height + shift > 3,
  }
}

fn mark(is_estimate: Bool) -> Str {
  if is_estimate { " e" } else { "" }
}

fn plain_flow(flow: Marked<Int>) -> Text { "{flow.value}.000{mark(flow.is_estimate)}" }

fn plain_change(older: Marked<Int>, newer: Marked<Int>) -> Text {
  percent = (100.0 * F64(newer.value - older.value) / F64(older.value)).to_fixed(1)
  ending = mark(older.is_estimate or newer.is_estimate)
  if newer.value == older.value { return "0.0%{ending}" }
  if older.value == 0 { return "from 0{ending}" }
  if newer.value > older.value { "+{percent}%{ending}" } else { "{percent}%{ending}" }
}

data PlainPeak { day: Text, flow: Marked<Int>, rank: Int }

fn plain_year_peak(
  points: [Point],
  year: Int,
  flow: fn(Point) -> Marked<Int>,
  is_above: fn(Point) -> Bool,
) -> PlainPeak {
  own = points.filter(point => point.year == year)
  highest = own.filter(point => own.all(other => flow(other).value <= flow(point).value))
  value = flow(highest[0]).value
  bigger_years = points.filter(point => flow(point).value > value).map(point => point.year)
  is_estimate = highest.any(point => flow(point).is_estimate) or own.any(is_above)
  PlainPeak {
    day: highest[0].day,
    flow: Marked { value, is_estimate },
    rank: Set.of(bigger_years).size + 1,
  }
}

fn plain_peak_rows(points: [Point]) -> List<Text> {
  years = Set.of(points.map(point => point.year))
  var rows = List<Text>()
  for rank in 1..=years.size {
    for year in years {
      newer =
        plain_year_peak(points, year, p => p.newer, p => p.is_read_above or p.is_corrected_above)
      if newer.rank != rank { continue }

      older = plain_year_peak(points, year, p => p.older, p => p.is_read_above)
      rise = older.rank - rank
      move = if rise > 0 { " up {rise}" } else if rise < 0 { " down {-rise}" } else { "" }
      both = "{older.day} {plain_flow(older.flow)} {newer.day} {plain_flow(newer.flow)}"
      rows.push("{rank} {older.rank}{move} {year} {both} {plain_change(older.flow, newer.flow)}")
    }
  }

  rows
}

fn plain_volume(points: [Point], flow: fn(Point) -> Marked<Int>) -> Marked<Int> {
  Marked {
    value: points.sum(point => flow(point).value * point.seconds),
    is_estimate: points.any(point => flow(point).is_estimate),
  }
}

fn plain_volume_row(label: Str, points: [Point]) -> Text {
  days = (F64(points.sum(point => point.seconds)) / 86_400.0).to_fixed(1)
  older = plain_volume(points, point => point.older)
  newer = plain_volume(points, point => point.newer)
  both = "{older.value}{mark(older.is_estimate)} {newer.value}{mark(newer.is_estimate)}"
  "{label} {days} {both} {plain_change(older, newer)}"
}

fn plain_volume_rows(points: [Point]) -> List<Text> {
  by_year = points.group_by(point => point.year)
  by_year.map((year, own) => plain_volume_row("{year}", own)) + [plain_volume_row("All", points)]
}

fn amount(point: Point) -> Int { (point.newer.value - point.older.value).abs() }

// In twelfths, which are exact for these flows. A change from no flow is greater than any other.
fn share(point: Point) -> Int {
  if point.older.value == 0 { Int.max_value() } else { 12 * amount(point) / point.older.value }
}

fn plain_difference_rows(points: [Point], top: Int, size: fn(Point) -> Int) -> List<Text> {
  points
    .filter(point => amount(point) > 0)
    .group_by(point => point.stretch)
    .map((_, own) => own.sorted_by(point => (-size(point), -amount(point)))[0])
    .sorted_by(point => (-size(point), -amount(point)))
    .first_items(top)
    .map(point => {
      both = "{plain_flow(point.older)} {plain_flow(point.newer)}"
      change = plain_change(point.older, point.newer)
      "{point.stretch} {point.day}T00:00:00Z {point.gauge} {both} {change}"
    })
}

// The lines of a section after its title and its columns' names, without padding or commas.
fn rows_in(section_text: Str) -> List<Text> {
  section_text.lines()[2..].map(line => line.replace(",", "").words().list().join(" "))
}

test "every figure and mark is the plain version's" (
  first: Entry,
  rest: List<Entry>,
  max_days: u8,
  more_than_one: Few,
) {
  (record, max_gap, top) = (record_of_entries([first] + rest), 24h * max_days, 1 + more_than_one)
  points = List.filled_by(record.size, at => point_at(record, at, max_gap))
  report = text(twin_tables(), record, max_gap, top)
  sections = report.split_text("\n\n").list()
  expect sections.size == 5

  old_estimates = points.count(point => point.older.is_estimate)
  new_estimates = points.count(point => point.newer.is_estimate)
  expect sections[0].lines()[..2] == [
    "Readings: {points.size}, from {points[0].day} to {points[points.size - 1].day}",
    "Beyond the table: {old_estimates} by the old method, {new_estimates} by the new",
  ]
  expect rows_in(sections[1]) == plain_peak_rows(points)
  expect rows_in(sections[2]) == plain_volume_rows(points)
  expect rows_in(sections[3]) == plain_difference_rows(points, top, amount)
  expect rows_in(sections[4]) == plain_difference_rows(points, top, share)
}
