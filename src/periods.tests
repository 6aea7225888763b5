import ./conversion { Reading }
import ./corrections { Correction, Schedule }
import ./rating { Table }
import ./samples { converted, moment, table_of }
import ./units { Metres }

test "a water year begins with October" {
  expect water_year(moment("2000-09-30T23:59:59Z")) == 2000
  expect water_year(moment("2000-10-01T00:00:00Z")) == 2001
  expect water_year(moment("9999-12-31T00:00:00Z")) == 10_000
}

test "each method has its own peak, which may be on another day" {
  (first, second) = (moment("2001-01-01T00:00:00Z"), moment("2001-01-02T00:00:00Z"))
  whole = summarize([converted(first, 1, 9, 7), converted(second, 1, 8, 8)], 48h).whole
  expect whole.older.peak.time == first and whole.newer.peak.time == second
  expect whole.covered == 24h
}

test "a year's figures come from its own readings, and the years add up to the whole" (
  first: Flow,
  steps: List<(u8, Marked<Flow>, Marked<Flow>)>,
  max_days: u8,
) {
  var now = moment("2000-09-20T00:00:00Z"), record: List<Conversion> = [converted(now, 1, first, 0)]
  for (days, old_flow, new_flow) in steps {
    now += 24h * (Int(days) + 1)
    var next = converted(now, 1, 0, 0)
    (next.older.flow, next.newer.flow) = (old_flow, new_flow)
    record.push(next)
  }

  Periods { years, whole } = summarize(record, 24h * max_days)
  expect years.sum(year => year.period.older.volume.value) == whole.older.volume.value
  expect years.sum(year => year.period.newer.volume.value) == whole.newer.volume.value
  expect years.sum(year => year.period.covered.micros()) == whole.covered.micros()

  var readings_seen = 0
  for Year { number, period } in years {
    (start, end) = (moment("{number - 1}-10-01T00:00:00Z"), moment("{number}-10-01T00:00:00Z"))
    own = record.filter(c => start <= c.reading.time < end)
    readings_seen += own.size
    expect period.older.peak.flow.value == own.map(c => c.older.flow.value).max()
    expect period.newer.peak.flow.value == own.map(c => c.newer.flow.value).max()
    expect period.older.volume.is_estimate == own.any(c => c.older.flow.is_estimate)
    expect period.newer.volume.is_estimate == own.any(c => c.newer.flow.is_estimate)
  }

  expect readings_seen == record.size
}

// A reading, and a correction that takes effect on its day. Whole metres often tie, or are listed.
data Visit { days_later: u8, metres: Int where 0 <= it <= 7, shift: Int where -3 <= it <= 3 }

fn convert_visits(visits: [Visit], tables: [Table]) -> List<Conversion> {
  var now = moment("2000-09-27T00:00:00Z"), schedule = Schedule(), readings = List<Reading>()
  for visit in visits {
    now += 24h * (Int(visit.days_later) + 1)
    readings.push(Reading { time: now, height: Metres.units(1000 * visit.metres) })
    schedule.add(Correction { begins: now, complete: now, shift: Metres.units(1000 * visit.shift) })
  }

  conversion.convert(tables, schedule, readings)
}

test "a peak is marked just when an estimate reached it, or that year's water was above its table" (
  first: Visit,
  rest: List<Visit>,
) {
  tables = [
    table_of([(2, 40), (3, 90)]),
    table_of([(2, 40), (3, 90), (6, 900)], "2000-10-04"),
    table_of([(1, 1), (4, 16)], "2001-02-01"),
    table_of([(3, 90), (7, 2000)], "2002-02-01"),
  ]
  tops: List<Metres> = [3, 6, 4, 7]
  record = convert_visits([first] + rest, tables)

  for Year { number, period } in summarize(record, 48h).years {
    (start, end) = (moment("{number - 1}-10-01T00:00:00Z"), moment("{number}-10-01T00:00:00Z"))
    own = record.filter(c => start <= c.reading.time < end)
    is_read_above = own.any(c => c.reading.height > tops[c.table_index])
    is_corrected_above = own.any(c => c.reading.height + c.shift > tops[c.table_index])

    (older, newer) = (period.older.peak.flow, period.newer.peak.flow)
    is_old_reached = own.any(c => c.older.flow.is_estimate and c.older.flow.value == older.value)
    is_new_reached = own.any(c => c.newer.flow.is_estimate and c.newer.flow.value == newer.value)
    expect older.is_estimate == (is_old_reached or is_read_above)
    expect newer.is_estimate == (is_new_reached or is_read_above or is_corrected_above)
  }
}
