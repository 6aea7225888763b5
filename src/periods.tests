import ./samples { converted, moment }

test "a water year begins with October" {
  expect water_year(moment("2000-09-30T23:59:59Z")) == 2000
  expect water_year(moment("2000-10-01T00:00:00Z")) == 2001
  expect water_year(moment("9999-12-31T00:00:00Z")) == 10_000
}

test "each method has its own peak, which may be on another day" {
  (first, second) = (moment("2001-01-01T00:00:00Z"), moment("2001-01-02T00:00:00Z"))
  whole = summarize([converted(first, 1, 9, 7), converted(second, 1, 8, 8)], 48h).whole
  expect whole.older.peak.time == first and whole.newer.peak.time == second
  expect whole.covered == 24h
}

test "a year's figures come from its own readings, and the years add up to the whole" (
  first: Flow,
  steps: List<(u8, Marked<Flow>, Marked<Flow>)>,
  max_days: u8,
) {
  var now = moment("2000-09-20T00:00:00Z"), record: List<Conversion> = [converted(now, 1, first, 0)]
  for (days, old_flow, new_flow) in steps {
    now += 24h * (Int(days) + 1)
    record.push(Conversion { ..converted(now, 1, 0, 0), old_flow, new_flow })
  }

  Periods { years, whole } = summarize(record, 24h * max_days)
  expect years.sum(year => year.period.older.volume.value) == whole.older.volume.value
  expect years.sum(year => year.period.newer.volume.value) == whole.newer.volume.value
  expect years.sum(year => year.period.covered.micros()) == whole.covered.micros()

  var readings_seen = 0
  for Year { number, period } in years {
    (start, end) = (moment("{number - 1}-10-01T00:00:00Z"), moment("{number}-10-01T00:00:00Z"))
    own = record.filter(c => start <= c.reading.time < end)
    readings_seen += own.size
    expect period.older.peak.flow.value == own.map(c => c.old_flow.value).max()
    expect period.newer.peak.flow.value == own.map(c => c.new_flow.value).max()
    expect period.older.volume.is_estimate == own.any(c => c.old_flow.is_estimate)
    expect period.newer.volume.is_estimate == own.any(c => c.new_flow.is_estimate)
  }

  expect readings_seen == record.size
}
