import ./samples { converted, hour }

// Each reading is its hour, its old flow and its new flow.
fn record_by_hour(readings: [(Int, Flow, Flow)]) -> List<Conversion> {
  readings.map(((at, older, newer)) => converted(hour(at), 1, older, newer))
}

const usual = Rules { threshold: 50, apart: 5h, max_gap: 2h }

fn positions(readings: [(Int, Flow, Flow)], rules: Rules = usual) -> List<(Int, Int)> {
  extents(record_by_hour(readings), rules).map(extent => (Int(extent.first), Int(extent.last)))
}

test "a reading is high if either method's flow is at least the threshold" {
  expect positions([(0, 50, 0), (10, 49.999, 49.999), (20, 0, 50)]) == [(0, 0), (2, 2)]
  expect positions([(0, 49.999, 49.999)]).is_empty()
  expect positions([]).is_empty()
}

test "a flood goes on through dips and gaps while its high readings are close enough" {
  expect positions([(0, 1, 1), (1, 60, 60), (2, 1, 1), (6, 60, 60), (11, 60, 60), (12, 1, 1)])
    == [(1, 4)]
  expect positions([(1, 60, 60), (2, 1, 1), (7, 60, 60)]) == [(0, 0), (2, 2)]
}

test "high neighbours are one flood however far apart, unless there's a gap between them" {
  rules = Rules { ..usual, apart: 0s }
  expect positions([(0, 60, 60), (2, 60, 60), (5, 60, 60)], rules) == [(0, 1), (2, 2)]
  expect positions([(0, 60, 60), (1, 1, 1), (2, 60, 60)], rules) == [(0, 0), (2, 2)]
}

test "a flood is partial at an end of the record, or with a gap before, in or after it" {
  (hours, expected) =
    each(([0, 2, 4, 6], false), ([0, 3, 4, 6], true), ([0, 1, 4, 6], true), ([0, 2, 3, 6], true))

  record =
    record_by_hour([(hours[0], 1, 1), (hours[1], 60, 60), (hours[2], 60, 60), (hours[3], 1, 1)])
  expect history(record, usual).floods.map(flood => flood.is_partial) == [expected]
  expect history(record[1..], usual).floods.map(flood => flood.is_partial) == [true]
  expect history(record[..3], usual).floods.map(flood => flood.is_partial) == [true]
}

test "each method has its own peak and excess, and an end reading counts for all of its time" {
  record = record_by_hour([(0, 1, 1), (2, 60, 51), (3, 1, 1), (4, 40, 70), (5, 1, 1), (9, 1, 1)])
  History { floods, covered } = history(record, usual)
  [flood] = floods else panic("there's one flood")
  expect covered == 5h
  expect (flood.start, flood.end) == (hour(2), hour(4))
  expect (flood.older.peak.time, flood.newer.peak.time) == (hour(2), hour(4))
  expect flood.older.excess.value == 10 * 5400 * 1_000_000_000
  expect flood.newer.excess.value == (5400 + 20 * 3600) * 1_000_000_000
}

test "an estimate in a dip marks that method's excess, and one outside the flood marks nothing" {
  var record = record_by_hour([(0, 1, 1), (1, 60, 60), (2, 1, 1), (3, 60, 60), (4, 1, 1)])
  at = each(0, 2, 4)
  record[at].newer.flow.is_estimate = true
  flood = history(record, usual).floods[0]
  expect flood.newer.excess.is_estimate == (at == 2)
  expect not flood.older.excess.is_estimate and not flood.newer.peak.flow.is_estimate
}
