import ./samples { converted }

fn hour(number: Int) -> Moment { Moment.epoch() + 1h * number }

// Each reading is its hour, its old flow and its new flow.
fn record_of(readings: [(Int, Flow, Flow)]) -> List<Conversion> {
  readings.map(((at, older, newer)) => converted(hour(at), 1, older, newer))
}

const usual = Rules { threshold: 50, apart: 5h, max_gap: 2h }

fn positions(readings: [(Int, Flow, Flow)], rules: Rules = usual) -> List<(Int, Int)> {
  extents(record_of(readings), rules).map(extent => (Int(extent.first), Int(extent.last)))
}

test "a reading is high if either method's flow is at least the threshold" {
  expect positions([(0, 50, 0), (10, 49.999, 49.999), (20, 0, 50)]) == [(0, 0), (2, 2)]
  expect positions([(0, 49.999, 49.999)]).is_empty()
  expect positions([]).is_empty()
}

test "a flood goes on through dips and gaps while its high readings are close enough" {
  expect positions([(0, 1, 1), (1, 60, 60), (2, 1, 1), (6, 60, 60), (11, 60, 60), (12, 1, 1)])
    == [(1, 4)]
  expect positions([(1, 60, 60), (2, 1, 1), (7, 60, 60)]) == [(0, 0), (2, 2)]
}

test "high neighbours are one flood however far apart, unless there's a gap between them" {
  rules = Rules { ..usual, apart: 0s }
  expect positions([(0, 60, 60), (2, 60, 60), (5, 60, 60)], rules) == [(0, 1), (2, 2)]
  expect positions([(0, 60, 60), (1, 1, 1), (2, 60, 60)], rules) == [(0, 0), (2, 2)]
}
