import ./samples { converted, hour }

// Each entry is an old flow, and whether it's an estimate. The new flows are all zero.
fn hourly(flows: [(Flow, Bool)]) -> List<Conversion> {
  List.filled_by(flows.size, at => {
    var one = converted(hour(at), 1, flows[at].0, 0)
    one.older.flow.is_estimate = flows[at].1
    one
  })
}

test "a reading stands for the time halfway to its neighbours, but not across a hole" {
  expect spans([0, 2, 6, 11, 12].map(hour), max_gap: 4h) == [1h, 3h, 2h, 30m, 30m]
  expect spans([hour(0)], max_gap: 4h) == [0s]
  expect spans([], max_gap: 4h).is_empty()
}

test "a volume is the trapezoid rule's" (first: Flow, steps: List<(u8, Flow)>, max_hours: u8) {
  var times: List<Moment> = [hour(0)], flows: List<Flow> = [first], expected: i128 = 0
  for at, (hours, flow) in steps {
    if hours <= max_hours {
      expected += i128(flows[at].units + flow.units) * hours * 3_600_000_000 / 2
    }

    times.push(times[at] + 1h * hours)
    flows.push(flow)
  }

  record = List.filled_by(times.size, at => converted(times[at], 1, 0, flows[at]))
  expect volume(record, spans(times, 1h * max_hours), :newer).value == expected
}

test "one estimate marks the volume, even an estimate of no flow" {
  expect volume(hourly([(1, false), (0, true)]), [1h; 2], :older)
    == Marked { value: 3600 * 1_000_000_000, is_estimate: true }
}

test "the excess is the water over the threshold, and an estimate under it marks it too" {
  expect excess(hourly([(7, false), (5, false), (6, false)]), [1h; 3], :older, threshold: 5)
    == Marked { value: 3 * 3600 * 1_000_000_000, is_estimate: false }
  expect excess(hourly([(7, false), (1, true)]), [1h; 2], :older, threshold: 5)
    == Marked { value: 2 * 3600 * 1_000_000_000, is_estimate: true }
}

test "with no water above the table, a peak is an estimate only if a reading that reached it is" {
  expect peak(hourly([(1, true), (5, false), (2, true)]), :older)
    == Peak { time: hour(1), flow: Marked { value: 5, is_estimate: false } }
  expect peak(hourly([(1, false), (5, false), (5, true)]), :older)
    == Peak { time: hour(1), flow: Marked { value: 5, is_estimate: true } }
}

test "water above the table marks the peak, before or after it, and doesn't move it" {
  var record = hourly([(1, true), (5, false), (2, true)])
  record[each(0, 2)].older.is_above_table = true
  expect peak(record, :older)
    == Peak { time: hour(1), flow: Marked { value: 5, is_estimate: true } }
}
