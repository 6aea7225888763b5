import ./samples { Sketch, table_of }
import ./units { Height }

// The textbook formula, in metres and cubic metres a second, worked out directly.
fn textbook_flow(table: Table, height: Height) -> F64 {
  dry = table.rows.last_where(row => row.flow == 0)?.height else 0
  if height <= dry { return 0.0 }

  flowing = table.rows.filter(row => row.flow > 0)
  var at = 0
  while at + 2 < flowing.size and flowing[at + 1].height <= height { at += 1 }

  (low, high) = (flowing[at], flowing[at + 1])
  exponent = (F64(high.flow).ln() - F64(low.flow).ln())
    / (F64(high.height - dry).ln() - F64(low.height - dry).ln())
  F64(low.flow) * (F64(height - dry) / F64(low.height - dry)).pow(exponent)
}

test "the flow is the textbook formula's, to the nearest litre" (sketch: Sketch, step: u16) {
  table = sketch.table()
  for height in sketch.heights_to_try(step) {
    expected = textbook_flow(table, height)
    if flow_at(table, height) is some(flow) {
      expect F64(flow).is_near(expected, 0.0005 + expected * 1e-9)
    } else {
      expect expected > 1e8
    }
  }
}

test "a table that follows a square law is followed inside, above and below" {
  table = table_of([(1, 10), (4, 160)])
  expect flow_at(table, 2) == 40 and flow_at(table, 2.5) == 62.5
  expect flow_at(table, 10) == 1000
  expect flow_at(table, 0.5) == 2.5
  expect flow_at(table, 0) == 0 and flow_at(table, -3) == 0
}

test "depth is measured from the height at which the river is dry" {
  table = table_of([(99, 0), (100, 0), (101, 10), (104, 160)])
  expect flow_at(table, 102) == 40
  expect flow_at(table, 100.5) == 2.5
  expect flow_at(table, 99.5) == 0
}

test "each segment has its own exponent" {
  table = table_of([(1, 10), (2, 80), (4, 160)])
  expect flow_at(table, 1.5) == 33.75 and flow_at(table, 3) == 120
}

test "a level segment stays level" {
  table = table_of([(1, 7), (2, 7)])
  expect flow_at(table, each(0.001, 1.5, 10_000)) == 7
  expect flow_at(table, 0) == 0
}

test "a flow that is too great is refused, and not cut down to fit" {
  table = table_of([(1, 1), (10, 100)])
  expect flow_at(table, 10_000) == max_flow
  expect flow_at(table, 10_000.001) is none
  expect flow_at(table_of([(9000, 0.001), (9000.001, max_flow)]), 10_000) is none
}
