// These tests call the real C code.
import ./samples { Sketch }

fn table_from(first_day: Int) -> OldTable {
  OldTable { first_day, heights: [1000, 2000, 4000], flows: [5000, 15_000, 95_001] }
}

fn flows_at(table: OldTable, heights: [Int]) -> List<Int> {
  Legacy.convert([table], heights.map(_ => table.first_day), heights).map(answer => answer.flow)
}

test "a table is in force from its first day until the next table's, in whatever order they come" {
  tables = [table_from(20100601), table_from(19970401), table_from(20200101)]
  days = [19970331, 19970401, 20100531, 20100601, 20191231, 20200101, 99991231]
  answers = Legacy.convert(tables, days, days.map(_ => 1000))
  expect answers.map(answer => answer.table_index) == [-1, 1, 1, 0, 0, 2, 2]
}

test "there may be no tables, or no readings" {
  expect Legacy.convert([], [20000101], [1000]) == [OldAnswer { table_index: -1, flow: 0 }]
  expect Legacy.convert([table_from(20000101)], [], []).is_empty()
}

test "a listed height has its listed flow" {
  expect flows_at(table_from(20000101), [1000, 2000, 4000]) == [5000, 15_000, 95_001]
}

test "between rows, the flow is on a straight line, and half a litre rounds up" {
  expect flows_at(table_from(20000101), [1001, 1500, 2999, 3000]) == [5010, 10_000, 54_960, 55_001]
}

test "beyond the table, the nearest line carries on, but not below zero" {
  expect flows_at(table_from(20000101), [6000, 900, 500, -3000]) == [175_002, 4000, 0, 0]
}

test "the steepest table doesn't overflow at the furthest heights" {
  most = 100_000_000_000
  low = OldTable { first_day: 1, heights: [-10_000_000, -9_999_999], flows: [0, most] }
  high = OldTable { first_day: 1, heights: [9_999_999, 10_000_000], flows: [0, most] }
  expect flows_at(low, [10_000_000]) == [most * 20_000_000]
  expect flows_at(high, [-10_000_000]) == [0]
}

test "the old method too keeps listed flows, and never falls" (sketch: Sketch, step: u16) {
  table = sketch.table()
  heights = sketch.heights_to_try(step).sorted()
  flows = flows_at(old_table(table), heights.map(old_height))

  expect flows.is_sorted()
  for row in table.rows {
    expect flows[heights.find(row.height) else panic("it's listed")] == row.flow.units
  }
}

test "the old flow is the straight line's, to the nearest litre" (sketch: Sketch, step: u16) {
  table = sketch.table()
  heights = sketch.heights_to_try(step)
  flows = flows_at(old_table(table), heights.map(old_height))

  for at, height in heights {
    above = table.rows.count(row => row.height < height).clamp(1, table.rows.size - 1)
    (low, high) = (table.rows[above - 1], table.rows[above])
    slope = F64(high.flow - low.flow) / F64(high.height - low.height)
    expected = max(F64(low.flow) + slope * F64(height - low.height), 0.0)
    expect (F64(flows[at]) / 1000.0).is_near(expected, 0.0005 + 1e-7)
  }
}
