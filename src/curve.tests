import ./samples { Sketch, table_of }
import ./units { Height, Metres }

// `rows` runs from one end of a table to the other.
fn textbook_partner(rows: [Row]) -> Row {
  end = rows[0].flow.units
  rows.first_where(row => 10 * (row.flow.units - end).abs() >= end) else rows[rows.size - 1]
}

fn textbook_rows(flowing: [Row], height: Height) -> (Row, Row) {
  (lowest, highest) = (flowing[0], flowing[flowing.size - 1])
  if height < lowest.height { return (lowest, textbook_partner(flowing)) }
  if height > highest.height { return (textbook_partner(flowing.reversed()), highest) }

  var at = 0
  while at + 2 < flowing.size and flowing[at + 1].height <= height { at += 1 }
  (flowing[at], flowing[at + 1])
}

// The textbook formula, in metres and cubic metres a second, worked out directly.
fn textbook_flow(table: Table, height: Height) -> F64 {
  dry = table.rows.last_where(row => row.flow == 0)?.height else 0
  if height <= dry { return 0.0 }

  (low, high) = textbook_rows(table.rows.filter(row => row.flow > 0), height)
  exponent = (F64(high.flow).ln() - F64(low.flow).ln())
    / (F64(high.height - dry).ln() - F64(low.height - dry).ln())
  F64(low.flow) * (F64(height - dry) / F64(low.height - dry)).pow(exponent)
}

test "the flow is the textbook formula's, to the nearest litre" (sketch: Sketch, step: u16) {
  table = sketch.table()
  for height in sketch.heights_to_try(step) {
    expected = textbook_flow(table, height)
    if flow_at(table, height) is some(flow) {
      expect F64(flow).is_near(expected, 0.0005 + expected * 1e-9)
    } else {
      expect expected > 1e8
    }
  }
}

// With so few flows, rows are often level, and often just a tenth apart.
type NearTen = Int where 8 <= it <= 12
type FewFlows = List<NearTen> where 2 <= it.size <= 6

test "beyond its ends a curve is never level, or else its table is refused" (
  drawn: FewFlows,
  lists_dry_height: Bool,
) {
  flows = drawn.sorted().map(flow => CubicMetresPerSecond.units(1000 * flow))
  var rows: List<(Height, Flow)> = if lists_dry_height { [(0, 0)] } else { [] }
  for at, flow in flows { rows.push((Metres.units(1000 + 100 * at), flow)) }

  table = table_of(rows) catch _ {
    expect flows.all(flow => flow == flows[0])
    return
  }

  top = rows[rows.size - 1].0
  heights: List<Height> = [0.5, 0.75, 1, top, top + 0.1, top + 1, top + 2]
  found = heights.map(height => flow_at(table, height) else panic("it's far below the limit"))
  for at in 1..found.size { expect found[at - 1] < found[at] }
  for at, height in heights {
    expect F64(found[at]).is_near(textbook_flow(table, height), 0.0005 + 1e-9)
  }
}

data PowerLaw {
  top_centimetres: Int where 150 <= it <= 800,
  flow_at_one_metre: Int where 1 <= it <= 200,
  exponent_tenths: Int where 12 <= it <= 30,
}

fn to_three_figures(litres: F64) -> Flow {
  step = F64(10).pow(litres.log10().floor() - 2.0)
  rounded = ((litres / step).round() * step).round().to_int() else panic("it's finite")
  CubicMetresPerSecond.units(rounded)
}

// Rounding moves a flow by up to 0.5%, which over a tenth is up to 11% of the curve's exponent.
test "a published table's rounding doesn't throw the flow far off a metre above it" (
  law: PowerLaw,
) {
  PowerLaw { top_centimetres, flow_at_one_metre, exponent_tenths } = law
  exponent = F64(exponent_tenths) / 10.0
  table = table_of(List.filled_by(top_centimetres - 49, at => {
    litres = 1000.0 * F64(flow_at_one_metre) * (F64(50 + at) / 100.0).pow(exponent)
    (Height(Metres.units(10 * (50 + at))), to_three_figures(litres))
  }))

  top = Metres.units(10 * top_centimetres)
  actual = F64(flow_at_one_metre) * F64(top + 1).pow(exponent)
  found = F64(flow_at(table, top + 1) else panic("it's far below the limit"))
  expect (found / actual).ln().abs() <= 0.005 + 0.11 * exponent * (F64(top + 1) / F64(top)).ln()
}

test "a table that follows a square law is followed inside, above and below" {
  table = table_of([(1, 10), (4, 160)])
  expect flow_at(table, 2) == 40 and flow_at(table, 2.5) == 62.5
  expect flow_at(table, 10) == 1000
  expect flow_at(table, 0.5) == 2.5
  expect flow_at(table, 0) == 0 and flow_at(table, -3) == 0
}

test "depth is measured from the height at which the river is dry" {
  table = table_of([(99, 0), (100, 0), (101, 10), (104, 160)])
  expect flow_at(table, 102) == 40
  expect flow_at(table, 100.5) == 2.5
  expect flow_at(table, 99.5) == 0
}

test "each segment has its own exponent" {
  table = table_of([(1, 10), (2, 80), (4, 160)])
  expect flow_at(table, 1.5) == 33.75 and flow_at(table, 3) == 120
}

test "a level segment is level only between its rows" {
  table = table_of([(1, 7), (2, 7), (3, 21), (6, 21)])
  expect flow_at(table, each(1.001, 1.5, 1.999)) == 7
  expect flow_at(table, each(3.001, 4, 5.999)) == 21
  expect flow_at(table, 0.001) == 0.007 and flow_at(table, 10_000) == 35_000
  expect flow_at(table, 0) == 0
}

test "a flow that is too great is refused, and not cut down to fit" {
  table = table_of([(1, 1), (10, 100)])
  expect flow_at(table, 10_000) == max_flow
  expect flow_at(table, 10_000.001) is none
  expect flow_at(table_of([(0, 0), (9000, 0.001), (9000.001, max_flow)]), 10_000) is none
}
