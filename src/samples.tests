// Values that several modules' tests share.
import time
import ./conversion { Conversion, MethodResult, Reading }
import ./marked { Marked }
import ./rating { Row, Table }
import ./units { CubicMetresPerSecond, Flow, Height, Metres }

pub fn date(text: Str) -> time.Date { time.Date.parse(text) else panic("not a date") }

pub fn rows_of(pairs: [(Height, Flow)]) -> List<Row> {
  pairs.map(((height, flow)) => Row { height, flow })
}

pub fn table_of(pairs: [(Height, Flow)], from: Str = "2000-01-01") -> Table {
  Table.of(date(from), rows_of(pairs))
}

// Generated rows would seldom make a valid table, so tests generate the steps between rows.
pub data Step { millimetres: Int where 1 <= it <= 3000, litres: Int where 0 <= it <= 900_000 }

pub data Sketch { dry_height: LowHeight?, first: Step, rest: List<Step> where 1 <= it.size <= 8 }
  where rest.any(step => step.litres > 0)

pub type LowHeight = Metres where -100 <= it <= 3000

pub fn Sketch.table(self, from: Str = "2000-01-01") -> Table {
  var rows = List<Row>(), height: Metres = 0, flow: CubicMetresPerSecond = 0.001
  if @dry_height is some(dry) {
    rows.push(Row { height: dry, flow: 0 })
    height = dry
  }

  for step in [@first] + @rest {
    height += Metres.units(step.millimetres)
    flow += CubicMetresPerSecond.units(step.litres)
    rows.push(Row { height, flow })
  }

  Table.of(date(from), rows)
}

// Each listed height, and those a millimetre and `distance` millimetres to either side.
pub fn Sketch.heights_to_try(self, distance: u16) -> List<Height> {
  var heights = List<Height>()
  for row in @table().rows {
    for offset in [-Int(distance), -1, 0, 1, Int(distance)] {
      heights.push(row.height + Metres.units(offset))
    }
  }

  heights
}

pub fn moment(text: Str) -> Moment { time.parse(text) else panic("not a time") }

pub fn hour(number: Int) -> Moment { Moment.epoch() + 1h * number }

// With so few values, drawn figures often tie with each other, or equal a limit.
pub type Few = Int where 0 <= it <= 4

fn within_table(value: Flow) -> MethodResult {
  MethodResult { flow: Marked { value, is_estimate: false }, is_above_table: false }
}

// A conversion with the first table and no shift, of which neither flow is an estimate.
pub fn converted(at: Moment, height: Height, older: Flow, newer: Flow) -> Conversion {
  Conversion {
    reading: Reading { time: at, height },
    table_index: 0,
    shift: 0,
    older: within_table(older),
    newer: within_table(newer),
  }
}
