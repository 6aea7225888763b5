// The way in to the district's older C module, in legacy/. The glue is legacy.c.
import time
import ./rating { Table }
import ./units { CubicMetresPerSecond, Flow, Height, max_flow }

// The C module's own units: a day such as 19970401, millimetres, and litres a second.
pub data OldTable { first_day: Int, heights: List<Int>, flows: List<Int> }
  where heights.size == flows.size and heights.size >= 2

pub fn old_day(date: time.Date) -> Int {
  Int(date.year) * 10_000 + Int(date.month) * 100 + date.day
}

pub fn old_height(height: Height) -> Int { height.units }

pub fn old_table(table: Table) -> OldTable {
  OldTable {
    first_day: old_day(table.from),
    heights: table.rows.map(row => old_height(row.height)),
    flows: table.rows.map(row => row.flow.units),
  }
}

// `table_index` is -1 if no table had begun, and then `flow` is 0.
pub data OldAnswer { table_index: Int, flow: Int }

pub fn OldAnswer.picked_table(self) -> Size? { Size.of(@table_index) }

pub fn OldAnswer.flow_within_limit(self) -> Flow? { Flow.of(CubicMetresPerSecond.units(@flow)) }

pub spec fn OldAnswer.is_over_limit(self) -> Bool { @flow > max_flow.units }

// The table has begun by that day, and no other that has begun is newer.
fn is_right_table(tables: [OldTable], day: Int, table_index: Int) -> Bool {
  if table_index == -1 { return tables.all(table => day < table.first_day) }

  tables.get(table_index) is some(picked)
    and picked.first_day <= day
    and not tables.any(other => picked.first_day < other.first_day <= day)
}

// A listed height has its listed flow, and any other's is between those of the rows on either side.
fn OldTable.allows(self, height: Int, flow: Int) -> Bool {
  above = @heights.partition_point(listed => listed < height)
  if @heights.get(above) == height { return flow == @flows[above] }

  least = if above > 0 { @flows[above - 1] } else { 0 }
  least <= flow and (above == @flows.size or flow <= @flows[above])
}

// Nothing can be proved of C code, so its answers are checked on every call.
pub port Legacy {
  // Converts a whole record in one call, since each call crosses to another process.
  convert(tables: [OldTable], days: [Int], heights: [Int]) readonly -> List<OldAnswer>
    require days.size == heights.size
    guarded claim result.size == days.size
    guarded claim every at, answer in result {
      is_right_table(tables, days[at], answer.table_index)
    }
    guarded claim every at, answer in result {
      answer.table_index == -1 or tables[answer.table_index].allows(heights[at], answer.flow)
    }
}
