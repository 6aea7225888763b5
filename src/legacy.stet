// The way in to the district's older C module, in legacy/. The glue is legacy.c.

// The C module's own units: a day such as 19970401, millimetres, and litres a second.
pub data OldTable { first_day: Int, heights: List<Int>, flows: List<Int> }
  where heights.size == flows.size and heights.size >= 2

// `table_index` is -1 if no table had begun, and then `flow` is 0.
pub data OldAnswer { table_index: Int, flow: Int }

pub port Legacy {
  // Converts a whole record in one call, since each call crosses to another process.
  convert(tables: [OldTable], days: [Int], heights: [Int]) readonly -> List<OldAnswer>
    require days.size == heights.size
    guarded claim result.size == days.size
}
