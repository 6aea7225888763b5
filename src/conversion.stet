// Converts a record of gauge readings to flows, by the old method and by the new one.
import time
import ./corrections { Schedule }
import ./curve
import ./legacy { Legacy }
import ./marked { Marked }
import ./rating { Table, max_beyond }
import ./units { CubicMetresPerSecond, Flow, Height, Shift, max_flow }

pub data Reading { time: Moment, height: Height }

pub spec fn is_in_order(readings: [Reading]) -> Bool {
  every i in 0..readings.size {
    every j in i + 1..readings.size { readings[i].time < readings[j].time }
  }
}

// What one method makes of a reading. For the new method, the water is above the table if it's so
// either as read or as corrected.
pub data MethodResult { flow: Marked<Flow>, is_above_table: Bool }

pub data Conversion {
  reading: Reading,
  table_index: Size,
  shift: Shift,
  older: MethodResult,
  newer: MethodResult,
}

pub type Method = older | newer

pub fn Conversion.result_of(self, method: Method) -> MethodResult {
  // Other claims go through this function, so they wouldn't notice if it mixed the methods up.
  claim if method == :older { result == @older } else { result == @newer }

  match method {
    :older => @older
    :newer => @newer
  }
}

pub spec fn is_marked_if_above(conversion: Conversion) -> Bool {
  (conversion.older.flow.is_estimate or not conversion.older.is_above_table)
    and (conversion.newer.flow.is_estimate or not conversion.newer.is_above_table)
}

pub type Unconvertible = no_table(Reading) | height_too_far_out(Reading) | flow_too_great(Reading)

Unconvertible is Shown {
  fn text(self) -> LogLine {
    match self {
      :no_table(reading) => "the reading at {reading.time} is older than every table"
      :height_too_far_out(reading) => "the reading at {reading.time} is {reading.height} m, more than {max_beyond} m beyond its table"
      :flow_too_great(reading) => "the reading at {reading.time} would be over {max_flow} m3/s"
    }
  }
}

// The flow is an estimate if the height is beyond the table either as it was read or as corrected.
pub fn new_flow(table: Table, schedule: Schedule, reading: Reading) -> Marked<Flow>? {
  spec corrected =
    reading.height + schedule.shift_at(table.from.start_of_day(), reading.time, reading.height)
  claim if result is some(flow) {
    flow.value == curve.flow_at(table, corrected)
      and flow.is_estimate == (table.is_beyond(reading.height) or table.is_beyond(corrected))
  } else {
    curve.is_flow_too_great(table, corrected)
  }

  // Without a correction, a listed height returns exactly its listed flow.
  claim if shift_of_reading(table, schedule, reading) == 0 {
    every row in table.rows {
      if row.height == reading.height { result == Marked { value: row.flow, is_estimate: false } }
    }
  }

  level = reading.height + shift_of_reading(table, schedule, reading)
  Marked {
    value: try curve.flow_at(table, level),
    is_estimate: table.is_beyond(reading.height) or table.is_beyond(level),
  }
}

// The shift that the reading gets at its own time, even from a correction that's still phasing in.
fn shift_of_reading(table: Table, schedule: Schedule, reading: Reading) -> Shift {
  schedule.shift_at(table.from.start_of_day(), reading.time, reading.height)
}

// At any one time, higher water never gives less flow, whatever the corrections are.
pub proof fn higher_water_never_gives_less(
  table: Table,
  schedule: Schedule,
  low: Reading,
  high: Reading,
) {
  require low.time == high.time, low.height <= high.height
  claim if new_flow(table, schedule, high) is some(more) {
    new_flow(table, schedule, low) is some(less) and less.value <= more.value
  }

  schedule.keeps_order(table.from.start_of_day(), low.time, low.height, high.height)
  low_level = low.height + shift_of_reading(table, schedule, low)
  high_level = high.height + shift_of_reading(table, schedule, high)
  curve.flow_never_falls(table, low_level, high_level)
}

// Once a fading correction is complete, and until the next begins, water at or above its fade gets
// just the flow and the mark that it would get with no corrections.
pub proof fn high_water_is_uncorrected(table: Table, schedule: Schedule, reading: Reading) {
  claim every at, done in schedule.corrections {
    is_holding = done.complete <= reading.time
      and (schedule.corrections.get(at + 1) is not some(next) or reading.time < next.begins)

    if is_holding and done.fade is some(fade) and reading.height >= fade.to {
      shift_of_reading(table, schedule, reading) == 0
        and new_flow(table, schedule, reading) == new_flow(table, Schedule(), reading)
    }
  }
}

// Of the tables that had begun by that day, it's the newest.
spec fn is_in_force(table: Table, tables: [Table], day: time.Date) -> Bool {
  table.from <= day and not tables.any(other => table.from < other.from <= day)
}

// So a listed height has exactly its listed flow.
spec fn agrees_with_rows(table: Table, height: Height, flow: CubicMetresPerSecond) -> Bool {
  every row in table.rows {
    (height < row.height or flow >= row.flow) and (height > row.height or flow <= row.flow)
  }
}

// The 20 is written out on purpose, so that a slip in `max_beyond` fails the proof.
spec fn is_within_20_metres(table: Table, height: Height) -> Bool {
  table.rows.any(row => row.height - 20 <= height)
    and table.rows.any(row => height <= row.height + 20)
}

spec fn is_converted(tables: [Table], schedule: Schedule, conversion: Conversion) -> Bool {
  tables.get(conversion.table_index) is some(table)
    and is_in_force(table, tables, time.date(conversion.reading.time))
    and conversion.shift == schedule.shift_at(
      table.from.start_of_day(),
      conversion.reading.time,
      conversion.reading.height,
    )
    and new_flow(table, schedule, conversion.reading) == conversion.newer.flow
    and agrees_with_rows(table, conversion.reading.height, conversion.older.flow.value)
    and conversion.older.flow.is_estimate == table.is_beyond(conversion.reading.height)
    and conversion.older.is_above_table == table.is_above(conversion.reading.height)
    and conversion.newer.is_above_table
      == (table.is_above(conversion.reading.height)
        or table.is_above(conversion.reading.height + conversion.shift))
}

// The C module picks each reading's table, for both methods, and gives its old flow.
pub fn convert(tables: [Table], schedule: Schedule, readings: [Reading]) -> List<Conversion> {
  claim if succeeds { result.map(conversion => conversion.reading) == readings }
  claim if succeeds {
    every conversion in result { is_converted(tables, schedule, conversion) }
  }

  // No flow is ever given for a reading that's more than 20 m beyond its table, as read.
  claim if succeeds {
    every conversion in result {
      is_within_20_metres(tables[conversion.table_index], conversion.reading.height)
    }
  }

  // A record is refused only for one of its own readings, and for the reason that's given.
  claim if fails :no_table(refused) {
    readings.has(refused) and tables.all(table => time.date(refused.time) < table.from)
  }

  claim if fails :height_too_far_out(refused) {
    readings.has(refused) and any table in tables {
      is_in_force(table, tables, time.date(refused.time))
        and not is_within_20_metres(table, refused.height)
    }
  }

  claim if fails :flow_too_great(refused) {
    is_old_flow_too_great = any Legacy.convert returned given {
      any at, answer in given { readings.get(at) == refused and answer.is_over_limit() }
    }

    readings.has(refused) and any table in tables {
      is_above = table.rows.all(row => refused.height > row.height)
      is_in_force(table, tables, time.date(refused.time))
        and (new_flow(table, schedule, refused) is none or (is_above and is_old_flow_too_great))
    }
  }

  answers = Legacy.convert(
    tables.map(legacy.old_table),
    readings.map(reading => legacy.old_day(time.date(reading.time))),
    readings.map(reading => legacy.old_height(reading.height)),
  )

  var conversions = List<Conversion>()
  for at, reading in readings {
    invariant every conversion in conversions { is_converted(tables, schedule, conversion) }

    answer = answers[at]
    table_index = answer.picked_table() else fail Unconvertible.no_table(reading)
    table = tables[table_index]
    if table.is_far_beyond(reading.height) { fail Unconvertible.height_too_far_out(reading) }

    old_value = answer.flow_within_limit() else fail Unconvertible.flow_too_great(reading)

    shift = shift_of_reading(table, schedule, reading)
    converted = Conversion {
      reading,
      table_index,
      shift,
      older: MethodResult {
        flow: Marked { value: old_value, is_estimate: table.is_beyond(reading.height) },
        is_above_table: table.is_above(reading.height),
      },
      newer: MethodResult {
        flow: new_flow(table, schedule, reading) else fail Unconvertible.flow_too_great(reading),
        is_above_table: table.is_above(reading.height) or table.is_above(reading.height + shift),
      },
    }

    prove is_converted(tables, schedule, converted)
    conversions.push(converted)
  }

  conversions
}
