// These tests call the real C code.
import ./corrections { Correction }
import ./files
import ./samples { date, moment, table_of }
import ./units { Metres }

fn reading_at(text: Str, height: Height) -> Reading { Reading { time: moment(text), height } }

fn shifted_by(shift: Shift) -> Schedule {
  var schedule = Schedule()
  begins = date("2000-01-01").start_of_day()
  schedule.add(Correction { begins, complete: begins, shift })
  schedule
}

// Converts one reading with a table that follows the square law `flow = 10 * height ^ 2`.
fn convert_one(height: Height, shift: Shift) -> Conversion {
  table = table_of([(1, 10), (4, 160)])
  convert([table], shifted_by(shift), [reading_at("2000-06-01T00:00:00Z", height)])[0]
}

test "the old method is straight and ignores corrections" {
  conversion = convert_one(2, shift: 0.5)
  expect conversion.older.flow == Marked { value: 60, is_estimate: false }
  expect conversion.newer.flow == Marked { value: 62.5, is_estimate: false }
}

test "a correction can't hide that a reading was beyond the table" {
  conversion = convert_one(4.1, shift: -0.1)
  expect conversion.older.flow == Marked { value: 165, is_estimate: true }
  expect conversion.newer.flow == Marked { value: 160, is_estimate: true }
}

test "a reading that a correction moves beyond the table is an estimate" {
  conversion = convert_one(1, shift: -0.5)
  expect conversion.older.flow == Marked { value: 10, is_estimate: false }
  expect conversion.newer.flow == Marked { value: 2.5, is_estimate: true }
}

test "both methods change table at midnight UTC, and the correction ends there" {
  tables = [table_of([(1, 20), (4, 320)], "2001-02-01"), table_of([(1, 10), (4, 160)])]
  readings = [reading_at("2001-02-01T00:59:59+01:00", 1), reading_at("2001-02-01T00:00:00Z", 1)]
  conversions = convert(tables, shifted_by(1), readings)
  expect conversions.map(c => (c.table_index, c.shift, c.older.flow.value, c.newer.flow.value))
    == [(1, 1, 10, 40), (0, 0, 20, 20)]
}

test "a reading is refused if it has no table, or too great a flow" {
  expect convert([], Schedule(), [reading_at("2000-01-01T00:00:00Z", 1)]) fails :no_table(_)
  expect convert_one(4, shift: 3996) fails :flow_too_great(_)
}

test "a reading is refused if it's more than 20 m beyond the table, as read" {
  expect convert_one(each(-19.001, 24.001, 4000), shift: each(-1, 0, 1)) fails :height_too_far_out(
    _
  )
  expect convert_one(each(-19, -9.99, 24), shift: each(-1, 0, 1)).newer.flow.is_estimate
}

// The correction keeps the new flow inside the table, so only the old one can be too great.
fn convert_steep(height: Height) -> Conversion {
  table = table_of([(1, 20_000_000), (2, 60_000_000)])
  convert([table], shifted_by(-2), [reading_at("2000-06-01T00:00:00Z", height)])[0]
}

test "an old flow can reach the limit, but not pass it" {
  expect convert_steep(3).older.flow.value == max_flow
  expect convert_steep(3.001) fails :flow_too_great(_)
}

test "the table is the latest that has begun" (starts: List<u16>, day: u16) {
  first = date("1990-01-01")
  dates = Set.of(starts).map(start => first.plus_days(Int(start)) else panic("too late"))
  tables = dates.map(from => table_of([(1, 10), (4, 160)], "{from}"))
  reading = Reading { time: first.start_of_day() + 24h * Int(day) + 23h, height: 2 }

  if dates.filter(from => from.start_of_day() <= reading.time).max() is some(latest) {
    expect tables[convert(tables, Schedule(), [reading])[0].table_index].from == latest
  } else {
    expect convert(tables, Schedule(), [reading]) fails :no_table(_)
  }
}

// A correction in a few millimetres, so that fades often overlap, are steep or round from a half.
data Drawn { shift: Int where -12 <= it <= 12, fade: DrawnFade? }
data DrawnFade { from: Int where 3988 <= it <= 4002, length: Int where 1 <= it <= 12 }
type Hours = Int where 0 <= it <= 30

fn Drawn.cells(self) -> Text {
  shift = Metres.units(@shift)
  fade = @fade else return "{shift},,"
  "{shift},{Metres.units(fade.from)},{Metres.units(fade.from + fade.length)}"
}

// The plain version of a faded shift, in millimetres. `round` takes a half away from zero.
fn Drawn.plain_shift(self, height: Int) -> Int {
  fade = @fade else return @shift
  left = (fade.from + fade.length - height).clamp(0, fade.length)
  (F64(@shift * left) / F64(fade.length)).round().to_int() else panic("it's small")
}

// The second correction takes over from the first in a day, and the table ends among their fades.
test "fades match a plain version, and are refused just when the corrected height would fall" (
  first: Drawn,
  second: Drawn,
  hours: Hours,
) {
  tables = [table_of([(1, 10), (4, 160)])]
  heights = List.filled_by(32, at => 3985 + at)
  would_fall = [first, second].any(
    drawn => not heights.map(height => height + drawn.plain_shift(height)).is_sorted()
  )

  text = """
    begins,complete,shift,fade_from,fade_to
    2000-01-01,2000-01-01,{first.cells()}
    2000-06-01,2000-06-02,{second.cells()}
    """
  schedule = files.parse_corrections(text, tables) catch _ {
    expect would_fall
    return
  }

  expect not would_fall

  now = moment("2000-06-01T00:00:00Z") + 1h * hours
  readings = heights.map(height => Reading { time: now, height: Metres.units(height) })
  corrected = convert(tables, schedule, readings)
  uncorrected = convert(tables, Schedule(), readings)
  expect corrected.map(c => c.newer.flow.value).is_sorted()

  for at, height in heights {
    (earlier, later) = (first.plain_shift(height), second.plain_shift(height))
    change = (F64((later - earlier) * min(hours, 24)) / 24.0).round_half_even()
    expect F64(corrected[at].shift.units) == F64(earlier) + change
    expect corrected[at].older.flow == uncorrected[at].older.flow

    if hours >= 24 and second.fade is some(fade) and height >= fade.from + fade.length {
      expect corrected[at] == uncorrected[at]
    }
  }
}
