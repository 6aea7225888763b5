// Corrections for a shifting riverbed. A shift is added to the gauge's height before the table is
// looked up, so it's positive where the bed has been scoured, and negative where it has filled.
import ./units { Height, Metres, Shift }

// The gauge heights between which a flood drowns a correction out.
pub data Fade { from: Height, to: Height } where from < to

// A greater shift would shrink faster than the water rose, so higher water would get less flow.
pub fn Fade.has_room_for(self, shift: Shift) -> Bool { shift <= @to - @from }

// `shift` is the whole shift once the correction is complete, and not an addition to the last one.
pub data Correction { begins: Moment, complete: Moment, shift: Shift, fade: Fade? = none }
  where begins <= complete, fade is not some(span) or span.has_room_for(shift)

// The shift for a height as read, once the correction is complete.
fn Correction.complete_shift(self, height: Height) -> Shift {
  claim min(@shift, 0) <= result <= max(@shift, 0)
  claim if @fade is some(span) and height > span.from {
    // It's on a straight line down to zero, to the nearest millimetre, with a half going outward.
    length = span.to.units - span.from.units
    due = @shift.units.abs() * max(span.to.units - height.units, 0)
    -length < 2 * (result.units.abs() * length - due) <= length
  } else {
    result == @shift
  }

  fade = @fade else return @shift
  if height <= fade.from { return @shift }
  if height >= fade.to { return 0 }

  @shift.mul_div((fade.to - height).units, (fade.to - fade.from).units, :half_up)
    else panic("a part of the shift is no greater than the whole")
}

// Moves steadily from the `earlier` shift to this correction's, to the nearest millimetre.
fn Correction.phased_in(self, earlier: Shift, time: Moment, height: Height) -> Shift {
  require @begins <= time
  spec target = @complete_shift(height)
  claim if time >= @complete { result == target } else if time == @begins { result == earlier }
  claim min(earlier, target) <= result <= max(earlier, target)
  claim if time < @complete {
    length = @complete.micros() - @begins.micros()
    due = (target.units - earlier.units) * (time.micros() - @begins.micros())
    -length <= 2 * ((result.units - earlier.units) * length - due) <= length
  }

  shift = @complete_shift(height)
  if time >= @complete { return shift }

  elapsed = (time - @begins).micros()
  change = (shift - earlier).units.mul_div(elapsed, (@complete - @begins).micros(), :half_even)
    else panic("a part of the change is no greater than the whole")
  earlier + Metres.units(change)
}

pub type Schedule { pub readonly corrections: List<Correction> }
  claim every i in 0..@corrections.size {
    every j in i + 1..@corrections.size { @corrections[i].complete <= @corrections[j].begins }
  }

pub fn Schedule.new() -> Schedule { Schedule { corrections: [] } }

pub table Clash | message: LogLine {
  overlap       | "the correction begins before the last is complete"
  both_at_once  | "the correction and the last both take effect at once, on the same day"
}

pub fn Schedule.add(edit self, correction: Correction) {
  claim succeeds == (old @corrections).all(
    earlier => earlier.complete <= correction.begins and earlier.begins < correction.complete
  )
  claim @corrections == if succeeds { old @corrections + [correction] } else { old @corrections }

  if @corrections.last() is some(last) {
    if correction.begins < last.complete { fail Clash.overlap }

    // The last one would then never apply to any reading.
    if correction.complete == last.begins { fail Clash.both_at_once }
  }

  @corrections.push(correction)
}

// The shift at a time and a height, for the table that came into force at `table_start`.
// Corrections that began before then were for an earlier table, and don't count.
pub fn Schedule.shift_at(self, table_start: Moment, time: Moment, height: Height) -> Shift {
  // There's no shift until one of this table's corrections has begun.
  claim if not @corrections.any(other => table_start <= other.begins <= time) { result == 0 }
  claim every at, latest in @corrections {
    if table_start <= latest.begins and @is_latest(at, time) {
      before = @corrections[..at].last_where(other => table_start <= other.begins)
      result == latest.phased_in(before?.complete_shift(height) else 0, time, height)
    }
  }

  // A correction is whole when it's complete, unless a later one takes effect at that very moment.
  claim every at, done in @corrections {
    if table_start <= done.begins and time == done.complete {
      result == done.complete_shift(height)
        or @corrections[at + 1..].any(later => later.complete == time)
    }
  }

  begun = @corrections.partition_point(other => other.begins <= time)
  if begun == 0 or @corrections[begun - 1].begins < table_start { return 0 }

  @corrections[begun - 1].phased_in(@shift_before(begun - 1, table_start, height), time, height)
}

spec fn Schedule.is_latest(self, at: Int, time: Moment) -> Bool {
  every i, other in @corrections { (other.begins <= time) == (i <= at) }
}

fn Schedule.shift_before(self, at: Size, table_start: Moment, height: Height) -> Shift {
  if at == 0 or @corrections[at - 1].begins < table_start { return 0 }
  @corrections[at - 1].complete_shift(height)
}

proof fn Correction.fading_keeps_order(self, low: Height, high: Height) {
  require low <= high
  claim low + @complete_shift(low) <= high + @complete_shift(high)
}

proof fn Correction.phasing_keeps_order(
  self,
  time: Moment,
  low: Height,
  high: Height,
  earlier_low: Shift,
  earlier_high: Shift,
) {
  require @begins <= time, low <= high, low + earlier_low <= high + earlier_high
  claim low + @phased_in(earlier_low, time, low) <= high + @phased_in(earlier_high, time, high)

  @fading_keeps_order(low, high)
}

// At any one time, higher water is never corrected to a lower height.
pub proof fn Schedule.keeps_order(
  self,
  table_start: Moment,
  time: Moment,
  low: Height,
  high: Height,
) {
  require low <= high
  claim low + @shift_at(table_start, time, low) <= high + @shift_at(table_start, time, high)

  begun = @corrections.partition_point(other => other.begins <= time)
  if begun > 1 { @corrections[begun - 2].fading_keeps_order(low, high) }
  if begun > 0 {
    earlier_low = @shift_before(begun - 1, table_start, low)
    earlier_high = @shift_before(begun - 1, table_start, high)
    @corrections[begun - 1].phasing_keeps_order(time, low, high, earlier_low, earlier_high)
  }
}

// Corrections without a fade are the same at every height.
pub proof fn Schedule.only_fades_depend_on_height(
  self,
  table_start: Moment,
  time: Moment,
  one: Height,
  other: Height,
) {
  require @corrections.all(correction => correction.fade is none)
  claim @shift_at(table_start, time, one) == @shift_at(table_start, time, other)
}
