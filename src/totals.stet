// The peak, the volume and the excess of a run of readings, by one method.
import ./conversion { Conversion, Method }
import ./marked { Marked }
import ./units { Flow }

pub data Peak { time: Moment, flow: Marked<Flow> }

// A litre a second for a microsecond is a microlitre, so volumes add up with no rounding.
pub type Microlitres = i128

// To the nearest, with a half going up.
pub fn cubic_metres(water: Microlitres) -> i128 {
  water.div_round(1_000_000_000, :half_up) else panic("it's smaller")
}

// The microseconds that count between the reading at `at` and the one before.
spec fn bridged_before(times: [Moment], at: Int, max_gap: Duration) -> Int {
  if not (0 < at < times.size) { return 0 }
  gap = times[at].micros() - times[at - 1].micros()
  if gap <= max_gap.micros() { gap } else { 0 }
}

// Whether the time between two neighbouring readings is a hole in the record.
pub fn is_gap(interval: Duration, max_gap: Duration) -> Bool { interval > max_gap }

// Each reading stands for the time halfway to its neighbours, which adds up to the trapezoid rule.
// A gap counts for nothing.
pub fn spans(times: [Moment], max_gap: Duration) -> List<Duration> {
  claim result.size == times.size
  claim every at, span in result {
    around = bridged_before(times, at, max_gap) + bridged_before(times, at + 1, max_gap)
    around - 2 <= 2 * span.micros() <= around + 2
  }

  var lengths = List.filled(times.size, 0s)
  for at in 1..times.size {
    invariant every i, span in lengths {
      earlier = if i < at { bridged_before(times, i, max_gap) } else { 0 }
      later = if i + 1 < at { bridged_before(times, i + 1, max_gap) } else { 0 }
      span.micros() == earlier - earlier / 2 + later / 2
    }

    interval = times[at] - times[at - 1]
    if is_gap(interval, max_gap) { continue }
    lengths[at - 1] += interval / 2
    lengths[at] += interval - interval / 2
  }

  lengths
}

// The time that some readings stand for together.
pub fn covered(lengths: [Duration]) -> Duration {
  var total = 0s
  for length in lengths { total += length }
  total
}

pub spec fn has_estimate(record: [Conversion], method: Method) -> Bool {
  record.any(one => one.result_of(method).flow.is_estimate)
}

// `lengths` has the time that each reading stands for.
pub fn volume(record: [Conversion], lengths: [Duration], method: Method) -> Marked<Microlitres> {
  require lengths.size == record.size
  claim result.is_estimate == has_estimate(record, method)

  excess(record, lengths, method, threshold: 0)
}

// The water above the threshold. Any estimate marks it, even one that adds nothing.
pub fn excess(
  record: [Conversion],
  lengths: [Duration],
  method: Method,
  threshold: Flow,
) -> Marked<Microlitres> {
  require lengths.size == record.size
  claim result.is_estimate == has_estimate(record, method)

  var water: Microlitres = 0, is_estimate = false
  for at, converted in record {
    flow = converted.result_of(method).flow
    water += i128(max(flow.value.units - threshold.units, 0)) * lengths[at].micros()
    if flow.is_estimate { is_estimate = true }
  }

  Marked { value: water, is_estimate }
}

// The peak is the greatest flow, at a time when it was reached, and is an estimate just when a
// reading that reached it is, or any reading was above its table.
pub spec fn is_peak_of(found: Peak, record: [Conversion], method: Method) -> Bool {
  greatest = found.flow.value
  record.all(one => one.result_of(method).flow.value <= greatest)
    and record.any(
      one => one.result_of(method).flow.value == greatest and one.reading.time == found.time
    )
    and found.flow.is_estimate
      == (record.any(
        one => one.result_of(method).flow.value == greatest
          and one.result_of(method).flow.is_estimate
      ) or record.any(one => one.result_of(method).is_above_table))
}

// The greatest flow, when it was first reached. Any reading above its table marks it, since that
// reading's true flow may have been the greatest.
pub fn peak(record: [Conversion], method: Method) -> Peak {
  require record.size > 0
  claim is_peak_of(result, record, method)

  var highest = Peak { time: record[0].reading.time, flow: record[0].result_of(method).flow }
  for converted in record {
    flow = converted.result_of(method).flow
    if flow.value > highest.flow.value {
      highest = Peak { time: converted.reading.time, flow }
    } else if flow.value == highest.flow.value and flow.is_estimate {
      highest.flow.is_estimate = true
    }
  }

  if record.any(one => one.result_of(method).is_above_table) { highest.flow.is_estimate = true }
  highest
}
