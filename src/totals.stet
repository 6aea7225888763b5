// The peak, the volume and the excess of a run of flows.
import ./marked { Marked }
import ./units { Flow }

// A flow, and the length of time that it stands for.
pub data Sample { time: Moment, flow: Marked<Flow>, is_above_table: Bool, span: Duration }

pub data Peak { time: Moment, flow: Marked<Flow> }

// A litre a second for a microsecond is a microlitre, so volumes add up with no rounding.
pub type Microlitres = i128

// To the nearest, with a half going up.
pub fn cubic_metres(water: Microlitres) -> i128 {
  water.div_round(1_000_000_000, :half_up) else panic("it's smaller")
}

// The microseconds that count between the reading at `at` and the one before.
spec fn bridged_before(times: [Moment], at: Int, max_gap: Duration) -> Int {
  if not (0 < at < times.size) { return 0 }
  gap = times[at].micros() - times[at - 1].micros()
  if gap <= max_gap.micros() { gap } else { 0 }
}

// Whether the time between two neighbouring readings is a hole in the record.
pub fn is_gap(interval: Duration, max_gap: Duration) -> Bool { interval > max_gap }

// Each reading stands for the time halfway to its neighbours, which adds up to the trapezoid rule.
// A gap counts for nothing.
pub fn spans(times: [Moment], max_gap: Duration) -> List<Duration> {
  claim result.size == times.size
  claim every at, span in result {
    around = bridged_before(times, at, max_gap) + bridged_before(times, at + 1, max_gap)
    around - 2 <= 2 * span.micros() <= around + 2
  }

  var lengths = List.filled(times.size, 0s)
  for at in 1..times.size {
    invariant every i, span in lengths {
      earlier = if i < at { bridged_before(times, i, max_gap) } else { 0 }
      later = if i + 1 < at { bridged_before(times, i + 1, max_gap) } else { 0 }
      span.micros() == earlier - earlier / 2 + later / 2
    }

    interval = times[at] - times[at - 1]
    if is_gap(interval, max_gap) { continue }
    lengths[at - 1] += interval / 2
    lengths[at] += interval - interval / 2
  }

  lengths
}

// The time that some readings stand for together.
pub fn covered(lengths: [Duration]) -> Duration {
  var total = 0s
  for length in lengths { total += length }
  total
}

pub fn volume(samples: [Sample]) -> Marked<Microlitres> {
  claim result.is_estimate == samples.any(sample => sample.flow.is_estimate)

  Marked {
    value: samples.sum(sample => i128(sample.flow.value.units) * sample.span.micros()),
    is_estimate: samples.any(sample => sample.flow.is_estimate),
  }
}

// The water above the threshold. Any estimate marks it, even one that adds nothing.
pub fn excess(samples: [Sample], threshold: Flow) -> Marked<Microlitres> {
  claim result.is_estimate == samples.any(sample => sample.flow.is_estimate)

  Marked {
    value: samples.sum(sample => {
      i128(max(sample.flow.value.units - threshold.units, 0)) * sample.span.micros()
    }),
    is_estimate: samples.any(sample => sample.flow.is_estimate),
  }
}

// The greatest flow, when it was first reached. It's an estimate if any reading that reached it is.
// It's also one if any reading was above its table, whose true flow may have been the greatest.
pub fn peak(samples: [Sample]) -> Peak {
  require samples.size > 0
  claim every sample in samples { sample.flow.value <= result.flow.value }
  claim any sample in samples {
    sample.time == result.time and sample.flow.value == result.flow.value
  }

  claim result.flow.is_estimate
    == (samples.any(sample => sample.flow.value == result.flow.value and sample.flow.is_estimate)
      or samples.any(sample => sample.is_above_table))

  var highest = Peak { time: samples[0].time, flow: samples[0].flow }
  for sample in samples {
    if sample.flow.value > highest.flow.value {
      highest = Peak { time: sample.time, flow: sample.flow }
    } else if sample.flow.value == highest.flow.value and sample.flow.is_estimate {
      highest.flow.is_estimate = true
    }
  }

  if samples.any(sample => sample.is_above_table) { highest.flow.is_estimate = true }
  highest
}

// The greatest flood is 1, and equal floods share a rank.
pub fn rank(flow: Flow, among: [Flow]) -> Int { 1 + among.count(other => other > flow) }

pub proof fn a_bigger_flood_ranks_higher(flood: Flow, other: Flow, among: [Flow]) {
  require among.has(flood)
  claim (rank(flood, among) < rank(other, among)) == (flood > other)
}
