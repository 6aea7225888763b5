// Sums up a record by both methods, for each water year and as a whole.
import time
import ./conversion { Conversion }
import ./marked { Marked }
import ./totals { Microlitres, Peak, Sample }
import ./units { Flow }

pub data Summary { peak: Peak, volume: Marked<Microlitres> }
pub data Period { covered: Duration, older: Summary, newer: Summary }
pub data Year { number: Int, period: Period }
pub data Periods { years: List<Year>, whole: Period }

const first_month = 10

// A water year runs from October to September, and is named for the year in which it ends.
fn water_year(moment: Moment) -> Int {
  date = time.date(moment)
  Int(date.year) + if date.month >= first_month { 1 } else { 0 }
}

spec fn is_peak_over(peak: Peak, flow: Marked<Flow>) -> Bool {
  flow.value <= peak.flow.value
    and if flow.value == peak.flow.value and flow.is_estimate {
      peak.flow.is_estimate
    } else {
      true
    }
}

fn period_of(record: [Conversion], spans: [Duration]) -> Period {
  require record.size > 0, spans.size == record.size

  // A volume is an estimate just when one of its readings is.
  claim result.older.volume.is_estimate == record.any(converted => converted.old_flow.is_estimate)
  claim result.newer.volume.is_estimate == record.any(converted => converted.new_flow.is_estimate)

  // So is a peak that an estimate reached.
  claim every converted in record {
    is_peak_over(result.older.peak, converted.old_flow)
      and is_peak_over(result.newer.peak, converted.new_flow)
  }

  var older = List<Sample>(), newer = List<Sample>(), covered = 0s
  for at, converted in record {
    older.push(Sample { time: converted.reading.time, flow: converted.old_flow, span: spans[at] })
    newer.push(Sample { time: converted.reading.time, flow: converted.new_flow, span: spans[at] })
    covered += spans[at]
  }

  Period { covered, older: summary_of(older), newer: summary_of(newer) }
}

fn summary_of(samples: [Sample]) -> Summary {
  Summary { peak: totals.peak(samples), volume: totals.volume(samples) }
}

// The record is in order of time. All of a reading's span goes to its own year, so the years'
// volumes add up to the whole record's.
pub fn summarize(record: [Conversion], max_gap: Duration) -> Periods {
  require record.size > 0

  spans = totals.spans(record.map(converted => converted.reading.time), max_gap)
  var years = List<Year>(), start = 0
  for run in record.chunks_by(converted => water_year(converted.reading.time)) {
    period = period_of(run, spans[start..start + run.size])
    years.push(Year { number: water_year(run[0].reading.time), period })
    start += run.size
  }

  Periods { years, whole: period_of(record, spans) }
}
