// Sums up a record by both methods, for each water year and as a whole.
import time
import ./conversion { Conversion, Method }
import ./marked { Marked }
import ./totals { Microlitres, Peak, has_estimate, is_peak_of }
import ./units { Flow }

pub data Summary { peak: Peak, volume: Marked<Microlitres> }
pub data Period { covered: Duration, older: Summary, newer: Summary }
pub data Year { number: Int, period: Period }
pub data Periods { years: List<Year>, whole: Period }

pub fn Year.old_peak(self) -> Flow { @period.older.peak.flow.value }
pub fn Year.new_peak(self) -> Flow { @period.newer.peak.flow.value }

const first_month = 10

// A water year runs from October to September, and is named for the year in which it ends.
fn water_year(moment: Moment) -> Int {
  spec months = 12 * time.date(moment).year + time.date(moment).month
  claim 12 * (result - 1) + 10 <= months <= 12 * result + 9

  date = time.date(moment)
  Int(date.year) + if date.month >= first_month { 1 } else { 0 }
}

// A volume is an estimate just when one of its readings is.
spec fn is_summary_of(summary: Summary, record: [Conversion], method: Method) -> Bool {
  summary.volume.is_estimate == has_estimate(record, method)
    and is_peak_of(summary.peak, record, method)
}

spec fn is_period_of(period: Period, record: [Conversion]) -> Bool {
  is_summary_of(period.older, record, :older) and is_summary_of(period.newer, record, :newer)
}

fn period_of(record: [Conversion], spans: [Duration]) -> Period {
  require record.size > 0, spans.size == record.size
  claim is_period_of(result, record)

  Period {
    covered: totals.covered(spans),
    older: summary_of(record, spans, :older),
    newer: summary_of(record, spans, :newer),
  }
}

fn summary_of(record: [Conversion], spans: [Duration], method: Method) -> Summary {
  Summary { peak: totals.peak(record, method), volume: totals.volume(record, spans, method) }
}

spec fn readings_of(year: Int, record: [Conversion]) -> [Conversion] {
  record.filter(converted => water_year(converted.reading.time) == year)
}

// The record is in order of time. All of a reading's span goes to its own year, so the years'
// volumes add up to the whole record's.
pub fn summarize(record: [Conversion], max_gap: Duration) -> Periods {
  require record.size > 0
  proved require conversion.is_in_order(record.map(converted => converted.reading))
  claim is_period_of(result.whole, record)

  // Each water year that has a reading is listed once, and is summed up from just its own readings.
  claim every year in result.years { is_period_of(year.period, readings_of(year.number, record)) }
  claim every converted in record {
    result.years.any(year => year.number == water_year(converted.reading.time))
  }

  claim every at in 1..result.years.size { result.years[at - 1].number < result.years[at].number }

  // A year in which the water was above its table never has an unmarked peak by that method.
  claim every year in result.years {
    every one in readings_of(year.number, record) {
      (year.period.older.peak.flow.is_estimate or not one.older.is_above_table)
        and (year.period.newer.peak.flow.is_estimate or not one.newer.is_above_table)
    }
  }

  proof years_are_in_order(record)
  spans = totals.spans(record.map(converted => converted.reading.time), max_gap)
  var years = List<Year>(), start = 0
  while start < record.size {
    // The years so far are summed up in full, and hold all of the readings before `start`.
    invariant every year in years { is_period_of(year.period, readings_of(year.number, record)) }
    invariant every at in 0..start {
      years.any(year => year.number == water_year(record[at].reading.time))
    }

    invariant start == record.size
      or every year in years { year.number < water_year(record[start].reading.time) }

    number = water_year(record[start].reading.time)
    end = record.partition_point(converted => water_year(converted.reading.time) <= number)
    proof year_is_one_run(record, number, start, end)
    years.push(Year { number, period: period_of(record[start..end], spans[start..end]) })
    start = end
  }

  Periods { years, whole: period_of(record, spans) }
}

proof fn years_are_in_order(record: [Conversion]) {
  require conversion.is_in_order(record.map(converted => converted.reading))
  claim every i in 0..record.size {
    every j in i..record.size {
      water_year(record[i].reading.time) <= water_year(record[j].reading.time)
    }
  }
}

proof fn year_is_one_run(record: [Conversion], year: Int, start: Int, end: Int) {
  require 0 <= start <= end <= record.size
  require every at, converted in record {
    (water_year(converted.reading.time) == year) == (start <= at < end)
  }

  claim readings_of(year, record) == record[start..end]
}
