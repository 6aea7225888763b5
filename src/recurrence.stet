// Ranks the floods by each method, and says how often one so big has come.
import ./flooding { Flood, History }
import ./units { Flow }

pub type Years = Decimal(2)

pub data Standing { rank: Int, return_period: Years }

// A method has no standing for a flood whose peak, by that method, is under the threshold.
pub data RankedFlood { flood: Flood, older: Standing?, newer: Standing? }

const year = 24h * 365 + 6h

fn old_peak(flood: Flood) -> Flow { flood.older.peak.flow.value }
fn new_peak(flood: Flood) -> Flow { flood.newer.peak.flow.value }

// It's `covered` divided by `count`, to the nearest hundredth of a year, with a half going up.
spec fn is_return_period(years: Years, covered: Duration, count: Int) -> Bool {
  divisor = 31_557_600_000_000 * count  // 365.25 days, in microseconds
  (2 * years.units - 1) * divisor <= 200 * covered.micros() < (2 * years.units + 1) * divisor
}

fn return_period(covered: Duration, count: Int) -> Years {
  require covered >= 0s, count >= 1
  claim is_return_period(result, covered, count)

  hundredths = (100 * i128(covered.micros())).div_round(i128(year.micros()) * count, :half_up)
  Years.units(Int(hundredths else panic("the count isn't zero")))
}

spec fn is_standing_of(
  standing: Standing?,
  peak: Flow,
  peaks: [Flow],
  covered: Duration,
  threshold: Flow,
) -> Bool {
  some(Standing { rank, return_period }) = standing else return peak < threshold
  peak >= threshold
    and rank == 1 + peaks.count(other => other > peak)
    and is_return_period(return_period, covered, peaks.count(other => other >= peak))
}

// If the smaller flood has a standing, the bigger has a higher rank and no shorter a return period.
spec fn stands_above(bigger: Standing?, smaller: Standing?) -> Bool {
  low = smaller else return true
  bigger is some(high) and high.rank < low.rank and high.return_period >= low.return_period
}

// Counts the peaks that pass a test, by a binary search, since those all come last.
fn count_last(peaks: [Flow], passes: fn(Flow) -> Bool) -> Int {
  proved require peaks.is_partitioned(peak => not passes(peak))
  claim result == peaks.count(passes)

  first = peaks.partition_point(peak => not passes(peak))
  peaks.size - first
}

// The standing of each of one method's peaks.
fn standings(peaks: [Flow], covered: Duration, threshold: Flow) -> List<Standing?> {
  require covered >= 0s
  claim result.size == peaks.size
  claim every at, peak in peaks { is_standing_of(result[at], peak, peaks, covered, threshold) }
  claim every i in 0..peaks.size {
    every j in 0..peaks.size { peaks[i] <= peaks[j] or stands_above(result[i], result[j]) }
  }

  // A low threshold can give as many floods as readings, which are too many to count for each.
  rising = peaks.sorted()
  var found = List<Standing?>()
  for peak in peaks {
    if peak < threshold {
      found.push(none)
      continue
    }

    bigger = count_last(rising, other => other > peak)
    as_big = count_last(rising, other => other >= peak)
    found.push(Standing { rank: 1 + bigger, return_period: return_period(covered, as_big) })
  }

  found
}

// Lists the biggest new peak first, and the earlier flood first among equals.
pub fn rank_floods(history: History, threshold: Flow) -> List<RankedFlood> {
  proved require every i in 0..history.floods.size {
    every j in i + 1..history.floods.size { history.floods[i].start < history.floods[j].start }
  }

  claim is_permutation(result.map(ranked => ranked.flood), history.floods)
  claim every at in 1..result.size {
    (above, below) = (result[at - 1].flood, result[at].flood)
    new_peak(above) > new_peak(below)
      or (new_peak(above) == new_peak(below) and above.start < below.start)
  }

  claim every ranked in result {
    floods = result.map(other => other.flood)
    is_standing_of(
      ranked.older,
      old_peak(ranked.flood),
      floods.map(old_peak),
      history.covered,
      threshold,
    )
      and is_standing_of(
        ranked.newer,
        new_peak(ranked.flood),
        floods.map(new_peak),
        history.covered,
        threshold,
      )
  }

  // By either method, a bigger flood never ranks below a smaller one, or comes more often.
  claim every a in result {
    every b in result {
      (old_peak(a.flood) <= old_peak(b.flood) or stands_above(a.older, b.older))
        and (new_peak(a.flood) <= new_peak(b.flood) or stands_above(a.newer, b.newer))
    }
  }

  floods = history.floods.sorted_by(flood => -new_peak(flood).units)
  older = standings(floods.map(old_peak), history.covered, threshold)
  newer = standings(floods.map(new_peak), history.covered, threshold)
  List.filled_by(floods.size, at => RankedFlood {
    flood: floods[at],
    older: older[at],
    newer: newer[at],
  })
}
