// Ranks the water years and the floods by their peaks, by each method.
import ./flooding { Flood, History }
import ./periods { Year }
import ./recurrence { Years, is_return_period }
import ./units { Flow }

pub data RankedYear { year: Year, old_rank: Int, new_rank: Int }

pub data Standing { rank: Int, return_period: Years }

// A method has no standing for a flood whose peak, by that method, is under the threshold.
pub data RankedFlood { flood: Flood, older: Standing?, newer: Standing? }

// Counts the peaks that pass a test, by a binary search, since those all come last.
fn count_last(peaks: [Flow], passes: fn(Flow) -> Bool) -> Int {
  proved require peaks.is_partitioned(peak => not passes(peak))
  claim result == peaks.count(passes)

  first = peaks.partition_point(peak => not passes(peak))
  peaks.size - first
}

// The biggest peak is 1, and equal peaks share a rank. `rising` has all of the peaks in order,
// since a low threshold can give as many floods as readings, which are too many to count for each.
fn rank_among(peak: Flow, rising: [Flow]) -> Int {
  proved require rising.is_sorted()
  claim result == 1 + rising.count(other => other > peak)

  1 + count_last(rising, other => other > peak)
}

// The rank of each of one method's peaks.
fn ranks(peaks: [Flow]) -> List<Int> {
  claim result.size == peaks.size
  claim every at, peak in peaks { result[at] == 1 + peaks.count(other => other > peak) }
  claim every i in 0..peaks.size {
    every j in 0..peaks.size { (result[i] < result[j]) == (peaks[i] > peaks[j]) }
  }

  rising = peaks.sorted()
  peaks.map(peak => rank_among(peak, rising))
}

// Lists the years by their new rank.
pub fn rank_years(years: [Year]) -> List<RankedYear> {
  claim is_permutation(result.map(ranked => ranked.year), years)
  claim every at in 1..result.size { result[at - 1].new_rank <= result[at].new_rank }
  claim every ranked in result {
    ranked.old_rank == 1 + years.count(other => other.old_peak() > ranked.year.old_peak())
      and ranked.new_rank == 1 + years.count(other => other.new_peak() > ranked.year.new_peak())
  }

  // By either method, one year ranks above another just when its peak is bigger.
  claim every a in result {
    every b in result {
      (first, second) = (a.year.period, b.year.period)
      (a.old_rank < b.old_rank) == (first.older.peak.flow.value > second.older.peak.flow.value)
        and (a.new_rank < b.new_rank)
          == (first.newer.peak.flow.value > second.newer.peak.flow.value)
    }
  }

  listed = years.sorted_by(year => -year.new_peak().units)
  older = ranks(listed.map(Year.old_peak))
  newer = ranks(listed.map(Year.new_peak))
  List.filled_by(listed.size, at => RankedYear {
    year: listed[at],
    old_rank: older[at],
    new_rank: newer[at],
  })
}

spec fn is_standing_of(
  standing: Standing?,
  peak: Flow,
  peaks: [Flow],
  covered: Duration,
  threshold: Flow,
) -> Bool {
  some(Standing { rank, return_period }) = standing else return peak < threshold
  peak >= threshold
    and rank == 1 + peaks.count(other => other > peak)
    and is_return_period(return_period, covered, peaks.count(other => other >= peak))
}

// If the smaller flood has a standing, the bigger has a higher rank and no shorter a return period.
spec fn stands_above(bigger: Standing?, smaller: Standing?) -> Bool {
  low = smaller else return true
  bigger is some(high) and high.rank < low.rank and high.return_period >= low.return_period
}

// The standing of each of one method's peaks.
fn standings(peaks: [Flow], covered: Duration, threshold: Flow) -> List<Standing?> {
  require covered >= 0s
  claim result.size == peaks.size
  claim every at, peak in peaks { is_standing_of(result[at], peak, peaks, covered, threshold) }
  claim every i in 0..peaks.size {
    every j in 0..peaks.size { peaks[i] <= peaks[j] or stands_above(result[i], result[j]) }
  }

  rising = peaks.sorted()
  var found = List<Standing?>()
  for peak in peaks {
    if peak < threshold {
      found.push(none)
      continue
    }

    as_big = count_last(rising, other => other >= peak)
    found.push(Standing {
      rank: rank_among(peak, rising),
      return_period: recurrence.return_period(covered, as_big),
    })
  }

  found
}

// Lists the biggest new peak first, and the earlier flood first among equals.
pub fn rank_floods(history: History, threshold: Flow) -> List<RankedFlood> {
  proved require every i in 0..history.floods.size {
    every j in i + 1..history.floods.size { history.floods[i].start < history.floods[j].start }
  }

  claim is_permutation(result.map(ranked => ranked.flood), history.floods)
  claim every at in 1..result.size {
    (above, below) = (result[at - 1].flood, result[at].flood)
    above.new_peak() > below.new_peak()
      or (above.new_peak() == below.new_peak() and above.start < below.start)
  }

  claim every ranked in result {
    floods = result.map(other => other.flood)
    is_standing_of(
      ranked.older,
      ranked.flood.old_peak(),
      floods.map(Flood.old_peak),
      history.covered,
      threshold,
    )
      and is_standing_of(
        ranked.newer,
        ranked.flood.new_peak(),
        floods.map(Flood.new_peak),
        history.covered,
        threshold,
      )
  }

  // By either method, a bigger flood never ranks below a smaller one, or comes more often.
  claim every a in result {
    every b in result {
      (a.flood.old_peak() <= b.flood.old_peak() or stands_above(a.older, b.older))
        and (a.flood.new_peak() <= b.flood.new_peak() or stands_above(a.newer, b.newer))
    }
  }

  floods = history.floods.sorted_by(flood => -flood.new_peak().units)
  older = standings(floods.map(Flood.old_peak), history.covered, threshold)
  newer = standings(floods.map(Flood.new_peak), history.covered, threshold)
  List.filled_by(floods.size, at => RankedFlood {
    flood: floods[at],
    older: older[at],
    newer: newer[at],
  })
}
