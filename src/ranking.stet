// Ranks the years by their flood peaks, by each method.
import ./periods { Year }
import ./totals
import ./units { Flow }

pub data Ranked { year: Year, old_rank: Int, new_rank: Int }

fn old_peak(year: Year) -> Flow { year.period.older.peak.flow.value }
fn new_peak(year: Year) -> Flow { year.period.newer.peak.flow.value }

// Lists the years by their new rank.
pub fn rank_years(years: [Year]) -> List<Ranked> {
  claim is_permutation(result.map(ranked => ranked.year), years)
  claim every at in 1..result.size { result[at - 1].new_rank <= result[at].new_rank }
  claim every ranked in result {
    ranked.old_rank == 1 + years.count(other => old_peak(other) > old_peak(ranked.year))
      and ranked.new_rank == 1 + years.count(other => new_peak(other) > new_peak(ranked.year))
  }

  // By either method, one flood ranks above another just when it's bigger.
  claim every a in result {
    every b in result {
      (first, second) = (a.year.period, b.year.period)
      (a.old_rank < b.old_rank) == (first.older.peak.flow.value > second.older.peak.flow.value)
        and (a.new_rank < b.new_rank)
          == (first.newer.peak.flow.value > second.newer.peak.flow.value)
    }
  }

  (old_peaks, new_peaks) = (years.map(old_peak), years.map(new_peak))
  listed = years.sorted_by(year => -new_peak(year).units).map(year => Ranked {
    year,
    old_rank: totals.rank(old_peak(year), old_peaks),
    new_rank: totals.rank(new_peak(year), new_peaks),
  })

  prove every a in listed {
    every b in listed {
      (a.old_rank < b.old_rank) == (old_peak(a.year) > old_peak(b.year))
        and (a.new_rank < b.new_rank) == (new_peak(a.year) > new_peak(b.year))
    }
  } by {
    totals.a_bigger_flood_ranks_higher(old_peak(a.year), old_peak(b.year), old_peaks)
    totals.a_bigger_flood_ranks_higher(new_peak(a.year), new_peak(b.year), new_peaks)
  }

  listed
}
