import ./flooding { Figures }
import ./marked { Marked }
import ./totals { Peak }

test "equal peaks share a rank" { expect ranks([5, 9, 5, 1]) == [2, 1, 2, 4] }

fn figures_at(time: Moment, value: Flow) -> Figures {
  Figures {
    peak: Peak { time, flow: Marked { value, is_estimate: false } },
    excess: Marked { value: 0, is_estimate: false },
  }
}

// A flood of one reading, on the given day.
fn flood_on(day: Int, old_flow: Flow, new_flow: Flow) -> Flood {
  time = Moment.epoch() + 24h * day
  (older, newer) = (figures_at(time, old_flow), figures_at(time, new_flow))
  Flood { start: time, end: time, is_partial: false, older, newer }
}

fn standing(rank: Int, years: Years) -> Standing? { Standing { rank, return_period: years } }

test "equal floods share a rank and count each other, and one under the threshold has neither" {
  floods = [flood_on(0, 90, 60), flood_on(1, 50, 49), flood_on(2, 49, 70), flood_on(3, 70, 60)]
  expect rank_floods(History { floods, covered: 8766h * 6 }, threshold: 50) == [
    RankedFlood { flood: floods[2], older: none, newer: standing(1, 6) },
    RankedFlood { flood: floods[0], older: standing(1, 6), newer: standing(2, 2) },
    RankedFlood { flood: floods[3], older: standing(2, 3), newer: standing(2, 2) },
    RankedFlood { flood: floods[1], older: standing(3, 2), newer: none },
  ]
}
