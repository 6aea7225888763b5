// Says how often a flood has come, from how many were at least as big.

pub type Years = Decimal(2)

const year = 24h * 365 + 6h

// It's `covered` divided by `count`, to the nearest hundredth of a year, with a half going up.
pub spec fn is_return_period(years: Years, covered: Duration, count: Int) -> Bool {
  divisor = 31_557_600_000_000 * count  // 365.25 days, in microseconds
  (2 * years.units - 1) * divisor <= 200 * covered.micros() < (2 * years.units + 1) * divisor
}

pub fn return_period(covered: Duration, count: Int) -> Years {
  require covered >= 0s, count >= 1
  claim is_return_period(result, covered, count)

  hundredths = (100 * i128(covered.micros())).div_round(i128(year.micros()) * count, :half_up)
  Years.units(Int(hundredths else panic("the count isn't zero")))
}
