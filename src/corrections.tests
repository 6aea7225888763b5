fn day(number: Int) -> Moment { Moment.epoch() + 24h * number }

fn schedule_of(entries: [(Int, Int, Shift)]) -> Schedule {
  var schedule = Schedule()
  for (begins, complete, shift) in entries {
    schedule.add(Correction { begins: day(begins), complete: day(complete), shift })
  }

  schedule
}

test "a correction phases in between its dates, and then holds" {
  schedule = schedule_of([(10, 20, 0.1)])
  shifts = [9, 10, 11, 15, 20, 2_000_000].map(number => schedule.shift_at(day(0), day(number)))
  expect shifts == [0, 0, 0.01, 0.05, 0.1, 0.1]
  expect schedule.shift_at(day(0), day(10) + 12h) == 0.005
}

test "a later correction sets out from the one before" {
  schedule = schedule_of([(10, 20, 0.1), (30, 34, -0.3)])
  shifts = [29, 30, 31, 33, 34].map(number => schedule.shift_at(day(0), day(number)))
  expect shifts == [0.1, 0.1, 0, -0.2, -0.3]
}

test "a correction whose dates are the same takes effect at once" {
  schedule = schedule_of([(10, 10, 0.1)])
  expect schedule.shift_at(day(0), day(10) - 1us) == 0
  expect schedule.shift_at(day(0), day(10)) == 0.1
}

test "a correction that takes effect at once replaces one that is complete just then" {
  schedule = schedule_of([(10, 20, 0.1), (20, 20, -0.3)])
  expect schedule.shift_at(day(0), day(20) - 1us) == 0.1
  expect schedule.shift_at(day(0), day(20)) == -0.3
}

test "a new table starts with no correction, even if one was still phasing in" {
  schedule = schedule_of([(10, 20, 0.1), (30, 34, 0.4)])
  shifts = [15, 25, 31].map(number => schedule.shift_at(day(15), day(number)))
  expect shifts == [0, 0, 0.1]
}

test "corrections may meet, but not overlap" {
  var schedule = schedule_of([(10, 20, 0.1), (20, 30, 0.2)])
  expect schedule.add(Correction { begins: day(29), complete: day(40), shift: 0 }) fails :overlap
}

test "the widest correction can take thousands of years" {
  schedule = schedule_of([(0, 0, -10_000), (0, 2_000_000, 10_000)])
  expect schedule.shift_at(day(0), day(1_500_000)) == 5000
}
