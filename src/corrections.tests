fn day(number: Int) -> Moment { Moment.epoch() + 24h * number }

fn schedule_of(entries: [(Int, Int, Shift)]) -> Schedule {
  var schedule = Schedule()
  for (begins, complete, shift) in entries {
    schedule.add(Correction { begins: day(begins), complete: day(complete), shift })
  }

  schedule
}

test "a correction phases in between its dates, and then holds" (height: Height) {
  schedule = schedule_of([(10, 20, 0.1)])
  shifts =
    [9, 10, 11, 15, 20, 2_000_000].map(number => schedule.shift_at(day(0), day(number), height))
  expect shifts == [0, 0, 0.01, 0.05, 0.1, 0.1]
  expect schedule.shift_at(day(0), day(10) + 12h, height) == 0.005
}

test "a later correction sets out from the one before" (height: Height) {
  schedule = schedule_of([(10, 20, 0.1), (30, 34, -0.3)])
  shifts = [29, 30, 31, 33, 34].map(number => schedule.shift_at(day(0), day(number), height))
  expect shifts == [0.1, 0.1, 0, -0.2, -0.3]
}

test "a correction whose dates are the same takes effect at once" (height: Height) {
  schedule = schedule_of([(10, 10, 0.1)])
  expect schedule.shift_at(day(0), day(10) - 1us, height) == 0
  expect schedule.shift_at(day(0), day(10), height) == 0.1
}

test "a correction that takes effect at once replaces one that is complete just then" (
  height: Height,
) {
  schedule = schedule_of([(10, 20, 0.1), (20, 20, -0.3)])
  expect schedule.shift_at(day(0), day(20) - 1us, height) == 0.1
  expect schedule.shift_at(day(0), day(20), height) == -0.3
}

test "a new table starts with no correction, even if one was still phasing in" (height: Height) {
  schedule = schedule_of([(10, 20, 0.1), (30, 34, 0.4)])
  shifts = [15, 25, 31].map(number => schedule.shift_at(day(15), day(number), height))
  expect shifts == [0, 0, 0.1]
}

test "corrections may meet, but not overlap" {
  var schedule = schedule_of([(10, 20, 0.1), (20, 30, 0.2)])
  expect schedule.add(Correction { begins: day(29), complete: day(40), shift: 0 }) fails :overlap
}

test "the widest correction can take thousands of years" (height: Height) {
  schedule = schedule_of([(0, 0, -10_000), (0, 2_000_000, 10_000)])
  expect schedule.shift_at(day(0), day(1_500_000), height) == 5000
}

fn fading(begins: Int, complete: Int, shift: Shift, from: Height, to: Height) -> Correction {
  Correction { begins: day(begins), complete: day(complete), shift, fade: Fade { from, to } }
}

test "a fading shift is whole at low water, shrinks along a line, and is gone at high water" {
  correction = fading(0, 0, 0.18, from: 1.5, to: 3.5)
  heights: List<Height> = [-10_000, 1.5, 2, 2.5, 3.5, 10_000]
  expect heights.map(height => correction.complete_shift(height)) == [0.18, 0.18, 0.135, 0.09, 0, 0]
}

test "half a millimetre of a faded shift goes away from zero" {
  expect fading(0, 0, 0.15, from: 1, to: 3).complete_shift(2.94) == 0.005
  expect fading(0, 0, -0.15, from: 1, to: 3).complete_shift(2.94) == -0.005
}

test "a correction sets out from what the last one gave that height" {
  var schedule = Schedule()
  schedule.add(fading(0, 0, 0.2, from: 1, to: 5))
  schedule.add(fading(10, 20, -0.1, from: 1, to: 2))
  heights: List<Height> = [1, 1.5, 3, 5]
  expect heights.map(height => schedule.shift_at(day(0), day(15), height)) == [0.05, 0.063, 0.05, 0]
  expect heights.map(height => schedule.shift_at(day(0), day(20), height)) == [-0.1, -0.05, 0, 0]
}

test "the greatest shift can fade over every height" {
  expect fading(0, 0, 10_000, from: -10_000, to: 10_000).complete_shift(0) == 5000
  expect fading(0, 0, -10_000, from: -10_000, to: 10_000).complete_shift(9999.999) == -0.001
}
