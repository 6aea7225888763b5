test "a return period is rounded once, with a half going up" {
  expect return_period(8766h, 8) == 0.13
  expect return_period(8766h - 1us, 8) == 0.12
  expect return_period(8766h * 10_000, 1) == 10_000
  expect return_period(0s, 1) == 0
}
