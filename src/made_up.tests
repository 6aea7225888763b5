fn heights(seed: u64, interval: Duration, count: Size) -> List<Height> {
  var river = River(seed, Moment.epoch()), found = List<Height>()
  for step in 0..count {
    found.push(river.read_at(Moment.epoch() + interval * step).height)
  }

  found
}

test "a seed gives one river, however often it's read" {
  hourly = heights(7, 1h, 2400)
  expect heights(7, 24h, 100) == List.filled_by(100, day => hourly[day * 24])
  expect heights(8, 1h, 2400) != hourly
}

test "the river stays at heights that a gauge could show" (seed: u64) {
  expect heights(seed, 24h, 400).all(height => 0.3 <= height <= 40)
}
